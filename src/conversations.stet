// The moves that a manager has been sent to deliver.
import server/backend { User }
import ./access
import ./briefs { Brief }
import ./state { State }

// `is_on_hold` says that confirming would make a loop. It comes from the chart that everyone sees,
// and a manager is never told a wave, since that would count other people's moves.
pub data Conversation { brief: Brief, is_on_hold: Bool }

export query mine(user: User, db: State) -> List<Conversation> {
  sent = access.moves_to_deliver(db, access.viewer(db, user))
  briefs.describe(db.org, sent).map(brief => Conversation {
    brief,
    is_on_hold: db.org.is_within(brief.move.proposal.new_boss, brief.move.id),
  })
}
