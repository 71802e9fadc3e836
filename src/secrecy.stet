// Proves that what every employee sees doesn't depend on the unconfirmed moves. Nothing calls this.
import calls { CallError }
import error
import server/backend { User }
import ./announcements
import ./chart
import ./moves { Moves }
import ./state { State }

type Outcome<T> = replied(T) | refused(CallError) | failed(error.Error)

fn outcome<T>(ask: fn() -> T fails CallError | error.Error) -> Outcome<T> {
  reply = ask() catch failure {
    return match failure {
      CallError(refusal) => :refused(refusal)
      error.Error(problem) => :failed(problem)
    }
  }

  :replied(reply)
}

// Swapping the whole plan for any other changes no card, head count, announcement or refusal.
pub fn plan_makes_no_difference(
  user: User,
  edit db: State,
  take other_plan: Moves,
) -> ProofOnly<Bool> fails nothing {
  claim result

  cards = outcome(() => chart.show(user, db))
  changes = outcome(() => announcements.newest_first(user, db))
  db.moves = other_plan
  proof_only(
    identical(cards, outcome(() => chart.show(user, db)))
      and identical(changes, outcome(() => announcements.newest_first(user, db)))
  )
}
