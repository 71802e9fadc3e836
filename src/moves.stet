// A move that hasn't been confirmed yet. These are the app's secret, so they have a table of their
// own, and only access.stet and the store's rules can look inside a row.
import server/private_rows { Private }
import server/store
import ./briefing { Briefing }
import ./org { EmployeeId, Label, Org, Profile }

pub type TalkingPoints = Text where it.char_count() <= 2_000, "Keep this to 2,000 characters."

// `manager` delivers the move in person. A blank `new_title` leaves their title as it is.
// `tells_team` is off by default because moves that were saved without it are read that way.
pub data Proposal {
  new_boss: EmployeeId,
  manager: EmployeeId,
  new_title: Label = "",
  talking_points: TalkingPoints = "",
  tells_team: Bool = false,
}

// A move is a draft until a planner sends it to its manager.
pub data Move { proposal: Proposal, sent_at: Moment? = none, briefing: Briefing = Briefing {} }

pub fn Move.is_sent_to(self, employee: EmployeeId?) -> Bool {
  @sent_at is not none and employee == @proposal.manager
}

// Every row has this owner, so that an owner gives nothing away.
pub const owner = "planners"

pub fn Move.sealed(self) -> Private<Move> { Private(owner, self) }

// A move and whose it is. The page passes this back to say which move a person saw when they acted.
// It leaves out the briefing, so that one mark doesn't make every screen out of date.
pub data Pending { key id: EmployeeId, proposal: Proposal, sent_at: Moment? }

// The row to save, with this briefing.
pub fn Pending.sealed(self, briefing: Briefing) -> Private<Move> {
  Move { proposal: @proposal, sent_at: @sent_at, briefing }.sealed()
}

// Whether confirming it today would make a loop.
pub fn Pending.is_on_hold(self, org: Org) -> Bool { org.is_within(@proposal.new_boss, @id) }

pub fn Pending.apply_to(self, edit org: Org) {
  org.set_boss(@id, @proposal.new_boss)
  if not @proposal.new_title.is_blank() {
    org.set_profile(@id, Profile { ..org.get(@id).profile, title: @proposal.new_title })
  }
}

pub data MoveIndexes { new_boss: store.Index<EmployeeId>, manager: store.Index<EmployeeId> }

pub MoveIndexes is store.Indexes<EmployeeId, Private<Move>> {
  fn add_keys(edit self, _id: EmployeeId, stored: Private<Move>) {
    Proposal { new_boss, manager, .. } = stored.read_for_index(@manager).proposal
    @new_boss.add(new_boss)
    @manager.add(manager)
  }
}

// The key is the person who moves, so nobody has two moves at a time.
pub type Moves = store.Table<EmployeeId, Private<Move>, store.InMemory, MoveIndexes>

pub fn involve(moves: Moves, id: EmployeeId) -> Bool {
  moves.has(id)
    or moves.count_by(it => it.new_boss, id) > 0
    or moves.count_by(it => it.manager, id) > 0
}
