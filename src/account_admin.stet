// What planners do to other people's accounts. They can demote or disable each other, but nobody
// can change their own account, so a planner is always left.
//
// Nothing here sets a password or an address, since whoever can do that can sign in as anyone, and
// read what's private to them. People choose their own passwords, by a link that's mailed to them.
import fields
import server/backend { After, Now, Staff, Tx }
import server/members
import server/password_reset
import ./account { UserName }
import ./account_mail
import ./roles
import ./roles { Role }
import ./state { Account, database, State }

// If the role went to whoever joined first, a stranger could take over a new server. If no planner
// can sign in, a new ADMIN_EMAIL adds another, who can then disable the old ones.
pub fn add_first_planner() {
  members.add_admin_from_env_with(
    "ADMIN_EMAIL",
    "ADMIN_PASSWORD",
    database,
    Role.planner.rank(),
    (draft, planner) => {
      draft.state.accounts.insert(planner.id, Account("Planner", planner.name))
    },
  )
}

pub data ListedAccount {
  key id: Text,
  name: Text,
  email: Text,
  role: Role,
  is_invited: Bool,
  is_expired: Bool,
  is_disabled: Bool,
  may_change: Bool,
}

pub ListedAccount is fields.Fields

export query list(staff: Staff, now: Now) -> List<ListedAccount> {
  database.members().list().items.map(member => ListedAccount {
    id: member.id,
    name: database.state().accounts.get(member.id)?.name else "",
    email: member.name,
    role: roles.with_rank(member.role),
    is_invited: member.invited,
    is_expired: invitation_has_expired(database.state(), member, now),
    is_disabled: member.disabled,
    may_change: member.id != staff.id,
  })
}

// Such an invitation still holds its address, so they can't get in until a planner acts. One whose
// age wasn't saved counts as working.
pub fn invitation_has_expired(db: State, member: members.Member, now: Moment) -> Bool {
  member.invited and db.accounts.get(member.id)?.invited_until is some(end) and end <= now
}

// Adds a member, and mails them a link. Until they've used it, inviting them again sends a new one.
// Checking the mail settings needs a port, which a transaction can't use. So this returns `After`,
// and Invitation's `save` is the transaction.
export mutation invite(_: Staff, name: UserName, email: Text, role: Role) -> After<Invitation, ()> {
  account_mail.check_can_send()
  After(Invitation { name, email, role })
}

data Invitation { name: UserName, email: Text, role: Role }

Invitation is backend.Change {
  fn save(self, staff: Staff, edit db: State, edit tx: Tx) {
    member = password_reset.invite(edit tx, @email, members.as_staff(staff), database)
    members.set_role(edit tx, member.id, @role.rank(), members.as_staff(staff), database)
    db.accounts.put(member.id, Account {
      ..Account(@name, member.name),
      invited_by: staff.id,
      invited_until: tx.now + account_mail.invitation_lifetime,
    })
  }
}

export mutation withdraw(staff: Staff, edit db: State, edit tx: Tx, id: Text) {
  remove_invitee(staff, edit db, edit tx, id)
}

// Removes someone who hasn't accepted, which ends their link and frees their address.
fn remove_invitee(staff: Staff, edit db: State, edit tx: Tx, id: Str) {
  members.withdraw_invitation(edit tx, id, members.as_staff(staff), database)
  db.accounts.remove(id)
}

// Someone who is no longer trusted with the plan mustn't be able to let anyone else in.
fn withdraw_all_from(staff: Staff, edit db: State, edit tx: Tx, sender: Str) {
  for (id, account) in db.accounts.all().to_list() {
    if account.invited_by == sender and tx.members.get(id)?.invited == true {
      remove_invitee(staff, edit db, edit tx, id)
    }
  }
}

export mutation set_role(staff: Staff, edit db: State, edit tx: Tx, id: Text, role: Role) {
  members.set_role(edit tx, id, role.rank(), members.as_staff(staff), database)
  if role is not :planner { withdraw_all_from(staff, edit db, edit tx, id) }
}

// For someone who has left. They're signed out and can't sign in, and their rows stay.
export mutation set_disabled(
  staff: Staff,
  edit db: State,
  edit tx: Tx,
  id: Text,
  is_disabled: Bool,
) {
  if is_disabled {
    members.disable(edit tx, id, members.as_staff(staff), database)
    withdraw_all_from(staff, edit db, edit tx, id)

    // That has ended an invitee's link, and enabling them won't bring it back.
    if tx.members.get(id)?.invited == true and db.accounts.get(id) is some(account) {
      db.accounts.put(id, Account { ..account, invited_until: tx.now })
    }
  } else {
    members.enable(edit tx, id, members.as_staff(staff), database)
  }
}
