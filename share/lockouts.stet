// Why a manager can't sign in. The server refuses to send them a move with these words, and the
// board warns with them, so a new reason goes here.

pub type AccountProblem = disabled | invitation_expired

// Someone who has an address and no account yet isn't locked out, since they can create one.
pub table reason(name: Str, has_address: Bool, problem: AccountProblem?) -> Text? {
  _ | false | _                         => "{name} has no email address on the chart, so can't sign in."
  _ | true  | some(:disabled)           => "{name}'s account is disabled, so they can't sign in."
  _ | true  | some(:invitation_expired) => "{name}'s invitation has expired, so they can't sign in. Invite them again or withdraw it under Accounts."
  _ | true  | none                      => none
}
