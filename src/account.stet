// Joining, signing in, and a user's own account.
import server/backend { Password, Session, User }
import ./account_mail
import ./org
import ./roles
import ./state { Account, database, State }

pub type UserName = org.Name

pub data Me { name: Text, email: Text, is_planner: Bool, employee: org.EmployeeId? }

export query me(user: User, db: State) -> Me {
  account = db.accounts.get(user.id) else panic("every way of joining saves an account")
  Me {
    name: account.name,
    email: account.email,
    is_planner: roles.is_planner(user.role),
    employee: db.employee_of(user.id),
  }
}

// The page calls this twice: the first call mails a code, and the second brings it. Without that, a
// stranger could take someone's address, and be given their records by staff who go by it. The
// function that's passed last runs in the transaction that adds the user. It can refuse them or
// save rows.
export mutation join(
  edit session: Session,
  name: UserName,
  email: Text,
  password: Password,
  code: Text?,
) by anyone {
  safe to repeat

  account_mail.check_can_send()
  backend.sign_up_with_code(edit session, email, password, code, database, (draft, user) => {
    draft.state.accounts.insert(user.id, Account(name, user.name))
  })
}

export mutation sign_in(edit session: Session, email: Text, password: Password) by anyone {
  safe to repeat

  backend.sign_in(edit session, email, password, database)
}

export mutation change_password(
  edit session: Session,
  user: User,
  old_password: Password,
  new_password: Password,
) {
  backend.change_password(edit session, user, old_password, new_password, database, (_, _) => {})
}
