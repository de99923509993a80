// Joining, signing in, and a user's own account.
import calls
import server/backend { Password, Session, User }
import ./account_mail
import ./addresses
import ./join_domains
import ./roles { Duty, Role }
import ./state { database, State }

pub type UserName = state.UserName

pub fn name_of(db: State, user_id: Str) -> Text { db.names.get(user_id) else "" }

pub data Profile { name: Text, role: Role, duties: List<Duty> }

export query me(user: User, db: State) -> Profile {
  Profile {
    name: name_of(db, user.id),
    role: roles.with_rank(user.role),
    duties: Duty.all.filter(duty => roles.may(user.role, duty)),
  }
}

export query is_joining_offered() -> Bool by anyone { join_domains.are_any_listed() }

// The page calls this twice: the first call mails a code, and the second brings it. Without that, a
// stranger could take someone's address, and be given their role by an admin who goes by it.
export mutation join(
  edit session: Session,
  name: UserName,
  email: Text,
  password: Password,
  code: Text?,
) by anyone {
  safe to repeat

  // Nobody is mailed a code, or joins by one, unless their address is at a listed domain.
  claim before backend.sign_up_with_code(_, address, _, _, _, _) {
    last join_domains.admits(address) returned true
  }

  spelling = addresses.saved_as(database.members(), email) else email
  if not join_domains.admits(spelling) { fail calls.forbidden("You need an invitation to join.") }
  account_mail.check_can_send()
  backend.sign_up_with_code(edit session, spelling, password, code, database, (draft, user) => {
    draft.state.names.insert(user.id, name)
  })
}

export mutation sign_in(edit session: Session, email: Text, password: Password) by anyone {
  safe to repeat

  // Wrong guesses are counted by spelling. So an address with no account gets just one spelling
  // too, or the delay after them would tell a stranger which addresses have accounts.
  spelling = addresses.saved_as(database.members(), email) else addresses.in_ascii(email)
  backend.sign_in(edit session, spelling, password, database)
}

export mutation change_password(
  edit session: Session,
  user: User,
  old_password: Password,
  new_password: Password,
) {
  backend.change_password(edit session, user, old_password, new_password, database, (_, _) => {})
}
