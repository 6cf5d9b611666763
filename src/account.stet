// Joining, signing in, and a user's own account.
import server/backend { Password, Session, User }
import ./access
import ./account_mail
import ./invitees
import ./roles { Role }
import ./state { database, State }
import ./trial

pub type UserName = trial.PersonName

pub fn name_of(db: State, user_id: Str) -> Text { db.names.get(user_id) else "" }

pub data Profile { name: Text, is_staff: Bool, is_admin: Bool, has_trial: Bool }

export query profile(user: User, db: State) -> Profile {
  Profile {
    name: name_of(db, user.id),
    is_staff: user.role >= Role.staff.rank(),
    is_admin: user.role >= Role.admin.rank(),
    has_trial: access.has_own_trial(db, user),
  }
}

// The page calls this twice: the first call mails a code, and the second brings it. Without that, a
// stranger could take someone's address, and be given their records by staff who go by it. The
// function that's passed last runs in the transaction that adds the user. It can refuse them or
// save rows.
export mutation join(
  edit session: Session,
  name: UserName,
  email: Text,
  password: Password,
  code: Text?,
) by anyone {
  safe to repeat

  account_mail.check_can_send()
  if code is some(given) and invitees.accept_by_code(email, password, given) {
    return backend.sign_in(edit session, email, password, database)
  }

  backend.sign_up_with_code(edit session, email, password, code, database, (draft, user) => {
    draft.state.add_person(draft.tx, user.id, name)
  })
}

export mutation sign_in(edit session: Session, email: Text, password: Password) by anyone {
  safe to repeat

  backend.sign_in(edit session, email, password, database)
}

export mutation change_password(
  edit session: Session,
  user: User,
  old_password: Password,
  new_password: Password,
) {
  backend.change_password(edit session, user, old_password, new_password, database, (_, _) => {})
}
