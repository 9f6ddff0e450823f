// Joining, signing in, and a user's own account.
import calls
import error
import server/backend { Password, Session, User }
import ../share/riders { Entrant }
import ./account_mail
import ./roles { Role }
import ./state { database, State }
import ./user_names

pub type UserName = state.UserName

pub fn name_of(db: State, user_id: Str) -> Text { db.names.get(user_id) else "" }

pub fn rider_name(db: State, entrant: Entrant) -> Text {
  match entrant {
    :person(id) | :stand_in(id, _) => name_of(db, id)
    :hired(hand) => hand.title
  }
}

pub fn check_name_is_free(db: State, name: Str) {
  // `UserName` can't rule this out, since accounts that an earlier release saved have such names.
  if user_names.key(name).is_empty() {
    fail error.with_field(error.bad_request("Enter a name of up to 100 characters."), "name")
  }

  if user_names.is_reserved(name)
      or db.names.count_by(it => it.name_key, user_names.key(name)) > 0 {
    fail error.with_field(error.bad_request("That name is taken. Try adding an initial."), "name")
  }
}

export query my_name(user: User, db: State) -> Text { name_of(db, user.id) }

export query is_staff(user: User) -> Bool { user.role >= Role.staff.rank() }
export query is_admin(user: User) -> Bool { user.role >= Role.admin.rank() }

// The page calls this twice: the first call mails a code, and the second brings it. Without that, a
// stranger could take someone's address, and be given their records by staff who go by it. The
// function that's passed last runs in the transaction that adds the user. It can refuse them or
// save rows.
export mutation join(
  edit session: Session,
  name: UserName,
  email: Text,
  password: Password,
  code: Text?,
) by anyone {
  safe to repeat

  account_mail.check_can_send()

  // A call that has a code may be a repeat, whose name is taken by the account that it just made.
  if code is none { check_name_is_free(database.state(), name) }
  backend.sign_up_with_code(edit session, email, password, code, database, (draft, user) => {
    check_name_is_free(draft.state, name)
    draft.state.names.insert(user.id, name)
  })
}

export mutation sign_in(edit session: Session, email: Text, password: Password) by anyone {
  safe to repeat

  backend.sign_in(edit session, email, password, database)
}

export mutation change_password(
  edit session: Session,
  user: User,
  old_password: Password,
  new_password: Password,
) {
  backend.change_password(edit session, user, old_password, new_password, database, (_, _) => {})
}
