// Joining, signing in, and a user's own account.
import calls
import server/backend { Password, Session, User }
import ../share/entries { Address, Name }
import ../share/joining { anyone_may_join }
import ./account_mail
import ./roles { Role }
import ./state { database, Person, State }

pub fn name_of(db: State, user_id: Str) -> Text { db.people.get(user_id)?.name else "" }

pub data Me { name: Text, is_staff: Bool, is_manager: Bool }

export query me(user: User, db: State) -> Me {
  Me {
    name: name_of(db, user.id),
    is_staff: user.role >= Role.receptionist.rank(),
    is_manager: user.role >= Role.manager.rank(),
  }
}

// An account may have any address, but one that a booking can't have would never see an
// appointment.
pub fn check_can_be_booked(email: Str) {
  if Address.of(email) is none {
    fail calls.invalid(
      "The studio can't book under that address. Use one with no accents or unusual symbols, such as ann@example.com.",
      field: "email",
    )
  }
}

// The page calls this twice: the first call mails a code, and the second brings it. Without that, a
// stranger could take someone's address, and be given their records by staff who go by it. The
// function that's passed last runs in the transaction that adds the user. It can refuse them or
// save rows.
export mutation join(
  edit session: Session,
  name: Name,
  email: Text,
  password: Password,
  code: Text?,
) by anyone {
  safe to repeat

  if not anyone_may_join { fail calls.forbidden("You need an invitation to join.") }
  account_mail.check_can_send()
  check_can_be_booked(email)
  backend.sign_up_with_code(edit session, email, password, code, database, (draft, user) => {
    draft.state.people.insert(user.id, Person { name, email: user.name.lower_ascii() })
  })
}

export mutation sign_in(edit session: Session, email: Text, password: Password) by anyone {
  safe to repeat

  backend.sign_in(edit session, email, password, database)
}

export mutation change_password(
  edit session: Session,
  user: User,
  old_password: Password,
  new_password: Password,
) {
  backend.change_password(edit session, user, old_password, new_password, database, (_, _) => {})
}
