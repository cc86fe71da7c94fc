// Joining, signing in, and a user's own account.
import calls
import error
import server/backend { Password, Session, User }
import ../share/joining { anyone_may_join }
import ./access { Standing }
import ./account_mail
import ./inbox
import ./state { database, State }

pub type UserName = state.UserName

pub fn name_of(db: State, user_id: Str) -> Text { db.names.get(user_id) else "" }

export query my_name(user: User, db: State) -> Text { name_of(db, user.id) }

// A visitor's name is empty.
pub data Me { name: Text, standing: Standing }

export query me(user: User?, db: State) -> Me by anyone {
  Me { name: name_of(db, user?.id else ""), standing: access.standing(user) }
}

export query is_admin(user: User) -> Bool { access.is_admin(user.role) }

// The page calls this twice: the first call mails a code, and the second brings it. Without that,
// anyone could make up addresses, and get a voice for each. The function that's passed last runs in
// the transaction that adds the user.
export mutation join(
  edit session: Session,
  name: UserName,
  email: Text,
  password: Password,
  code: Text?,
) by anyone {
  safe to repeat

  if not anyone_may_join { fail calls.forbidden("You need an invitation to join.") }
  account_mail.check_can_send()
  backend.sign_up_with_code(edit session, email, password, code, database, (draft, user) => {
    // They've brought the code, so this only tells them about their own inbox.
    own = inbox.key(user.name)
    if draft.tx.members.list().items.any(it => it.id != user.id and inbox.key(it.name) == own) {
      fail error.bad_request("That inbox already has an account, under a similar address.")
    }

    draft.state.names.insert(user.id, name)
  })
}

export mutation sign_in(edit session: Session, email: Text, password: Password) by anyone {
  safe to repeat

  backend.sign_in(edit session, email, password, database)
}

export mutation change_password(
  edit session: Session,
  user: User,
  old_password: Password,
  new_password: Password,
) {
  backend.change_password(edit session, user, old_password, new_password, database, (_, _) => {})
}
