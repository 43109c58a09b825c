// Signing in, and a user's own account. Accounts come from invitations, in people.stet.
import calls
import server/backend { Password, Session, User }
import ./roles { Role }
import ./state { database, State }

pub type UserName = state.UserName

pub fn name_of(db: State, user_id: Str) -> Text { db.names.get(user_id) else "" }

pub data Profile { name: Text, is_moderator: Bool }

// A visitor gets none.
export query my_profile(user: User?, db: State) -> Profile? by anyone {
  member = try user
  Profile { name: name_of(db, member.id), is_moderator: member.role >= Role.moderator.rank() }
}

export query my_name(user: User, db: State) -> Text { name_of(db, user.id) }
export query is_admin(user: User) -> Bool { user.role >= Role.admin.rank() }

// Nobody joins by themselves. This tells an earlier release's page, or a script, to get invited.
// allow(unread): the parameters are what those send, and a request is still checked against them.
export mutation join(
  edit _: Session,
  name: UserName,
  email: Text,
  password: Password,
  code: Text?,
) by anyone {
  safe to repeat

  claim fails and backend.sign_up_with_code never called
  claim fails calls.CallError(refusal) and refusal.kind is :forbidden

  fail calls.forbidden("You need an invitation to join.")
}

export mutation sign_in(edit session: Session, email: Text, password: Password) by anyone {
  safe to repeat

  backend.sign_in(edit session, email, password, database)
}

export mutation change_password(
  edit session: Session,
  user: User,
  old_password: Password,
  new_password: Password,
) {
  backend.change_password(edit session, user, old_password, new_password, database, (_, _) => {})
}
