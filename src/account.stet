// Signing in, and a user's own account. People only join by invitation, in people.stet.
import calls { Edit }
import server/backend { Password, Session, Tx, User }
import server/store
import ./roles
import ./roles { Role }
import ./state { database, State }

pub type UserName = state.UserName

pub type Names = store.Table<Text, UserName>

pub fn name_of(names: Names, user_id: Str) -> Text { names.get(user_id) else "" }

fn saved_name(db: State, user_id: Str) -> UserName {
  db.names.get(user_id) else panic("every account is given a name")
}

pub data Me { id: Text, name: UserName, is_master: Bool, is_head_master: Bool }

export query me(user: User, db: State) -> Me {
  Me {
    id: user.id,
    name: saved_name(db, user.id),
    is_master: roles.is_master(user.role),
    is_head_master: user.role >= Role.head_master.rank(),
  }
}

export mutation rename(edit db: State, edit tx: Tx, change: Edit<UserName>) -> UserName {
  change_name(edit db, tx, tx.user_id, change)
}

pub fn change_name(edit db: State, tx: Tx, id: Str, change: Edit<UserName>) -> UserName {
  state.permit_renaming(tx, id)
  name = change.over(saved_name(db, id))
  db.set_name(id, name)
  name
}

export mutation sign_in(edit session: Session, email: Text, password: Password) by anyone {
  safe to repeat

  backend.sign_in(edit session, email, password, database)
}

export mutation change_password(
  edit session: Session,
  user: User,
  old_password: Password,
  new_password: Password,
) {
  backend.change_password(edit session, user, old_password, new_password, database, (_, _) => {})
}
