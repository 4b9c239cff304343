// The stored data, and the rules that every change to it has to pass.
import server/saved_state { Tx }
import server/store

pub type Role = analyst | manager | director

pub data User { name: Text, role: Role }

// One server holds one company's data.
pub type State {
  // By member id. The administrator has no row, and so no part in a reshuffle.
  pub users: store.Table<Text, User> = store.Table(),
}

pub State is store.Tables

pub const database = saved_state.Database<State>.new()

// The administrator's role in server/members, where everyone else has 0.
pub const admin_role = 1

pub State is saved_state.Stored {
  keeps_members = true

  fn rules(before: State, after: State, edit tx: Tx) {
    // A new table won't compile until it's listed here.
    State { users } = after

    by_admin = users.all_changes(before.users, (_, _, _) => tx.role >= admin_role)
    tx.guard_rule("only the administrator changes users", by_admin)
  }
}
