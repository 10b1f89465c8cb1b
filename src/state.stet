// The stored data, and the rules that every change to it has to follow.
import server/saved_state { Tx }
import server/store
import ./names { Name }

pub const admin_role = 1

pub data Engineer { district: Name }

pub type State {
  pub engineers: store.Table<Text, Engineer> = store.Table(),  // by member id
}

pub State is store.Tables

pub const database = saved_state.Database<State>.new()

pub fn State.district_of(self, member_id: Str) -> Text? { @engineers.get(member_id)?.district }

pub State is saved_state.Stored {
  keeps_members = true

  fn rules(before: State, after: State, edit tx: Tx) {
    // A new table won't compile until it's listed here.
    State { engineers } = after

    by_admin = engineers.all_changes(before.engineers, (_, _, _) => tx.role >= admin_role)
    tx.guard_rule("only an admin changes who is in a district", by_admin)
  }
}
