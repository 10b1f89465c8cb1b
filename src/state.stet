// The stored data, and the rules that every change to it has to follow.
import server/saved_state { Tx }
import server/store
import ./names { Name }
import ./route { Route }

pub const admin_role = 1

pub data Engineer { district: Name }

pub type State {
  pub engineers: store.Table<Text, Engineer> = store.Table(),    // by member id
  pub routes: store.Table<(Text, Text), Route> = store.Table(),  // by district and name
}

pub State is store.Tables

pub const database = saved_state.Database<State>.new()

pub fn State.district_of(self, member_id: Str) -> Text? { @engineers.get(member_id)?.district }

pub State is saved_state.Stored {
  keeps_members = true

  fn rules(before: State, after: State, edit tx: Tx) {
    // A new table won't compile until it's listed here.
    State { engineers, routes } = after

    by_admin = engineers.all_changes(before.engineers, (_, _, _) => tx.role >= admin_role)
    tx.guard_rule("only an admin changes who is in a district", by_admin)

    district = before.district_of(tx.user_id)
    own_routes = routes.all_changes(before.routes, ((owner, _), _, _) => district == owner)
    tx.guard_rule("an engineer changes only their own district's surveys", own_routes)

    few_routes =
      routes.all_changes(before.routes, ((owner, _), _, _) => routes.count_under(owner) <= 10_000)
    tx.guard_rule("routes are limited", few_routes, message: "A district can have 10,000 routes.")
  }
}
