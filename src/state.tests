// These tests break each rule in `State.rules` on purpose. The routes never do, so nothing else
// would notice if a rule were weakened or removed.

fn example_route() -> Route { Route(0, 5_000, ["1"], Map.of_pairs([("km0", 0)])) }

// Ann works in the north, and Bo in the south.
fn example_state() -> State {
  var state = State {}
  state.engineers.put("ann", Engineer { district: "north" })
  state.engineers.put("bo", Engineer { district: "south" })
  state.routes.put(("north", "A1"), example_route())
  state
}

// Returns the rule that stops `user_id` from making this edit to the example, if any does.
fn broken_rule(user_id: Str, make_edit: fn(edit State)) -> Text? {
  before = example_state()
  var after = copy before, tx = saved_state.fake_tx(user_id, Moment.epoch())
  make_edit(edit after)
  saved_state.run_rules(before, after, edit tx)
  tx.broken_rule.map(failure => "{failure.text()}")
}

test "an engineer can't move to another district" {
  expect broken_rule("bo", state => state.engineers.put("bo", Engineer { district: "north" }))
    == "only an admin changes who is in a district"
}

test "an engineer changes only their own district's routes" {
  expect broken_rule("ann", state => state.routes.put(("north", "A2"), example_route())) is none
  expect broken_rule(each("bo", ""), state => state.routes.put(("north", "A2"), example_route()))
    == "an engineer changes only their own district's surveys"
}

test "a district has at most 10,000 routes" {
  added = each(9_999, 10_000)
  broken = broken_rule("ann", state => {
    for number in 0..added { state.routes.put(("north", "{number}"), example_route()) }
  })

  expect (broken is none) == (added == 9_999)
}
