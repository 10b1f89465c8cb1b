// Proves that what an engineer reads doesn't depend on another district. Nothing calls this code.
import error
import ./marks { MarkView }
import ./merged { Merged }
import ./replies { LaneView }
import ./route { Route }
import ./run { Run }
import ./state { LaneKey, State }
import ./views { LaneLine, LinePage, Wanted }

type Outcome<T> = replied(T) | refused(error.Error)

// A refusal could give a secret away too.
fn outcome<T: Owned>(reply: fn() -> T fails error.Error) -> Outcome<T> {
  :replied(reply() catch refusal { return :refused(refusal) })
}

spec fn agree_on_lane(one: State, other: State, lane: LaneKey) -> Bool {
  one.pending.row(lane) == other.pending.row(lane)
    and one.lines.row(lane) == other.lines.row(lane)
    and every number: Int { one.piece(lane, number) == other.piece(lane, number) }
}

spec fn agree_on_district(one: State, other: State, district: Str) -> Bool {
  every name: Text {
    identical(one.routes.row((district, name)), other.routes.row((district, name)))
      and identical(one.runs.row((district, name)), other.runs.row((district, name)))
      and every lane: Text { agree_on_lane(one, other, (district, name, lane)) }
  }
}

// The two states may differ in any way, except in the member's own row and their district's.
spec fn look_alike_to(member_id: Str, one: State, other: State) -> Bool {
  own_row = one.engineers.row(member_id)
  own_row == other.engineers.row(member_id)
    and (own_row is not some(engineer) or agree_on_district(one, other, engineer.district))
}

pub fn route_is_private(one: State, other: State, member_id: Str, name: Str) -> ProofOnly<Bool>
    fails nothing {
  claim result

  first = outcome(() => replies.route(one, member_id, name))
  second = outcome(() => replies.route(other, member_id, name))
  proof_only(if look_alike_to(member_id, one, other) { identical(first, second) })
}

pub fn run_is_private(one: State, other: State, member_id: Str, name: Str) -> ProofOnly<Bool>
    fails nothing {
  claim result

  first = outcome(() => replies.run(one, member_id, name))
  second = outcome(() => replies.run(other, member_id, name))
  proof_only(if look_alike_to(member_id, one, other) { identical(first, second) })
}

pub fn marks_are_private(one: State, other: State, member_id: Str, name: Str) -> ProofOnly<Bool>
    fails nothing {
  claim result

  first = outcome(() => replies.marks(one, member_id, name))
  second = outcome(() => replies.marks(other, member_id, name))
  proof_only(if look_alike_to(member_id, one, other) { identical(first, second) })
}

pub fn page_is_private(
  one: State,
  other: State,
  member_id: Str,
  route: Str,
  lane: Str,
  wanted: Wanted,
) -> ProofOnly<Bool> fails nothing {
  claim result

  first = outcome(() => replies.page(one, member_id, route, lane, wanted))
  second = outcome(() => replies.page(other, member_id, route, lane, wanted))
  proof_only(if look_alike_to(member_id, one, other) { identical(first, second) })
}

pub fn lanes_are_private(one: State, other: State, member_id: Str, route: Str) -> ProofOnly<Bool>
    fails nothing {
  claim result

  first = outcome(() => replies.lanes(one, member_id, route))
  second = outcome(() => replies.lanes(other, member_id, route))
  proof_only(if look_alike_to(member_id, one, other) { identical(first, second) })
}

pub fn download_is_private(one: State, other: State, member_id: Str, route: Str) -> ProofOnly<Bool>
    fails nothing {
  claim result

  first = outcome(() => replies.lines(one, member_id, route))
  second = outcome(() => replies.lines(other, member_id, route))
  proof_only(if look_alike_to(member_id, one, other) { identical(first, second) })
}
