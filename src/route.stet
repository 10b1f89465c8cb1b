// A highway route, as a district describes it.
import ./line { Extent }
import ./names { Name }
import ./refusals { invalid }
import ./survey { Position }

const max_length = 200_000_000  // 2,000 km

pub type PointName = Text where 1 <= it.size <= 64

pub type Lanes = List<Name>
  where 1 <= it.size <= 32 and Set.of(it).size == it.size, "must be 1 to 32 different names"

// `reference_points` are the marked places where a run can begin.
pub data Route { extent: Extent, lanes: Lanes, reference_points: Map<PointName, Position> }

// Fails with a 400 unless these describe a route.
pub fn Route.new(
  start: Position,
  end: Position,
  take lanes: Lanes,
  take reference_points: Map<PointName, Position>,
) -> Route {
  // So a van can leave the route only by the end that it drives toward.
  claim if succeeds {
    every _, position in result.reference_points {
      result.extent.start <= position <= result.extent.end
    }
  }

  if end <= start { fail invalid("end_cm", "must be more than start_cm") }
  if end - start > max_length {
    fail invalid("end_cm", "must be within 2,000 km of start_cm")
  }

  if reference_points.any((_, position) => not (start <= position <= end)) {
    fail invalid("reference_points", "must be from start_cm to end_cm")
  }

  Route { extent: Extent { start, end }, lanes, reference_points }
}
