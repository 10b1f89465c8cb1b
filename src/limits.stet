// How much a district may store. The messages in `State.rules` give these numbers too.

pub const max_routes_in_district = 10_000

// These bound the time and the memory that one merge takes, or one change to a route.
pub const max_runs_on_lane = 1_000
pub const max_readings_on_lane = 2_000_000
pub const max_marks_on_lane = 50_000
