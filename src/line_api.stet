// The requests that show a route's merged sections and its gaps.
import csv
import json { Json }
import server/http { Request, SignedIn }
import server/sheets
import server/verbs { Verbs }
import ./access
import ./merges { Progress }
import ./names { Name }
import ./state { database, LaneKey, State }
import ./views { LinePage, SheetRow, Status, Wanted, batches_of, length_of, page_of }

pub fn add_routes(edit router: http.Router<Text>) {
  router.read("GET /routes/:route/lanes", list_lanes)
  router.read("GET /routes/:route/lanes/:lane", show_line)
  router.stream("GET /routes/:route/condition.csv", download)
}

data LaneView is Json {
  lane: Text,
  status: Progress,
  measured_cm: Int? = none,
  gap_cm: Int? = none,
}

data LaneList is Json { lanes: List<LaneView> }

fn list_lanes(caller: SignedIn<Text>, request: Request, route: Name) -> LaneList {
  database.read(request, state => {
    district = access.district_for(state, caller.id)
    lanes = district.route(state, route).lanes
    LaneList { lanes: lanes.map(lane => LaneView.of(state, (district.name, route, lane))) }
  })
}

fn LaneView.of(state: State, key: LaneKey) -> LaneView {
  lane = key.2
  if state.pending.has(key) { return LaneView { lane, status: :merging } }

  merged = state.line(key) else panic("each lane is merged or waiting to be")
  LaneView {
    lane,
    status: :merged,
    measured_cm: length_of(merged, :measured),
    gap_cm: length_of(merged, :gap),
  }
}

fn show_line(
  caller: SignedIn<Text>,
  request: Request,
  route: Name,
  lane: Name,
  wanted: Wanted,
) -> LinePage {
  database.read(request, state => {
    page_of(access.district_for(state, caller.id).line(state, route, lane), wanted)
  })
}

data WantedRows is http.Query { status: Status? }

const byte_order_mark = "\u{feff}"  // It tells Excel that the file is UTF-8.

// Sends every lane of the route, as they all were at one moment.
fn download(
  caller: SignedIn<Text>,
  edit out: http.Stream,
  request: Request,
  route: Name,
  wanted: WantedRows,
) {
  lines = database.read(request, state => {
    district = access.district_for(state, caller.id)
    district.route(state, route).lanes.map(lane => (copy lane, district.line(state, route, lane)))
  })

  name = if wanted.status is some(status) { "{route}-{status}.csv" } else { "{route}.csv" }
  out.send_with(http.bytes(200, sheets.content_type, []).as_attachment(name), body => {
    var sheet = csv.Writer.for_people(',')
    sheet.write_header<SheetRow>()
    body.add(byte_order_mark)
    for batch in batches_of(lines) {
      for row in batch.rows(route, wanted.status) {
        sheet.write_record(row) catch _ { panic("a SheetRow fits its own header") }
      }

      body.add(sheet.take_text())
    }
  })
}
