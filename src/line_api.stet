// The requests that show a route's merged sections and its gaps.
import csv
import error
import json { Json }
import tasks
import server/http { Request, SignedIn }
import server/sheets
import server/verbs { Verbs }
import ./names { Name }
import ./replies { LaneView }
import ./state { database }
import ./views { LinePage, SheetRow, Status, Wanted, batches_of }

pub fn add_routes(edit router: http.Router<Text>) {
  router.read("GET /routes/:route/lanes", list_lanes)
  router.read("GET /routes/:route/lanes/:lane", show_line)

  // The CPU limit starts over only when bytes are sent, and a download of the gaps may pass over
  // a hundred million sections without sending any.
  router.with(http.Options { cpu: 10s }, group => {
    group.stream("GET /routes/:route/condition.csv", download)
  })
}

data LaneList is Json { lanes: List<LaneView> }

fn list_lanes(caller: SignedIn<Text>, request: Request, route: Name) -> LaneList {
  LaneList { lanes: database.read(request, state => replies.lanes(state, caller.id, route)) }
}

fn show_line(
  caller: SignedIn<Text>,
  request: Request,
  route: Name,
  lane: Name,
  wanted: Wanted,
) -> LinePage {
  database.read(request, state => replies.page(state, caller.id, route, lane, wanted))
}

data WantedRows is http.Query { status: Status? }

const byte_order_mark = "\u{feff}"  // It tells Excel that the file is UTF-8.

// Sends every lane of the route, as they all were at one moment.
fn download(
  caller: SignedIn<Text>,
  edit out: http.Stream,
  request: Request,
  route: Name,
  wanted: WantedRows,
) {
  lines = database.read(request, state => replies.lines(state, caller.id, route))
  name = if wanted.status is some(status) { "{route}-{status}.csv" } else { "{route}.csv" }
  out.send_with(http.bytes(200, sheets.content_type, []).as_attachment(name), body => {
    // The rows' names have their ' already, and a writer for people would add another.
    var sheet = csv.Writer.for_programs(',')
    sheet.write_header<SheetRow>()
    body.add(byte_order_mark)
    for batch in batches_of(route, lines) {
      for row in batch.rows(wanted.status) {
        sheet.write_record(row) catch _ { panic("a SheetRow fits its own header") }
      }

      body.add(sheet.take_text())
      if not tasks.yield_now() { fail error.unavailable("the download was interrupted") }
    }
  })
}
