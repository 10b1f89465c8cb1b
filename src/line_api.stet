// The requests that show a route's merged sections and its gaps.
import json { Json }
import time { Date }
import server/http { Request, SignedIn }
import server/verbs { Verbs }
import ./access
import ./line { Span }
import ./names { Name }
import ./state { database, Merged }
import ./survey { Position, Roughness, Rutting }

pub fn add_routes(edit router: http.Router<Text>) {
  router.read("GET /routes/:route/lanes/:lane", show_line)
}

type Status = measured | gap

fn status_of(span: Span) -> Status {
  if span.measured is none { :gap } else { :measured }
}

data SpanView is Json {
  start_cm: Int,
  end_cm: Int,
  status: Status,
  roughness_iri: Roughness?,
  rutting_mm: Rutting?,
  survey_date: Date?,
  run: Text?,
}

fn SpanView.of(merged: Merged, span: Span) -> SpanView {
  source = span.measured.map(measured => merged.sources[measured.survey])
  SpanView {
    start_cm: span.start,
    end_cm: span.end,
    status: status_of(span),
    roughness_iri: span.measured?.condition.roughness,
    rutting_mm: span.measured?.condition.rutting,
    survey_date: source?.date,
    run: source?.run,
  }
}

type PageSize = Int where 1 <= it <= 10_000
data Wanted is http.Query { from_cm: Position = 0, limit: PageSize = 1_000, status: Status? }

// Pages with the same `revision` are parts of the same line.
data LinePage { revision: Text, spans: List<SpanView>, next_cm: Int? }
LinePage is Json

fn show_line(
  caller: SignedIn<Text>,
  request: Request,
  route: Name,
  lane: Name,
  wanted: Wanted,
) -> LinePage {
  database.read(request, state => {
    page_of(access.district_for(state, caller.id).line(state, route, lane), wanted)
  })
}

fn page_of(merged: Merged, wanted: Wanted) -> LinePage {
  var page = LinePage { revision: merged.revision, spans: [], next_cm: none }
  first = merged.line.spans.partition_point(span => span.end <= wanted.from_cm)
  for span in merged.line.spans[first..] {
    if wanted.status is some(status) and status != status_of(span) { continue }
    if page.spans.size == wanted.limit {
      page.next_cm = span.start
      break
    }

    page.spans.push(SpanView.of(merged, span))
  }

  page
}
