// What an engineer is shown of a lane's line. The claims are about the line, whatever its pieces.
import json { Json }
import time { Date }
import server/http
import ./line { Span, tiles }
import ./merged { Heading, Merged, joined }
import ./survey { Position, Roughness, Rutting }

pub type Status = measured | gap

fn status_of(span: Span) -> Status {
  if span.measured is none { :gap } else { :measured }
}

pub fn is_wanted(span: Span, status: Status?) -> Bool {
  status is none or status == status_of(span)
}

// Whether a request for `status` asks for this span.
pub spec fn is_asked_for(span: Span, status: Status?) -> Bool {
  match status {
    none => true
    some(:gap) => span.measured is none
    some(:measured) => span.measured is not none
  }
}

pub spec fn total_length(spans: [Span], status: Status) -> Int {
  spans.sum(span => if is_asked_for(span, status) { span.end - span.start } else { 0 })
}

pub fn length_of(merged: Merged, status: Status) -> Int {
  claim result == total_length(joined(merged.pieces), status)

  merged.pieces.sum(piece => {
    piece.sum(span => if status_of(span) == status { span.end - span.start } else { 0 })
  })
}

pub proof fn lengths_add_up_to_the_route(spans: [Span], start: Int, end: Int) {
  require tiles(spans, start, end)
  claim total_length(spans, :measured) + total_length(spans, :gap) == end - start

  if spans.last() is some(last) {
    lengths_add_up_to_the_route(spans[..spans.size - 1], start, last.start)
  }
}

pub data SpanView is Json {
  start_cm: Int,
  end_cm: Int,
  status: Status,
  roughness_iri: Roughness?,
  rutting_mm: Rutting?,
  survey_date: Date?,
  run: Text?,
}

// A gap has no values. A section has its own, and the name and date of the run that measured it.
pub spec fn view_of(heading: Heading, span: Span) -> SpanView {
  match span.measured {
    none => SpanView {
      start_cm: span.start,
      end_cm: span.end,
      status: :gap,
      roughness_iri: none,
      rutting_mm: none,
      survey_date: none,
      run: none,
    }
    some(measured) => SpanView {
      start_cm: span.start,
      end_cm: span.end,
      status: :measured,
      roughness_iri: measured.condition.roughness,
      rutting_mm: measured.condition.rutting,
      survey_date: heading.sources.get(measured.survey)?.date,
      run: heading.sources.get(measured.survey)?.run,
    }
  }
}

pub fn SpanView.of(heading: Heading, span: Span) -> SpanView {
  claim result == view_of(heading, span)

  source = span.measured.map(measured => heading.sources[measured.survey])
  SpanView {
    start_cm: span.start,
    end_cm: span.end,
    status: status_of(span),
    roughness_iri: span.measured?.condition.roughness,
    rutting_mm: span.measured?.condition.rutting,
    survey_date: source?.date,
    run: source?.run,
  }
}

type PageSize = Int where 1 <= it <= 10_000
pub data Wanted is http.Query { from_cm: Position = 0, limit: PageSize = 1_000, status: Status? }

// Pages with the same `revision` are parts of the same line.
pub data LinePage { revision: Text, spans: List<SpanView>, next_cm: Int? }
pub LinePage is Json

pub fn page_of(merged: Merged, wanted: Wanted) -> LinePage {
  var page = LinePage { revision: merged.heading.revision, spans: [], next_cm: none }
  for piece in merged.pieces {
    first = piece.partition_point(span => span.end <= wanted.from_cm)
    for span in piece[first..] {
      if not is_wanted(span, wanted.status) { continue }
      if page.spans.size == wanted.limit {
        page.next_cm = span.start
        return page
      }

      page.spans.push(SpanView.of(merged.heading, span))
    }
  }

  page
}
