// What an engineer is shown of a lane's line. The claims are about the line, whatever its pieces.
import csv
import format
import json { Json }
import time { Date }
import server/http
import ./line { Span, is_in_order, tiles }
import ./merged { Heading, Merged, Piece, Source, joined }
import ./names { Name }
import ./sheet_names { cell_for }
import ./survey { Position, Roughness, Rutting }

pub type Status = measured | gap

fn status_of(span: Span) -> Status {
  if span.measured is none { :gap } else { :measured }
}

fn is_wanted(span: Span, status: Status?) -> Bool { status is none or status == status_of(span) }

// Whether a request for `status` asks for this span.
pub spec fn is_asked_for(span: Span, status: Status?) -> Bool {
  match status {
    none => true
    some(:gap) => span.measured is none
    some(:measured) => span.measured is not none
  }
}

pub spec fn total_length(spans: [Span], status: Status) -> Int {
  spans.sum(span => if is_asked_for(span, status) { span.end - span.start } else { 0 })
}

pub fn length_of(merged: Merged, status: Status) -> Int {
  claim result == total_length(joined(merged.pieces), status)

  merged.pieces.sum(piece => {
    piece.sum(span => if status_of(span) == status { span.end - span.start } else { 0 })
  })
}

pub proof fn lengths_add_up_to_the_route(spans: [Span], start: Int, end: Int) {
  require tiles(spans, start, end)
  claim total_length(spans, :measured) + total_length(spans, :gap) == end - start

  if spans.last() is some(last) {
    lengths_add_up_to_the_route(spans[..spans.size - 1], start, last.start)
  }
}

pub data SpanView is Json {
  start_cm: Int,
  end_cm: Int,
  status: Status,
  roughness_iri: Roughness?,
  rutting_mm: Rutting?,
  survey_date: Date?,
  run: Text?,
}

// A gap has no values. A section has its own, and the name and date of the run that measured it.
pub spec fn view_of(heading: Heading, span: Span) -> SpanView {
  match span.measured {
    none => SpanView {
      start_cm: span.start,
      end_cm: span.end,
      status: :gap,
      roughness_iri: none,
      rutting_mm: none,
      survey_date: none,
      run: none,
    }
    some(measured) => SpanView {
      start_cm: span.start,
      end_cm: span.end,
      status: :measured,
      roughness_iri: measured.condition.roughness,
      rutting_mm: measured.condition.rutting,
      survey_date: heading.sources.get(measured.survey)?.date,
      run: heading.sources.get(measured.survey)?.run,
    }
  }
}

fn SpanView.of(heading: Heading, span: Span) -> SpanView {
  claim result == view_of(heading, span)

  source = span.measured.map(measured => heading.sources[measured.survey])
  SpanView {
    start_cm: span.start,
    end_cm: span.end,
    status: status_of(span),
    roughness_iri: span.measured?.condition.roughness,
    rutting_mm: span.measured?.condition.rutting,
    survey_date: source?.date,
    run: source?.run,
  }
}

type PageSize = Int where 1 <= it <= 10_000
pub data Wanted is http.Query { from_cm: Position = 0, limit: PageSize = 1_000, status: Status? }

// Pages with the same `revision` are parts of the same line.
pub data LinePage { revision: Text, spans: List<SpanView>, next_cm: Int? }
pub LinePage is Json

// The spans that a request's pages have to show between them.
pub spec fn asked_from(spans: [Span], from_cm: Int, status: Status?) -> [Span] {
  spans.filter(span => span.end > from_cm and is_asked_for(span, status))
}

// The page has the first of the spans that were asked for, and says where the next one starts.
pub spec fn is_page_of(page: LinePage, heading: Heading, spans: [Span], wanted: Wanted) -> Bool {
  asked = asked_from(spans, wanted.from_cm, wanted.status)
  page.revision == heading.revision
    and page.spans == asked.first_items(wanted.limit).map(span => view_of(heading, span))
    and page.next_cm == asked.get(wanted.limit)?.start
}

pub fn page_of(merged: Merged, wanted: Wanted) -> LinePage {
  claim if is_in_order(joined(merged.pieces)) {
    is_page_of(result, merged.heading, joined(merged.pieces), wanted)
  }

  // One more than fits says where the next page starts.
  spans = first_wanted(merged.pieces, wanted, wanted.limit + 1)
  LinePage {
    revision: merged.heading.revision,
    spans: spans.first_items(wanted.limit).map(span => SpanView.of(merged.heading, span)),
    next_cm: spans.get(wanted.limit)?.start,
  }
}

fn first_wanted(pieces: [Piece], wanted: Wanted, count: Size) -> List<Span> {
  spec is_sorted = is_in_order(joined(pieces))
  claim if is_sorted {
    result == asked_from(joined(pieces), wanted.from_cm, wanted.status).first_items(count)
  }

  var spans = List<Span>()
  for number, piece in pieces {
    invariant if is_sorted {
      spans
        == asked_from(joined(pieces[..number]), wanted.from_cm, wanted.status).first_items(count)
    }

    prove joined(pieces) == joined(pieces[..number]) + piece.value + joined(pieces[number + 1..])
    spans.append(first_wanted_in(piece, wanted, count - spans.size))
  }

  spans
}

fn first_wanted_in(piece: [Span], wanted: Wanted, count: Size) -> List<Span> {
  spec is_sorted = is_in_order(piece)
  claim if is_sorted {
    result == asked_from(piece, wanted.from_cm, wanted.status).first_items(count)
  }

  first = piece.partition_point(span => span.end <= wanted.from_cm)

  var spans = List<Span>()
  for at in first..piece.size {
    invariant spans.size <= count
    invariant if is_sorted {
      spans == asked_from(piece[..at], wanted.from_cm, wanted.status)
    }

    if spans.size == count { break }
    if is_wanted(piece[at], wanted.status) { spans.push(piece[at]) }
  }

  spans
}

// Asking again from a page's `next_cm` gives just the spans that come after that page.
pub proof fn pages_skip_and_repeat_nothing(
  spans: [Span],
  from_cm: Int,
  status: Status?,
  limit: Size,
) {
  require is_in_order(spans), limit < asked_from(spans, from_cm, status).size

  spec asked = asked_from(spans, from_cm, status)
  claim asked_from(spans, asked[limit].start, status) == asked[limit..]
}

pub data SheetRow is csv.Csv { route: Str, lane: Str, span: format.Flat<SpanView> }

// A lane's name, and its line.
pub type LaneLine = (Name, Merged)

// A download can be millions of rows, so they're made and sent a piece of a line at a time. A
// batch's names are already as their cells have them.
pub data Batch { route: Text, lane: Text, heading: Frozen<Heading>, piece: Piece }

fn with_cells(heading: Heading) -> Heading {
  claim result.sources.size == heading.sources.size
  claim every at, source in heading.sources {
    result.sources[at].run == cell_for(source.run) and result.sources[at].date == source.date
  }

  sources = heading.sources.map(source => Source { run: cell_for(source.run), date: source.date })
  Heading { revision: heading.revision, sources }
}

spec fn rows_for(
  route: Str,
  lane: Str,
  heading: Heading,
  spans: [Span],
  status: Status?,
) -> [SheetRow] {
  spans
    .filter(span => is_asked_for(span, status))
    .map(span => SheetRow { route, lane, span: format.Flat(view_of(heading, span)) })
}

spec fn rows_in(batches: [Batch], status: Status?) -> [SheetRow] {
  batches.flat_map(batch => rows_for(batch.route, batch.lane, batch.heading, batch.piece, status))
}

// A row for each span that was asked for, in order, one lane after another.
spec fn whole_sheet(lines: [LaneLine], route: Str, status: Status?) -> [SheetRow] {
  lines.flat_map(
    ((lane, merged)) => rows_for(
      cell_for(route),
      cell_for(lane),
      with_cells(merged.heading),
      joined(merged.pieces),
      status,
    )
  )
}

pub fn batches_of(route: Str, lines: [LaneLine]) -> List<Batch> {
  claim every status: Status? { rows_in(result, status) == whole_sheet(lines, route, status) }

  route_cell = cell_for(route)
  var batches = List<Batch>()
  for done, (lane, merged) in lines {
    invariant every status: Status? {
      rows_in(batches, status) == whole_sheet(lines[..done], route, status)
    }

    (lane_cell, heading) = (cell_for(lane), Frozen.of(with_cells(merged.heading)))
    for number, piece in merged.pieces {
      invariant every status: Status? {
        rows_in(batches, status)
          == whole_sheet(lines[..done], route, status)
            + rows_for(route_cell, lane_cell, heading, joined(merged.pieces[..number]), status)
      }

      batches.push(Batch { route: route_cell, lane: lane_cell, heading, piece })
    }
  }

  batches
}

pub fn Batch.rows(self, status: Status?) -> List<SheetRow> {
  claim result == rows_for(@route, @lane, @heading, @piece, status)

  @piece.filter(span => is_wanted(span, status)).map(span => SheetRow {
    route: @route,
    lane: @lane,
    span: format.Flat(SpanView.of(@heading, span)),
  })
}
