// Reads the CSV file that a van's run is uploaded as. README.md describes it.
import csv
import error
import ./limits { max_marks_on_lane }
import ./marks { MarkedRow }
import ./refusals
import ./survey { BadInterval, Condition, Direction, Hundredths, Roughness, Rutting, Trace, driven }

const max_columns = 1_000
const mark_column = "reference_point"

type Meters = Hundredths where -10_000_000 <= it <= 10_000_000

data Row is csv.Csv {
  from_m: Meters,
  to_m: Meters,
  roughness_iri: Roughness?,
  rutting_mm: Rutting?,
}

pub data SurveyFile { trace: Trace, marks: List<MarkedRow> }

// Fails with a 400 that gives the line, unless the whole file is valid and measured something.
pub fn read_run(contents: [u8], direction: Direction) -> SurveyFile fails error.Error {
  // A mark is never inside a reading.
  claim if succeeds {
    every mark in result.marks { result.trace.has_break_at(mark.distance) }
  }

  text = contents.utf8() else fail refusals.not_text()
  file = read_rows(text, direction) catch failure {
    match failure {
      csv.ParseError(e) => fail e.error()
      csv.RecordError(e) => fail e.error()
      error.Error(e) => fail e
    }
  }

  if file.trace.recordings.is_empty() { fail refusals.no_readings() }
  file
}

fn read_rows(text: Str, direction: Direction) -> SurveyFile {
  header = read_header(text)

  // The csv reader would refuse some files that are fine, so it's given a copy with two changes.
  // Every row stays on its line. `csv.with_changes` won't do, since it parses the whole file with
  // no limit on a row's cells.
  var readable = header.with_unread_columns_numbered()
  add_with_empty_rows_blank(edit readable, header.rows_below(text))
  var rows = csv.named_reader(readable, ',', max_columns)
  rows.rename_columns(column_name)
  if not rows.next() { fail refusals.no_readings() }

  var trace = Trace(direction, origin: current_row(rows).from_m.units), marks = List<MarkedRow>()
  loop {
    invariant trace.direction == direction and every mark in marks {
      trace.has_break_at(mark.distance) and mark.distance <= (trace.reached - trace.origin).abs()
    }

    row = current_row(rows)
    trace.add(
      row.from_m.units,
      row.to_m.units,
      row.condition(rows.line),
    ) catch BadInterval(reason) {
      fail refusals.bad_interval(reason, rows.line)
    }

    // One mark more than a lane may have is enough to get the run refused, and millions would fill
    // the request's memory.
    if header.marked_point(rows.row) is some(point) and marks.size <= max_marks_on_lane {
      distance = driven(direction, trace.origin, row.from_m.units)
      marks.push(MarkedRow { point, distance, line: rows.line })
    }

    if not rows.next() { return SurveyFile { trace, marks } }
  }
}

data Header { headings: List<Text>, line: Size, mark_columns: List<Int> }

fn read_header(text: Str) -> Header {
  var rows = csv.reader(text, ',')
  rows.max_cells = max_columns
  if not rows.next() { fail refusals.no_readings() }

  var mark_columns = List<Int>()
  for column, heading in rows.row {
    if column_name(heading) == mark_column { mark_columns.push(column) }
  }

  Header { headings: rows.row, line: rows.line, mark_columns }
}

const padding = ascii_set(" \t")

// A file without marks has always been accepted with this column twice, so only a mark refuses it.
fn Header.marked_point(self, cells: [Text]) -> Text? {
  for column in @mark_columns {
    point = cells[column].trim_chars(padding)
    if point.is_empty() { continue }
    if @mark_columns.size > 1 { fail csv.ParseError { line: @line, kind: :duplicate_column } }
    return point
  }

  none
}

fn column_name(heading: Str) -> Text { heading.trim().lower_ascii() }

// Returns the file as far as the end of its header. The reader refuses two columns with one name,
// even if a Row has neither, so each heading that isn't read gets its column's number.
fn Header.with_unread_columns_numbered(self) -> Text {
  read_columns = csv.column_names<Row>()
  var numbered = csv.Writer.for_programs(',')
  for column, heading in @headings {
    is_read = read_columns.has(column_name(heading))
    numbered.write_cell(if is_read { heading } else { "{column} {heading}" })
  }

  "\n".repeat(@line - 1) + numbered.take_text()
}

// Returns the rest of the file that this is the header of.
fn Header.rows_below(self, text: Str) -> Str {
  last_line = @line + @headings.sum(heading => heading.count("\n"))
  var below: Str = text
  for _ in 0..last_line { below = below.cut('\n').1 else "" }
  below
}

// The reader refuses an empty row of the wrong length, but skips a blank line.
fn add_with_empty_rows_blank(edit file: Text, rows: Str) {
  var rest: Str = rows, is_in_quotes = false
  loop {
    (line, below) = rest.cut('\n')
    cells = if below is none { line } else { line.trim_suffix("\r") }
    if is_in_quotes or not is_empty_row(cells) { file.add(line) }
    if line.count("\"") % 2 == 1 { is_in_quotes = not is_in_quotes }
    rest = below else return
    file.push('\n')
  }
}

fn is_empty_row(line: Str) -> Bool {
  line.split(',').all(cell => is_empty_cell(cell)) and line.count(",") < max_columns
}

fn is_empty_cell(cell: Str) -> Bool {
  unquoted = cell.strip_prefix("\"")?.strip_suffix("\"") else cell
  unquoted.bytes.all(byte => byte == ' ')
}

fn current_row(rows: csv.Reader) -> Row { rows.decode<Row>(csv.RecordOptions { trim_cells: true }) }

// A row with neither value is an interval that the van drove without measuring.
fn Row.condition(self, line: Int) -> Condition? {
  match (@roughness_iri, @rutting_mm) {
    (some(roughness), some(rutting)) => Condition { roughness, rutting }
    (none, none) => none
    else => fail refusals.one_value_only(line)
  }
}
