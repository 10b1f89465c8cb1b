import tasks
import ./survey { Recording }

const header = "from_m,to_m,roughness_iri,rutting_mm\n"

fn read_trace(contents: [u8], direction: Direction) -> Trace { read_run(contents, direction).trace }

fn refusal(contents: [u8], direction: Direction = :forward) -> Text {
  _ = read_run(contents, direction) catch e {
    expect e.status == 400
    return "{e.public_message()}"
  }

  "accepted"
}

test "meters become centimeters, and the first row is the origin even if it's blank" {
  trace = read_trace(header + "120.5,110.5,,\n110.5,107.25,1.234,5\n", :reverse)
  expect trace.origin == 12_050
  expect trace.recordings == [
    Recording { from: 11_050, to: 10_725, condition: Condition { roughness: 1.234, rutting: 5 } },
  ]
}

test "a spreadsheet's file is read, whatever the order of its columns" {
  file = "\u{feff}Speed, Rutting_mm,Roughness_IRI,to_m,from_m\r\n80, 4 ,1.5,10,0\r\n\r\n"
  expect read_trace(file, :forward).recordings
    == [Recording { from: 0, to: 1_000, condition: Condition { roughness: 1.5, rutting: 4 } }]
}

test "columns that aren't read may have the same name" {
  file = "from_m,to_m,roughness_iri,flag,rutting_mm,flag\n0,10,1.5,ok,4,ok\n"
  expect refusal(file) == "accepted"
}

// There are few, so that they often repeat.
const other_headings: List<Text> = [
  "", " ", "flag", "Flag ", "0", "1 flag", "to", "speed,\n\"km/h\"",
]

data OtherColumn { place: u8, heading: u8, cell: Text }

fn file_with(others: [OtherColumn], take rows: List<List<Text>>) -> Text {
  for other in others {
    place = Int(other.place) % (rows[0].size + 1)
    heading = other_headings[Int(other.heading) % other_headings.size]
    for number, edit row in rows {
      row.insert(place, if number == 0 { heading } else { other.cell })
    }
  }

  var file = csv.Writer.for_programs(',')
  for row in rows { file.write_row(row) }
  file.take_text()
}

type OtherColumns = List<OtherColumn> where it.size <= max_columns - 5

test "other columns make no difference, whatever they're called and wherever they are" (
  others: OtherColumns,
) {
  plain = header + "0,10,1.5,4\n10,20,,\n20,25,2,0\n"
  expect read_trace(file_with(others, csv.rows(plain, ',')), :forward)
    == read_trace(plain, :forward)
}

test "a column that's read can't be given twice" (others: OtherColumns) {
  twice = "from_m,to_m,roughness_iri,rutting_mm,{each("to_m", " Rutting_MM")}\n0,10,1,1,5\n"
  expect refusal(file_with(others, csv.rows(twice, ',')))
    == "two columns have the same name, on line 1"
}

test "a heading's line breaks count toward a bad row's line" {
  file = "\u{feff}\n\"a\nb\",\"a\nb\",{header},,0,10,1,1\n,,10,20,1,\n"
  expect refusal(file).ends_with("line 6")
}

test "a row of commas is refused before it fills the memory" {
  file = header + ",".repeat(1_000_000)
  limits = tasks.Limits { memory: 8 << 20 }
  expect tasks.isolated(limits: limits, () => refusal(file)).ends_with("line 2")
}

test "empty rows are skipped, aren't the origin, and count toward a bad row's line" {
  file = header + ",,,\n100,110,1,2\n , , , \n,,\n110,120,3,4\n,,,\n"
  trace = read_trace(file, :forward)
  expect trace.origin == 10_000
  expect trace.recordings == [
    Recording { from: 10_000, to: 11_000, condition: Condition { roughness: 1, rutting: 2 } },
    Recording { from: 11_000, to: 12_000, condition: Condition { roughness: 3, rutting: 4 } },
  ]

  expect refusal(file.replace("110,120,3,4", each("110,120,x,4", ",,3,4"))).contains("on line 6")
}

test "an empty row may have as many cells as a file may have columns" {
  expect refusal(header + "0,10,1,1\n" + ",".repeat(999)) == "accepted"
  expect refusal(header + "0,10,1,1\n" + ",".repeat(1_000)).ends_with("line 3")
}

const empty_cells: List<Text> = ["", " ", "   ", `""`, `" "`]

type EmptyCells = List<u8> where it.size <= max_columns
data EmptyRow { place: u8, cells: EmptyCells }

test "empty rows make no difference, wherever they are below the header" (empties: List<EmptyRow>) {
  // The second line of the note only looks like an empty row.
  var rows: List<Text> = ["note,{header.trim()}", "\"a\n\"\"\n\",5,15,,", ",15,20,2,0"]
  plain = rows.join("\n")
  for empty in empties {
    cells = empty.cells.map(kind => empty_cells[Int(kind) % empty_cells.size])
    rows.insert(1 + Int(empty.place) % rows.size, cells.join(","))
  }

  expect read_trace(rows.join(each("\n", "\r\n")), :forward) == read_trace(plain, :forward)
}

test "a row with anything else in a cell isn't skipped" {
  row = each("x,,,,", ",,,,x", ",,,,,x", ",\t,,,", `",",,,,`, `"""",,,,`, ` "",,,,`, ",,,,\r")
  expect refusal("note,{header},0,10,1,1\n{row}").contains("line 3")
}

test "a line inside a quoted cell isn't an empty row" {
  expect refusal(header + "0,10,1,1\n10,20,\"\n\" \"\n\",\n")
    == "there's text after a cell's closing quote, on line 4"
}

// Only a blank line is skipped above the header.
expect refusal(",,,\n" + header + "0,10,1,1\n").contains("from_m")

test "a bad row is refused, with its line" {
  row = each(
    "20,10,1,1",
    "10,20.01,1,1",
    "9.99,19.99,1,1",
    "10,20,1,",
    "10,20,,1",
    "10,20,-1,1",
    "10,20,1,9999",
    "10,20,100.001,1",
    "10,20,1,1000.001",
    "10,19.999,1,1",
    "ten,20,1,1",
    "10000000,10000010,1,1",
    "10,20,1",
    "10,20,1,\"1",
  )

  expect refusal(header + "0,10,1,1\n{row}\n").contains("line 3")
}

expect refusal(header + "0,10,1,1\n", :reverse)
  == "chainage must count up in a forward run, and down in reverse, on line 2"

expect refusal(header + "0,10,100,1000\n10,20,0,0\n") == "accepted"

expect refusal(each("", "\n", header.trim(), header, header + "0,10,,\n", header + ",,,\n"))
  == "the file has no readings"

expect refusal([0xff, 0xfe]) == "the file isn't UTF-8 text"
expect refusal("from_m,to_m,roughness_iri\n0,10,1\n").contains("rutting_mm")

test "any rows are either read or refused with a 400" (
  rows: List<(Int, Int, i8)>,
  direction: Direction,
) {
  _ = refusal(
    header + rows.map(((from, to, value)) => "{from},{to},{value},1\n").join(""),
    direction,
  )
}

const marked_header = "from_m,to_m,roughness_iri,rutting_mm,reference_point\n"

test "a name is a mark at its row's from_m, even if the row has no values" {
  rows = "500,490,1,1, \n\n413,403,2,2,\t Old Bridge \n,,,,\n403,393,,,\"a,b\"\n393,383,,,\"\"\n"
  heading = each("reference_point", " Reference_POINT ")
  expect read_run(marked_header.replace("reference_point", heading) + rows, :reverse).marks == [
    MarkedRow { point: "Old Bridge", distance: 8_700, line: 4 },
    MarkedRow { point: "a,b", distance: 9_700, line: 6 },
  ]
}

test "a mark is found wherever its column is" (others: OtherColumns) {
  plain = marked_header + "0,10,1.5,4,\n10,20,,,bridge\n"
  marks = read_run(file_with(others, csv.rows(plain, ',')), :forward).marks
  expect marks.map(mark => (mark.point, mark.distance)) == [("bridge", 1_000)]
}

expect read_run(header + "0,10,1,1\n", :forward).marks.is_empty()
expect refusal(marked_header + "0,10,1,1,\n,,,,bridge\n").contains("on line 3")

test "the column for marks can be given twice only if there are none" {
  twice = "Reference_point,{marked_header}"
  expect refusal(twice + ",0,10,1,1, \n") == "accepted"
  expect refusal(twice + each("west,0,10,1,1,", ",0,10,1,1,west", "west,0,10,1,1,west"))
    == "two columns have the same name, on line 1"
}

test "a file with more marks than a lane may have still has too many once it's read" {
  rows = List.filled_by(max_marks_on_lane + 2, at => "{at},{at + 1},1,1,p{at}\n")
  file = read_run(marked_header + rows.join(""), :forward)
  expect file.marks.size == 50_001 and file.trace.recordings.size == 50_002
}
