// How names are written in the download, mostly through the running server.
import json
import server/scenarios { TestClient }
import ./scenes { Upload, engineer, engineer_with_route, file_of, outline, upload, with_server }

// Describes a route of 10 m with one lane, and uploads a run that covers it.
fn survey(client: TestClient, route: Str, lane: Str, run: Str) {
  layout = `{"start_cm":0,"end_cm":1000,"lanes":[LANE],"reference_points":{"west":0}}`
  expect client.put("/routes/{route}", layout.replace("LANE", json.quote(lane))).status() == 204
  expect upload(client, run, Upload { route, lane, file: file_of(["0,10,1,1"]) }).status() == 200
}

// The cells of the download's one row, with a comma between them.
fn only_row(client: TestClient, route: Str) -> Text {
  rows = csv.rows(client.get("/routes/{route}/condition.csv").body.trim_prefix("\u{feff}"), ',')
  expect rows.size == 2
  rows[1].join(",")
}

// Gives the name to a route, a lane and a run in turn, and expects this cell for it.
fn expect_cell(client: TestClient, name: Str, cell: Str) {
  for place in 0..3 {
    var names: List<Text> = ["road", "left", "pass"], cells = copy names
    names[place] = name
    cells[place] = cell
    survey(client, names[0], names[1], names[2])
    expect only_row(client, names[0])
      == "{cells[0]},{cells[1]},0,1000,measured,1.000,1.000,2026-06-01,{cells[2]}"
    expect client.delete("/runs/{names[2]}").status() == 204
  }
}

test "a name with a month and a number has a ' in the download, and nowhere else" with scenarios {
  with_server(() => {
    ann = engineer("ann")
    survey(ann, "MAR12", "1-Jun", "june-2026")
    expect only_row(ann, "MAR12")
      == "'MAR12,'1-Jun,0,1000,measured,1.000,1.000,2026-06-01,'june-2026"
    expect outline(ann, "/routes/MAR12/lanes/1-Jun") == "0-1000 june-2026"
    expect ann.get("/routes").text_at("routes.0") == "MAR12"
    expect ann.get("/routes/MAR12/lanes").text_at("lanes.0.lane") == "1-Jun"
    expect ann.get("/routes/MAR12/runs").text_at("runs.0.name") == "june-2026"

    expect ann.delete("/runs/june-2026").status() == 204
    expect only_row(ann, "MAR12") == "'MAR12,'1-Jun,0,1000,gap,,,,"
  })
}

test "a name that a spreadsheet would turn into a date or a number is marked in the CSV"
    with scenarios {
  with_server(() => {
    ann = engineer_with_route()
    expect upload(ann, "2026-06-01", Upload { file: file_of(["0,10,1,1"]) }).status() == 200
    expect ann.get("/routes/A1/condition.csv?status=measured").body.lines()[1]
      == "A1,1,0,1000,measured,1.000,1.000,2026-06-01,'2026-06-01"
    expect outline(ann) == "0-1000 2026-06-01, 1000-10000 gap"
  })
}

test "a route, a lane or a run has one ' just if it looks like a date or a number" with scenarios {
  with_server(() => {
    ann = engineer("ann")
    for name in [
      "Jan-26", "sept-1", "12mar", "1-jun-2026", "May.2026", "DECEMBER_3", "007", "1-2",
    ] {
      expect_cell(ann, name, "'{name}")
    }

    for name in ["june", "A1", "M25", "1", "A1-june", "march-pass-2", "mars12"] {
      expect_cell(ann, name, name)
    }
  })
}

const months: List<Text> = [
  "january", "february", "march", "april", "may", "june", "july", "august", "september", "october",
  "november", "december", "jan", "feb", "mar", "apr", "jun", "jul", "aug", "sep", "sept", "oct",
  "nov", "dec",
]

// Some are nearly months. The first three can make a number or a Bool, which has its ' too.
const other_words: List<Text> = [
  "", "e", "true", "ma", "mars", "janu", "juni", "septe", "amay", "mayjune",
]

// What comes before or after a name's word.
table Filler | text: Str {
  nothing    | ""
  digit      | "7"
  year       | "2026"
  zeros      | "00"
  dash       | "-"
  dot        | "."
  underscore | "_"
  letter     | "x"
  month      | "may"
}

type Fillers = List<Filler> where it.size <= 2

// Each bit of `capitals` is for one letter of the word.
data DrawnName { before: Fillers, is_month: Bool, word: u8, capitals: u16, after: Fillers }

fn DrawnName.spelled(self) -> Text {
  words = if @is_month { months } else { other_words }
  var name = @before.map(filler => filler.text).join("")
  for at, letter in words[Int(@word) % words.size].bytes {
    name.push_char(Char(if (@capitals >> at) & 1 == 1 { letter.upper_ascii() } else { letter }))
  }

  name.add(@after.map(filler => filler.text).join(""))
  if name.is_empty() or "-._".has(name[0]) { "1{name}" } else { name }
}

// The rule for months under "Names in the download" in README.md, and otherwise what the csv
// library does with words.
fn expected_cell(name: Str) -> Text {
  stretches = name.bytes.chunks_by(byte => byte.is_letter()).filter(part => part[0].is_letter())
  if name.bytes.any(byte => byte.is_digit())
      and stretches.size == 1
      and months.any(month => stretches[0].equals_no_case_ascii(month)) {
    return "'{name}"
  }

  var sheet = csv.Writer.for_people(',', [:words])
  sheet.write_row([name])
  csv.rows(sheet.take_text(), ',')[0][0]
}

test "a drawn name's cell follows that rule" (drawn: DrawnName) {
  expect cell_for(drawn.spelled()) == expected_cell(drawn.spelled())
}

// A scene gets few runs, so each tries as many names as a route has lanes.
test "any month with a number has its ', and no other name gains or loses one" (
  drawn: [DrawnName; 32],
) with scenarios {
  with_server(() => {
    ann = engineer("ann")
    names = Set.of(drawn.map(each => each.spelled())).keys()
    route = scenes.long_route.replace(`["1"]`, json.encode(names))
    expect ann.put("/routes/A1", route).status() == 204
    rows = csv.rows(ann.get("/routes/A1/condition.csv").body, ',')
    expect rows[1..].map(row => row[1]) == names.map(name => expected_cell(name))
  })
}

test "every spelling of a month is known, and each run in a lane is marked by its own name"
    with scenarios {
  with_server(() => {
    ann = engineer_with_route(scenes.long_route)
    names = (months + other_words).map(word => "{word}26")
    for at, name in names {
      rows = ["0,1,,", "{at + 1},{at + 2},1,1"]
      expect upload(ann, name, Upload { file: file_of([rows[0], rows[1]]) }).status() == 200
    }

    rows = csv.rows(ann.get("/routes/A1/condition.csv?status=measured").body, ',')
    expect rows[1..].map(row => row[8])
      == months.map(word => "'{word}26")
        + other_words.map(word => if word == "e" { "'e26" } else { "{word}26" })
  })
}
