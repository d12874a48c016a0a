// The tests of choosing columns are in header.tests, and those of names in spelling.tests.

pub fn refusal(text: Str, forecast_names: [Text] = []) -> Text {
  _ = parse(text, forecast_names) catch Invalid(e) { return "{e.line}: {e.reason}" }
  "accepted"
}

// Rows: each is a case of its airport, or is listed.

test "cases are grouped by airport, however its name is typed" {
  sample = parse(
    "\u{feff}Time, Observed ,F1,Airport,F2\r\n06Z,5,4,lfpg,6\r\n\r\n,0,1, EGLL,2\r\n,9, 8,LFPG,7"
  )
  expect sample.forecast_columns == ["f1", "f2"]
  expect sample.airports == [
    Airport { name: "EGLL", cases: [Case { observed: 0, forecasts: [1, 2] }] },
    Airport {
      name: "LFPG",
      cases: [Case { observed: 5, forecasts: [4, 6] }, Case { observed: 9, forecasts: [8, 7] }],
    },
  ]
}

test "rows with nothing to rank are listed" {
  sample = parse("airport,observed,f1,f2\nX,,1,2\n\nY,3,,M\n")
  expect sample.airports.is_empty()
  expect sample.left_out == [
    LeftOut { line: 2, airport: "X", gap: :observation },
    LeftOut { line: 4, airport: "Y", gap: :forecasts },
  ]
}

test "every row is a case or is listed" (rows: List<(Bool, Knots?, Knots?, Knots?)>) {
  var text = "airport,observed,f1,f2\n"
  for (is_first, observed, a, b) in rows {
    cells = [observed, a, b].map(wind => wind.map(knots => "{knots}") else "")
    text.add("{if is_first { "X" } else { "Y" }},{cells.join(",")}\n")
  }

  sample = parse(text)
  usable = rows.count(((_, observed, a, b)) => observed is not none and (a else b) is not none)
  expect sample.airports.sum(airport => airport.cases.size) == usable
  expect sample.left_out.size == rows.size - usable
}

type Name = egll | egpb | lfpg  // These are in alphabetical order.
type Mark = blank | letter | word

fn cell_for(wind: Knots?, mark: Mark) -> Text {
  if wind is some(knots) { return "{knots}" }
  match mark {
    :blank => ""
    :letter => "M"
    :word => " na "
  }
}

test "every wind is read as written, for its own airport" (
  rows: List<(Name, Bool, Mark, Knots?, (Knots?, Knots?, Knots?))>,
  ends_in_cr: Bool,
) {
  // The reference cells hold numbers, so that one would be noticed if it were read as a forecast.
  var lines: List<Text> = ["f1,Case,observed,f2,date,airport,f3,time"]
  var expected = Sample { forecast_columns: ["f1", "f2", "f3"], airports: [], left_out: [] }
  var cases = List.filled(Name.all.size, List<Case>())
  for (name, is_quoted, mark, observation, (a, b, c)) in rows {
    airport = name.name.upper_ascii()
    typed = if is_quoted { "\" {name.name}\"" } else { copy airport }
    cells = [a, observation, b, c].map(wind => cell_for(wind, mark))
    lines.push("{cells[0]},{lines.size},{cells[1]},{cells[2]},2,{typed},{cells[3]},3")

    var forecasts = List<Knots>()
    for wind in [a, b, c] {
      if wind is some(knots) { forecasts.push(knots) }
    }

    if observation is some(observed) and forecasts.size >= 1 {
      cases[Int(name)].push(Case { observed, forecasts, date: "2" })
    } else {
      gap: Gap = if observation is none { :observation } else { :forecasts }
      expected.left_out.push(LeftOut { line: lines.size, airport, gap })
    }
  }

  for at, its_cases in cases {
    if its_cases.size >= 1 {
      expected.airports.push(Airport { name: Name.all[at].name.upper_ascii(), cases: its_cases })
    }
  }

  expect parse(lines.join(if ends_in_cr { "\r\n" } else { "\n" })) == expected
}

// Missing cells.

test "a missing forecast is not a calm" {
  sample = parse("airport,observed,f1,f2,f3\nX,3,0,{each("", " ", "M", "NA", "na")},4")
  expect sample.airports[0].cases == [Case { observed: 3, forecasts: [0, 4] }]
}

test "a missing airport isn't an airport called NA" {
  expect refusal("airport,observed,f1\nEGLL,1,2\nNA,3,4\n") == "3: the airport is missing"
}

test "a mark for a missing cell means the same as a blank, in any column" {
  column = each(0..5)
  var cells: List<Text> = ["X", "1 May", "1", "2", "3"]
  cells[column] = ""
  blank = "airport,date,observed,f1,f2\n{cells.join(",")}"
  cells[column] = each("M", "m", "NA", " na ", "\"NA\"")
  marked = "airport,date,observed,f1,f2\n{cells.join(",")}"

  expect refusal(marked) == refusal(blank)
  if refusal(blank) == "accepted" { expect parse(marked) == parse(blank) }
}

// Winds.

test "only whole knots are winds, even in a row that would be left out" {
  cell =
    each("-1", "7.5", "12G20", "1e2", "calm", "-99999999999999999999", ".0", "-1.0", "M.0", "NA.0")
  expect refusal("airport,observed,f1\nX,{each("1", "")},{cell}")
    == "2: expected whole knots in column \"f1\", but found \"{cell}\""
  expect refusal("airport,observed,f1\nX,{cell},1")
    == "2: expected whole knots in column \"observed\", but found \"{cell}\""
}

test "a wind in any column or row is refused just if it's above 250 knots" (drawn: u16) {
  (typed, is_too_strong) = each(
    ("{drawn}", drawn > 250),
    ("250", false),
    ("251", true),
    ("{drawn}.0", drawn > 250),
    ("250.00", false),
    ("251.0", true),
    ("+0999", true),
    ("999.9", true),
    ("99999999999999999999", true),
  )
  column = each(0..3)
  var cells = List<Text>.filled(3, each("7", ""))
  cells[column] = typed

  names: List<Text> = ["observed", "f1", "f2"]
  reason = refusal("airport,{names.join(",")}\nX,{cells.join(",")}")
  if is_too_strong {
    expect reason.starts_with(
      "2: the wind {typed} in column \"{names[column]}\" is above 250 knots"
    )
  } else {
    expect reason == "accepted"
  }
}

type Zeros = Int where 1 <= it <= 30  // That's more places than a float can hold.

// Returns a file with this cell as its observed wind, or else as its forecast.
fn file_with_wind(cell: Str, is_observed: Bool) -> Text {
  "airport,observed,f1\nX,{if is_observed { "{cell},7" } else { "7,{cell}" }}"
}

test "a point and zeros don't change a wind, and nothing else may follow one" (
  knots: Knots,
  places: Zeros,
  is_observed: Bool,
) {
  (whole, zeros) = ("{each("", "+", "00")}{knots}", "0".repeat(places))
  expect parse(file_with_wind(" {whole}.{zeros} ", is_observed))
    == parse(file_with_wind("{knots}", is_observed))

  ending =
    each(".", ".5", ".{zeros}1", ".1{zeros}", ".0.0", "..0", " .0", ". 0", "e0", ".0e0", ".-0")
  expect parse(file_with_wind("{whole}{ending}", is_observed)) fails Invalid { line: 2, .. }
}

// Quotes: a row is one line.

test "ditto marks don't give one airport's winds to another" {
  text = "airport,date,observed,f1\nEGLL,1 May,1,2\nEGPB,\",3,4\nEGPH,\",5,6\n"
  expect refusal(text) == "3: a quote isn't closed on its line"
  expect refusal("airport,observed,\",f1\nX,1,\",2\nX,3,4,5\n")
    == "1: a quote isn't closed on its line"
}

// A stray quote has no partner on its own line.
table Quoting | typed: Str        | is_stray: Bool | read_as: Text? {
  plain       | "1 May"           | false          | "1 MAY"
  quoted      | "\"May 1, 2026\"" | false          | "MAY 1, 2026"
  doubled     | "\"\"\"wet\"\"\"" | false          | "\"WET\""
  two_lines   | "\"gusty,\nwet\"" | true           | none
  lone_cr     | "\"gusty\rwet\""  | true           | none
  ditto       | "\""              | true           | none
  opened      | "\"1 May"         | true           | none
  closed      | "1 May\""         | true           | none
}

test "whatever quotes the reference cells have, each row is read as written or the file is refused" (
  rows: List<(Quoting, Quoting)>,
) {
  pairs = rows.first_items(4)
  var text = "airport,date,observed,case,f1,f2,f3,time\n", expected = List<Case>()
  for wind, (date, case) in pairs {
    text.add("X,{date.typed},{wind},{case.typed},{wind},1,2,{wind}\n")
    expected.push(Case { observed: wind, forecasts: [wind, 1, 2], date: date.read_as })
  }

  sample = parse(text) catch _ {
    expect pairs.any(((date, case)) => date.is_stray or case.is_stray)
    return
  }

  expect sample.airports.flat_map(airport => copy airport.cases) == expected
}

table Ending | typed: Str {
  lf         | "\n"
  crlf       | "\r\n"
  cr         | "\r"
}

// A line of a file, which may have several slips at once.
data DrawnLine { reference: Quoting, is_short: Bool, ending: Ending }

fn DrawnLine.is_sound(self) -> Bool {
  not @reference.is_stray and not @is_short and @ending is not :cr
}

test "each line is a row with its own winds, or the first that isn't is refused" (
  drawn: List<DrawnLine>,
) {
  // Each line has its own airport and winds. Its reference cell may be in any column.
  reference_at = each(0..=4)
  heading = each(Quoting.all)
  var names: List<Text> = ["airport", "observed", "f1", "f2"]
  names.insert(reference_at, heading.typed)

  lines = drawn.first_items(4)
  var text = "{names.join(",")}\n", expected = List<Airport>()
  for at, line in lines {
    var cells: List<Text> = ["X{at}", "{at}", "1{at}", "2{at}"]
    if line.is_short { cells.truncate(3) }
    cells.insert(min(reference_at, cells.size), line.reference.typed)
    text.add("{cells.join(",")}{line.ending.typed}")
    case = Case { observed: at, forecasts: [10 + at, 20 + at] }
    expected.push(Airport { name: "X{at}", cases: [case] })
  }

  if heading.is_stray {
    expect refusal(text, ["f"]).starts_with("1: ")
  } else if lines.find_where(line => not line.is_sound()) is some(at) {
    expect refusal(text, ["f"]).starts_with("{at + 2}: ")
  } else {
    expect parse(text, ["f"]).airports == expected
  }
}

// Repeated cases.

test "equal rows with no reference column are separate cases" {
  case = Case { observed: 250, forecasts: [250, 250] }
  row = "X,250,250,250\n"
  expect parse("airport,observed,f1,f2\n{row}{row}").airports[0].cases == [case, case]
}

// Ways to type a reference cell. Two of them agree just if they have the same meaning.
table Reference | typed: Str            | meaning: Str {
  blank         | ""                    | ""
  letter        | "m"                   | ""
  word          | " NA\u{200b}"         | ""
  one           | "1"                   | "one"
  padded        | "01"                  | "zero one"
  accented      | "1 août"              | "August"
  retyped       | "\" 1  AOU\u{302}T\"" | "August"
  unaccented    | "1 aout"              | "misspelled"
}

data DrawnRow {
  is_first: Bool,
  references: (Reference, Reference),
  has_observed: Bool,
  has_forecast: Bool,
}

fn DrawnRow.is_case(self) -> Bool { @has_observed and @has_forecast }

fn DrawnRow.repeats(self, earlier: DrawnRow) -> Bool {
  meanings = (@references.0.meaning, @references.1.meaning)
  @is_case()
    and earlier.is_case()
    and @is_first == earlier.is_first
    and meanings != ("", "")
    and meanings == (earlier.references.0.meaning, earlier.references.1.meaning)
}

test "a file is refused at its first repeated case, and only if it has one" (rows: List<DrawnRow>) {
  has_option = each(false, true)
  names: List<Text> = if has_option { ["m"] } else { [] }
  var text = if has_option {
    "lead,airport,observed,m,f1\n"
  } else {
    "case,airport,observed,f,time\n"
  }

  for at, row in rows {
    airport = if not row.is_first { "Y" } else if at % 2 == 0 { "X" } else { " x" }
    observed = if row.has_observed { "{at % 3}" } else { "" }
    forecast = if row.has_forecast { "{at % 4}" } else { "" }
    text.add("{row.references.0.typed},{airport},{observed},{forecast},{row.references.1.typed}\n")
  }

  for at, row in rows {
    if rows[..at].find_where(earlier => row.repeats(earlier)) is some(earlier_at) {
      expect refusal(text, names)
        == "{at + 2}: this case has the same airport and reference cells as line {earlier_at + 2}"
      return
    }
  }

  expect parse(text, names).airports.sum(airport => airport.cases.size)
    == rows.count(row => row.is_case())
}

// Other mistakes, and which one is reported.

test "a row with no airport, or of the wrong length, is refused" {
  expect refusal("airport,observed,f1\n ,1,2") == "2: the airport is missing"
  expect refusal("airport,observed,f1,f2\n{each("X,1,2", "X,1,2,3,4")}")
    == "2: {csv.ErrorKind.wrong_cell_count.message()}"
}

test "a mistake's line counts blank lines" {
  before = "airport,observed,f1,case\n\nX,1,2,\"one, two\"\n\r\n"
  expect refusal("{before}{each("X,1,x,", ",1,2,", "X,1", "X,1,2,\"open")}").starts_with("5: ")
}

test "a byte that isn't UTF-8 doesn't hide a mistake in an earlier row" {
  expect parse(concat(["airport,observed,f1\nX,1,999\nZ", [0xfc], "rich,3,4\n"])) fails Invalid {
    line: 2,
    ..,
  }
}

// Rows that are mistakes wherever they come, after the case "X,1,2,3".
table BadRow    | bytes: List<u8> {
  not_utf8      | concat(["Z", [0xfc], "rich,1,2,3"])
  not_utf8_wind | concat(["Y,1,2,", [0xfc]])
  no_airport    | concat([",1,2,3"])
  not_a_wind    | concat(["Y,1,calm,3"])
  too_strong    | concat(["Y,1,,999"])
  repeated      | concat(["X,1,4,5"])
  short         | concat(["Y,1,2"])
  bare_quote    | concat(["Y,1\",2,3"])
  open_quote    | concat(["Y,\"1,2,3"])
}

test "of two rows with mistakes, the first is reported" {
  (first, second) = (each(BadRow.all), each(BadRow.all))
  start = concat(["airport,date,observed,f1\nX,1,2,3\n", first.bytes, "\n"])
  expect parse(start) fails Invalid { line: 3, .. }
  expect parse(concat([start, second.bytes])) fails Invalid { line: 3, .. }
}

test "damaged input is read or refused, and never panics" (position: u8, new_byte: Ascii?) {
  var text = copy "airport,date,observed,f1,f2\n\"X\",1 May,12,M,9\nY,,,3,4\n".bytes
  index = Int(position) % text.size
  if new_byte is some(byte) { text[index] = byte } else { text.truncate(index) }
  _ = refusal(text.utf8_lossy())
}
