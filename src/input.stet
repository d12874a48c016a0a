// Reads a forecaster's CSV file, which has a header and then a row for each case.
import csv
import unicode
import ./header { Columns }
import ./ranks { Case, Knots, max_knots }
import ./spelling

// As it's read, every row of the file is one of an airport's cases, or is in `left_out`.
pub data Sample {
  forecast_columns: List<Text>,
  airports: List<Airport>,  // These are in alphabetical order.
  left_out: List<LeftOut>,
}

pub data Airport { name: Text, cases: List<Case> } where cases.size >= 1

// A row that's well formed, but has nothing to rank.
pub data LeftOut { line: Int, airport: Text, gap: Gap }

pub table Gap | description: Str {
  observation | "no observed wind"
  forecasts   | "no forecasts"
}

pub data Invalid { line: Int, reason: Text }

// What tells one case from another. A reference cell that's missing is none.
data CaseKey { airport: Text, references: List<Text?> }

type Row = case(CaseKey, Case) | left_out(LeftOut)

const missing_marks: List<Text> = ["", "m", "na"]

// With no `forecast_names`, the forecasts are the f columns, and an unknown column is a mistake.
pub fn parse(bytes: [u8], forecast_names: [Text] = []) -> Sample {
  if bytes.utf8() is some(text) { return parse_text(text, forecast_names) }

  invalid_at = bytes.find_invalid_utf8() else panic("the bytes aren't UTF-8")
  line = 1 + bytes[..invalid_at].count(byte => byte == '\n')

  // An earlier row's mistake comes first. Any other may be due to the bytes that were replaced.
  _ = parse_text(bytes.utf8_lossy(), forecast_names) catch problem {
    if problem is Invalid(earlier) and earlier.line < line { fail earlier }
  }

  fail Invalid { line, reason: "the input isn't UTF-8 text" }
}

fn parse_text(text: Str, forecast_names: [Text]) -> Sample {
  read_sample(cut_at_open_quote(text), forecast_names) catch csv.ParseError { line, kind } {
    if kind is :unclosed_quote {
      fail Invalid { line, reason: "a quote isn't closed on its line" }
    }

    fail Invalid { line, reason: "{kind.message()}" }
  }
}

// A row is one line, or two stray quotes, such as ditto marks, could join rows. CSV lets a quoted
// cell run on, so this ends the text where one would. The reader then refuses that line for its
// open quote, unless it meets an earlier mistake.
fn cut_at_open_quote(text: Str) -> Str {
  var is_open = false
  for at, byte in text.bytes {
    if byte == '"' { is_open = not is_open }
    if is_open and byte is '\n' | '\r' { return text[..at] }
  }

  text
}

fn read_sample(text: Str, forecast_names: [Text]) -> Sample {
  var reader = csv.named_reader(text, ',')
  reader.rename_columns(name => spelling.plain(name))
  columns = header.find_columns(reader.names, forecast_names) catch header.WrongHeader(e) {
    fail Invalid { line: reader.line, reason: e.reason }
  }

  forecast_columns: List<Text> = columns.forecasts.map(column => copy reader.names[column])
  (cases, left_out) = group_rows(edit reader, columns)
  Sample { forecast_columns, airports: in_alphabetical_order(cases), left_out }
}

// Returns each airport's cases, and the rows that were left out. Fails at the first mistake.
fn group_rows(edit reader: csv.Reader, columns: Columns) -> (Map<Text, List<Case>>, List<LeftOut>) {
  var cases = Map<Text, List<Case>>(), left_out = List<LeftOut>()
  var case_lines = Map<CaseKey, Int>()
  while reader.next() {
    match read_row(reader, columns) {
      :left_out(row) => left_out.push(row)
      :case(key, case) => {
        cases.get_or_insert(key.airport, []).push(case)
        refuse_repeat(edit case_lines, key, reader.line)
      }
    }
  }

  (cases, left_out)
}

// Records the line of a case, and fails if an earlier one had the same key.
fn refuse_repeat(edit case_lines: Map<CaseKey, Int>, take key: CaseKey, line: Int) {
  // Equal winds can be honest, so only a reference cell can show that a case is repeated.
  if key.references.all(cell => cell is none) { return }

  if case_lines.get(key) is some(earlier) {
    fail Invalid {
      line,
      reason: "this case has the same airport and reference cells as line {earlier}",
    }
  }

  case_lines.put(key, line)
}

fn in_alphabetical_order(cases: Map<Text, List<Case>>) -> List<Airport> {
  var airports = cases.map((name, its_cases) => Airport { name, cases: its_cases })
  airports.sort_by(airport => (spelling.without_accents(airport.name), airport.name[..]))
  airports
}

// Every wind is checked, even in a row that's left out.
fn read_row(reader: csv.Reader, columns: Columns) -> Row {
  line = reader.line
  airport = read_text(reader.row[columns.airport])
    else fail Invalid { line, reason: "the airport is missing" }

  observation = read_wind(reader, columns.observed)
  forecasts = columns.forecasts.filter_map(column => read_wind(reader, column))
  observed = observation else return :left_out(LeftOut { line, airport, gap: :observation })
  if forecasts.is_empty() { return :left_out(LeftOut { line, airport, gap: :forecasts }) }

  references = columns.references.map(column => read_text(reader.row[column]))
  date = if columns.date_in_references is some(at) { references[at] } else { none }
  :case(CaseKey { airport, references }, Case { observed, forecasts, date })
}

fn is_missing(cell: Str) -> Bool { missing_marks.has(cell.lower_ascii()) }

// Returns an airport or a reference cell in capitals, or none if it's marked as missing.
fn read_text(cell: Str) -> Text? {
  text = spelling.capitals(cell)
  if is_missing(text) { none } else { text }
}

// Returns none if the cell is marked as missing.
fn read_wind(reader: csv.Reader, column: Int) -> Knots? {
  cell = unicode.trim(reader.row[column])
  if is_missing(cell) { return none }

  if whole_number(cell) is some(number) and Knots.of(number) is some(knots) { return knots }

  // This is read as a float so that a code such as 999.9 gets the same advice.
  if cell.to_float() is some(number) and number > F64(max_knots) {
    fail Invalid {
      line: reader.line,
      reason: "the wind {cell} in column \"{reader.names[column]}\" is above {max_knots} knots. "
        + "To mark a missing wind, leave its cell blank, or write M or NA",
    }
  }

  fail Invalid {
    line: reader.line,
    reason: "expected whole knots in column \"{reader.names[column]}\", but found \"{cell}\"",
  }
}

// Exports often write 6 as 6.0. A float would take a tiny fraction for zeros too.
fn whole_number(cell: Str) -> Int? {
  (whole, places) = cell.cut('.')
  if places is some(digits) and (digits.is_empty() or digits.bytes.any(digit => digit != '0')) {
    return none
  }

  whole.to_int()
}
