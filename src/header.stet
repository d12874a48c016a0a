// Decides what each of a file's columns is for, from its header and the names in --forecasts.
import ./spelling

// The positions of the columns in each row.
pub data Columns {
  airport: Int,
  observed: Int,
  forecasts: List<Int>,
  references: List<Int>,
  date_in_references: Int?,  // This is a position in `references`, and not in the row.
}

// A mistake in the header itself.
pub data WrongHeader { reason: Text }

// A mistake in the names that the user gave for the forecasts' columns.
pub data WrongName { reason: Text }

// These are reference columns with or without --forecasts.
const standard_references: List<Text> = ["case", "date", "time"]

const incomplete = "expected a header with airport, observed and at least one forecast"

// Splits the value of --forecasts into names that can be compared with the columns'.
pub fn parse_forecast_names(list: Str) -> List<Text> {
  names = list.split(',').map(typed => spelling.plain(typed))
  for at, name in names {
    if name.is_empty() { fail WrongName { reason: "name {at + 1} is empty" } }
    if name is "airport" | "observed" or standard_references.has(name) {
      fail WrongName { reason: "\"{name}\" can't be a forecast" }
    }
  }

  names
}

// With no `forecast_names`, the forecasts are the f columns, and an unknown column is a mistake.
// A forecast's name that takes no column is only blamed if the header is otherwise sound.
pub fn find_columns(names: [Text], forecast_names: [Text]) -> Columns {
  var forecasts = List<Int>(), references = List<Int>()
  for column, name in names {
    match name {
      "airport" | "observed" => {}
      // Row numbers are often exported without a name, and would hide every repeated case.
      "" => fail WrongHeader { reason: "column {column + 1} has no name" }
      _ if is_forecast(name, forecast_names) => forecasts.push(column)
      _ if standard_references.has(name) or not forecast_names.is_empty() => references.push(column)
      else => fail WrongHeader {
        reason: "column \"{name}\" isn't airport, observed, case, date, time or a forecast such "
          + "as f1. To allow other columns, name the forecasts with --forecasts",
      }
    }
  }

  airport = names.find("airport") else fail WrongHeader { reason: incomplete }
  observed = names.find("observed") else fail WrongHeader { reason: incomplete }
  for given in forecast_names {
    if not names.any(name => takes(given, name)) {
      fail WrongName { reason: "\"{given}\" matches no column" }
    }
  }

  if forecasts.is_empty() { fail WrongHeader { reason: incomplete } }

  date_in_references = references.find_where(column => names[column] == "date")
  Columns { airport, observed, forecasts, references, date_in_references }
}

fn is_forecast(column_name: Str, forecast_names: [Text]) -> Bool {
  if forecast_names.is_empty() { return takes("f", column_name) }
  forecast_names.any(given => takes(given, column_name))
}

// A forecast's name takes the columns that have that name, alone or followed by digits. But one
// that ends in a digit is already numbered, and takes only its own.
fn takes(forecast_name: Str, column_name: Str) -> Bool {
  if forecast_name.bytes.last() is some('0'..='9') { return column_name == forecast_name }

  column_name.strip_prefix(forecast_name) is some(rest) and rest.bytes.all(byte => byte.is_digit())
}
