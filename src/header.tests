// These go through the reader, which gives a mistake in the header its line.
import csv
import ./input { Invalid, parse, refusal }

test "a header needs an airport, an observation and a forecast" {
  expect refusal(each("", "airport,f1", "observed,f1", "airport,observed,date"))
    == "1: expected a header with airport, observed and at least one forecast"
  expect refusal("X,1,2").starts_with("1: column \"x\" isn't airport, observed, ")
  expect parse(each("", "airport,m1"), ["m", "gfs"]) fails Invalid { line: 1, .. }
}

test "a column with no name, or a repeated one, is refused" {
  expect refusal(",airport,observed,f1\n0,X,1,2") == "1: column 1 has no name"
  expect parse(",airport,observed,m\n0,X,1,2", ["m"]) fails Invalid { line: 1, .. }
  expect refusal("airport,observed,f1,F1\nX,1,2,3")
    == "1: {csv.ErrorKind.duplicate_column.message()}"
}

type Number = Int where 0 <= it <= 120

test "names that end in a digit take just their own columns, and each has to have one" (
  first: Number,
  others: List<Number>,
  absent: List<Number>,
) {
  stem = each("f", "", "run 2 m", "é")
  given = Set.of([first] + others.first_items(2)).keys().map(number => "{stem}{number}")
  columns = List
    .filled_by(121, number => "{stem}{number}")
    .filter(name => not absent.any(number => name == "{stem}{number}"))
  text = "airport,observed,{columns.join(",")},{stem}01"

  if given.all(name => columns.has(name)) {
    expect parse(text, given).forecast_columns == columns.filter(name => given.has(name))
  } else {
    expect parse(text, given) fails WrongName { .. }
  }
}
