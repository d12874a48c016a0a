// Lays out the report for a terminal.
import printf
import unicode
import ./fraction { Fraction }
import ./input { Airport, Sample }
import ./ranks

const longest_bar = 40

pub fn render(sample: Sample) -> Text {
  var sections: List<Text> = [introduction(sample)]
  for airport in sample.airports {
    sections.push(airport_section(airport, sample.forecast_columns.size))
  }

  sections.join("\n")
}

fn introduction(sample: Sample) -> Text {
  var text = "Forecasts: {printf.replace_control_chars(sample.forecast_columns.join(", "))}\n"
  for row in sample.left_out {
    airport = printf.replace_control_chars(row.airport)
    text.add("Left out: line {row.line}, {airport}, has {row.gap.description}\n")
  }

  text
}

fn airport_section(airport: Airport, forecast_count: Int) -> Text {
  var text = "{printf.replace_control_chars(airport.name)}\n"
  text.add("  {airport.cases.size.with_noun("case", "cases")}")
  incomplete = airport.cases.count(case => case.forecasts.size < forecast_count)
  if incomplete > 0 { text.add(", {incomplete} with missing forecasts") }

  "{text}\n\n{histogram_table(ranks.histogram(airport.cases))}"
}

fn histogram_table(weights: [Fraction]) -> Text {
  var highest = Fraction(0)
  for weight in weights {
    if highest.is_at_most(weight) { highest = weight }
  }

  var rows: List<List<Text>> = [["Rank", "Weight"]]
  for bin, weight in weights {
    length = weight.times(longest_bar).divided_by(highest).rounded()
    rows.push(["{bin + 1}", weight.to_fixed(2), "#".repeat(length)])
  }

  indented_table(rows, [:right, :right])
}

fn indented_table(rows: [List<Text>], alignments: [unicode.Align]) -> Text {
  unicode.format_table(rows, alignments).lines().map(line => "  {line.trim_end()}\n").join("")
}
