// Lays out the report for a terminal.
import printf
import unicode
import ./bias { Bias }
import ./correction { CorrectedAirport, CorrectedVerdict, Correction }
import ./dates
import ./fraction { Fraction, Significant }
import ./input { Sample }
import ./odds { Chance }
import ./ranks { Case }
import ./verdict { AirportVerdict, Finding, Verdict }
import ./windy { Selection }

const longest_bar = 40

const untestable_note = """
  "can't tell": even the most one-sided ranks in these cases would not pass the threshold, so the
  fault isn't ruled out. That takes more cases or fewer ties, and for "too narrow" and "too wide",
  at least two forecasts in a case.

  """

const bound_note = """
  "at most": the cases have too many different sizes or ties to count exactly. The exact chance is
  no greater than this, so a fault that was found stands, but a very close one may be missed.

  """

const narrow_note = "\"too narrow\" beside a bias may be due to the bias alone."
const bias_advice = "Use --bias to tell them apart."

pub fn render(sample: Sample, judged: Verdict) -> Text {
  var sections: List<Text> = [introduction(sample, judged)]
  for airport in judged.airports { sections.push(airport_section(airport, sample)) }
  sections.append(notes_on_words(judged.findings()))
  if judged.has_narrow_beside_bias() { sections.push("{narrow_note} {bias_advice}\n") }

  sections.join("\n")
}

// This gives no advice to use --bias, which can't be used with --windy.
pub fn render_windy(selection: Selection, judged: Verdict) -> Text {
  sample = selection.kept
  var sections: List<Text> = [introduction(sample, judged, selection_lines(selection))]
  for airport in judged.airports { sections.push(airport_section(airport, sample)) }
  sections.append(notes_on_words(judged.findings()))
  if judged.has_narrow_beside_bias() { sections.push("{narrow_note}\n") }

  sections.join("\n")
}

pub fn render_with_bias(sample: Sample, corrected: CorrectedVerdict) -> Text {
  var sections: List<Text> = [introduction(sample, corrected.plain)]
  for airport in corrected.airports { sections.push(corrected_section(airport, sample)) }
  findings = corrected.airports.flat_map(airport => copy airport.judged.findings)
  sections.append(notes_on_words(findings))

  sections.join("\n")
}

// Explains "can't tell" and "at most", if the findings have them.
fn notes_on_words(findings: [Finding]) -> List<Text> {
  var notes = List<Text>()
  if findings.any(finding => finding.outcome is :untestable) { notes.push(untestable_note) }
  if findings.any(finding => not finding.test.chance.is_exact) { notes.push(bound_note) }

  notes
}

// Any `option_lines` come between the threshold and the rows that were left out.
fn introduction(sample: Sample, judged: Verdict, option_lines: Str = "") -> Text {
  alpha = judged.alpha.text().without_trailing_zeros()
  threshold = judged.threshold.to_significant().text()
  var text = "Forecasts: {printf.replace_control_chars(sample.forecast_columns.join(", "))}\n"
  text.add("Threshold: {alpha} / {judged.test_count} tests = {threshold}\n")
  text.add(option_lines)
  for row in sample.left_out {
    airport = printf.replace_control_chars(row.airport)
    text.add("Left out: line {row.line}, {airport}, has {row.gap.description}\n")
  }

  text
}

fn selection_lines(selection: Selection) -> Text {
  var text = "Windy: {selection.limit} kt or more\n"
  for light in selection.set_aside {
    airport = printf.replace_control_chars(light.airport)
    text.add("Set aside: {airport}, {light.count.with_noun("light case", "light cases")}\n")
  }

  text
}

fn airport_section(judged: AirportVerdict, sample: Sample) -> Text {
  "{heading(judged, sample)}\n{tables(judged.airport.cases, judged.findings)}"
}

fn corrected_section(corrected: CorrectedAirport, sample: Sample) -> Text {
  judged = corrected.judged
  leaning = judged.findings.filter(finding => not finding.test.fault.is_spread)
  spread = judged.findings.filter(finding => finding.test.fault.is_spread)
  blocks: List<Text> = [
    heading(judged, sample),
    tables(judged.airport.cases, leaning),
    "  {bias_line(corrected.correction)}\n",
    tables(corrected.unbiased_cases, spread),
  ]
  blocks.join("\n")
}

fn heading(judged: AirportVerdict, sample: Sample) -> Text {
  name = printf.replace_control_chars(judged.airport.name)
  cases = judged.airport.cases
  "{name}: {headline(judged)}\n{count_line(cases, sample)}{caution_line(cases)}"
}

fn count_line(cases: [Case], sample: Sample) -> Text {
  count = cases.size.with_noun("case", "cases")
  incomplete = cases.count(case => case.forecasts.size < sample.forecast_columns.size)
  if incomplete == 0 { "  {count}\n" } else { "  {count}, {incomplete} with missing forecasts\n" }
}

// This is empty unless some of the cases share a date.
fn caution_line(cases: [Case]) -> Text {
  sharing = dates.count_sharing_a_date(cases)
  if sharing == 0 { return "" }

  "  Caution: {sharing.with_commas()} cases share a date with another, "
    + "which makes a false alarm likelier.\n"
}

fn tables(cases: [Case], findings: [Finding]) -> Text {
  "{histogram_table(ranks.histogram(cases))}\n{findings_table(findings)}"
}

fn bias_line(found: Correction) -> Text {
  var limits = List<Text>()
  if found.limits.lower is some(lower) { limits.push("above {signed(lower)}") }
  if found.limits.upper is some(upper) { limits.push("below {signed(upper)}") }
  if limits.is_empty() { limits.push("no limits found") }

  "Bias: {signed(found.estimate)} kt ({limits.join(", ")}). With it taken out:"
}

fn signed(knots: Bias) -> Text {
  if knots > 0 { "+{knots}" } else { "{knots}" }
}

fn headline(judged: AirportVerdict) -> Text {
  declared = judged.declared()
  if not declared.is_empty() {
    return "the forecasts look {declared.map(fault => fault.title).join(" and ")}"
  }

  if judged.findings.first_where(finding => finding.outcome is :if_unbiased) is some(finding) {
    return "the forecasts look {finding.test.fault.title} if unbiased"
  }

  untestable = judged.findings.count(finding => finding.outcome is :untestable)
  if untestable == judged.findings.size { return "too little evidence to test" }
  if untestable == 0 { return "no fault found" }
  "no fault found, but {untestable} of {judged.findings.size} tests can't tell"
}

fn findings_table(findings: [Finding]) -> Text {
  var rows: List<List<Text>> = [["Fault", "The wind", "Seen", "Expected", "Chance", "Found"]]
  for finding in findings {
    test = finding.test
    rows.push([
      test.fault.title,
      test.fault.sign,
      percent(test.seen),
      percent(test.expected),
      chance_text(test.chance),
      finding.outcome.word,
    ])
  }

  indented_table(rows, [:left, :left, :right, :right])
}

fn percent(share: Fraction) -> Text { "{share.times(100).to_fixed(1)}%" }

fn chance_text(chance: Chance) -> Text {
  number = rounded_chance(chance).text()
  if chance.is_exact { number } else { "at most {number}" }
}

fn rounded_chance(chance: Chance) -> Significant {
  claim if chance.is_exact { result.is_nearest_to(chance.value) }

  // What's printed after "at most" is never below the bound.
  claim if not chance.is_exact { result.is_ceiling_of(chance.value) }

  chance.value.to_significant(if chance.is_exact { :half_up } else { :ceiling })
}

fn histogram_table(weights: [Fraction]) -> Text {
  highest = fraction.highest(weights)
  var rows: List<List<Text>> = [["Rank", "Weight"]]
  for bin, weight in weights {
    length = weight.times(longest_bar).divided_by(highest).rounded()
    rows.push(["{bin + 1}", weight.to_fixed(2), "#".repeat(length)])
  }

  indented_table(rows, [:right, :right])
}

fn indented_table(rows: [List<Text>], alignments: [unicode.Align]) -> Text {
  unicode.format_table(rows, alignments).lines().map(line => "  {line.trim_end()}\n").join("")
}
