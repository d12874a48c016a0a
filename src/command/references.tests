// What the reference cells show: a case that's repeated, and cases that share a date.
import server/scenarios { CommandResult, run_command }
import ../main { cant_tell_note, with_tool }

test "a repeated case is refused, with both of its lines" with scenarios {
  file = """
    airport,date,time,observed,f1,f2
    EGLL,1 Nov,,7,6,9
    EGPH,1 Nov,,7,6,9
    EGLL,2 Nov,,4,3,5
    egll, 1 NOV ,NA,8,6,9
    """
  with_tool(() => {
    expect run_command("", input: file) == CommandResult {
      exit_code: 1,
      stderr: "windrank: line 5: this case has the same airport and reference cells as line 2\n",
    }
  })
}

test "a forecast's column that isn't ranked is a reference column" with scenarios {
  file = "airport,observed,f1,f2,f10\nEGLL,7,5,6,9\nEGLL,12,10,11,9\n"
  with_tool(() => {
    expect run_command("--forecasts f1,f2", input: file) == CommandResult {
      exit_code: 1,
      stderr: "windrank: line 3: this case has the same airport and reference cells as line 2\n",
    }
  })
}

test "a row that's left out, or has no reference cell filled in, repeats nothing" with scenarios {
  file = """
    airport,date,observed,f1,f2
    EGLL,2026-11-01,,6,9
    EGLL,2026-11-01,7,6,9
    EGLL,,0,0,0
    EGLL,M,0,0,0
    EGPH,2026-11-01,7,6,9
    """
  expected = """
    Forecasts: f1, f2
    Threshold: 0.05 / 8 tests = 0.00625
    Left out: line 2, EGLL, has no observed wind

    EGLL: too little evidence to test
      3 cases

      Rank  Weight
         1    0.67  ################
         2    1.67  ########################################
         3    0.67  ################

      Fault        The wind                Seen  Expected  Chance  Found
      biased low   leans high             50.0%     50.0%  0.667   can't tell
      biased high  leans low              50.0%     50.0%  0.667   can't tell
      too narrow   lands at the extremes  44.4%     66.7%  1.00    can't tell
      too wide     avoids the extremes    55.6%     33.3%  0.333   can't tell

    EGPH: too little evidence to test
      1 case

      Rank  Weight
         1    0.00
         2    1.00  ########################################
         3    0.00

      Fault        The wind                 Seen  Expected  Chance  Found
      biased low   leans high              50.0%     50.0%  0.667   can't tell
      biased high  leans low               50.0%     50.0%  0.667   can't tell
      too narrow   lands at the extremes    0.0%     66.7%  1.00    can't tell
      too wide     avoids the extremes    100.0%     33.3%  0.333   can't tell

    {cant_tell_note}

    """
  with_tool(() => {
    expect run_command("", input: file) == CommandResult { stdout: expected }
  })
}

test "judged cases that share a date get a caution, and no other rows count" with scenarios {
  file = """
    airport,date,lead,observed,f1,f2
    EGLL,1 May,24,22,20,25
    EGLL, 1 MAY,48,22,18,21
    EGLL,1 May,72,22,23,24
    EGLL,2 May,24,12,14,21
    EGLL,2 May,48,12,10,13
    EGLL,,24,30,28,31
    EGLL,NA,48,25,25,27
    EGPH,1 May,24,26,24,28
    EGPH,1 May,48,26,,
    EGPH,2 May,24,9,8,20
    """
  expected = """
    Forecasts: f1, f2
    Threshold: 0.05 / 8 tests = 0.00625
    Windy: 20 kt or more
    Set aside: EGLL, 1 light case
    Left out: line 10, EGPH, has no forecasts

    EGLL: no fault found, but 1 of 4 tests can't tell
      6 cases
      Caution: 3 cases share a date with another, which makes a false alarm likelier.

      Rank  Weight
         1    2.50  ########################################
         2    2.50  ########################################
         3    1.00  ################

      Fault        The wind                Seen  Expected  Chance  Found
      biased low   leans high             41.7%     50.0%  0.831   no
      biased high  leans low              58.3%     50.0%  0.292   no
      too narrow   lands at the extremes  58.3%     66.7%  0.790   can't tell
      too wide     avoids the extremes    41.7%     33.3%  0.429   no

    EGPH: too little evidence to test
      2 cases

      Rank  Weight
         1    0.00
         2    2.00  ########################################
         3    0.00

      Fault        The wind                 Seen  Expected  Chance  Found
      biased low   leans high              50.0%     50.0%  0.667   can't tell
      biased high  leans low               50.0%     50.0%  0.667   can't tell
      too narrow   lands at the extremes    0.0%     66.7%  1.00    can't tell
      too wide     avoids the extremes    100.0%     33.3%  0.111   can't tell

    {cant_tell_note}

    """
  with_tool(() => {
    expect run_command("--forecasts f --windy 20", input: file)
      == CommandResult { stdout: expected }
  })
}

test "with --bias, the caution comes once, under the count of cases" with scenarios {
  file = """
    airport,date,time,observed,f1,f2,f3
    EGPH,1 May,00Z,14,9,11,12
    EGPH,1 May,12Z,11,6,8,9
    EGPH,2 May,00Z,10,7,9,9
    EGPH,3 May,00Z,13,8,9,11
    EGPH,4 May,00Z,14,9,13,10
    EGPH,5 May,00Z,8,5,3,6
    EGPH,5 May,12Z,10,5,8,6
    EGPH,6 May,00Z,12,6,,7
    """
  expected = """
    Forecasts: f1, f2, f3
    Threshold: 0.05 / 4 tests = 0.0125

    EGPH: the forecasts look biased low
      8 cases, 1 with missing forecasts
      Caution: 4 cases share a date with another, which makes a false alarm likelier.

      Rank  Weight
         1    0.00
         2    0.00
         3    0.25  #
         4    7.75  ########################################

      Fault        The wind     Seen  Expected  Chance   Found
      biased low   leans high  87.0%     50.0%  2.03e-5  YES
      biased high  leans low   13.0%     50.0%  1.00     no

      Bias: -4 kt (above -5, below -1). With it taken out:

      Rank  Weight
         1    1.00  #########
         2    4.50  ########################################
         3    1.75  ################
         4    0.75  #######

      Fault       The wind                Seen  Expected  Chance  Found
      too narrow  lands at the extremes  25.0%     52.1%  0.995   no
      too wide    avoids the extremes    75.0%     47.9%  0.352   no

    """
  with_tool(() => {
    expect run_command("--bias", input: file) == CommandResult { stdout: expected }
  })
}

// Ways to type a date. Two of them match just if they mean the same day.
table Date | typed: Str            | day: Int? {
  first    | "1 août"              | 1
  retyped  | "\" 1  AOU\u{302}T\"" | 1
  padded   | "01 août"             | 2
  blank    | ""                    | none
  marked   | "na"                  | none
}

type Weather = gale | light | unobserved
data DatedRow { is_at_x: Bool, date: Date, weather: Weather }

// The lead times keep the cases from being repeats, and all the rows have the same time.
fn dated_file(rows: [DatedRow], date_heading: Str) -> Text {
  var file = "airport,time,{date_heading},lead,observed,f1\n"
  for lead, row in rows {
    observed = match row.weather {
      :gale => "40"
      :light => "5"
      :unobserved => ""
    }

    file.add("{if row.is_at_x { "X" } else { "Y" }},06Z,{row.date.typed},{lead},{observed},9\n")
  }

  file
}

test "an airport has the caution just if two of its judged cases share a date" (
  drawn: List<DatedRow>,
) with scenarios {
  option = each("", "--bias", "--windy 20")
  rows = drawn.first_items(10) + [DatedRow { is_at_x: true, date: :first, weather: :gale }]
  judged =
    rows.filter(row => row.weather is :gale or row.weather is :light and option != "--windy 20")
  with_tool(() => {
    // Cautions aside, the report is that of a file whose dates are under another heading.
    undated = run_command("--forecasts f {option}", input: dated_file(rows, "day")).stdout
    expect not undated.contains("Caution")

    var expected = undated.lines().map(line => "{line}\n")
    for (heading, is_at_x) in [("X: ", true), ("Y: ", false)] {
      days = judged.filter(row => row.is_at_x == is_at_x).filter_map(row => row.date.day)
      sharing = days.count(day => days.count(other => other == day) >= 2)
      if sharing == 0 { continue }

      at = expected.find_where(line => line.starts_with(heading)) else panic("there's no section")
      expected.insert(
        at + 2,
        "  Caution: {sharing} cases share a date with another, which makes a false alarm likelier.\n",
      )
    }

    expect run_command("--forecasts f {option}", input: dated_file(rows, "Date"))
      == CommandResult { stdout: expected.join("") }
  })
}
