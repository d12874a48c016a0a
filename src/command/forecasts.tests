// Which columns are ranked, with and without --forecasts.
import server/scenarios { CommandResult, run_command }
import ../main { cant_tell_note, with_tool }

test "a column of lead times isn't ranked as a forecast" with scenarios {
  with_tool(() => {
    expect run_command("", input: "airport,date,lead,observed,f1,f2\nEGLL,2026-11-01,24,7,6,9\n")
      == CommandResult {
        exit_code: 1,
        stderr: "windrank: line 1: column \"lead\" isn't airport, observed, case, date, time or a "
          + "forecast such as f1. To allow other columns, name the forecasts with --forecasts\n",
      }
  })
}

test "--forecasts picks the forecasts out of an export" with scenarios {
  export = """
    airport,date,lead,observed,Control,m1,M02,mean
    EGLL,2026-11-01,24,7,6,9,7,7.3
    EGLL,2026-11-01,360,12,9,,10,9.5
    EGLL,2026-11-02,24,3,4,5,2,n/a
    """
  expected = """
    Forecasts: control, m1, m02
    Threshold: 0.05 / 4 tests = 0.0125

    EGLL: too little evidence to test
      3 cases, 1 with missing forecasts
      Caution: 2 cases share a date with another, which makes a false alarm likelier.

      Rank  Weight
         1    0.00
         2    1.50  ########################################
         3    0.75  ####################
         4    0.75  ####################

      Fault        The wind                Seen  Expected  Chance  Found
      biased low   leans high             56.9%     50.0%  0.354   can't tell
      biased high  leans low              43.1%     50.0%  0.688   can't tell
      too narrow   lands at the extremes  33.3%     55.6%  0.917   can't tell
      too wide     avoids the extremes    66.7%     44.4%  0.417   can't tell

    {cant_tell_note}

    """
  with_tool(() => {
    expect run_command("--forecasts ' M,control,m1'", input: export)
      == CommandResult { stdout: expected }
  })
}

test "a name that ends in a digit doesn't take longer numbers" with scenarios {
  file = """
    airport,observed,f1,f2,f3,f10,f21,m,m10
    EGLL,7,6,9,1,1,1,8,5
    EGLL,12,10,11,30,30,x,12,
    """
  expected = """
    Forecasts: f1, f2, m, m10
    Threshold: 0.05 / 4 tests = 0.0125

    EGLL: too little evidence to test
      2 cases, 1 with missing forecasts

      Rank  Weight
         1    0.00
         2    0.00
         3    1.20  ########################################
         4    0.40  #############
         5    0.40  #############

      Fault        The wind                Seen  Expected  Chance  Found
      biased low   leans high             62.5%     50.0%  0.350   can't tell
      biased high  leans low              37.5%     50.0%  0.750   can't tell
      too narrow   lands at the extremes  25.0%     45.0%  0.850   can't tell
      too wide     avoids the extremes    75.0%     55.0%  0.450   can't tell

    {cant_tell_note}

    """
  with_tool(() => {
    expect run_command("--forecasts f1,F2,m", input: file) == CommandResult { stdout: expected }
  })
}

test "a wrong name in --forecasts is a wrong option" with scenarios {
  (names, reason) = each(
    ("f,gfs", "\"gfs\" matches no column"),
    ("f,date", "\"date\" can't be a forecast"),
    ("Case", "\"case\" can't be a forecast"),
    ("time", "\"time\" can't be a forecast"),
    ("airport", "\"airport\" can't be a forecast"),
    (" OBSERVED,f", "\"observed\" can't be a forecast"),
    ("", "name 1 is empty"),
    ("f,", "name 2 is empty"),
    ("f1, \u{200b},f2", "name 2 is empty"),
  )
  with_tool(() => {
    expect run_command("--forecasts '{names}'", input: "airport,date,observed,f1,f2\nEGLL,1,7,6,9")
      == CommandResult { exit_code: 2, stderr: "windrank: --forecasts: {reason}\n" }
  })
}

type Name = f | f1 | m | m1 | control

// A column that a file may have, and the names that the ticket says will take it.
table Heading | typed: Str | taken_by: List<Name> {
  f           | "f"        | [:f]
  f1          | "F1"       | [:f, :f1]
  f10         | "f10"      | [:f]
  m1          | " m1"      | [:m, :m1]
  m02         | "m02"      | [:m]
  control     | "Control"  | [:control]
  mean        | "mean"     | []
  suffixed    | "f1b"      | []
  prefixed    | "ff1"      | []
  spaced      | "f 1"      | []
  signed      | "f+1"      | []
  number      | "1"        | []
  date        | "date"     | []
  time        | "time"     | []
}

fn Heading.shown(self) -> Text { @typed.trim().lower_ascii() }

// Every cell passes for a wind, so that any column would be noticed if it were ranked.
fn file_with(names: [Text], headings: [Heading]) -> Text {
  cells = headings.map(heading => "{Int(heading)}")
  "airport,{names.join(",")},observed\nX,{cells.join(",")},4"
}

test "just the columns that were named are ranked, or else just the f columns" (
  first: Heading,
  others: List<Heading>,
  drawn_names: List<Name>,
) with scenarios {
  headings = Set.of([first] + others).keys()
  given = drawn_names.first_items(each(0..=3))
  names: List<Name> = if given.is_empty() { [:f] } else { given }
  option = if given.is_empty() {
    ""
  } else {
    "--forecasts {given.map(name => name.name).join(",")}"
  }

  taken = headings.filter(heading => heading.taken_by.any(name => names.has(name)))
  unknown = headings.filter(heading => not taken.has(heading) and heading is not :date | :time)
  idle = given.filter(name => not headings.any(heading => heading.taken_by.has(name)))
  with_tool(() => {
    run = run_command(option, input: file_with(headings.map(heading => heading.typed), headings))
    if idle.first() is some(name) {
      expect run.exit_code == 2 and run.stdout == "" and run.stderr.contains("\"{name.name}\"")
    } else if given.is_empty() and unknown.first() is some(heading) {
      expect run.exit_code == 1 and run.stdout == "" and run.stderr.contains("--forecasts")
      expect run.stderr.starts_with("windrank: line 1: column \"{heading.shown()}\" ")
    } else if taken.is_empty() {
      expect run.exit_code == 1 and run.stdout == ""
    } else {
      // Past its first line, the report is that of a file with no other columns.
      plain = run_command("", input: file_with(List.filled_by(taken.size, at => "f{at}"), taken))
      (_, some(rest)) = plain.stdout.cut('\n') else panic("there's no report")
      listed = taken.map(heading => heading.shown()).join(", ")
      expect run == CommandResult { stdout: "Forecasts: {listed}\n{rest}" }
    }
  })
}
