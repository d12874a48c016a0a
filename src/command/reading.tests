// The files that are refused, and then those that are read.
import server/scenarios { CommandResult, run_command }
import ../main { cant_tell_note, with_tool }

test "bad input gets a reason and no report" with scenarios {
  with_tool(() => {
    expect run_command("", input: "airport,observed,f1\nX,1,2\nX,1,2.5\n") == CommandResult {
      exit_code: 1,
      stderr: "windrank: line 3: expected whole knots in column \"f1\", but found \"2.5\"\n",
    }

    expect run_command("", input: "airport,observed,f1\nX,1,\n") == CommandResult {
      exit_code: 1,
      stderr: "windrank: no row has both an observed wind and a forecast\n",
    }

    scenarios.write_file("latin.csv", concat([
      "airport,observed,f1\nX,1,2\nZ",
      [0xfc],
      "rich,3,4\n",
    ]))
    expect run_command("latin.csv")
      == CommandResult { exit_code: 1, stderr: "windrank: line 3: the input isn't UTF-8 text\n" }
    expect run_command("x")
      == CommandResult { exit_code: 2, stderr: "windrank: \"x\": no such file or folder\n" }
  })
}

test "a quote that's still open at the end of its line stops the run there" with scenarios {
  (options, file, line) = each(
    (
      "",
      "airport,date,observed,f1,f2,f3\nEGLL,1 May,7,6,8,7\nEGPB,\",30,21,22\nEGPH,\",5,12,14,13\n",
      3,
    ),
    ("", "airport,date,observed,f1\nEGPB,\",30,21\rEGPH,\",5,12\n", 2),
    ("", "airport,date,observed,f1\nEGLL,\",5,3\nEGLL,2 May,5,3\nEGLL,\"3 May\",5,3\n", 2),
    (
      "--forecasts f",
      "airport,note,observed,f1\nEGLL,\"gusty, \"\"wet\"\"\",7,3\nEGLL,\"gusty\ncold\",6,3\n",
      3,
    ),
  )
  with_tool(() => {
    expect run_command(options, input: file) == CommandResult {
      exit_code: 1,
      stderr: "windrank: line {line}: a quote isn't closed on its line\n",
    }
  })
}

type RowCount = Int where 0 <= it <= 5

test "any stray byte in a wind is reported with its line" (
  stray: u8,
  before: RowCount,
  after: RowCount,
) with scenarios {
  if stray.is_digit() { return }  // That's just another wind.

  row = "Zürich,1,2\n"
  start = "airport,observed,f1\n{row.repeat(before)}X,1"
  with_tool(() => {
    scenarios.write_file("damaged.csv", concat([start, [stray], "2,3\n", row.repeat(after)]))
    run = run_command("damaged.csv")
    expect run.exit_code == 1 and run.stdout == ""
    expect run.stderr.starts_with("windrank: line {before + 2}: ")
  })
}

test "a code for a missing wind is refused, even in a row that would be left out" with scenarios {
  with_tool(() => {
    expect run_command("", input: "airport,observed,f1,f2\nEGLL,7,6,9\nEGLL,,251,9\nEGLL,999,6,9\n")
      == CommandResult {
        exit_code: 1,
        stderr: "windrank: line 3: the wind 251 in column \"f1\" is above 250 knots. To mark a "
          + "missing wind, leave its cell blank, or write M or NA\n",
      }
  })
}

test "winds up to 250 knots are ranked, and equal rows with no reference count" with scenarios {
  file = """
    airport,observed,f,f2
    EGLL,250,249,250
    EGLL,99,6,9
    EGLL,99,6,9
    """
  expected = """
    Forecasts: f, f2
    Threshold: 0.05 / 4 tests = 0.0125

    EGLL: too little evidence to test
      3 cases

      Rank  Weight
         1    0.00
         2    0.50  ########
         3    2.50  ########################################

      Fault        The wind                Seen  Expected  Chance  Found
      biased low   leans high             77.8%     50.0%  0.0741  can't tell
      biased high  leans low              22.2%     50.0%  1.00    can't tell
      too narrow   lands at the extremes  83.3%     66.7%  0.444   can't tell
      too wide     avoids the extremes    16.7%     33.3%  0.852   can't tell

    {cant_tell_note}

    """
  with_tool(() => {
    expect run_command("", input: file) == CommandResult { stdout: expected }
  })
}

test "winds may end in a point and zeros, but dates are still compared as text" with scenarios {
  file = """
    airport,date,observed,f1,f2
    EGLL,"May 1, 2026",6.0,6,9.00
    EGLL,1,0.0,,3.0
    EGLL,1.0,250.0,249.0,10.0
    """
  expected = """
    Forecasts: f1, f2
    Threshold: 0.05 / 4 tests = 0.0125

    EGLL: too little evidence to test
      3 cases, 1 with missing forecasts

      Rank  Weight
         1    1.17  ########################################
         2    0.83  #############################
         3    1.00  ##################################

      Fault        The wind                Seen  Expected  Chance  Found
      biased low   leans high             47.2%     50.0%  0.611   can't tell
      biased high  leans low              52.8%     50.0%  0.500   can't tell
      too narrow   lands at the extremes  83.3%     77.8%  0.667   can't tell
      too wide     avoids the extremes    16.7%     22.2%  0.778   can't tell

    {cant_tell_note}

    """
  with_tool(() => {
    expect run_command("", input: file) == CommandResult { stdout: expected }
  })
}

test "a file is read as a spreadsheet saves it, with its columns in any order" with scenarios {
  file = "\u{feff}Time, Observed ,F2,Airport,F1\r\n06Z,5,4,lfpg,6\r\n\r\n12Z,NA,1, EGLL,2\r\n"
    + "12Z,9, 8,\"LFPG\",9\r\n18Z,0,0,LFPG,m\r\n"
  expected = """
    Forecasts: f2, f1
    Threshold: 0.05 / 4 tests = 0.0125
    Left out: line 4, EGLL, has no observed wind

    LFPG: too little evidence to test
      3 cases, 1 with missing forecasts

      Rank  Weight
         1    0.33  #######
         2    1.83  ########################################
         3    0.83  ##################

      Fault        The wind                Seen  Expected  Chance  Found
      biased low   leans high             55.6%     50.0%  0.444   can't tell
      biased high  leans low              44.4%     50.0%  0.778   can't tell
      too narrow   lands at the extremes  50.0%     77.8%  1.00    can't tell
      too wide     avoids the extremes    50.0%     22.2%  0.222   can't tell

    {cant_tell_note}

    """
  with_tool(() => {
    scenarios.write_file("saved/winds.csv", file)
    expect run_command("saved/winds.csv") == CommandResult { stdout: expected }
  })
}
