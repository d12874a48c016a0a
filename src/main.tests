// These tests run the real main on a simulated machine.
import server/scenarios { CommandResult, run_command, start_command }

pub const small_file = """
  airport,observed,f1,f2,f3
  EGLL,9,5,6,7
  EGLL,6,6,6,8
  EGLL,4,3,,
  BIKF,,20,22,25
  """

// This is written out, and not taken from the report's module, so that a change there is noticed.
pub const cant_tell_note = """
  "can't tell": even the most one-sided ranks in these cases would not pass the threshold, so the
  fault isn't ruled out. That takes more cases or fewer ties, and for "too narrow" and "too wide",
  at least two forecasts in a case.
  """

pub fn with_tool(scene: fn()) {
  scenarios.run(main, autostart: false, files: [("small.csv", small_file)], scene)
}

test "a report shows shared ties, missing forecasts and rows that were left out" with scenarios {
  expected = """
    Forecasts: f1, f2, f3
    Threshold: 0.05 / 4 tests = 0.0125
    Left out: line 5, BIKF, has no observed wind

    EGLL: too little evidence to test
      3 cases, 1 with missing forecasts

      Rank  Weight
         1    0.33  #########
         2    0.33  #########
         3    0.83  ######################
         4    1.50  ########################################

      Fault        The wind                Seen  Expected  Chance  Found
      biased low   leans high             66.7%     50.0%  0.219   can't tell
      biased high  leans low              33.3%     50.0%  0.938   can't tell
      too narrow   lands at the extremes  77.8%     66.7%  0.500   can't tell
      too wide     avoids the extremes    22.2%     33.3%  0.875   can't tell

    {cant_tell_note}

    """
  with_tool(() => {
    expect run_command(each("small.csv", "-", ""), input: small_file)
      == CommandResult { stdout: expected }
  })
}

test "faults are declared at the user's threshold" with scenarios {
  gale = "airport,observed,f1,f2,f3\n{"EGPB,40,20,22,25\n".repeat(7)}"
  with_tool(() => {
    usual = run_command("", input: gale).stdout
    expect usual.contains("EGPB: the forecasts look biased low and too narrow\n")
    expect usual.contains("leans high              87.5%     50.0%  6.10e-5  YES\n")

    strict = run_command("--alpha 0.01", input: gale).stdout
    expect strict.contains("Threshold: 0.01 / 4 tests = 0.00250\n")
    expect strict.contains("EGPB: the forecasts look biased low\n")

    refused = run_command("--alpha={each("0", "1", "-0.1", "5%", "0.0000000001")}", input: gale)
    expect refused.exit_code == 2 and refused.stdout == "" and refused.stderr.contains("--alpha")
  })
}

test "an all-clear says if some faults couldn't have been found" with scenarios {
  even = "X,1,2,4\nX,3,2,4\nX,5,2,4\n"
  with_tool(() => {
    few = run_command("", input: "airport,observed,f1,f2\n{even.repeat(2)}").stdout
    expect few.contains("X: no fault found, but 1 of 4 tests can't tell\n")

    enough = run_command("", input: "airport,observed,f1,f2\n{even.repeat(4)}").stdout
    expect enough.contains("X: no fault found\n") and not enough.contains("can't tell")
  })
}

test "bad input gets a reason and no report" with scenarios {
  with_tool(() => {
    expect run_command("", input: "airport,observed,f1\nX,1,2\nX,1,2.5\n") == CommandResult {
      exit_code: 1,
      stderr: "windrank: line 3: expected whole knots in column \"f1\", but found \"2.5\"\n",
    }

    expect run_command("", input: "airport,observed,f1\nX,1,\n") == CommandResult {
      exit_code: 1,
      stderr: "windrank: no row has both an observed wind and a forecast\n",
    }

    scenarios.write_file("latin.csv", concat([
      "airport,observed,f1\nX,1,2\nZ",
      [0xfc],
      "rich,3,4\n",
    ]))
    expect run_command("latin.csv")
      == CommandResult { exit_code: 1, stderr: "windrank: line 3: the input isn't UTF-8 text\n" }
    expect run_command("x")
      == CommandResult { exit_code: 2, stderr: "windrank: \"x\": no such file or folder\n" }
  })
}

type RowCount = Int where 0 <= it <= 5

test "any stray byte in a wind is reported with its line" (
  stray: u8,
  before: RowCount,
  after: RowCount,
) with scenarios {
  if stray.is_digit() { return }  // That's just another wind.

  row = "Zürich,1,2\n"
  start = "airport,observed,f1\n{row.repeat(before)}X,1"
  with_tool(() => {
    scenarios.write_file("damaged.csv", concat([start, [stray], "2,3\n", row.repeat(after)]))
    run = run_command("damaged.csv")
    expect run.exit_code == 1 and run.stdout == ""
    expect run.stderr.starts_with("windrank: line {before + 2}: ")
  })
}

test "names can't send control characters to the terminal" with scenarios {
  with_tool(() => {
    file = "airport,observed,f1\u{1b}\nX\u{1b},1,2\nY\u{1b},,2\n"
    run = run_command("--forecasts 'f1\u{1b}'", input: file)
    expect run.exit_code == 0 and not run.stdout.has(0x1b)

    refused = run_command(each("", "--forecasts 'm\u{1b}'"), input: file)
    expect refused.exit_code != 0 and not refused.stderr.has(0x1b)
  })
}

test "a reader that goes away ends the tool with 141" with scenarios {
  with_tool(() => {
    process = start_command(each("small.csv", "--help"))
    process.close_output()
    expect process.wait_for_exit(1m) == 141
  })
}

test "a code for a missing wind is refused, even in a row that would be left out" with scenarios {
  with_tool(() => {
    expect run_command("", input: "airport,observed,f1,f2\nEGLL,7,6,9\nEGLL,,251,9\nEGLL,999,6,9\n")
      == CommandResult {
        exit_code: 1,
        stderr: "windrank: line 3: the wind 251 in column \"f1\" is above 250 knots. To mark a "
          + "missing wind, leave its cell blank, or write M or NA\n",
      }
  })
}

test "winds up to 250 knots are ranked, and equal rows with no reference count" with scenarios {
  file = """
    airport,observed,f,f2
    EGLL,250,249,250
    EGLL,99,6,9
    EGLL,99,6,9
    """
  expected = """
    Forecasts: f, f2
    Threshold: 0.05 / 4 tests = 0.0125

    EGLL: too little evidence to test
      3 cases

      Rank  Weight
         1    0.00
         2    0.50  ########
         3    2.50  ########################################

      Fault        The wind                Seen  Expected  Chance  Found
      biased low   leans high             77.8%     50.0%  0.0741  can't tell
      biased high  leans low              22.2%     50.0%  1.00    can't tell
      too narrow   lands at the extremes  83.3%     66.7%  0.444   can't tell
      too wide     avoids the extremes    16.7%     33.3%  0.852   can't tell

    {cant_tell_note}

    """
  with_tool(() => {
    expect run_command("", input: file) == CommandResult { stdout: expected }
  })
}

test "--help shows the default alpha as 0.05" with scenarios {
  with_tool(() => {
    help = run_command(each("--help", "-h"))
    expect help.exit_code == 0 and help.stderr == ""
    expect help.stdout.contains("any false alarm (0.05 by default)\n")
  })
}

test "the default that --help shows is the one that a report uses" with scenarios {
  with_tool(() => {
    (before, _) = run_command("--help").stdout.cut_text(" by default)")
    (_, some(shown)) = before.cut_last('(') else panic("the help shows no default")
    expect run_command("small.csv").stdout.contains("Threshold: {shown} / ")
  })
}

test "--help explains --bias" with scenarios {
  with_tool(() => {
    help = run_command("--help").stdout
    expect help.lines().any(line => line.contains("--bias") and line.contains("bias in knots"))
  })
}

test "an airport that's set aside can't send control characters to the terminal" with scenarios {
  with_tool(() => {
    stdout = run_command("--windy 20", input: "airport,observed,f1\nX,30,25\nY\u{1b},1,2\n").stdout
    expect stdout.contains("Set aside: Y") and not stdout.has(0x1b)
  })
}

test "--help explains --windy" with scenarios {
  with_tool(() => {
    help = run_command("--help").stdout
    expect help.lines().any(line => line.contains("--windy KNOTS") and line.contains("or more"))
  })
}

test "a quote that's still open at the end of its line stops the run there" with scenarios {
  (options, file, line) = each(
    (
      "",
      "airport,date,observed,f1,f2,f3\nEGLL,1 May,7,6,8,7\nEGPB,\",30,21,22\nEGPH,\",5,12,14,13\n",
      3,
    ),
    ("", "airport,date,observed,f1\nEGPB,\",30,21\rEGPH,\",5,12\n", 2),
    ("", "airport,date,observed,f1\nEGLL,\",5,3\nEGLL,2 May,5,3\nEGLL,\"3 May\",5,3\n", 2),
    (
      "--forecasts f",
      "airport,note,observed,f1\nEGLL,\"gusty, \"\"wet\"\"\",7,3\nEGLL,\"gusty\ncold\",6,3\n",
      3,
    ),
  )
  with_tool(() => {
    expect run_command(options, input: file) == CommandResult {
      exit_code: 1,
      stderr: "windrank: line {line}: a quote isn't closed on its line\n",
    }
  })
}

test "winds may end in a point and zeros, but dates are still compared as text" with scenarios {
  file = """
    airport,date,observed,f1,f2
    EGLL,"May 1, 2026",6.0,6,9.00
    EGLL,1,0.0,,3.0
    EGLL,1.0,250.0,249.0,10.0
    """
  expected = """
    Forecasts: f1, f2
    Threshold: 0.05 / 4 tests = 0.0125

    EGLL: too little evidence to test
      3 cases, 1 with missing forecasts

      Rank  Weight
         1    1.17  ########################################
         2    0.83  #############################
         3    1.00  ##################################

      Fault        The wind                Seen  Expected  Chance  Found
      biased low   leans high             47.2%     50.0%  0.611   can't tell
      biased high  leans low              52.8%     50.0%  0.500   can't tell
      too narrow   lands at the extremes  83.3%     77.8%  0.667   can't tell
      too wide     avoids the extremes    16.7%     22.2%  0.778   can't tell

    {cant_tell_note}

    """
  with_tool(() => {
    expect run_command("", input: file) == CommandResult { stdout: expected }
  })
}

test "accents don't move an airport, whether it's judged or set aside" with scenarios {
  file = """
    airport,observed,f1
    Murcia,5,3
    Ávila,5,3
    Ørland,5,3
    Zaragoza,5,3
    Málaga,5,3
    Malaga,5,3
    Vigo,9,3
    Évora,10,12
    """
  expected = """
    Forecasts: f1
    Threshold: 0.05 / 8 tests = 0.00625
    Windy: 9 kt or more
    Set aside: ÁVILA, 1 light case
    Set aside: MALAGA, 1 light case
    Set aside: MÁLAGA, 1 light case
    Set aside: MURCIA, 1 light case
    Set aside: ZARAGOZA, 1 light case
    Set aside: ØRLAND, 1 light case

    ÉVORA: too little evidence to test
      1 case

      Rank  Weight
         1    1.00  ########################################
         2    0.00

      Fault        The wind                 Seen  Expected  Chance  Found
      biased low   leans high              25.0%     50.0%  1.00    can't tell
      biased high  leans low               75.0%     50.0%  0.500   can't tell
      too narrow   lands at the extremes  100.0%    100.0%  1.00    can't tell
      too wide     avoids the extremes      0.0%      0.0%  1.00    can't tell

    VIGO: too little evidence to test
      1 case

      Rank  Weight
         1    0.00
         2    1.00  ########################################

      Fault        The wind                 Seen  Expected  Chance  Found
      biased low   leans high              75.0%     50.0%  0.500   can't tell
      biased high  leans low               25.0%     50.0%  1.00    can't tell
      too narrow   lands at the extremes  100.0%    100.0%  1.00    can't tell
      too wide     avoids the extremes      0.0%      0.0%  1.00    can't tell

    {cant_tell_note}

    """
  with_tool(() => {
    expect run_command("--windy 9", input: file) == CommandResult { stdout: expected }
  })
}
