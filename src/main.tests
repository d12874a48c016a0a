// These tests run the real main on a simulated machine. Those here are of --help, --alpha, the
// command line and the streams. The others are in command/, with a file for each subject.
import server/scenarios { CommandResult, run_command, start_command }

pub const small_file = """
  airport,observed,f1,f2,f3
  EGLL,9,5,6,7
  EGLL,6,6,6,8
  EGLL,4,3,,
  BIKF,,20,22,25
  """

// This is written out, and not taken from the report's module, so that a change there is noticed.
pub const cant_tell_note = """
  "can't tell": even the most one-sided ranks in these cases would not pass the threshold, so the
  fault isn't ruled out. That takes more cases or fewer ties, and for "too narrow" and "too wide",
  at least two forecasts in a case.
  """

pub fn with_tool(scene: fn()) {
  scenarios.run(main, autostart: false, files: [("small.csv", small_file)], scene)
}

test "--help shows the default alpha as 0.05" with scenarios {
  with_tool(() => {
    help = run_command(each("--help", "-h"))
    expect help.exit_code == 0 and help.stderr == ""
    expect help.stdout.contains("any false alarm (0.05 by default)\n")
  })
}

test "the default that --help shows is the one that a report uses" with scenarios {
  with_tool(() => {
    (before, _) = run_command("--help").stdout.cut_text(" by default)")
    (_, some(shown)) = before.cut_last('(') else panic("the help shows no default")
    expect run_command("small.csv").stdout.contains("Threshold: {shown} / ")
  })
}

test "--help explains --bias" with scenarios {
  with_tool(() => {
    help = run_command("--help").stdout
    expect help.lines().any(line => line.contains("--bias") and line.contains("bias in knots"))
  })
}

test "--help explains --windy" with scenarios {
  with_tool(() => {
    help = run_command("--help").stdout
    expect help.lines().any(line => line.contains("--windy KNOTS") and line.contains("or more"))
  })
}

test "faults are declared at the user's threshold" with scenarios {
  gale = "airport,observed,f1,f2,f3\n{"EGPB,40,20,22,25\n".repeat(7)}"
  with_tool(() => {
    usual = run_command("", input: gale).stdout
    expect usual.contains("EGPB: the forecasts look biased low and too narrow\n")
    expect usual.contains("leans high              87.5%     50.0%  6.10e-5  YES\n")

    strict = run_command("--alpha 0.01", input: gale).stdout
    expect strict.contains("Threshold: 0.01 / 4 tests = 0.00250\n")
    expect strict.contains("EGPB: the forecasts look biased low\n")

    refused = run_command("--alpha={each("0", "1", "-0.1", "5%", "0.0000000001")}", input: gale)
    expect refused.exit_code == 2 and refused.stdout == "" and refused.stderr.contains("--alpha")
  })
}

test "a fault is declared if its chance equals the threshold" with scenarios {
  file = """
    airport,observed,f1
    EGLL,9,5
    EGLL,10,6
    EGLL,11,7
    EGLL,12,8
    EGLL,13,9
    EGLL,14,10
    """
  expected = """
    Forecasts: f1
    Threshold: 0.0625 / 4 tests = 0.0156

    EGLL: the forecasts look biased low
      6 cases

      Rank  Weight
         1    0.00
         2    6.00  ########################################

      Fault        The wind                 Seen  Expected  Chance  Found
      biased low   leans high              75.0%     50.0%  0.0156  YES
      biased high  leans low               25.0%     50.0%  1.00    no
      too narrow   lands at the extremes  100.0%    100.0%  1.00    can't tell
      too wide     avoids the extremes      0.0%      0.0%  1.00    can't tell

    {cant_tell_note}

    """
  with_tool(() => {
    expect run_command("--alpha 0.0625", input: file) == CommandResult { stdout: expected }
  })
}

test "of an option that's given twice, the last is used" with scenarios {
  file = """
    airport,date,observed,f1,m1,m2
    EGLL,1 May,12,30,10,14
    EGLL,2 May,4,30,5,6
    EGLL,3 May,9,30,8,10
    """
  expected = """
    Forecasts: m1, m2
    Threshold: 0.05 / 4 tests = 0.0125
    Windy: 10 kt or more
    Set aside: EGLL, 1 light case

    EGLL: too little evidence to test
      2 cases

      Rank  Weight
         1    0.00
         2    2.00  ########################################
         3    0.00

      Fault        The wind                 Seen  Expected  Chance  Found
      biased low   leans high              50.0%     50.0%  0.667   can't tell
      biased high  leans low               50.0%     50.0%  0.667   can't tell
      too narrow   lands at the extremes    0.0%     66.7%  1.00    can't tell
      too wide     avoids the extremes    100.0%     33.3%  0.111   can't tell

    {cant_tell_note}

    """
  with_tool(() => {
    expect run_command("--windy 20 --forecasts f --windy 10 --forecasts m -", input: file)
      == CommandResult { stdout: expected }
  })
}

test "a file that's missing isn't replaced by standard input" with scenarios {
  with_tool(() => {
    expect run_command("winds.csv", input: "airport,observed,f1\nEGLL,7,6\n")
      == CommandResult { exit_code: 2, stderr: "windrank: \"winds.csv\": no such file or folder\n" }
  })
}

test "a reader that goes away ends the tool with 141" with scenarios {
  with_tool(() => {
    process = start_command(each("small.csv", "--help"))
    process.close_output()
    expect process.wait_for_exit(1m) == 141
  })
}
