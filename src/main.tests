// These tests run the real main on a simulated machine. Those here are of --help, --alpha and the
// streams. The others are in command/, with a file for each subject.
import server/scenarios { run_command, start_command }

pub const small_file = """
  airport,observed,f1,f2,f3
  EGLL,9,5,6,7
  EGLL,6,6,6,8
  EGLL,4,3,,
  BIKF,,20,22,25
  """

// This is written out, and not taken from the report's module, so that a change there is noticed.
pub const cant_tell_note = """
  "can't tell": even the most one-sided ranks in these cases would not pass the threshold, so the
  fault isn't ruled out. That takes more cases or fewer ties, and for "too narrow" and "too wide",
  at least two forecasts in a case.
  """

pub fn with_tool(scene: fn()) {
  scenarios.run(main, autostart: false, files: [("small.csv", small_file)], scene)
}

test "--help shows the default alpha as 0.05" with scenarios {
  with_tool(() => {
    help = run_command(each("--help", "-h"))
    expect help.exit_code == 0 and help.stderr == ""
    expect help.stdout.contains("any false alarm (0.05 by default)\n")
  })
}

test "the default that --help shows is the one that a report uses" with scenarios {
  with_tool(() => {
    (before, _) = run_command("--help").stdout.cut_text(" by default)")
    (_, some(shown)) = before.cut_last('(') else panic("the help shows no default")
    expect run_command("small.csv").stdout.contains("Threshold: {shown} / ")
  })
}

test "--help explains --bias" with scenarios {
  with_tool(() => {
    help = run_command("--help").stdout
    expect help.lines().any(line => line.contains("--bias") and line.contains("bias in knots"))
  })
}

test "--help explains --windy" with scenarios {
  with_tool(() => {
    help = run_command("--help").stdout
    expect help.lines().any(line => line.contains("--windy KNOTS") and line.contains("or more"))
  })
}

test "faults are declared at the user's threshold" with scenarios {
  gale = "airport,observed,f1,f2,f3\n{"EGPB,40,20,22,25\n".repeat(7)}"
  with_tool(() => {
    usual = run_command("", input: gale).stdout
    expect usual.contains("EGPB: the forecasts look biased low and too narrow\n")
    expect usual.contains("leans high              87.5%     50.0%  6.10e-5  YES\n")

    strict = run_command("--alpha 0.01", input: gale).stdout
    expect strict.contains("Threshold: 0.01 / 4 tests = 0.00250\n")
    expect strict.contains("EGPB: the forecasts look biased low\n")

    refused = run_command("--alpha={each("0", "1", "-0.1", "5%", "0.0000000001")}", input: gale)
    expect refused.exit_code == 2 and refused.stdout == "" and refused.stderr.contains("--alpha")
  })
}

test "a reader that goes away ends the tool with 141" with scenarios {
  with_tool(() => {
    process = start_command(each("small.csv", "--help"))
    process.close_output()
    expect process.wait_for_exit(1m) == 141
  })
}
