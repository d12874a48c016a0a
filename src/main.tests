// These tests run the real main on a simulated machine.
import server/scenarios { CommandResult, run_command, start_command }

const small_file = """
  airport,observed,a,b,c
  EGLL,9,5,6,7
  EGLL,6,6,6,8
  EGLL,4,3,,
  BIKF,,20,22,25
  """

fn with_tool(scene: fn()) {
  scenarios.run(main, autostart: false, files: [("small.csv", small_file)], scene)
}

test "a report shows shared ties, missing forecasts and rows that were left out" with scenarios {
  expected = """
    Forecasts: a, b, c
    Left out: line 5, BIKF, has no observed wind

    EGLL
      3 cases, 1 with missing forecasts

      Rank  Weight
         1    0.33  #########
         2    0.33  #########
         3    0.83  ######################
         4    1.50  ########################################

    """
  with_tool(() => {
    expect run_command(each("small.csv", "-", ""), input: small_file)
      == CommandResult { stdout: expected }
  })
}

test "bad input gets a reason and no report" with scenarios {
  with_tool(() => {
    expect run_command("", input: "airport,observed,a\nX,1,2\nX,1,2.5\n") == CommandResult {
      exit_code: 1,
      stderr: "windrank: line 3: expected whole knots in column \"a\", but found \"2.5\"\n",
    }

    expect run_command("", input: "airport,observed,a\nX,1,\n") == CommandResult {
      exit_code: 1,
      stderr: "windrank: no row has both an observed wind and a forecast\n",
    }

    scenarios.write_file("latin.csv", [0xe9])
    expect run_command("latin.csv")
      == CommandResult { exit_code: 1, stderr: "windrank: the input isn't UTF-8 text\n" }
    expect run_command("x")
      == CommandResult { exit_code: 2, stderr: "windrank: \"x\": no such file or folder\n" }
  })
}

test "names can't send control characters to the terminal" with scenarios {
  with_tool(() => {
    run = run_command("", input: "airport,observed,a\u{1b}\nX\u{1b},1,2\nY\u{1b},,2\n")
    expect run.exit_code == 0 and not run.stdout.has(0x1b)
  })
}

test "a reader that goes away ends the tool with 141" with scenarios {
  with_tool(() => {
    process = start_command("small.csv")
    process.close_output()
    expect process.wait_for_exit(1m) == 141
  })
}
