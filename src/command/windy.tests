// --windy.
import server/scenarios { CommandResult, run_command }
import ../main { cant_tell_note, with_tool }

const gusty_file = """
  airport,date,observed,f1,f2,f3
  EGLL,d1,20,20,22,25
  EGLL,d2,8,6,9,11
  EGLL,d3,31,24,,28
  EGLL,d4,19,17,19,18
  EGLL,d5,24,21,26,27
  EGLL,d6,0,0,2,M
  EGLL,d7,27,23,25,30
  """

test "--windy judges a wind at the limit, and sets the lighter cases aside" with scenarios {
  expected = """
    Forecasts: f1, f2, f3
    Threshold: 0.05 / 4 tests = 0.0125
    Windy: 20 kt or more
    Set aside: EGLL, 3 light cases

    EGLL: no fault found, but 2 of 4 tests can't tell
      4 cases, 1 with missing forecasts

      Rank  Weight
         1    0.50  #############
         2    1.50  ########################################
         3    1.25  #################################
         4    0.75  ####################

      Fault        The wind                Seen  Expected  Chance  Found
      biased low   leans high             52.1%     50.0%  0.458   no
      biased high  leans low              47.9%     50.0%  0.583   no
      too narrow   lands at the extremes  37.5%     54.2%  0.833   can't tell
      too wide     avoids the extremes    62.5%     45.8%  0.333   can't tell

    {cant_tell_note}

    """
  with_tool(() => {
    expect run_command("--windy 20", input: gusty_file) == CommandResult { stdout: expected }
  })
}

test "a gale that was forecast and didn't come is judged, but no other column is" with scenarios {
  file = "airport,lead,observed,m1,m2\nX,24,5,6,20\nX,48,5,6,19\n"
  with_tool(() => {
    stdout = run_command("--windy 20 --forecasts m", input: file).stdout
    expect stdout.contains("Set aside: X, 1 light case\n") and stdout.contains("\n  1 case\n")
  })
}

test "with --windy, an airport with no light case gets no line" with scenarios {
  file = """
    airport,date,observed,f1,f2,f3
    EGLL,d1,1,1,2,3
    EGLL,d2,250,240,245,250
    """
  expected = """
    Forecasts: f1, f2, f3
    Threshold: 0.05 / 4 tests = 0.0125
    Windy: 1 kt or more

    EGLL: too little evidence to test
      2 cases

      Rank  Weight
         1    0.50  ########################################
         2    0.50  ########################################
         3    0.50  ########################################
         4    0.50  ########################################

      Fault        The wind                Seen  Expected  Chance  Found
      biased low   leans high             50.0%     50.0%  0.688   can't tell
      biased high  leans low              50.0%     50.0%  0.688   can't tell
      too narrow   lands at the extremes  50.0%     50.0%  0.688   can't tell
      too wide     avoids the extremes    50.0%     50.0%  0.688   can't tell

    {cant_tell_note}

    """
  with_tool(() => {
    expect run_command("--windy 1", input: file) == CommandResult { stdout: expected }
  })
}

test "an airport with no windy case gets no tests, and a row that's left out is listed"
    with scenarios {
  file = """
    airport,date,lead,observed,m1,m2,m3
    EGPH,d1,24,7,5,8,9
    egpb,d1,24,26,28,31,33
    EGPB,d2,24,,4,5,6
    EGPB,d3,24,30,32,33,36
    EGLL,d1,24,4,3,5,6
    EGLL,d2,24,12,9,10,14
    EGLL,d3,24,9,,,
    EGPB,d4,24,15,16,18,21
    BIKF,d1,24,35,30,34,38
    BIKF,d2,24,22,22,22,25
    EGPB,d5,24,10,9,12,14
    """
  expected = """
    Forecasts: m1, m2, m3
    Threshold: 0.4 / 8 tests = 0.0500
    Windy: 15 kt or more
    Set aside: EGLL, 2 light cases
    Set aside: EGPB, 1 light case
    Set aside: EGPH, 1 light case
    Left out: line 4, EGPB, has no observed wind
    Left out: line 8, EGLL, has no forecasts

    BIKF: too little evidence to test
      2 cases

      Rank  Weight
         1    0.33  ##########
         2    0.33  ##########
         3    1.33  ########################################
         4    0.00

      Fault        The wind                Seen  Expected  Chance  Found
      biased low   leans high             50.0%     50.0%  0.625   can't tell
      biased high  leans low              50.0%     50.0%  0.625   can't tell
      too narrow   lands at the extremes  16.7%     50.0%  1.00    can't tell
      too wide     avoids the extremes    83.3%     50.0%  0.375   can't tell

    EGPB: the forecasts look biased high
      3 cases

      Rank  Weight
         1    3.00  ########################################
         2    0.00
         3    0.00
         4    0.00

      Fault        The wind                 Seen  Expected  Chance  Found
      biased low   leans high              12.5%     50.0%  1.00    no
      biased high  leans low               87.5%     50.0%  0.0156  YES
      too narrow   lands at the extremes  100.0%     50.0%  0.125   can't tell
      too wide     avoids the extremes      0.0%     50.0%  1.00    can't tell

    {cant_tell_note}

    """
  with_tool(() => {
    expect run_command("--alpha 0.4 --forecasts m --windy 15", input: file)
      == CommandResult { stdout: expected }
  })
}

test "a file with no windy case gets no report" with scenarios {
  no_case = ", since no row has both an observed wind and a forecast"
  (knots, file, reason) = each(
    (40, gusty_file, ": none has a wind of 40 kt or more"),
    (250, "airport,observed,f1\nX,249,249\nY,250,", ": none has a wind of 250 kt or more"),
    (20, "airport,observed,f1\nX,30,", no_case),
    (20, "airport,observed,f1\nEGLL,30,\nEGLL,,30\n", no_case),
  )
  with_tool(() => {
    expect run_command("--windy {knots}", input: file)
      == CommandResult { exit_code: 1, stderr: "windrank: no case is windy{reason}\n" }
  })
}

test "with --windy, a mistake in a light case still stops the run" with scenarios {
  row = each("EGLL,d2,7,6,9,11", "EGLL,d8,7,6,9.5,11", ",d8,7,6,9,11", "EGLL,d8,7,6")
  with_tool(() => {
    refused = run_command("--windy 20", input: "{gusty_file}\n{row}\n")
    expect refused.exit_code == 1 and refused.stdout == ""
    expect refused.stderr.starts_with("windrank: line 9: ")
  })
}

test "--windy takes only a whole number from 1 to 250" with scenarios {
  knots = each("0", "251", "-5", "20.5", "20.0", "2e1", "20kt", "''", "", "99999999999999999999")
  with_tool(() => {
    refused = run_command("--windy {knots}", input: gusty_file)
    expect refused.exit_code == 2 and refused.stdout == "" and refused.stderr.contains("--windy")
  })
}

test "--windy with --bias is a wrong option" with scenarios {
  with_tool(() => {
    refused = run_command(each("--windy 20 --bias", "--bias --windy=20"), input: gusty_file)
    expect refused.exit_code == 2 and refused.stdout == ""
    expect refused.stderr.contains("--windy and --bias can't be used together")
  })
}
