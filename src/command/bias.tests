// --bias, and the note that advises it.
import server/scenarios { CommandResult, run_command }
import ../main { cant_tell_note, with_tool }

const weak_file = """
  airport,observed,f1,f2,f3,f4
  EGLL,18,9,17,14,14
  EGLL,11,6,6,4,6
  EGLL,10,12,7,9,9
  EGLL,13,8,9,1,8
  EGLL,14,9,13,8,10
  EGLL,3,4,0,0,8
  EGLL,12,6,7,4,4
  EGLL,10,1,6,2,6
  EGLL,6,8,7,3,1
  EGLL,8,5,3,6,7
  EGLL,10,5,8,6,8
  EGLL,10,10,6,5,7
  EGLL,8,3,5,7,1
  EGLL,13,9,9,11,6
  """

test "a report with a bias and \"too narrow\" ends by advising --bias" with scenarios {
  expected = """
    Forecasts: f1, f2, f3, f4
    Threshold: 0.05 / 4 tests = 0.0125

    EGLL: the forecasts look biased low and too narrow
      14 cases

      Rank  Weight
         1    0.00
         2    0.00
         3    2.00  ########
         4    1.50  ######
         5   10.50  ########################################

      Fault        The wind                Seen  Expected  Chance   Found
      biased low   leans high             82.1%     50.0%  1.73e-6  YES
      biased high  leans low              17.9%     50.0%  1.00     no
      too narrow   lands at the extremes  75.0%     40.0%  0.00436  YES
      too wide     avoids the extremes    25.0%     60.0%  0.998    no

    "too narrow" beside a bias may be due to the bias alone. Use --bias to tell them apart.

    """
  with_tool(() => {
    expect run_command("", input: weak_file) == CommandResult { stdout: expected }
  })
}

test "with --windy, the note on a bias and \"too narrow\" doesn't advise --bias" with scenarios {
  file = """
    airport,date,observed,f1,f2,f3
    EGPB,w0,30,24,26,27
    EGPB,w1,31,25,27,28
    EGPB,w2,32,26,28,29
    EGPB,w3,33,27,29,30
    EGPB,w4,34,28,30,31
    EGPB,w5,35,29,31,32
    EGPB,w6,36,30,32,33
    EGPB,l0,4,5,7,8
    EGPB,l1,5,6,8,9
    EGPB,l2,6,7,9,10
    EGPB,l3,7,6,9,11
    EGPB,l4,8,7,10,12
    EGPB,l5,9,8,11,13
    EGPB,l6,10,9,12,14
    EGPB,l7,11,10,13,15
    EGPB,l8,12,11,14,16
    EGPB,l9,13,12,15,17
    """
  expected = """
    Forecasts: f1, f2, f3
    Threshold: 0.05 / 4 tests = 0.0125
    Windy: 20 kt or more
    Set aside: EGPB, 10 light cases

    EGPB: the forecasts look biased low and too narrow
      7 cases

      Rank  Weight
         1    0.00
         2    0.00
         3    0.00
         4    7.00  ########################################

      Fault        The wind                 Seen  Expected  Chance   Found
      biased low   leans high              87.5%     50.0%  6.10e-5  YES
      biased high  leans low               12.5%     50.0%  1.00     no
      too narrow   lands at the extremes  100.0%     50.0%  0.00781  YES
      too wide     avoids the extremes      0.0%     50.0%  1.00     no

    "too narrow" beside a bias may be due to the bias alone.

    """
  with_tool(() => {
    expect run_command("--windy 20", input: file) == CommandResult { stdout: expected }
  })
}

test "with --bias, weak forecasts of the right spread are only biased" with scenarios {
  expected = """
    Forecasts: f1, f2, f3, f4
    Threshold: 0.05 / 4 tests = 0.0125

    EGLL: the forecasts look biased low
      14 cases

      Rank  Weight
         1    0.00
         2    0.00
         3    2.00  ########
         4    1.50  ######
         5   10.50  ########################################

      Fault        The wind     Seen  Expected  Chance   Found
      biased low   leans high  82.1%     50.0%  1.73e-6  YES
      biased high  leans low   17.9%     50.0%  1.00     no

      Bias: -4 kt (above -6, below -2). With it taken out:

      Rank  Weight
         1    1.33  #############
         2    4.00  ########################################
         3    3.83  ######################################
         4    2.00  ####################
         5    2.83  ############################

      Fault       The wind                Seen  Expected  Chance  Found
      too narrow  lands at the extremes  29.8%     40.0%  0.865   no
      too wide    avoids the extremes    70.2%     60.0%  0.362   no

    """
  with_tool(() => {
    expect run_command("--bias", input: weak_file) == CommandResult { stdout: expected }
  })
}

test "with --bias, a spread that is too narrow is still found, with calms and gaps" with scenarios {
  file = """
    airport,observed,f1,f2,f3,f4
    EGLL,15,14,13,14,14
    EGLL,1,4,5,,6
    EGLL,0,8,8,8,
    EGLL,5,4,7,,7
    EGLL,11,8,,7,10
    EGLL,0,1,5,3,3
    EGLL,2,4,5,,3
    EGLL,1,3,5,,6
    EGLL,3,3,2,3,4
    EGLL,0,5,5,,4
    EGLL,4,5,6,5,7
    EGLL,0,5,6,5,5
    EGLL,0,5,2,4,4
    EGLL,3,9,7,9,8
    EGLL,1,5,5,5,6
    EGLL,1,0,0,0,0
    """
  expected = """
    Forecasts: f1, f2, f3, f4
    Threshold: 0.05 / 4 tests = 0.0125

    EGLL: the forecasts look biased high and too narrow
      16 cases, 7 with missing forecasts

      Rank  Weight
         1   10.00  ########################################
         2    1.93  ########
         3    0.73  ###
         4    0.53  ##
         5    2.80  ###########

      Fault        The wind     Seen  Expected  Chance    Found
      biased low   leans high  29.8%     50.0%  0.999     no
      biased high  leans low   70.2%     50.0%  0.000964  YES

      Bias: +3 kt (above +1, below +5). With it taken out:

      Rank  Weight
         1    5.75  ########################################
         2    2.15  ###############
         3    1.05  #######
         4    1.55  ###########
         5    5.50  ######################################

      Fault       The wind                Seen  Expected  Chance  Found
      too narrow  lands at the extremes  76.6%     44.4%  0.0104  YES
      too wide    avoids the extremes    23.4%     55.6%  0.999   no

    """
  with_tool(() => {
    expect run_command("--bias", input: file) == CommandResult { stdout: expected }
  })
}

test "with --bias, a spread that is too wide is no longer hidden" with scenarios {
  file = """
    airport,observed,f1,f2,f3
    EGLL,0,0,0,0
    EGLL,0,0,5,0
    EGLL,5,5,10,1
    EGLL,0,3,0,0
    EGLL,3,9,0,0
    EGLL,0,0,0,0
    EGLL,7,4,2,8
    EGLL,5,1,0,4
    EGLL,8,0,2,8
    EGLL,1,0,0,0
    EGLL,4,0,8,2
    EGLL,1,3,0,0
    EGLL,2,7,0,4
    EGLL,6,0,0,4
    EGLL,0,0,1,0
    EGLL,3,0,8,1
    EGLL,6,4,0,0
    EGLL,2,8,0,0
    EGLL,2,1,1,0
    EGLL,8,0,7,8
    """
  expected = """
    Forecasts: f1, f2, f3
    Threshold: 0.05 / 4 tests = 0.0125

    EGLL: the forecasts look biased low and too wide
      20 cases

      Rank  Weight
         1    1.50  #######
         2    3.00  #############
         3    9.00  ########################################
         4    6.50  #############################

      Fault        The wind     Seen  Expected  Chance  Found
      biased low   leans high  63.1%     50.0%  0.0104  YES
      biased high  leans low   36.9%     50.0%  0.992   no

      Bias: -2 kt (above -5, below 0). With it taken out:

      Rank  Weight
         1    3.42  ################
         2    6.42  ##############################
         3    8.42  ########################################
         4    1.75  ########

      Fault       The wind                Seen  Expected  Chance   Found
      too narrow  lands at the extremes  25.8%     50.0%  1.00     no
      too wide    avoids the extremes    74.2%     50.0%  0.00470  YES

    """
  with_tool(() => {
    expect run_command("--bias", input: file) == CommandResult { stdout: expected }
  })
}

test "a fault of spread that needs the bias to be zero says \"if unbiased\"" with scenarios {
  file = """
    airport,observed,f1,f2,f3
    EGLL,14,18,15,11
    EGLL,7,1,9,4
    EGLL,12,14,11,6
    EGLL,13,14,10,10
    EGLL,18,15,18,22
    EGLL,10,19,16,9
    EGLL,6,2,11,0
    EGLL,14,14,10,11
    EGLL,8,7,12,5
    EGLL,17,20,15,18
    EGLL,10,11,13,19
    EGLL,17,17,17,17
    EGLL,10,19,9,9
    EGLL,8,12,21,21
    EGLL,9,9,7,4
    EGLL,12,11,19,10
    """
  expected = """
    Forecasts: f1, f2, f3
    Threshold: 0.05 / 4 tests = 0.0125

    EGLL: the forecasts look too wide if unbiased
      16 cases

      Rank  Weight
         1    2.25  ##########
         2    3.75  #################
         3    8.75  ########################################
         4    1.25  ######

      Fault        The wind     Seen  Expected  Chance  Found
      biased low   leans high  51.6%     50.0%  0.431   no
      biased high  leans low   48.4%     50.0%  0.614   no

      Bias: 0 kt (above -3, below +3). With it taken out:

      Rank  Weight
         1    2.25  ##########
         2    3.75  #################
         3    8.75  ########################################
         4    1.25  ######

      Fault       The wind                Seen  Expected  Chance  Found
      too narrow  lands at the extremes  21.9%     50.0%  0.997   no
      too wide    avoids the extremes    78.1%     50.0%  0.153   if unbiased

    """
  with_tool(() => {
    expect run_command("--bias", input: file) == CommandResult { stdout: expected }
  })
}

test "the estimate is tried even if no bias is between the limits" with scenarios {
  file = "airport,observed,f1,f2\n{"EGLL,10,12,12\n".repeat(8)}{"EGLL,10,13,13\n".repeat(8)}"
  expected = """
    Forecasts: f1, f2
    Threshold: 0.05 / 4 tests = 0.0125

    EGLL: the forecasts look biased high and too narrow
      16 cases

      Rank  Weight
         1   16.00  ########################################
         2    0.00
         3    0.00

      Fault        The wind     Seen  Expected  Chance   Found
      biased low   leans high  16.7%     50.0%  1.00     no
      biased high  leans low   83.3%     50.0%  2.32e-8  YES

      Bias: +2 kt (above +2, below +3). With it taken out:

      Rank  Weight
         1   10.67  ########################################
         2    2.67  ##########
         3    2.67  ##########

      Fault       The wind                Seen  Expected  Chance    Found
      too narrow  lands at the extremes  83.3%     66.7%  0.000152  YES
      too wide    avoids the extremes    16.7%     33.3%  1.00      can't tell

    {cant_tell_note}

    """
  with_tool(() => {
    expect run_command("--bias", input: file) == CommandResult { stdout: expected }
  })
}

test "with --bias, each airport has its own limits, at the whole report's threshold"
    with scenarios {
  file = """
    airport,observed,m1,m2
    EGPH,0,0,0
    EGPH,0,0,0
    EGLL,250,245,247
    EGPB,0,3,4
    EGPB,0,2,
    EGPB,0,5,3
    EGPB,0,2,2
    EGPB,0,4,6
    """
  expected = """
    Forecasts: m1, m2
    Threshold: 0.3 / 12 tests = 0.0250

    EGLL: too little evidence to test
      1 case

      Rank  Weight
         1    0.00
         2    0.00
         3    1.00  ########################################

      Fault        The wind     Seen  Expected  Chance  Found
      biased low   leans high  83.3%     50.0%  0.333   can't tell
      biased high  leans low   16.7%     50.0%  1.00    can't tell

      Bias: -4 kt (no limits found). With it taken out:

      Rank  Weight
         1    0.00
         2    1.00  ########################################
         3    0.00

      Fault       The wind                 Seen  Expected  Chance  Found
      too narrow  lands at the extremes    0.0%     66.7%  1.00    can't tell
      too wide    avoids the extremes    100.0%     33.3%  1.00    can't tell

    EGPB: the forecasts look biased high
      5 cases, 1 with missing forecasts

      Rank  Weight
         1    4.67  ########################################
         2    0.33  ###
         3    0.00

      Fault        The wind     Seen  Expected  Chance   Found
      biased low   leans high  18.3%     50.0%  1.00     no
      biased high  leans low   81.7%     50.0%  0.00617  YES

      Bias: +6 kt (above +1). With it taken out:

      Rank  Weight
         1    1.67  ########################################
         2    1.67  ########################################
         3    1.67  ########################################

      Fault       The wind                Seen  Expected  Chance  Found
      too narrow  lands at the extremes  73.3%     73.3%  1.00    can't tell
      too wide    avoids the extremes    26.7%     26.7%  1.00    can't tell

    EGPH: too little evidence to test
      2 cases

      Rank  Weight
         1    0.67  ########################################
         2    0.67  ########################################
         3    0.67  ########################################

      Fault        The wind     Seen  Expected  Chance  Found
      biased low   leans high  50.0%     50.0%  1.00    can't tell
      biased high  leans low   50.0%     50.0%  1.00    can't tell

      Bias: 0 kt (no limits found). With it taken out:

      Rank  Weight
         1    0.67  ########################################
         2    0.67  ########################################
         3    0.67  ########################################

      Fault       The wind                Seen  Expected  Chance  Found
      too narrow  lands at the extremes  66.7%     66.7%  1.00    can't tell
      too wide    avoids the extremes    33.3%     33.3%  1.00    can't tell

    {cant_tell_note}

    """
  with_tool(() => {
    expect run_command("--alpha 0.3 --bias --forecasts m", input: file)
      == CommandResult { stdout: expected }
  })
}
