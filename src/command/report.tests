// What a report shows, and in what order.
import server/scenarios { CommandResult, run_command }
import ../main { cant_tell_note, small_file, with_tool }

test "a report shows shared ties, missing forecasts and rows that were left out" with scenarios {
  expected = """
    Forecasts: f1, f2, f3
    Threshold: 0.05 / 4 tests = 0.0125
    Left out: line 5, BIKF, has no observed wind

    EGLL: too little evidence to test
      3 cases, 1 with missing forecasts

      Rank  Weight
         1    0.33  #########
         2    0.33  #########
         3    0.83  ######################
         4    1.50  ########################################

      Fault        The wind                Seen  Expected  Chance  Found
      biased low   leans high             66.7%     50.0%  0.219   can't tell
      biased high  leans low              33.3%     50.0%  0.938   can't tell
      too narrow   lands at the extremes  77.8%     66.7%  0.500   can't tell
      too wide     avoids the extremes    22.2%     33.3%  0.875   can't tell

    {cant_tell_note}

    """
  with_tool(() => {
    expect run_command(each("small.csv", "-", ""), input: small_file)
      == CommandResult { stdout: expected }
  })
}

test "an all-clear says if some faults couldn't have been found" with scenarios {
  even = "X,1,2,4\nX,3,2,4\nX,5,2,4\n"
  with_tool(() => {
    few = run_command("", input: "airport,observed,f1,f2\n{even.repeat(2)}").stdout
    expect few.contains("X: no fault found, but 1 of 4 tests can't tell\n")

    enough = run_command("", input: "airport,observed,f1,f2\n{even.repeat(4)}").stdout
    expect enough.contains("X: no fault found\n") and not enough.contains("can't tell")
  })
}

test "a report with a bound has all three notes, in order" with scenarios {
  // The numbers of ranks are primes, whose common denominator is too large to count in.
  names = List.filled_by(60, at => "f{at + 1}")
  var file = "airport,observed,{names.join(",")}\n"
  for count in [10, 12, 16, 18, 22, 28, 30, 36, 40, 42, 46, 52, 58, 60] {
    file.add("EGLL,6,4,6{",5".repeat(count - 2)}{",".repeat(60 - count)}\n")
  }

  empty_ranks = List.filled_by(49, at => "{"{at + 1}".pad_start(6)}    0.00")
  expected = """
    Forecasts: {names.join(", ")}
    Threshold: 0.05 / 4 tests = 0.0125

    EGLL: the forecasts look biased low and too narrow
      14 cases, 13 with missing forecasts

      Rank  Weight
    {empty_ranks.join("\n")}
        50    0.01
        51    0.09  #
        52    0.13  #
        53    0.20  ##
        54    0.22  ##
        55    0.40  ####
        56    0.55  ######
        57    0.73  #######
        58    1.25  #############
        59    2.49  #########################
        60    3.97  ########################################
        61    3.97  ########################################

      Fault        The wind                Seen  Expected  Chance            Found
      biased low   leans high             96.2%     50.0%  at most 2.94e-17  YES
      biased high  leans low               3.8%     50.0%  at most 1.00      no
      too narrow   lands at the extremes  50.0%      7.7%  9.18e-7           YES
      too wide     avoids the extremes    50.0%     92.3%  1.00              can't tell

    {cant_tell_note}

    "at most": the cases have too many different sizes or ties to count exactly. The exact chance is
    no greater than this, so a fault that was found stands, but a very close one may be missed.

    "too narrow" beside a bias may be due to the bias alone. Use --bias to tell them apart.

    """
  with_tool(() => {
    expect run_command("", input: file) == CommandResult { stdout: expected }
  })
}

test "accents don't move an airport, whether it's judged or set aside" with scenarios {
  file = """
    airport,observed,f1
    Murcia,5,3
    Ávila,5,3
    Ørland,5,3
    Zaragoza,5,3
    Málaga,5,3
    Malaga,5,3
    Vigo,9,3
    Évora,10,12
    """
  expected = """
    Forecasts: f1
    Threshold: 0.05 / 8 tests = 0.00625
    Windy: 9 kt or more
    Set aside: ÁVILA, 1 light case
    Set aside: MALAGA, 1 light case
    Set aside: MÁLAGA, 1 light case
    Set aside: MURCIA, 1 light case
    Set aside: ZARAGOZA, 1 light case
    Set aside: ØRLAND, 1 light case

    ÉVORA: too little evidence to test
      1 case

      Rank  Weight
         1    1.00  ########################################
         2    0.00

      Fault        The wind                 Seen  Expected  Chance  Found
      biased low   leans high              25.0%     50.0%  1.00    can't tell
      biased high  leans low               75.0%     50.0%  0.500   can't tell
      too narrow   lands at the extremes  100.0%    100.0%  1.00    can't tell
      too wide     avoids the extremes      0.0%      0.0%  1.00    can't tell

    VIGO: too little evidence to test
      1 case

      Rank  Weight
         1    0.00
         2    1.00  ########################################

      Fault        The wind                 Seen  Expected  Chance  Found
      biased low   leans high              75.0%     50.0%  0.500   can't tell
      biased high  leans low               25.0%     50.0%  1.00    can't tell
      too narrow   lands at the extremes  100.0%    100.0%  1.00    can't tell
      too wide     avoids the extremes      0.0%      0.0%  1.00    can't tell

    {cant_tell_note}

    """
  with_tool(() => {
    expect run_command("--windy 9", input: file) == CommandResult { stdout: expected }
  })
}

test "names can't send control characters to the terminal" with scenarios {
  with_tool(() => {
    file = "airport,observed,f1\u{1b}\nX\u{1b},1,2\nY\u{1b},,2\n"
    run = run_command("--forecasts 'f1\u{1b}'", input: file)
    expect run.exit_code == 0 and not run.stdout.has(0x1b)

    refused = run_command(each("", "--forecasts 'm\u{1b}'"), input: file)
    expect refused.exit_code != 0 and not refused.stderr.has(0x1b)
  })
}

test "an airport that's set aside can't send control characters to the terminal" with scenarios {
  with_tool(() => {
    stdout = run_command("--windy 20", input: "airport,observed,f1\nX,30,25\nY\u{1b},1,2\n").stdout
    expect stdout.contains("Set aside: Y") and not stdout.has(0x1b)
  })
}
