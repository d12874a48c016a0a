#!/bin/sh
# Runs the built program on far more than a few dozen plain cases.
set -eu

# Writes cases for one airport: NAME CASES FORECASTS MISSING BIAS. Case i lacks i % MISSING
# forecasts, the winds are light enough to tie often, and the observed one is BIAS knots stronger.
# They stray up to $reach knots from a mean that's a little above $usual.
reach=6
usual=0
airport() {
  awk -v name="$1" -v cases="$2" -v forecasts="$3" -v missing="$4" -v bias="$5" \
    -v reach="$reach" -v usual="$usual" '
    function draw(n) { seed = seed * 16807 % 2147483647; return seed % n }
    function wind(mean) {
      knots = mean + draw(reach + 1) + draw(reach + 1) - reach
      return knots < 0 ? 0 : knots
    }
    BEGIN {
      seed = 12345
      for (i = 0; i < cases; i++) {
        mean = usual + draw(10)
        row = name "," wind(mean + bias)
        for (f = 0; f < 50; f++) row = row "," (f < forecasts - i % missing ? wind(mean) : "")
        print row
      }
    }'
}

{
  echo "airport,observed,$(seq -s, -f 'f%g' 50)"
  airport FULL 60 50 1 0
  airport YEAR 365 8 3 0
  airport RAGGED 48 50 48 2

  # These two are past the sizes that are proved to be counted exactly.
  airport GAPS 48 16 16 1
  airport FEWGAPS 48 30 4 1
} > in
timeout 50 "$PROGRAM" in > out

expect_line() {
  grep -q -- "$1" out || { echo "expected '$1' in: $(cat out)"; exit 1; }
}

expect_line '^FULL: no fault found'

# YEAR's winds happen to lean high by 2.98 standard deviations, or 0.00143 on a normal curve.
expect_line 'leans high  *54.3%  *50.0%  0.00144  YES'

expect_line '^GAPS: '
expect_line '^FEWGAPS: '

# Only RAGGED, whose cases all differ in size, may need a bound. Its bias is still found.
expect_line '^RAGGED: the forecasts look biased low'
expect_line 'leans high .* at most .* YES'
expect_line '^"at most": '
test "$(sed '/^RAGGED/,/too wide/d' out | grep -c ' at most ')" = 0

# With --bias, four dozen cases of 20 forecasts take under ten seconds: USUAL REACH BIAS.
run_with_bias() {
  usual=$1
  reach=$2
  {
    echo "airport,observed,$(seq -s, -f 'f%g' 50)"
    airport GAPS 48 20 4 "$3"
  } > in
  timeout 10 "$PROGRAM" --bias in > out
}

run_with_bias 8 6 3
expect_line '^GAPS: the forecasts look biased low$'
expect_line 'Bias: -3 kt (above -4, below -2)'

# Widely spread winds change their ranks at almost every bias, and calms add ties of every size.
run_with_bias 120 100 0
expect_line '^GAPS: no fault found$'
expect_line 'Bias: +3 kt (above -12, below +18)'

run_with_bias -20 100 30
expect_line '^GAPS: the forecasts look biased low$'
expect_line 'Bias: -23 kt (above -34, below -10)'

# A repeat is found however far it is from its case, without comparing every pair of rows.
{
  echo "airport,case,observed,f1"
  seq -f 'EGLL,%g,7,6' 200000
  echo "EGLL,1,8,9"
} > in
code=0
timeout 50 "$PROGRAM" in > out 2>&1 || code=$?
test "$code" = 1
expect_line '^windrank: line 200002: .* as line 2$'

# Light cases aren't ranked, so a few windy ones among very many are judged at once.
{
  echo "airport,case,observed,f1"
  seq -f 'EGLL,%g,7,6' 200000
  seq -f 'EGLL,gale %g,40,35' 7
} > in
timeout 50 "$PROGRAM" --windy 20 in > out
expect_line '^Set aside: EGLL, 200,000 light cases$'
expect_line '^EGLL: the forecasts look biased low$'
expect_line '^  7 cases$'

# Very many airports are put in order, and a quote that's left open after them all is found.
{
  echo "airport,date,observed,f1"
  seq -f 'Ávila %g,"May 1, 2026",7.0,6.0' 200000
  echo "Zaragoza,1 May,7,6"
  echo "Vigo,1 May,40,35"
} > in
timeout 50 "$PROGRAM" --windy 20 in > out
test "$(grep -c '^Set aside: ' out)" = 200001
test "$(grep '^Set aside: ' out | tail -n 1)" = 'Set aside: ZARAGOZA, 1 light case'

printf 'EGPB,",30\nEGPH,",5,12\n' >> in
code=0
timeout 50 "$PROGRAM" in > out 2>&1 || code=$?
test "$code" = 1
expect_line "^windrank: line 200004: a quote isn't closed on its line$"
