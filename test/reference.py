#!/usr/bin/env python3
"""Compares every line of the built program's report with a plain calculation."""
import os
import random
import re
import subprocess
from bisect import bisect_left
from collections import Counter
from fractions import Fraction
from functools import cache
from itertools import accumulate, takewhile
from math import ceil, floor, lcm, prod

# A fault's sign, and what rank r of n scores, counting from 1.
FAULTS = {
    "biased low": ("leans high", lambda r, n: Fraction(2 * r - 1, 2 * n)),
    "biased high": ("leans low", lambda r, n: 1 - Fraction(2 * r - 1, 2 * n)),
    "too narrow": ("lands at the extremes", lambda r, n: Fraction(r in (1, n))),
    "too wide": ("avoids the extremes", lambda r, n: Fraction(r not in (1, n))),
}

# A case is a list of the observed wind, and then the forecasts that aren't missing.


def tied_ranks(values, wind):
    return [rank for rank, value in enumerate(sorted(values), 1) if value == wind]


def shared_score(score, values, wind):
    ranks = tied_ranks(values, wind)
    return sum(score(rank, len(values)) for rank in ranks) / len(ranks)


def distribution(rows, unit):
    """Builds the whole distribution, with nothing merged or dropped."""
    totals = Counter({0: 1})
    for row in rows:
        before, totals = totals, Counter()
        for points, count in Counter(int(unit * score) for score in row).items():
            for total, ways in before.items():
                totals[total + points] += ways * count
    return totals


def tail_of(rows):
    """Returns a function for the chance that a score from each row adds up to a target or more."""
    unit = lcm(*(score.denominator for row in rows for score in row))
    first, second = distribution(rows[::2], unit), distribution(rows[1::2], unit)
    totals = sorted(second)
    ways_below = [0, *accumulate(second[total] for total in totals)]

    def tail(target):
        least = ceil(target * unit)
        missed = sum(ways * ways_below[bisect_left(totals, least - total)] for total, ways in first.items())
        return 1 - Fraction(missed, prod(map(len, rows)))

    return tail


def nearest(number):
    return floor(number + Fraction(1, 2))


def fixed(number, places):
    whole, part = divmod(nearest(number * 10**places), 10**places)
    return f"{whole}.{part:0{places}}"


def three_digits(number, rounding=nearest):
    scale = 100
    while number * scale < 100:
        scale *= 10
    return Fraction(rounding(number * scale), scale)


def histogram_rows(cases):
    """Cuts each rank into as many slivers as there are bins, and drops each sliver in its bin."""
    bins = max(map(len, cases))
    weights = [Fraction(0)] * bins
    for values in cases:
        ranks = tied_ranks(values, values[0])
        for sliver in range((ranks[0] - 1) * bins, ranks[-1] * bins):
            weights[sliver // len(values)] += Fraction(1, len(ranks) * bins)
    assert sum(weights) == len(cases)
    return [
        [str(rank), fixed(weight, 2), *filter(None, ["#" * nearest(40 * weight / max(weights))])]
        for rank, weight in enumerate(weights, 1)
    ]


def take_out(cases, bias):
    return tuple(
        (max(observed + min(bias, 0), 0), *(max(wind - max(bias, 0), 0) for wind in forecasts))
        for observed, *forecasts in cases
    )


@cache
def odds_of(fault, cases):
    """Returns the exact chance, the most that a bound may be, and the least that any winds give."""
    rows = [[shared_score(FAULTS[fault][1], values, wind) for wind in values] for values in cases]
    tail, seen = tail_of(rows), sum(scores[0] for scores in rows)
    return tail(seen), tail(seen - Fraction(len(cases), 2520)), tail(sum(map(max, rows)))


@cache
def seen_of(fault, cases):
    return sum(shared_score(FAULTS[fault][1], values, values[0]) for values in cases) / len(cases)


def word_for(fault, cases, threshold):
    chance, _, least = odds_of(fault, cases)
    return "YES" if chance <= threshold else "no" if least <= threshold else "can't tell"


def check_finding(row, fault, tried, threshold, is_bound, was_only_fault=False):
    """`tried` has the cases for each bias that's tried, starting with those that are shown."""
    (sign, score), shown = FAULTS[fault], tried[0]
    expected = sum(Fraction(sum(score(r + 1, n) for r in range(n)), n) for n in map(len, shown))
    percents = [fixed(100 * mean, 1) + "%" for mean in (seen_of(fault, shown), expected / len(shown))]
    assert row[:4] == [fault, sign, *percents], (row, percents)

    chance, loosest, _ = map(max, zip(*(odds_of(fault, cases) for cases in tried)))
    printed = Fraction(row[4].removeprefix("at most "))
    assert row[4].startswith("at most ") == is_bound, row
    if is_bound:
        assert chance <= printed <= three_digits(loosest, ceil), (row, float(chance), float(loosest))
    else:
        assert printed == three_digits(chance), (row, float(chance))

    words = {word_for(fault, cases, threshold) for cases in tried}
    applies = {
        "YES": words == {"YES"},
        "if unbiased": was_only_fault,
        "can't tell": "can't tell" in words,
        "no": True,
    }
    assert row[5:] == [next(word for word in applies if applies[word])], row


def bias_of(cases, threshold):
    """Returns the line that gives the bias, and the cases at each bias that's tried for spread."""
    taken_out = {bias: take_out(cases, bias) for bias in range(-250, 251)}

    def run(fault, biases):
        return [*takewhile(lambda bias: word_for(fault, taken_out[bias], threshold) == "YES", biases)]

    def signed(bias):
        return f"{bias:+}" if bias else "0"

    leans = {bias: seen_of("biased low", taken_out[bias]) - Fraction(1, 2) for bias in taken_out}
    estimate = min(leans, key=lambda bias: (abs(leans[bias]), abs(bias)))
    runs = {"above": run("biased high", taken_out), "below": run("biased low", reversed(taken_out))}
    limits = ", ".join(f"{side} {signed(runs[side][-1])}" for side in runs if runs[side])
    between = taken_out.keys() - runs["above"] - set(runs["below"])
    line = f"  Bias: {signed(estimate)} kt ({limits or 'no limits found'}). With it taken out:"
    return line, [taken_out[bias] for bias in (estimate, *between)]


def headline(found):
    declared = [fault for fault, word in zip(FAULTS, found) if word == "YES"]
    untestable = found.count("can't tell")
    if declared:
        return "the forecasts look " + " and ".join(declared)
    if "if unbiased" in found:
        return f"the forecasts look {[*FAULTS][found.index('if unbiased')]} if unbiased"
    if untestable == 4:
        return "too little evidence to test"
    return "no fault found" + (f", but {untestable} of 4 tests can't tell" if untestable else "")


def windy_part(sample, knots):
    """Returns the airports' windy cases, and the lines that account for the others."""
    kept, lines = {}, [f"Windy: {knots} kt or more"]
    for name, cases in sorted(sample.items()):
        for values in cases:
            if max(values) >= knots:
                kept.setdefault(name, []).append(values)
        if light := sum(max(values) < knots for values in cases):
            lines.append(f"Set aside: {name}, {light} light case" + "s" * (light > 1))
    return kept, lines


def file_for(sample):
    """Mixes the airports' rows, with gaps in any column. Returns the forecasts' names and the lines."""
    width = max(len(values) for cases in sample.values() for values in cases) - 1
    rows = ["GONE,5" + "," * width]  # An airport with no case doesn't tighten the threshold.
    for name, cases in sample.items():
        for observed, *forecasts in cases:
            cells = [*map(str, forecasts)] + [""] * (width - len(forecasts))
            rows.append(",".join([name, str(observed), *rng.sample(cells, width)]))
    rng.shuffle(rows)
    columns = [f"f{n}" for n in range(width)]
    return columns, [",".join(["airport", "observed", *columns]), *rows]


def run_program(lines, alpha, with_bias, windy):
    options = ["--alpha", alpha] + ["--bias"] * with_bias + ["--windy", str(windy)] * bool(windy)
    command = [os.environ["PROGRAM"], *options]
    return subprocess.run(command, input="\n".join(lines), capture_output=True, text=True)


# A report is read as `blocks`, which gives the lines of each of its paragraphs in turn.


def check_introduction(blocks, columns, alpha, test_count, unjudged):
    forecasts_line, threshold_line, *rest = next(blocks)
    assert forecasts_line == "Forecasts: " + ", ".join(columns), forecasts_line
    division, quotient = threshold_line.split(" = ")
    assert division == f"Threshold: {alpha} / {test_count} tests", threshold_line
    assert Fraction(quotient) == three_digits(Fraction(alpha) / test_count), threshold_line
    assert rest == unjudged, rest


def next_table(blocks):
    return [re.split(r"  +", line.strip()) for line in next(blocks)]


def check_tables(blocks, faults, tried, threshold, bounds, declared=()):
    """Checks a histogram and the findings under it, and returns the words under Found."""
    assert next_table(blocks) == [["Rank", "Weight"], *histogram_rows(tried[0])]
    header, *findings = next_table(blocks)
    assert header == ["Fault", "The wind", "Seen", "Expected", "Chance", "Found"], header
    assert len(findings) == len(faults), findings
    for row, fault in zip(findings, faults):
        check_finding(row, fault, tried, threshold, fault in bounds, declared == [fault])
    return [row[5] for row in findings]


def check_tables_with_bias(blocks, title, cases, threshold, bounds):
    declared = [fault for fault in FAULTS if word_for(fault, cases, threshold) == "YES"]
    assert ("the forecasts look" in title) == bool(declared), title

    leaning = check_tables(blocks, ["biased low", "biased high"], [cases], threshold, bounds)
    line, tried = bias_of(cases, threshold)
    assert (shown := next(blocks)) == [line], (line, shown)
    return leaning + check_tables(blocks, ["too narrow", "too wide"], tried, threshold, bounds, declared)


def check_airport(blocks, name, cases, width, threshold, bounds, with_bias):
    """Returns the words under Found, in the order of FAULTS."""
    title, size = next(blocks)
    short = sum(len(values) <= width for values in cases)
    count = f"  {len(cases)} case" + "s" * (len(cases) > 1)
    assert size == count + (f", {short} with missing forecasts" if short else ""), size

    cases = tuple(map(tuple, cases))
    if with_bias:
        found = check_tables_with_bias(blocks, title, cases, threshold, bounds)
    else:
        found = check_tables(blocks, FAULTS, [cases], threshold, bounds)
    assert title == f"{name}: {headline(found)}", title
    return found


def check_notes(blocks, report, found_by_airport, bounds, with_bias, windy):
    cant_tell = any("can't tell" in found for found in found_by_airport)
    narrow = not with_bias and any("YES" in found[:2] and found[2] == "YES" for found in found_by_airport)
    due = {"can't tell": cant_tell, "at most": bounds, "too narrow": narrow}
    notes = [block[0].split('"')[1] for block in blocks]
    assert notes == [note for note in due if due[note]], notes
    assert ("--bias" in report) == (narrow and not windy), report


def check_report(sample, alpha="0.05", bounds=(), with_bias=False, windy=None):
    """Runs the program on the sample, checks all that it prints, and returns the words under Found."""
    columns, lines = file_for(sample)
    run = run_program(lines, alpha, with_bias, windy)
    judged, selection = windy_part(sample, windy) if windy else (sample, [])
    if not judged:
        assert (run.returncode, run.stdout) == (1, "") and "no case is windy" in run.stderr, run
        return {"no report"}

    assert run.returncode == 0, run
    blocks = iter(block.splitlines() for block in run.stdout.split("\n\n"))
    test_count = 4 * len(judged)
    gone = 1 + [line.split(",")[0] for line in lines].index("GONE")
    unjudged = [*selection, f"Left out: line {gone}, GONE, has no forecasts"]
    check_introduction(blocks, columns, alpha, test_count, unjudged)

    threshold = Fraction(alpha) / test_count
    found_by_airport = [
        check_airport(blocks, name, cases, len(columns), threshold, bounds, with_bias)
        for name, cases in sorted(judged.items())
    ]
    check_notes(blocks, run.stdout, found_by_airport, bounds, with_bias, windy)
    return {word for found in found_by_airport for word in found}


def make_case(usual, bias, spread, forecasts=6):
    mean = rng.gauss(usual, 3)
    count = max(forecasts - rng.choice([0, 0, 0, 1, 2, 5]), 1)
    winds = [rng.gauss(mean + bias, 2 * spread)] + [rng.gauss(mean, 2) for _ in range(count)]
    return [max(0, round(wind)) for wind in winds]


rng = random.Random(1)

# An airport's usual wind, and the bias and relative spread of its observations.
AIRPORTS = {"CALM": (1, 0, 1), "GUSTY": (15, 0, 3), "LULL": (9, -3, 1), "STEADY": (9, 0, 0.1)}
check_report({name: [make_case(*kind) for _ in range(36)] for name, kind in AIRPORTS.items()})

# Small samples, which are often near the line between "no" and "can't tell".
words = set()
for _ in range(40):
    forecasts = rng.choice([1, 2, 3, 9, 12])
    sample = {
        name: [make_case(*AIRPORTS[name], forecasts) for _ in range(rng.randint(1, 10))]
        for name in rng.sample(sorted(AIRPORTS), rng.randint(1, 3))
    }
    words |= check_report(sample, rng.choice(["0.01", "0.05", "0.5"]))
assert words == {"YES", "no", "can't tell"}, words

# These sizes have no common denominator that 64 bits hold, so leaning gets a bound. Having only
# three different winds keeps the exact chance within this script's reach.
SIZES = [11, 13, 17, 19, 23, 29, 31, 37, 41, 43, 47, 53, 59, 61]
for observed in ([4, 5, 6], [5, 6], [6]):
    cases = [[rng.choice(observed), 4, 6] + [5] * (size - 3) for size in SIZES]
    check_report({"RAGGED": cases}, bounds=["biased low", "biased high"])

# A year of cases, at the strictest alpha that can be given.
check_report({"YEAR": [make_case(9, 1, 1, 3) for _ in range(365)]}, "0.000000001")

# With --bias, from a few cases that give no limits to enough for a fault of spread to stand.
words = set()
for _ in range(20):
    forecasts = rng.choice([1, 2, 3, 6])
    sample = {
        name: [make_case(*AIRPORTS[name], forecasts) for _ in range(rng.choice([2, 6, 12, 24]))]
        for name in rng.sample(sorted(AIRPORTS), rng.randint(1, 2))
    }
    words |= check_report(sample, rng.choice(["0.01", "0.05", "0.5"]), with_bias=True)
assert words == {"YES", "if unbiased", "no", "can't tell"}, words

# Ties of these sizes leave the spread with a bound too.
cases = [[rng.choice([3, 5, 7])] + [4] * size + [6] * size for size in SIZES]
check_report({"TIED": cases}, bounds=FAULTS, with_bias=True)

# With --windy, from a limit that keeps nearly every case to one that keeps none.
words = set()
for _ in range(60):
    forecasts = rng.choice([1, 2, 3, 9])
    sample = {
        name: [make_case(*AIRPORTS[name], forecasts) for _ in range(rng.randint(1, 36))]
        for name in rng.sample(sorted(AIRPORTS), rng.randint(1, 4))
    }
    words |= check_report(sample, rng.choice(["0.01", "0.05", "0.5"]), windy=rng.randint(1, 25))
assert words == {"YES", "no", "can't tell", "no report"}, words
