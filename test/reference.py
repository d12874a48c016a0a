#!/usr/bin/env python3
"""Compares the built program's report on three dozen cases an airport with a plain calculation."""
import os
import random
import re
import subprocess
from collections import Counter
from fractions import Fraction

FORECASTS = 6
# An airport's usual wind, and the bias and relative spread of its observations.
AIRPORTS = {"CALM": (1, 0, 1), "GUSTY": (15, 0, 3), "LULL": (9, -3, 1), "STEADY": (9, 0, 0.1)}
THRESHOLD = Fraction(5, 100) / (4 * len(AIRPORTS))

# What rank r of n scores, counting from 1.
SCORES = {
    "biased low": lambda r, n: Fraction(2 * r - 1, 2 * n),
    "biased high": lambda r, n: 1 - Fraction(2 * r - 1, 2 * n),
    "too narrow": lambda r, n: Fraction(r in (1, n)),
    "too wide": lambda r, n: Fraction(r not in (1, n)),
}


def shared_score(score, values, wind):
    ranks = [rank for rank, value in enumerate(sorted(values), 1) if value == wind]
    return sum(score(rank, len(values)) for rank in ranks) / len(ranks)


def tail_chance(score, cases):
    """Builds the whole distribution, with nothing merged or dropped."""
    unit = 840  # This makes every score whole, for up to seven ranks.
    totals = Counter({0: 1})
    for values in cases:
        points = Counter(int(unit * shared_score(score, values, value)) for value in values)
        before, totals = totals, Counter()
        for point, count in points.items():
            for total, ways in before.items():
                totals[total + point] += ways * count
    seen = int(unit * sum(shared_score(score, values, values[0]) for values in cases))
    return Fraction(sum(ways for total, ways in totals.items() if total >= seen), sum(totals.values()))


def make_case(rng, usual, bias, spread):
    """Returns the observed wind, and then the forecasts that aren't missing."""
    mean = rng.gauss(usual, 3)
    count = FORECASTS - rng.choice([0, 0, 0, 1, 2, 5])
    winds = [rng.gauss(mean + bias, 2 * spread)] + [rng.gauss(mean, 2) for _ in range(count)]
    return [max(0, round(wind)) for wind in winds]


rng = random.Random(1)
sample = {name: [make_case(rng, *kind) for _ in range(36)] for name, kind in AIRPORTS.items()}
rows = ["airport,observed," + ",".join(f"f{n}" for n in range(FORECASTS))]
for name, cases in sample.items():
    for values in cases:
        rows.append(",".join([name, *map(str, values)] + [""] * (FORECASTS + 1 - len(values))))

report = subprocess.run(
    [os.environ["PROGRAM"]], input="\n".join(rows), capture_output=True, text=True, check=True
).stdout

for name, cases in sample.items():
    section = report[report.index(f"\n{name}: "):]
    for fault, score in SCORES.items():
        printed, found = re.search(rf"^  {fault} .*% +(\S+) +(.*)$", section, re.M).groups()
        chance = tail_chance(score, cases)
        assert float(printed) == float(f"{float(chance):.2e}"), (name, fault, printed, float(chance))
        assert (found == "YES") == (chance <= THRESHOLD), (name, fault, found)
