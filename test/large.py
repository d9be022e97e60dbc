#!/usr/bin/env python3
"""Runs the built program on 100,000 districts, about three times as many as France has communes.

Half of them merge in pairs. Each of the others gives ground to the next, which makes one huge area.
"""
import csv

from program import compare, write_files

HALF = 50_000

figures, changes = [], []
for n in range(HALF):
    for year in (1990, 2000, 2010):
        figures += [f"{year},P{n},Parish {n},{n}", f"{year},T{n},Town {n},100"]
    figures.append(f"2020,T{n},Town {n},101")
    pair = n - n % 2
    changes.append(f"2015,merger,P{n},Parish {n},P{pair},Union {pair}")
    if n == pair:
        figures.append(f"2020,P{n},Union {n},{2 * n + 8}")
    if n > 0:
        changes.append(f"2016,split,T{n - 1},Town {n - 1},T{n},Town {n}")
        changes.append(f"2016,split,T{n - 1},Town {n - 1},T{n - 1},Town {n - 1}")

write_files(figures, changes)
lines, messages = compare()
assert messages == [], messages

csv.field_size_limit(1 << 30)
towns, *unions = csv.DictReader(lines)
assert len(towns["codes_2010"].split("|")) == HALF and towns["codes_2020"] == towns["codes_2010"]
assert (towns["population_2010"], towns["population_2020"]) == (str(100 * HALF), str(101 * HALF))
assert len(unions) == HALF // 2 and all(area["change"] == "7" for area in unions)

# On a map, the huge area's numbers are on each of its rows.
for year, step in (("2010", 1), ("2020", 2)):
    lines, messages = compare("--map", year)
    assert messages == [], messages

    expected = [
        [code, str(number), *list(area.values())[3:]]
        for number, area in enumerate([towns, *unions], 1)
        for code in sorted(area[f"codes_{year}"].split("|"))
    ]
    rows = [[code, *rest] for code, _, *rest in csv.reader(lines)][1:]
    assert len(rows) == HALF + HALF // step and rows == expected
