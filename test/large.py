#!/usr/bin/env python3
"""Runs the built program on 100,000 districts, about three times as many as France has communes.

Half of them merge in pairs. Each of the others gives ground to the next, which makes one huge area.
"""
import csv
import io
import os
import subprocess

HALF = 50_000

figures = ["year,code,name,population"]
changes = ["date,change,old_code,old_name,new_code,new_name"]
for n in range(HALF):
    for year in (1990, 2000, 2010):
        figures += [f"{year},P{n},Parish {n},{n}", f"{year},T{n},Town {n},100"]
    figures.append(f"2020,T{n},Town {n},101")
    pair = n - n % 2
    changes.append(f"2015,merger,P{n},Parish {n},P{pair},Union {pair}")
    if n == pair:
        figures.append(f"2020,P{n},Union {n},{2 * n + 8}")
    if n > 0:
        changes.append(f"2016,split,T{n - 1},Town {n - 1},T{n},Town {n}")
        changes.append(f"2016,split,T{n - 1},Town {n - 1},T{n - 1},Town {n - 1}")

for name, rows in (("figures.csv", figures), ("changes.csv", changes)):
    with open(name, "w") as file:
        file.write("\n".join(rows) + "\n")

command = [os.environ["PROGRAM"], "figures.csv", "changes.csv", "--from", "2010", "--to", "2020"]
done = subprocess.run(command, capture_output=True, text=True, timeout=60, check=True)
assert done.stderr == "", done.stderr

csv.field_size_limit(1 << 30)
towns, *unions = csv.DictReader(io.StringIO(done.stdout))
assert len(towns["codes_2010"].split("|")) == HALF and towns["codes_2020"] == towns["codes_2010"]
assert (towns["population_2010"], towns["population_2020"]) == (str(100 * HALF), str(101 * HALF))
assert len(unions) == HALF // 2 and all(area["change"] == "7" for area in unions)

# On a map, the huge area's numbers are on each of its rows.
for year, step in (("2010", 1), ("2020", 2)):
    done = subprocess.run([*command, "--map", year], capture_output=True, text=True, timeout=60)
    assert done.returncode == 0 and done.stderr == "", done.stderr

    expected = [
        [code, str(number), *list(area.values())[3:]]
        for number, area in enumerate([towns, *unions], 1)
        for code in sorted(area[f"codes_{year}"].split("|"))
    ]
    rows = [[code, *rest] for code, _, *rest in csv.reader(io.StringIO(done.stdout))][1:]
    assert len(rows) == HALF + HALF // step and rows == expected
