#!/usr/bin/env python3
"""Runs the built program on 100,000 doubts among namesakes, and then on as many bad rows.

Every district has one name, and no code looks like another. So every row of a year is a lookalike of
each of that year's doubts, which makes six billion pairs.
"""
import os
import subprocess

HALF = 50_000
STEADY = 10_000


def run(figures, *options):
    with open("figures.csv", "w") as file:
        file.write("\n".join(["year,code,name,population", *figures]) + "\n")
    with open("changes.csv", "w") as file:
        file.write("date,change,old_code,old_name,new_code,new_name\n")
    command = [os.environ["PROGRAM"], "figures.csv", "changes.csv", "--from", "2010", "--to", "2020"]
    done = subprocess.run([*command, *options], capture_output=True, text=True, timeout=30)
    return done.returncode, done.stdout.splitlines(), done.stderr.splitlines()


figures = [f"2010,A{n:05},Saint-Martin,1" for n in range(HALF)]
figures += [f"2020,B{n:05},Saint-Martin,1" for n in range(HALF)]
figures += [f"{year},C{n:05},Saint-Martin,1" for n in range(STEADY) for year in (2010, 2020)]

alike = HALF + STEADY
doubts = [
    f"2020,A{n:05},Saint-Martin,figures,{n + 2},{alike},B00000,Saint-Martin,{HALF + 2}"
    for n in range(HALF)
] + [
    f"2010,B{n:05},Saint-Martin,figures,{HALF + n + 2},{alike},A00000,Saint-Martin,2"
    for n in range(HALF)
]
code, rows, messages = run(figures, "--doubts")
assert code == 0 and rows[1:] == doubts and messages == [], messages

code, rows, messages = run(figures)
suspects = [row.split(",")[1] for row in rows if row.endswith(",yes")]
assert code == 0 and suspects == [f"C{n:05}" for n in range(STEADY)]
assert "100,000 doubts and 10,000 suspect areas" in messages[1], messages

code, rows, map_messages = run(figures, "--map", "2020")
assert code == 0 and len(rows) - 1 == 2 * HALF + STEADY and map_messages == messages, map_messages
assert [row.split(",")[0] for row in rows if row.endswith(",yes")] == suspects

code, rows, messages = run([f"2010,{n},Ash,n/a" for n in range(2 * HALF)])
assert code == 1 and rows == []
assert messages[50:] == ["districts: there are 99950 more mistakes"], messages[50:]
