#!/usr/bin/env python3
"""Runs the built program on 100,000 namesakes, which pass their codes around one ring.

That's before their first count. Each pair of them then moves a border late in the year of the count.
"""
import os
import subprocess

COUNT = 100_000

figures = ["year,code,name,population"]
changes = ["date,change,old_code,old_name,new_code,new_name"]
for n in range(COUNT):
    figures += [f"2010,{n},Newtown,10", f"2020,{n},Newtown,12"]
    changes.append(f"2005-04-01,rename,{n},Newtown,{(n + 1) % COUNT},Newtown")
for n in range(0, COUNT, 2):
    changes.append(f"2010-12-31,split,{n},Newtown,{n + 1},Newtown")

for name, rows in (("figures.csv", figures), ("changes.csv", changes)):
    with open(name, "w") as file:
        file.write("\n".join(rows) + "\n")

command = [os.environ["PROGRAM"], "figures.csv", "changes.csv", "--from", "2010", "--to", "2020"]
done = subprocess.run(command, capture_output=True, text=True, timeout=60, check=True)
expected = [f"Newtown,{n},{n},10,12,2,20.0," for n in range(COUNT)]
assert sorted(done.stdout.splitlines()[1:]) == sorted(expected)

(warning,) = done.stderr.splitlines()
assert warning.startswith("districts: 50,000 splits") and f" line {COUNT + 2} " in warning, warning
