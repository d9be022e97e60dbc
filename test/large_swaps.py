#!/usr/bin/env python3
"""Runs the built program on 100,000 namesakes, which pass their codes around one ring.

That's before their first count. Each pair of them then moves a border late in the year of the count.
"""
from program import compare, write_files

COUNT = 100_000

figures, changes = [], []
for n in range(COUNT):
    figures += [f"2010,{n},Newtown,10", f"2020,{n},Newtown,12"]
    changes.append(f"2005-04-01,rename,{n},Newtown,{(n + 1) % COUNT},Newtown")
for n in range(0, COUNT, 2):
    changes.append(f"2010-12-31,split,{n},Newtown,{n + 1},Newtown")

write_files(figures, changes)
rows, messages = compare()
expected = [f"Newtown,{n},{n},10,12,2,20.0," for n in range(COUNT)]
assert sorted(rows[1:]) == sorted(expected)

(warning,) = messages
assert warning.startswith("districts: 50,000 splits") and f" line {COUNT + 2} " in warning, warning
