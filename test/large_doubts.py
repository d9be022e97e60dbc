#!/usr/bin/env python3
"""Runs the built program on 100,000 doubts among namesakes, and then on as many bad rows.

Every district has one name, and no code looks like another. So every row of a year is a lookalike of
each of that year's doubts, which makes six billion pairs.
"""
from program import compare, write_files

HALF = 50_000
STEADY = 10_000
SECONDS = 30

figures = [f"2010,A{n:05},Saint-Martin,1" for n in range(HALF)]
figures += [f"2020,B{n:05},Saint-Martin,1" for n in range(HALF)]
figures += [f"{year},C{n:05},Saint-Martin,1" for n in range(STEADY) for year in (2010, 2020)]

alike = HALF + STEADY
doubts = [
    f"2020,A{n:05},Saint-Martin,figures,{n + 2},{alike},B00000,Saint-Martin,{HALF + 2}"
    for n in range(HALF)
] + [
    f"2010,B{n:05},Saint-Martin,figures,{HALF + n + 2},{alike},A00000,Saint-Martin,2"
    for n in range(HALF)
]
write_files(figures)
rows, messages = compare("--doubts", seconds=SECONDS)
assert rows[1:] == doubts and messages == [], messages

rows, messages = compare(seconds=SECONDS)
suspects = [row.split(",")[1] for row in rows if row.endswith(",yes")]
assert suspects == [f"C{n:05}" for n in range(STEADY)]
assert "100,000 doubts and 10,000 suspect areas" in messages[1], messages

rows, map_messages = compare("--map", "2020", seconds=SECONDS)
assert len(rows) - 1 == 2 * HALF + STEADY and map_messages == messages, map_messages
assert [row.split(",")[0] for row in rows if row.endswith(",yes")] == suspects

write_files([f"2010,{n},Ash,n/a" for n in range(2 * HALF)])
rows, messages = compare(exit_code=1, seconds=SECONDS)
assert rows == []
assert messages[50:] == ["districts: there are 99950 more mistakes"], messages[50:]
