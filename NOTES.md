# Notes

## Rules that must always hold
1. Every district in either year is in exactly one comparison area.
2. An area covers the same ground in both years.
3. No area is larger than the boundary changes require.
4. No figure is divided or guessed. A total is the sum of whole districts' figures, and if one is missing there's no total.
5. A code that's reused for an unrelated district doesn't make the two the same place, and the CSV never gives a code to two areas in one year, with or without `--map`.
6. Any name that a district has had finds it, and its family tree leads to all of its predecessors and successors.
7. Every figure of a district can be read in full from its family tree, on one line with its own year.
8. From 40 columns by 12 rows up, and after a resize too, every list shows its selected row, which is the one that Enter acts on. From 80 by 12 up it shows at least three rows, or all if it has fewer.
9. At those sizes these always stay: the keys, the year dialog's question, the overall total, how many areas aren't compared, at least one line of a district's figures, and that its code is reused.
10. Every missing row of the two years is listed as a doubt exactly once, and nothing else is.
11. Just the compared areas that hold a lookalike are suspect, on the screen and in the CSV.
12. A lookalike is only a hint. It never joins districts, or changes an area, a total or a family tree.
13. With `--map`, each district that's taken to be there in the map's year has exactly one row, with the numbers of its area in the comparison. No other district has a row.
14. A comparison is printed with the warning about late splits exactly when it has any.
15. A family tree says "merged" only where the list has a merger into that district on that date.

## Other rules
### Reading the files
- Names that differ only in case, accents or extra spaces are the same, so Tân Phú and Tân Phù under one code are one district. Codes have to match exactly, so 007 isn't 7. A renaming that the list leaves out shows as two districts that can't be compared.
- A code with `|` in it is refused, and so is a control character in a code, a name or the heading of the figures.
- A row with several bad cells is reported for the first: its year, district and then count, or its date, kind, old district and then new one.
- A file that's missing or isn't UTF-8, or figures with no rows, are one mistake, and the other file is still checked.
- Rows clash if a code has two rows in one year, a year's total is too large to count, a change is repeated, a district has a figure or a change after it ended, or a new district takes a code that's still in use.
- The exit code is 1 for years that can't be compared, 2 for a wrong command line, and 130 after Ctrl-C.

### What the changes mean
- Changes with the same date happen together, and a year by itself means 1 January. Two changes in a row to one district need different dates. So does giving a district's code and name to one that a merger or a split makes, which would read the same. With one date they're read together or else refused.
- Districts can swap codes on one date, even if they have the same name. After the first year of figures, a swap of namesakes is refused unless earlier rows name them all, since it could be one district's two changes in a row. A blank row will do. In or before that year they needn't be named, and if one isn't, their areas are listed by their new codes, as text.
- A district that the files haven't named before is new when a split, or a merger of several, gives it ground. A merger that names one old district is into one that was already there.
- A split doesn't undo a merger. If A and B merge, and later split into districts with their old names, they stay one area.

### What's shown and printed
- If several districts seem to have one code in a year, the CSV of areas lists it only for the one that has a row for that year, even a blank one. If none has, it lists it for none. With `--map`, the same goes for areas in place of districts: the code is shown only in the area that has that row, or that has all of those districts, and each of them there keeps it.
- Within an area, a map's rows go by the exact text of the code as it's printed, and then of the name. So a blank code is first.
- A percentage has one decimal place, with halves rounded away from zero. There's none for growth from zero, and a change that rounds to nothing keeps its sign, as in -0.0.
- In the order of doubts, only the name ignores case and accents. Codes go by their exact text, so 10 is before 9, and B before a.
- A doubt's name is spelled as in its family tree, and a lookalike's as in its own row. A blank row can be a lookalike.
- The list of doubts opens at its first row, and stays open until Esc. Meanwhile Tab returns to it from any tree or search, and the selected area stays as it was.
- A district that keeps its name through a change is listed twice, once before and once after. The search puts the newer one first.
- A family tree shows eight generations each way, and each branch once, where it's nearest. "…" marks one that goes on, and stepping to it shows the rest.
- A district's details show all of its years if they fit, in six lines at most. Otherwise they start with the latest that fit, oldest first, as they do whenever another district is selected or stepped to. "…" marks each end where there are more, and the details' title names `<` and `>`, which do nothing at their ends.
- Each page of years begins with the figures' heading, as in "population in 1960: …", and the earliest page may be short. A resize keeps the latest year in view, or else the first year of the page that was turned to.
- In a small terminal, these give way:
  - Under 24 rows, the warning about areas that aren't compared takes one line, and the screen counts neither the suspect areas, which keep their `?`, nor the late splits. The search's tree preview shrinks, and under 16 rows it goes.
  - Under 20 rows, the program's title and the comparison's lower panel go. The separator below the table then names the selected area, since wide figures can leave the table no room for names.
  - Under 80 columns, the table of areas has no Change column, the screen doesn't count the late splits, and the separator below an area's districts names the selected one.
  - Where a district's figures need the room, their heading is cut to one line, and the note about a reused code to as few as two.
