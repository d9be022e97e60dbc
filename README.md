# Districts Through the Years
Browses districts through mergers, splits and renamings, and finds the smallest areas that can fairly be compared between two years. It runs in a terminal of 40 columns by 12 rows or more, and never changes a file.

    stet build
    tmp/main example/figures.csv example/changes.csv

Type `carrow` and press Enter to open its family tree. Then press Tab and pick two years.

    Area                            2010   2020 Change     %
    Carrow Vale + East Carrow     58,600 66,050 +7,450 +12.7
    Dunmere                       13,900 12,650 -1,250  -9.0
    Hartwell + Newhaven           10,450 12,750 +2,300 +22.0
    Kingsmead                     15,100 14,200   -900  -6.0
    Moorside                      11,950 13,400 +1,450 +12.1
    Ivy Cross                  no figure  2,050

| Screen | Keys |
|-|-|
| Search | Type any name, old or new, or a code. ↑ ↓ choose, Enter opens the family tree, and Esc clears. |
| Family tree | ← steps to a predecessor and → to a successor. ↑ ↓ and Enter step to any relative, and Backspace steps back. If a district's figures don't all fit, `<` shows earlier years and `>` later ones. |
| Comparison | Enter lists an area's districts, `y` picks other years, `s` sorts, and `p` quits and prints the table as CSV. |
| Anywhere | Tab switches between browsing and comparing, and Ctrl-Q quits. Outside the search, Esc goes back, `/` starts a new search and `q` quits. |

The CSV has each area's codes in both years, joined by `|`, for drawing the map. A code is in one area at most in each year, so an area that can't be compared may have none. To keep the CSV, add `> areas.csv` to the command and press `p`, or skip the screen:

    tmp/main example/figures.csv example/changes.csv --from 2010 --to 2020 > areas.csv

The CSV is for a mapping program, so its cells are unaltered. To use it in a spreadsheet, import the names and codes as text. Otherwise the spreadsheet may turn the code 007 into 7, which no longer matches the map, and run a name that starts with `=` as a formula.

## The two files
Both are CSV in UTF-8, with a heading row. Columns and rows can be in any order. A mistake is reported with its file and line.

**Figures** have a row for each district in each year. The column of counts can have any heading, and if there are several, `--column HEADING` chooses one. A count is digits alone, or blank if it's unknown.

    year,code,name,population
    2000,101,Ashby,8200

**Changes** have a row for each old district that gave ground to a new one. The date is a year or a day, and the change is `merger`, `split` or `rename`. A new code for the same place is a `rename` too.

    date,change,old_code,old_name,new_code,new_name
    2004,merger,101,Ashby,110,Northmoor
    2004,merger,102,Brookfield,110,Northmoor
    2013,rename,107,Königsau,107,Kingsmead
    2014,merger,106,Fenwick,104,Dunmere
    2017,split,108,Hartwell,101,Newhaven

- A year's changes come before its figures. If one came after the count, date it in the next year.
- A district is known by its code and its name together. Newhaven has Ashby's old code, and nothing else to do with it.
- A district that takes in ground keeps its own, as Dunmere does. One that loses a single part keeps the rest, as Hartwell does. So a border that moved is one `split` row, from the loser to the gainer.
- A district that loses several parts on one date and lives on needs a row to itself as well.
- A district that's founded and then loses a part needs two dates, such as 2015-01-01 and 2015-07-01. With one, it's taken to have been there before, so its area has no figure for the earlier year.

The areas are only as good as the list of changes. One that's left out often shows as an area with "no figure", but a border that moved between two districts that both kept their names leaves no sign. Nor does a district that gains ground before the files first name it, since it looks new. So give every district a row in the first year that it was there, even a blank one.

## What's proved, and what's tested
The proofs begin once the files have been read into rows, and end at what's handed to the screens and the CSV.

**From the rows to the districts,** for any files that are accepted:
- Each row of figures lands in exactly one district that's there in its year. That district has the row's code and name, and the row's count, or none if it's blank. No district has any other figure.
- Each listed change links a district with its old code and name to one with its new ones. Its year is when the first ended and the second began.
- The only other links carry a district on under its own code and name, in the year of a listed change that names it. So a reused code alone ties nothing together.
- A district that ended has a successor, and one that began has a predecessor.

These go by years, so the order of the changes within one year is only tested. So is working out which districts live on through a change, which the areas depend on.

**For any two years,** in any of the table's orders:
- Every district in either year is in exactly one area, and every area has a district in both. That includes a district that's only taken to be there, with no row for the year.
- No change between the two years moves ground into or out of an area. Ground that passes through several changes ends in the area where it began.
- No area could be smaller: any set of districts that no such change crosses has all of an area or none of it.
- An area's total for a year is the sum of the whole figures of its districts in that year. If one is missing, there's no total.
- The overall totals add up just the areas that have a total in both years, and the warning's number counts the rest.
- A percentage is worked out to the nearest tenth. Which way a half goes is only tested.

**In browsing:**
- A district is among the matches for its own name or code. Tidying the spaces in what's typed, ignoring case and accents, and the order of the matches are only tested.
- A family tree has all of a district's own predecessors and successors, and all of theirs in turn except after a "…". It has nobody who isn't a predecessor or a successor. That it goes a full eight generations is only tested.
- Dividing a district's list of figures into pages skips and repeats none. Making that list, fitting each page on the screen, and turning the pages are only tested.

**Also only tested:** reading the CSV files, which files are accepted and which refused, that no district is made up, that the CSV has each code in just its own area, the order of the areas, the note about a reused code, the keys, what stays in view in a small terminal, and how the screens and the CSV show all of the above. A year whose total is too large to count is refused, and each sum is checked for overflow at run time as well.

The main tests make random changes to a country of known plots. They reuse codes and names, pass codes between namesakes, put many changes on one date, and leave figures out. Then they check the areas, the printed CSV and the family trees against the plots. Others read back every figure and tour every list, at random sizes from 40 by 12 up, with long names and huge counts. test/large.py loads and compares 100,000 districts, which takes about a second.
