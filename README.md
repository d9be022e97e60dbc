# Districts Through the Years
Districts merge, split and change their names, so their figures from two different years often don't cover the same ground. This program is for a reporter who wants to map the change anyway. It groups the districts into the smallest **areas** that cover the same ground in both years, and adds up each area's figures. It never divides a figure by guesswork. It also shows any district's family tree.

It reads two CSV files, one of figures and one of boundary changes, and never alters them. The folder example/ has a pair to try.

## Comparing two years
Build the program, and open the example in a terminal of 40 columns by 12 rows or more.

    stet build
    tmp/main example/figures.csv example/changes.csv

Press Tab, and pick 2010 and then 2020 with ↓ and Enter. The screen shows this table of areas.

    Area                            2010   2020 Change     %
    Carrow Vale + East Carrow     58,600 66,050 +7,450 +12.7
    Dunmere                       13,900 12,650 -1,250  -9.0
    Hartwell + Newhaven           10,450 12,750 +2,300 +22.0
    Kingsmead                     15,100 14,200   -900  -6.0
    Moorside                      11,950 13,400 +1,450 +12.1
    Ivy Cross                  no figure  2,050

An area is named after its districts in the later year. One that lacks a figure, as Ivy Cross does, is listed last and left out of the overall total, with a warning.

To see why Carrow Vale and East Carrow are one area, press `/`, type `carrow` and press Enter, which opens Carrow's family tree. These are all the keys.

| Screen | Keys |
|-|-|
| Search | Type any name, old or new, or a code. ↑ ↓ choose, Enter opens the family tree, and Esc clears. |
| Family tree | ← steps to a predecessor and → to a successor. ↑ ↓ and Enter step to any relative, and Backspace steps back. If a district's figures don't all fit, `<` shows earlier years and `>` later ones. |
| Comparison | Enter lists an area's districts, `y` picks other years, `s` sorts, and `p` quits and prints the table as CSV. If there are doubts, which are explained below, `d` lists them. |
| Doubts | ↑ ↓ choose, Enter opens the family tree of the district as it was in that year, and `p` quits and prints the doubts as CSV. |
| Anywhere | Tab switches between browsing and comparing, and Ctrl-Q quits. Outside the search, Esc goes back, `/` starts a new search and `q` quits. |

To keep the CSV, add `> tmp/areas.csv` to the command and press `p`. To print it with no screen, give the two years.

    tmp/main example/figures.csv example/changes.csv --from 2010 --to 2020

    area,codes_2010,codes_2020,population_2010,population_2020,change,percent,suspect
    Carrow Vale + East Carrow,103|105,111|115,58600,66050,7450,12.7,
    Dunmere,104|106,104,13900,12650,-1250,-9.0,
    …

Each row has the area's codes in both years, joined by `|`. Any warnings go to standard error.

The CSV is meant for a mapping program, so its cells are unaltered. To use it in a spreadsheet, import the names and codes as text. Otherwise the spreadsheet may turn the code 007 into 7, which no longer matches the map, and run a name that starts with `=` as a formula.

## The two files
Both are CSV in UTF-8, with a heading row. Their columns and rows can be in any order. A year has four digits, so one under 1000 is a bad cell, alone or in a full date.

**The figures** have a row for each district in each year.

    year,code,name,population
    2000,101,Ashby,8200

A count is digits alone, or blank if it's unknown. The column of counts can have any heading, and if there are several, `--column HEADING` chooses one. Give the heading as the file has it, though case and extra spaces don't matter.

**The changes** have a row for each old district that gave ground to a new one.

    date,change,old_code,old_name,new_code,new_name
    2004,merger,101,Ashby,110,Northmoor
    2004,merger,102,Brookfield,110,Northmoor
    2013,rename,107,Königsau,107,Kingsmead
    2014,merger,106,Fenwick,104,Dunmere
    2017,split,108,Hartwell,101,Newhaven

The date is a year or a day, such as 2016-04-01. The change is `merger`, `split` or `rename`, and a new code for the same place is a `rename` too. The program reads the changes like this.

- A district is known by its code and its name together. Newhaven has Ashby's old code, and nothing else to do with it.
- A district is taken to be there in every year, with or without a figure, except before a listed change begins it or after one ends it.
- A district that takes in ground keeps its own, as Dunmere does. One that loses a single part keeps the rest, as Hartwell does. So a border that moved is one `split` row, from the loser to the gainer. A family tree links the gainer to its next self by "gained ground", or by "merged" if a merger into it is listed on that date too.
- A district that loses several parts on one date and lives on needs a row to itself as well.
- A district that's founded and then loses a part needs two dates, such as 2015-01-01 and 2015-07-01. With one, it's taken to have been there before, so its area has no figure for the earlier year.
- A year's changes come before its figures. If one came after the count, date it in the next year.
- A `split` row is **late** if it's dated after 1 January in the earlier of the two compared years. It's still taken to come before that year's count, and if it really came after, the numbers are false. So when the areas or a map are printed, the last line on standard error counts the late rows and gives the first one's line. The screen counts them too, if it has room.

**If the files have mistakes,** the exit code is 1. Every row that has a bad cell is reported in one run, with its file and line, the figures first. After 50 messages, the rest are only counted. A mistake that stops a file being read, such as a missing column or broken CSV, is that file's only message. Once neither file has any of those, clashes between rows, such as a code with two rows in a year, are reported one at a time.

## Coloring a map
A mapping program joins a table to its shapes by one code a row. To get such a table, add `--map` with one of the two years. In place of the areas, it prints a row for each district that's there in that year, whether or not it has a figure.

    tmp/main example/figures.csv example/changes.csv --from 2010 --to 2020 --map 2020

    code,name,area,area_population_2010,area_population_2020,change,percent,suspect
    111,East Carrow,1,58600,66050,7450,12.7,
    115,Carrow Vale,1,58600,66050,7450,12.7,
    104,Dunmere,2,13900,12650,-1250,-9.0,
    …

`area` is the area's place, counting from 1, in the CSV without `--map`. It's the same on both years' maps, so merge an area's shapes by it. The rows are in order of area, and then of code as text. The warnings and the exit code are the same as without `--map`. It needs `--from` and `--to`, and doesn't go with `--doubts`.

**The last five cells are the area's, and not the district's.** An area's totals and change repeat on each of its rows, so those columns mustn't be added up.

If a change isn't listed, districts in different areas can seem to have one code in a year. No shape may be joined to two areas, so at most one of those areas shows the code. The others have a blank on a map, and go without it in the CSV of areas. `--doubts` lists every district whose code is blank.

## Where the files disagree
The files in example/doubts/ have a common mistake. The figures have Ash (01) and Birch (02), but a spreadsheet has dropped the zeros from their merger, which reads `2015,merger,1,Ash,2,Birch`. The merger is then about two other districts, and Birch (02) seems to have grown by all of Ash. The program shows what to mend, and which numbers not to publish meanwhile.

- A **doubt** is a district that's taken to be there in one of the two years, but has no row of figures for that year. A blank row is a row, and a district that misses both years has two doubts. Each points to the first line of the figures with the district's code and name, or else the first such line of the changes.
- A doubt's **lookalikes** are that year's rows with its code, ignoring leading zeros. If there are none, they're that year's rows with its name. A lookalike is only a hint: it never joins districts, or changes an area, a total or a family tree.
- An area is **suspect** if it has both totals, and a row that it adds up is a lookalike. It keeps its place, and still counts in the overall total. The table shows `?` before its name, and the screen says how many there are, if it has room. The CSV's last column, `suspect`, has `yes` for it.

When a comparison with doubts is printed, a line on standard error counts them and the suspect areas. To see them, press `d` in the comparison, or add `--doubts`, which needs `--from` and `--to`. It prints the doubts in place of the areas, with no warnings, and exits with 0.

    tmp/main example/doubts/figures.csv example/doubts/changes.csv --from 2010 --to 2020 --doubts

    year,code,name,file,line,lookalikes,like_code,like_name,like_line
    2020,01,Ash,figures,2,0,,,
    2010,1,Ash,changes,2,1,01,Ash,2
    2010,2,Birch,changes,2,1,02,Birch,3
    2020,2,Birch,changes,2,1,02,Birch,5

They're in order of code as text, then year, then name. `file` and `line` say where to look, and `lookalikes` is their number. The last three cells give the first lookalike in the figures, or are blank.

**An area can be wrong without being suspect.** If Fenwick's merger is left out of example/changes.csv, Dunmere seems to grow from 11,800 to 12,650. Fenwick is a doubt, but no row looks like it, so nothing marks Dunmere. Look into every doubt before you publish.

## Limits
- The areas are only as good as the list of changes. One that's left out often shows as an area with "no figure", but a border that moved between two districts that both kept their names leaves no sign.
- A district that gains ground before the files first name it leaves no sign either, since it looks new. So give every district a row in the first year that it was there, even a blank one.
- A wrong four-digit year, such as 2105 for 2015, isn't noticed. Nor is a file that's cut off inside its last count.
- A row of totals counts as a district, so remove it. Rates, averages and medians are added up like counts, so don't load them.
- Area numbers can differ from one `--column` to another, since an area that lacks a figure goes last. So don't join one column's map to another's by them.
- A name may be shown as the changes spell it, such as MUNCHEN where the figures say München. To avoid that, spell each name alike in both files. Where they differ, the program chooses like this:
  - Until a change touches a district, it's spelled as in its earliest year of figures. If it has no figures by then, it's spelled as in that change.
  - After a change, it's spelled as the `new_name` of that date's first row into it.
  - If it only lost a part, so that no row leads into it, it's spelled as the `old_name` of that split.

## What's proved, and what's tested
The compiler proves the rules in the lists below for every input, apart from what they call only tested. The proofs begin once the files have been read into rows, and end at what's handed to the screens and the CSV. They take the files as true, so they can't catch a change that isn't listed. Names count as the same if they differ only in case or accents, and that matching is only tested.

These rules about **districts** are proved for any files that are accepted. A link is a step in a family tree, from a district to one that got ground from it.
- Each row of figures lands in exactly one district that's there in its year. That district has the row's code and name, and the row's count, or none if it's blank. No district has any other figure.
- Each listed change links its old district to its new one. The old one ends in the change's year, and the new one begins then.
- Any other link joins a district to its next self, with the same code and name, in the year of a listed change that names it. So reusing a code under another name ties nothing together.
- A link is a merger only if a merger into its new district's code and name is listed in that year. That it's on the same date, which of the other links say "gained ground", and the words in the tree are only tested.
- A district that ended has a successor, and one that began has a predecessor.

The areas depend on three things that are only tested: the order of the changes within one year, which districts live on through a change, and whether a district that gains ground is new or was already there.

These rules about **areas** are proved for any two years, in any of the table's orders.
- Every district in either year is in exactly one area, even one that has no row for the year. Every area has at least one district in each year.
- No listed change between the two years moves ground into or out of an area. Ground that passes through several changes ends in the area where it began.
- No area could be smaller: dividing it would cut a link that was made between the two years.
- An area's total for a year is the sum of the whole figures of its districts in that year. If one is missing, there's no total.
- The overall totals add up just the areas that have a total in both years. The rest are counted in the warning about areas that aren't compared.
- A percentage is worked out to the nearest tenth. Which way a half goes is only tested.

These rules about **doubts** are proved for any two years.
- A district has exactly one doubt for each of the two years in which it's taken to be there and has no row. There are no other doubts.
- In any of the table's orders, an area is suspect just when it has both totals and adds up a lookalike of some doubt.
- What's proved above about districts, areas and totals holds whatever doubts and lookalikes there are.

The order of the doubts, the lines that they point to, the number of lookalikes and which one is shown are only tested.

These rules are proved for the **map** of either year.
- Each district that's taken to be there in that year has exactly one row, and no other district has any.
- A row's area is the one that counts its district in that year.
- No code is on the rows of two areas. A row has its district's own code or a blank. It's blank only if a district in another area has that code in that year.

Which area keeps a shared code, the order of the rows, and printing each with its area's number and last five cells are only tested.

These rules are proved for **the search and the family trees**.
- Typing a district's whole name or code finds it. Finding it by part of a name, ignoring extra spaces, leaving out districts that don't match, and the order of the matches are only tested.
- A family tree has a district's predecessors, their predecessors and so on, except beyond a "…". The same goes for its successors, and it has no other district. Drawing each on the right branch, and going a full eight generations, are only tested.
- Dividing a district's list of figures into pages skips and repeats none. Making that list, fitting each page on the screen, and turning the pages are only tested.

**The rest is only tested.** That includes reading the CSV files, which files are accepted and which refused, the messages about them, and choosing a column. It includes how a name is spelled, that no district is made up, the order of the areas, and that the CSV of areas has each code in just its own area. It also includes which splits are late, the warnings about them and about doubts, the note about a reused code, the keys, what stays in view in a small terminal, and how the screens and the CSV show all of the above. A year whose total is too large to count is refused, and each sum is checked for overflow at run time as well.

The main tests make random changes to a country of known plots. They reuse codes and names, pass codes between namesakes, put many changes on one date, and leave figures out. Then they check the areas, the printed CSV, both years' maps and the family trees against the plots. Others read back every figure and tour every list, at random sizes from 40 by 12 up, with long names and huge counts. The printed doubts, suspect areas and maps are checked against a slow search of every row, on random files full of namesakes and leading zeros. test/large.py loads, compares and maps 100,000 districts, test/large_doubts.py lists 100,000 doubts among namesakes, and test/large_swaps.py has 100,000 namesakes swap codes. Each run takes a second or two.
