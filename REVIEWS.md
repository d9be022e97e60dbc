# Reviews

## 2027-01-07, at f1dc760
There are two small bugs, and both refuse good input. I found no wrong total from correct files, no panic and nothing slow.

### What I tried
- 2,500 random histories from a model of plots written for this review, with shuffled rows, reused codes, code swaps and several dates in a year. Every area had the same ground in both years and the right totals, and both maps agreed with it.
- Files with a byte-order mark, CRLF, semicolons, tabs, spare columns, line breaks in cells, escapes, odd dates and the largest count. Files that were doubled, cut short, swapped, piped in or replaced while open, and a full disk.
- The screens in a real terminal: keys in bursts and behind the dialog, resizes down to 5 by 2, printing after a sort, and searches for Polish, Turkish, Vietnamese, Greek, Russian, Japanese and Korean names.
- 35,000 districts in one chain, in one merger and annexed over 3,000 dates, 160,000 changes on one date, and 2.1 million rows of figures. The slowest took about 2 s to load, and no key took half a second.

### Bugs
**1. Namesakes can't swap codes in or before the first year of figures.** A list of changes often goes back further than the figures do.

    year,code,name,pop
    2010,1,Newtown,10
    2010,2,Newtown,20
    2020,1,Newtown,12
    2020,2,Newtown,22

    date,change,old_code,old_name,new_code,new_name
    2005-04-01,rename,1,Newtown,2,Newtown
    2005-04-01,rename,2,Newtown,1,Newtown

- Right: `--from 2010 --to 2020` prints two areas, 10 to 12 and 20 to 22. NOTES.md says that "districts can swap codes, even if they have the same name", and the swap isn't even between the two years.
- Seen: exit 1, with `line 2: Newtown (2) both gains ground and ends on this date: give the changes full dates to put them in order`. The dates are full already, and dating the second row a day later is refused too. The swap is also refused in 2010, but accepted in 2011, or if both districts are given a blank row for 2000.
- The message of 80b913d suggests that this limit was meant. If the owner wants it, NOTES.md and the advice are what's wrong.

**2. `--column` refuses some headings when they're given exactly as the file has them.**

    year,code,name,homes,İl nüfusu
    2010,1,Ash,4,10
    2020,1,Ash,5,12

- Right: with a list of no changes, `--column 'İl nüfusu' --from 2010 --to 2020` prints Ash, 10 to 12. README.md says that the column "can have any heading" and that `--column HEADING` chooses it.
- Seen: exit 1, with `choose the column of figures with --column, from: homes, i̇l nüfusu`. Typing `il nüfusu` fails too, and only pasting the message's own spelling works. Headings with a no-break space or two spaces in a row, such as `Total  population`, are also refused as written, though they work with one plain space.

### For the owner to decide
README.md or NOTES.md names each of the first six, so I don't count them as bugs. But each could put a wrong number in print. All of these exit 0, and all but the fifth have no warning.

1. **A district that gains ground before the files name it looks new.** With the figures `2010,1,Ash,100`, `2020,1,Ash,90` and `2020,2,Birch,5000`, and `2015,split,1,Ash,2,Birch`, the area grows by 4,990%. If Birch's 2010 row was just left out, that's false. A merger of several into such a district does the same.
2. **A change late in a year is put before that year's count.** Ash and Birch have 100 each in 2010, and 50 and 150 in 2020. With `2010-12-31,split,1,Ash,2,Birch`, they're compared apart, at -50% and +50%, though the border most likely moved after the count. Should a change that's dated within a compared year bring a warning?
3. **A moved border that isn't listed leaves no sign.** The same figures with no change give the same -50% and +50%.
4. **A reused code makes two places one if their names differ only in accents.** `2010,1,Tân Phú,100` and `2020,1,Tân Phù,500`, with no change listed, grow by 400%. Any other new name would be a doubt.
5. **An area can be wrong without being suspect.** Leave Fenwick's merger out of the example, and Dunmere shows +7.2% for a true -9.0%. Standard error warns, but Dunmere's row isn't marked.
6. **A spreadsheet can misread the CSV.** The code `007` and the name `=1+1` are printed as they are.
7. **A file that's cut off inside its last count is accepted.** A last row of `2020,1,Ash,12`, with no line ending, shows -99.9% after 12000. Good CSV can end that way too, so at most it could be a warning.

## 2027-01-07, at b3ad44c
I found no new bug. The code hasn't changed since the review above, so its two bugs are still open.

### What I tried
- 9,000 pairs of careless files, of which 1,685 were accepted. Shuffling the rows never changed whether they were accepted, or any area. Each total was the sum of its codes' rows, and the areas, the doubts and both maps agreed with each other.
- 5,000 files whose names and headings held other separators, quotes and line breaks, with the columns shuffled and blank rows among them. All were read alike. I also tried repeated and blank headings, short and long rows, and line numbers after a cell of several lines.
- 38 pairs of spellings, in Latin and ten other scripts. Hindi and Thai vowel marks and Japanese voicing marks keep names apart, as they should.
- In a real terminal: Ctrl-Z and `fg`, printing to a file and to a pipe, pasting, `NO_COLOR`, typing names with zero-width joiners, and figures too wide for 40 columns, which are cut with a "…". Through 3,000 random keys with resizes, nothing panicked, and the selection was in view after every second key.
- Files reached through links and `<(…)`, 9,999 years of figures, and 3,000 wards that were all redrawn 12 times. A census table of 70,000 rows by 500 columns loads in 2 s, though it takes 1.6 GB.

### For the owner to decide
These are beside the seven above. The first four could put a wrong number in print, and each exits 0 with no warning.

1. **A mistyped year hides a moved border.** Ash and Birch have 100 each in 2010, and 50 and 150 in 2020. With `2015,split,1,Ash,2,Birch` they're one area, at 0.0%. Dated `15`, `215` or `2105`, the row is accepted, and they show -50% and +50%. Should a year of under four digits be refused?
2. **A row of totals counts as a district.** Official tables often have one. With `2010,00,All districts,200` beside two districts of 100, the screen's overall total for 2010 is 400.
3. **Whole numbers that aren't counts are added up.** With the heading `median_age`, Ash at 40 and Birch at 42 merge into Cedar at 43, and the area shows 82 to 43, or -47.6%. README.md says "counts", but doesn't warn against rates, averages or medians.
4. **A district that loses two parts can vanish without a doubt.** Take `2010,1,Ash,100`, `2020,2,Birch,10` and `2020,3,Cedar,20`, with splits from Ash to both in 2015. If Ash lived on, but its row to itself and its 2020 figure were both left out, the area shows -70%. README.md asks for that row. With the 2020 figure there, the files are refused.
5. **Area numbers depend on the column.** An area that lacks a figure goes last, so with one blank cell, Ash is area 1 under `--column pop` and area 2 under `--column homes`. Shapes merged by one map's numbers would take the wrong colors from the other. The ticket asks for this numbering, but README.md could warn of it.
6. **A moved border reads as a merger.** After only `2015,split,1,Ash,2,Birch`, the old Birch's whole tree is `Birch (2) until 2015` and `Birch (2) merged 2015`. The list has no merger, and a reporter could write that there was one. reform.tests expects this kind of link, so it looks deliberate.
7. **The list of changes can respell a name.** If both years' figures say `München`, and the change is `2015,merger,2,AUBING,1,MUNCHEN`, the area is printed as `MUNCHEN`. Without a change the earliest spelling wins, even on the later year's map. NOTES.md doesn't say which spelling is used.
8. **The screen won't open if standard input is redirected.** `cat figures.csv | tmp/main /dev/stdin changes.csv` exits with `can't use the terminal: the path or the operation is invalid`, which doesn't say what to do. `<(cat figures.csv)` works.
