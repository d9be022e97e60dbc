# Reviews

## 2027-01-07, at f1dc760
There are two small bugs, and both refuse good input. I found no wrong total from correct files, no panic and nothing slow.

### What I tried
- 2,500 random histories from a model of plots written for this review, with shuffled rows, reused codes, code swaps and several dates in a year. Every area had the same ground in both years and the right totals, and both maps agreed with it.
- Files with a byte-order mark, CRLF, semicolons, tabs, spare columns, line breaks in cells, escapes, odd dates and the largest count. Files that were doubled, cut short, swapped, piped in or replaced while open, and a full disk.
- The screens in a real terminal: keys in bursts and behind the dialog, resizes down to 5 by 2, printing after a sort, and searches for Polish, Turkish, Vietnamese, Greek, Russian, Japanese and Korean names.
- 35,000 districts in one chain, in one merger and annexed over 3,000 dates, 160,000 changes on one date, and 2.1 million rows of figures. The slowest took about 2 s to load, and no key took half a second.

### Bugs
**1. Namesakes can't swap codes in or before the first year of figures.** A list of changes often goes back further than the figures do.

    year,code,name,pop
    2010,1,Newtown,10
    2010,2,Newtown,20
    2020,1,Newtown,12
    2020,2,Newtown,22

    date,change,old_code,old_name,new_code,new_name
    2005-04-01,rename,1,Newtown,2,Newtown
    2005-04-01,rename,2,Newtown,1,Newtown

- Right: `--from 2010 --to 2020` prints two areas, 10 to 12 and 20 to 22. NOTES.md says that "districts can swap codes, even if they have the same name", and the swap isn't even between the two years.
- Seen: exit 1, with `line 2: Newtown (2) both gains ground and ends on this date: give the changes full dates to put them in order`. The dates are full already, and dating the second row a day later is refused too. The swap is also refused in 2010, but accepted in 2011, or if both districts are given a blank row for 2000.
- The message of 80b913d suggests that this limit was meant. If the owner wants it, NOTES.md and the advice are what's wrong.

**2. `--column` refuses some headings when they're given exactly as the file has them.**

    year,code,name,homes,İl nüfusu
    2010,1,Ash,4,10
    2020,1,Ash,5,12

- Right: with a list of no changes, `--column 'İl nüfusu' --from 2010 --to 2020` prints Ash, 10 to 12. README.md says that the column "can have any heading" and that `--column HEADING` chooses it.
- Seen: exit 1, with `choose the column of figures with --column, from: homes, i̇l nüfusu`. Typing `il nüfusu` fails too, and only pasting the message's own spelling works. Headings with a no-break space or two spaces in a row, such as `Total  population`, are also refused as written, though they work with one plain space.

### For the owner to decide
README.md or NOTES.md names each of the first six, so I don't count them as bugs. But each could put a wrong number in print. All of these exit 0, and all but the fifth have no warning.

1. **A district that gains ground before the files name it looks new.** With the figures `2010,1,Ash,100`, `2020,1,Ash,90` and `2020,2,Birch,5000`, and `2015,split,1,Ash,2,Birch`, the area grows by 4,990%. If Birch's 2010 row was just left out, that's false. A merger of several into such a district does the same.
2. **A change late in a year is put before that year's count.** Ash and Birch have 100 each in 2010, and 50 and 150 in 2020. With `2010-12-31,split,1,Ash,2,Birch`, they're compared apart, at -50% and +50%, though the border most likely moved after the count. Should a change that's dated within a compared year bring a warning?
3. **A moved border that isn't listed leaves no sign.** The same figures with no change give the same -50% and +50%.
4. **A reused code makes two places one if their names differ only in accents.** `2010,1,Tân Phú,100` and `2020,1,Tân Phù,500`, with no change listed, grow by 400%. Any other new name would be a doubt.
5. **An area can be wrong without being suspect.** Leave Fenwick's merger out of the example, and Dunmere shows +7.2% for a true -9.0%. Standard error warns, but Dunmere's row isn't marked.
6. **A spreadsheet can misread the CSV.** The code `007` and the name `=1+1` are printed as they are.
7. **A file that's cut off inside its last count is accepted.** A last row of `2020,1,Ash,12`, with no line ending, shows -99.9% after 12000. Good CSV can end that way too, so at most it could be a warning.
