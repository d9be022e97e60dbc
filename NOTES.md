# Notes

## Open questions about the spec
- **What makes two rows the same district?** The spec says that a code isn't enough. Here it takes the same code and the same name, with no change between them that ended the district. So a renaming that the list leaves out shows as two districts that can't be compared.
- **Does a change come before or after its own year's figures?** Before. A change that came after the count has to be dated in the next year.
- **Does a split undo a merger?** No. If A and B merge, and later split into districts with their old names, nothing says that the border is back where it was. They stay one area.

## Rules that must always hold
1. Every district in either year is in exactly one comparison area.
2. An area covers the same ground in both years.
3. No area is larger than the boundary changes require.
4. No figure is divided or guessed. A total is the sum of whole districts' figures, and if one is missing there's no total.
5. A code that's reused for an unrelated district doesn't make the two the same place.
6. Any name that a district has had finds it, and its family tree leads to all of its predecessors and successors.
