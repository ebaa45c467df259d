# Notes

## Open questions about the spec
- **What does "any filter on that key" mean when a question names several keys?** Here a filter is a test of one key, and a question is filters joined by `and`. A filter never rules out a file whose key is unknown, but another filter still can. So `season=2024 and team=BOS` opens a file in `season=2024/` that has no team, and skips one in `season=2023/`, as query engines do. On the stricter reading it would open both, and a layout without `team` would have to open every season.
- **Which spellings are equal?** The spec doesn't say, and README.md lists the ones chosen. They can be wrong for a key, as jerseys 0 and 00 are different, so `--exact KEY` turns them off.
- **What are swapped levels?** Here they are the right keys in another order, as in `team=BOS/season=2024`. Values under the wrong key, as in `season=BOS/team=2024`, are taken at their word.

## Rules that must always hold
1. Every data file belongs to exactly one partition or appears among the strays.
2. A merge group never crosses partitions of the proposed layout.
3. A file whose key is unknown counts as needing to be opened by any filter on that key.
4. A file that could hold a row that I asked for is always counted, in today's layout and in a coarser one.
5. A merge plan loses no file and uses none twice, and no merged file is above the target size.
6. The survey never reads my rows or changes my dataset.
7. If part of my dataset couldn't be surveyed, I'm told.
