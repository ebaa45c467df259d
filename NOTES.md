# Notes

## Open questions about the spec
None.

## Rules that must always hold
1. Every data file belongs to exactly one partition or appears among the strays.
2. A merge group never crosses partitions of the proposed layout.
3. A file whose key is unknown counts as needing to be opened by any filter on that key.
4. A file that could hold a row that I asked for is always counted, in today's layout and in a coarser one.
5. A merge plan loses no file and uses none twice, and no merged file is above the target size.
6. The survey never reads my rows or changes my dataset.
7. If part of my dataset couldn't be surveyed, I'm told.
8. If the proposal would put two of my files at one path, I'm told of that path and all its files, and of no clash that wouldn't happen.
9. A semicolon at the end never changes what a question opens.
10. A made-up question that can be printed as it is gets the same figures when I pass it to `--where`.
11. Taken in order, every step can be done, and none overwrites anything. Wherever I stop between steps, the rows of each of my files are in exactly one file.
12. After the last step, each question opens just the files and bytes that the report promised, if a merged file's size is the sum of its sources'.
13. Every value that a file's path gives today is in its new path or among its columns.
14. No step touches a stray or a hidden name.
15. Files whose paths differ only in values that I've called the same are never in different partitions.
16. The order of my `--same` lists, and of their values, changes no answer.
17. No steps are ever listed for a dataset in which the survey met `_delta_log`, `_spark_metadata` or `.hoodie`.
18. A name that the survey saw, and that isn't hidden, is either surveyed or reported as not surveyed.
19. The rule on texts that start with a year can only make a file unsure. No range skips a file that it would count without that rule.

## Other rules
- Every regular file is a data file, whatever its extension, unless its name or a folder's starts with `.`, or starts with `_` and has no `=`. Those are counted as hidden.
- Links inside the dataset aren't followed. They, pipes, devices and whatever can't be read are listed as not surveyed. Mounts are entered, and each name of a hard-linked file counts.
- A file or a folder that was in its folder's listing, and is gone when it's looked at, is listed as not surveyed under its old path. If a folder is renamed while the survey is inside it, that goes for the folders in it that are still to be entered.
- A file's size is its length, even if it's sparse. A dataset of 8 EiB or more is refused.
- Keys ignore case and `%XX` escapes. Folders with no data files are ignored.
- The layout is the set of keys that most folders have, in its commonest order. Ties go to more files, and then to more keys.
- Swapped levels are the right keys in another order, as in `team=BOS/season=2024`. Values under the wrong key, as in `season=BOS/team=2024`, are taken at their word.
- A file in a swapped or respelled folder belongs to the partition that its values give, and questions count it there, even though a query engine might miss it.
- A file is a stray if its path lacks one of the layout's keys, has another or repeats one, or has a name that isn't `key=value`. Filters still use the keys that it has, unless two levels disagree.
- A filter tests one key. It never rules out a file whose key is unknown, but another filter of the question still can. So `season=2024 and team=BOS` opens a file in `season=2024/` that has no team, and skips one in `season=2023/`.
- `Null` and the other null markers are null in any case, even for an exact key.
- Files with a null value form a partition of their own, which is named `__HIVE_DEFAULT_PARTITION__`. A filter can't ask for null.
- Numbers are ordered by size and other values as text. A range filter can't order a number against a text, such as `2024` against `2023-24`, so it opens the file as unsure. It does the same for two values that start with a year and first differ in or just after a number, such as `2024-1-5 10:00` and `2024-01-31`, unless those numbers' sizes give the same order as the text. A text starts with a year if it has four digits and then anything but a digit, as `2024.1.5` and `2024W9` do.
- Texts are ordered by their characters, once case and separators are evened out, so `game < G10` skips `G9`, and `player < Dean` skips `DeRozan`.
- Where size and text give an exact key's numbers different orders, as for 9 and `jersey < 10`, a range filter opens the file as unsure. An exact key's `2024.10` is both a number and a text that starts with a year, and is unsure if either rule says so. For any other key it's only a number, equal to `2024.1`.
- Values that `--same` joins are equal in a range too, so with `team=PHX,PHO`, `team <= PHO` wants `PHX` and `team < PHX` skips `PHO`. Otherwise no code outranks another: each code of the file's value is compared with each code of the bound, even one that no folder has, and the file is unsure unless they all give one order. So `team < PHP` opens both as unsure, and so does `team < PHX` for `PHP`. Each end of a `between` is judged alone.
- A number with an exponent needs a point, as in `1.0E-4`, and an exponent that a 64-bit float could have. `1e3` is text, since it may be an id in hex.
- Only the spellings that README.md lists are equal, unless `--same` joins them. Others stay apart, and `=` on one skips the other: `20240105` (a number), `2024.01.05` and `2024-01-05`, `Golden+State` and `Golden State`, `1e-05` and `0.00001`, and two spellings of a time of day.
- If a name has a `%` that doesn't begin an escape, as `50%` does, none of its escapes are undone. Questions are read in the same way, so the value `FG%above` has to be asked for as `FG%25above`.
- One `;` at the end of a question, outside quotes, is dropped with any spaces around it, and the question is read and shown without it. Any other `;` outside quotes is refused at its column, before any other mistake. A line with only a `;` is an empty question, and is refused.
- A made-up question asks for the key's value that has the median number of files. A key or value that has white space (by Unicode) or any of `= < > ! ( ) , ; ' "` goes in single quotes, with each `'` doubled, and others stay bare. A key that would be read as having escapes has each `%` written `%25`.
- `--where` and `--same` take the next argument even if that starts with a dash, since a key can.
- A `--same` list's key ends at its first `=`. Its values are counted as they're written, so `team=PHX,phx` is allowed and changes nothing. Each has its escapes undone by itself, and an exact key's keep their spaces. A refusal quotes the first list that's at fault, as it was written.
- The layouts tried are each run of the top levels, all keys but one, each key alone, the keys that each question uses and those that any does. A tie goes to the layout with more keys.
- A merge group has two or more files with the same format, taken in the order of their partitions and names. Strays are never merged or moved, and a merged file's size is taken to be the sum of its sources'.
- A file's format is its extensions from the last one that's a known way to write rows, such as `csv`, `json` or `parquet` in either case, as in `csv.gz`. If none is known, it's all of them, so `a.BOS.xyz` and `a.LAL.xyz` aren't merged. Counters and dates at either end don't count, as in `a.17.gz` and `a.csv.1`. Files with no extension count as one format.
- Once the merges are done, a file that's neither a stray nor in a merge group is bound for its partition's folder in the proposed layout, under its own name. A stray stays at its path. A clash is a path, compared byte for byte, where two or more data files would end up, so a folder or a link is never part of one. It changes no figure, no proposal and no exit code.
- The clash with most files is listed first, and ties go by path. Those paths, and each clash's files, are in the order of their bytes on the disk.
- If `--exact`, `--same` or `--keep` names a key that wasn't found, the run is refused, and the message says if part of the dataset couldn't be surveyed. Of several such keys in `--same`, it names the first in the order of their characters.
- `--steps` lists the merges in the order of the report's `merge_groups`, then the moves in the byte order of today's paths, and then the removes in reverse byte order. A file that's already in its folder isn't moved. A folder is removed only if the steps emptied it, so one that holds a hidden name or a folder that was empty already stays.
- A merged file is `merged-N`, with a dot and its format if it has one, and N from 1. A moved file keeps its name if nothing, not even an empty folder, is at that path when its turn comes. Otherwise `-N` goes before its first dot, or at the end, with N from 2. N is the lowest for which nothing in that folder has the name today, no unmerged file that's bound for it has the name, and no earlier step gave it.
- A source's columns are the keys that the proposal drops, in the order of today's layout. Keys and values have their commonest spellings in the whole dataset, with `%XX` escapes undone.
- With `--steps`, a survey that's incomplete exits with 3 and names the first path that it missed, even if a key of `--exact`, `--same` or `--keep` wasn't found. Otherwise a table's log refuses the run with 2, also ahead of such a key, whether the log is a folder, a file or a link. Otherwise the first step that a stray is in the way of, or that needs a new name of over 255 bytes on the disk, refuses the whole run with 2.
- The warnings of spellings are written before the steps, even if there are 0 steps or only strays have the spellings. A run that's refused has none.
- The steps are counted as the report counts things, as in `1 step` and `1,295 steps`.
- A partition is named by the commonest spelling of each key and value. Each spelling is counted apart, so `PHX` in 3 files beats `PHO` and `pho` in 2 each, and a tie goes to the one that the survey met first.
- `K`, `KB` and `KiB` all mean 1,024 bytes.
- In text, control characters and bytes that aren't UTF-8 show as U+FFFD. In JSON, such a byte `b` is the character U+10FE00 + `b`.
