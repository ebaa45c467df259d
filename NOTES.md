# Notes

## Open questions about the spec
None.

## Rules that must always hold
1. Every data file belongs to exactly one partition or appears among the strays.
2. A merge group never crosses partitions of the proposed layout, and is never above the target size. A merge plan loses no file and uses none twice.
3. A file that could hold a row that I asked for is always counted, in today's layout and in a coarser one. So no filter rules out a file whose key is unknown, and doubt about a value's order can only make a file unsure.
4. The survey never reads my rows or changes my dataset.
5. If part of my dataset couldn't be surveyed, I'm told: a name that the survey saw, and that isn't hidden, is either surveyed or reported as not surveyed.
6. If the proposal would put two of my files at one path, I'm told of that path and all its files, and of no clash that wouldn't happen.
7. A semicolon at the end never changes what a question opens.
8. A made-up question that can be printed as it is gets the same figures when I pass it to `--where`.
9. Files whose paths differ only in values that I've called the same are never in different partitions. The order of my `--same` lists, and of their values, changes no answer.
10. Taken in order, every step can be done, and none overwrites anything or touches a stray or a hidden name. Wherever I stop between steps, the rows of each of my files are in exactly one file.
11. After the last step, each question opens just the files and bytes that the report promised, if a merged file's size is the sum of its sources'. Every value that a file's path gave is in its new path or among its columns.
12. No steps are ever listed for a dataset in which the survey met `_delta_log`, `_spark_metadata` or `.hoodie`.

## Other rules

### Files and folders
- Every regular file is a data file, unless its name or a folder's starts with `.`, or starts with `_` and has no `=`. Those are counted as hidden.
- Links inside the dataset aren't followed. They, pipes, devices and whatever can't be read are listed as not surveyed. Mounts are entered, and each name of a hard-linked file counts.
- A name that vanishes is listed under its old path. If a folder is renamed while the survey is inside it, the folders in it that are still to be entered have vanished too.
- A file's size is its length, even if it's sparse. A dataset of 8 EiB or more is refused.
- The inferred layout has its keys in their commonest order. Folders with no data files don't count, and ties go to more files, and then to more keys.
- A file in a swapped or respelled folder belongs to the partition that its values give, and questions count it there, even though a query engine might miss it.
- A partition is named by the commonest spelling of each key and value, and a null by `__HIVE_DEFAULT_PARTITION__`. Each spelling is counted apart, so `PHX` in 3 files beats `PHO` and `pho` in 2 each, and a tie goes to the one that the survey met first.

### Keys and values
- Keys ignore case and `%XX` escapes. An exact key's values are text, but still have their escapes undone.
- If a name or a word in a question has a `%` that doesn't begin an escape, as `50%` does, none of its escapes are undone.
- A number with an exponent needs a point, as in `1.0E-4`, and an exponent that a 64-bit float could have. `1e3` is text, since it may be an id in hex.
- Files with a null value form a partition of their own. A key is also unknown if two levels of the path disagree on it.
- `--same` reads its key and values as a folder's are read, so a comma is written `%2C`. The key ends at the first `=`, each value has its escapes undone by itself, and an exact key's values keep their spaces.
- A `--same` list needs two values as they're written, so `team=PHX,phx` is allowed and changes nothing. A value that no folder has is allowed, but a null is refused, and the refusal quotes the first list that's at fault.
- Lists that share a value join up. Folders that use several of a list's values are reported as spelled in several ways.

### Questions
- Each filter tests one key, so another filter can still rule out a file that lacks that key. `season=2024 and team=BOS` opens a file in `season=2024/` that has no team, and skips one in `season=2023/`. A filter can't ask for null.
- A range orders numbers by size, and texts once their case and separators are evened out. It's unsure of a number against a text.
- A text starts with a year if it has four digits and then anything but a digit, as `2024.1.5` and `2024W9` do. A range is unsure of two such texts that first differ in or just after a number, unless those numbers' sizes give the same order as the text.
- A range is unsure where size and text give an exact key's numbers different orders, as for 9 and `jersey < 10`. An exact key's `2024.10` is both a number and a text that starts with a year, and is unsure if either rule says so.
- Values that `--same` joins are equal in a range, so with `team=PHX,PHO`, `team <= PHO` wants `PHX` and `team < PHX` skips `PHO`. Otherwise each code of the file's value is compared with each code of the bound, even one that no folder has, and the file is unsure unless they all give one order, as for `team < PHP`. Each end of a `between` is judged alone.
- One `;` at the end of a question is dropped with any spaces around it, and the question is shown without it. Any other `;` outside quotes is refused at its column, before any other mistake. A line with only a `;` is an empty question, and is refused.
- A made-up question asks for the key's value that has the median number of files. A key or value that has white space (by Unicode) or any of `= < > ! ( ) , ; ' "` goes in single quotes, with each `'` doubled. A key that would be read as having escapes has each `%` written `%25`.

### The proposal
- The layouts tried are each run of the top levels, all keys but one, each key alone, the keys that each question uses and those that any does. A tie goes to the layout with more keys.
- A merge group's files are taken in the order of their partitions and names, and a merged file's size is taken to be the sum of theirs.
- A file's format is its extensions from the last one that's a known way to write rows, such as `csv`, `json` or `parquet` in either case, as in `csv.gz`. If none is known, it's all of them, so `a.BOS.xyz` and `a.LAL.xyz` aren't merged. Counters and dates at either end don't count, as in `a.17.gz` and `a.csv.1`. Files with no extension count as one format.
- A clash is a path, compared byte for byte, where two or more unmerged data files would end up under their own names. A stray counts at its present path, and a folder or a link never counts. A clash affects no figure, proposal or exit code.
- The clash with most files is listed first, and ties go by path. Those paths, and each clash's files, are in the order of their bytes. The JSON has them in `name_clashes`.

### The steps
- The merges come in the order of the report's `merge_groups`, then the moves in the byte order of today's paths, and then the removes in reverse byte order. A file that's already in its folder isn't moved. A folder stays if it was empty already or holds anything, even a hidden name.
- A merged file is `merged-N`, with a dot and its format if it has one, and N from 1. A moved file keeps its name if nothing, not even an empty folder, is at that path when its turn comes. Otherwise `-N` goes before its first dot, or at the end, with N from 2. N is the lowest for which nothing in that folder has the name today, no unmerged file that's bound for it has the name, and no earlier step gave it.
- A source's columns are in the order of today's layout. Keys and values have their commonest spellings in the whole dataset, with `%XX` escapes undone. In text, an unknown value is `NULL`. In JSON, a remove's `sources` is empty.
- The refusals come in this order, and each names what's at fault:
  1. The survey is incomplete. The first path that it missed is named.
  2. A surveyed folder holds a log, whether as a folder, a file or a link. The name has to match exactly, and the first in byte order is named.
  3. A key of `--exact`, `--same` or `--keep` wasn't found.
  4. A step has a stray in its way, or needs too long a name. The first such step is named.
- The warnings of spellings are written with `--json` too, and even if there are 0 steps or only strays have the spellings. A run that's refused has none.

### Options and output
- If `--exact`, `--same` or `--keep` names a key that wasn't found, the run is refused, and the message says if part of the dataset couldn't be surveyed. Of several such keys in `--same`, it names the first in the order of their characters.
- `--where` and `--same` take the next argument even if that starts with a dash, since a key can.
- `K`, `KB` and `KiB` all mean 1,024 bytes.
- In text, control characters and bytes that aren't UTF-8 show as U+FFFD, and counts are written as in `1 step` and `1,295 steps`. The report's JSON writes such bytes as the steps' JSON does.
