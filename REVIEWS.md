# Reviews

## 2027-01-08, of 5715ec4

### What I tried
- 4,000 random datasets on a real disk, with strays, swapped levels, nulls, odd spellings and `--same` lists. Partitions, `=`, `!=` and the steps' columns matched a separate model. Shuffling the lists changed nothing, made-up questions read back, and carrying out the steps overwrote nothing and gave the promised figures.
- Pairs of spellings, ranges on dates and times, each refusal of `--same`, and files of questions with a byte-order mark, CRLF, UTF-16 or a cut-off line.
- Links, a copy of the dataset inside itself, 1,500 levels, piping the report back in, a full disk, and renaming a folder during a run.
- 984,000 files in 9,840 folders: 7 s, 14 s with an `in` list of 1,230 games, and 37 s with 1,000 questions.

I didn't try unreadable folders or mount points.

### Bugs
**1. A range skips wanted dates if the year is followed by a dot or a letter.**

    mkdir -p d/date=2024.01.05 d/date=2024-01-06
    touch d/date=2024.01.05/a.csv d/date=2024-01-06/a.csv
    tinytables d -w 'date between 2024-01-01 and 2024-01-31'

The right answer is 2 files, 1 of them unsure. NOTES.md says that a range opens a file as unsure for "two values that start with a year and first differ in or just after a number", unless those numbers' sizes give the text's order. Its rule 4 says that a file that could hold a wanted row is always counted. The line that keeps `2024.01.05` apart from `2024-01-05` speaks only of `=`. The program counts 1 file, none unsure, and exits with 0.

It happens with a single style too:

| Folders, with a file each | Question | Wanted | Counted |
|-|-|-|-|
| `date=2024.1.5` to `date=2024.12.5`, one a month | `date between 2024.9.1 and 2024.12.31` | 4 | 0 |
| `week=2024W1` to `week=2024W12` | `week <= 2024W10` | 10 | 2 |

Written as `2024_1_5` and `2024-W1`, the same data gives 4 and 10.

**2. A folder that's renamed during the survey is left out, with no warning.** Take a dataset with `season=2020` to `season=2023`, large enough that the walk takes a second or more. Mine had 246,000 files in each.

    (sleep 0.4; mv big/season=2023 big/season=2019) & tinytables big

All 984,000 files are in the dataset throughout. So the right answer is to count them all, or to list `season=2023` as not surveyed and exit with 3, by rule 7 of NOTES.md: "If part of my dataset couldn't be surveyed, I'm told." The program says `738,000 data files` and `No inconsistencies found.`, and exits with 0. Someone who mends a misspelled folder while a survey runs could meet this.

### For the owner to decide
I saw each of these. They follow the notes or look deliberate, but could hurt a user. The first four can damage data if the steps are carried out.
- **The steps join different spellings without saying so.** Without `--exact`, `jersey=00/a.csv` is merged into `jersey=0/merged-1.csv`, and nothing is left to say which rows were 00's. The report lists the spellings and exits with 1, but `--steps` exits with 0 and gives no warning.
- **The steps rewrite a table that has its own log.** Beside `_delta_log/`, they merge and delete the Parquet files, which such a log refers to by name.
- **The steps merge files that aren't rows.** `schema.json` is merged with `a.json`, and `README` with `000000_0`. In a flat dataset of JSON files, `tinytables d --steps --json > d/steps.json` lists `steps.json` itself as a source.
- **A key in a file's name is lost.** `team=BOS/game=1.csv` and `team=BOS/game=2.csv` are merged with no column for `game`.
- **Ranges on times go by the text, and skip files with none unsure.** `date between 2024-01-01 and 2024-01-05` skips `date=2024-01-05 00%3A00%3A00`, and `date >= '2024-01-05 00:00:00'` skips `date=2024-01-05`. `time < 10:00` skips `9%3A30`, `date < 01-05-2024` skips `12-25-2023`, and time zones are ignored.
- **`nan` and `None` aren't null,** so `team=BOS` skips `team=nan` and `team=None`.
- **Quotes in `--same` are part of the values.** `--same "team='PHX','PHO'"` is accepted and joins nothing that a folder has, though a question would take those quotes off. `team=PHX` then still skips `PHO`.
- **Slips in other options pass quietly.** Of `-q a -q b`, only `b` is read. `--layout season,taem --steps` prints `0 steps` and exits with 0.
