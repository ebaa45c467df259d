# Reviews

## 2027-01-08, of 5715ec4

### What I tried
- 4,000 random datasets on a real disk, with strays, swapped levels, nulls, odd spellings and `--same` lists. Partitions, `=`, `!=` and the steps' columns matched a separate model. Shuffling the lists changed nothing, made-up questions read back, and carrying out the steps overwrote nothing and gave the promised figures.
- Pairs of spellings, ranges on dates and times, each refusal of `--same`, and files of questions with a byte-order mark, CRLF, UTF-16 or a cut-off line.
- Links, a copy of the dataset inside itself, 1,500 levels, piping the report back in, a full disk, and renaming a folder during a run.
- 984,000 files in 9,840 folders: 7 s, 14 s with an `in` list of 1,230 games, and 37 s with 1,000 questions.

I didn't try unreadable folders or mount points.

### Bugs
**1. A range skips wanted dates if the year is followed by a dot or a letter.**

    mkdir -p d/date=2024.01.05 d/date=2024-01-06
    touch d/date=2024.01.05/a.csv d/date=2024-01-06/a.csv
    tinytables d -w 'date between 2024-01-01 and 2024-01-31'

The right answer is 2 files, 1 of them unsure. NOTES.md says that a range opens a file as unsure for "two values that start with a year and first differ in or just after a number", unless those numbers' sizes give the text's order. Its rule 4 says that a file that could hold a wanted row is always counted. The line that keeps `2024.01.05` apart from `2024-01-05` speaks only of `=`. The program counts 1 file, none unsure, and exits with 0.

It happens with a single style too:

| Folders, with a file each | Question | Wanted | Counted |
|-|-|-|-|
| `date=2024.1.5` to `date=2024.12.5`, one a month | `date between 2024.9.1 and 2024.12.31` | 4 | 0 |
| `week=2024W1` to `week=2024W12` | `week <= 2024W10` | 10 | 2 |

Written as `2024_1_5` and `2024-W1`, the same data gives 4 and 10.

**2. A folder that's renamed during the survey is left out, with no warning.** Take a dataset with `season=2020` to `season=2023`, large enough that the walk takes a second or more. Mine had 246,000 files in each.

    (sleep 0.4; mv big/season=2023 big/season=2019) & tinytables big

All 984,000 files are in the dataset throughout. So the right answer is to count them all, or to list `season=2023` as not surveyed and exit with 3, by rule 7 of NOTES.md: "If part of my dataset couldn't be surveyed, I'm told." The program says `738,000 data files` and `No inconsistencies found.`, and exits with 0. Someone who mends a misspelled folder while a survey runs could meet this.

### For the owner to decide
I saw each of these. They follow the notes or look deliberate, but could hurt a user. The first four can damage data if the steps are carried out.
- **The steps join different spellings without saying so.** Without `--exact`, `jersey=00/a.csv` is merged into `jersey=0/merged-1.csv`, and nothing is left to say which rows were 00's. The report lists the spellings and exits with 1, but `--steps` exits with 0 and gives no warning.
- **The steps rewrite a table that has its own log.** Beside `_delta_log/`, they merge and delete the Parquet files, which such a log refers to by name.
- **The steps merge files that aren't rows.** `schema.json` is merged with `a.json`, and `README` with `000000_0`. In a flat dataset of JSON files, `tinytables d --steps --json > d/steps.json` lists `steps.json` itself as a source.
- **A key in a file's name is lost.** `team=BOS/game=1.csv` and `team=BOS/game=2.csv` are merged with no column for `game`.
- **Ranges on times go by the text, and skip files with none unsure.** `date between 2024-01-01 and 2024-01-05` skips `date=2024-01-05 00%3A00%3A00`, and `date >= '2024-01-05 00:00:00'` skips `date=2024-01-05`. `time < 10:00` skips `9%3A30`, `date < 01-05-2024` skips `12-25-2023`, and time zones are ignored.
- **`nan` and `None` aren't null,** so `team=BOS` skips `team=nan` and `team=None`.
- **Quotes in `--same` are part of the values.** `--same "team='PHX','PHO'"` is accepted and joins nothing that a folder has, though a question would take those quotes off. `team=PHX` then still skips `PHO`.
- **Slips in other options pass quietly.** Of `-q a -q b`, only `b` is read. `--layout season,taem --steps` prints `0 steps` and exits with 0.

## 2027-01-08, second review, of 64fc1fd
The code hasn't changed since the review above, so its two bugs are still open.

### What I tried
- Folders that can't be read or can't be searched, at each level of a real disk, a low limit on open files, and closed input and output. Each gave the right answer or named what it couldn't read.
- 2,000 random datasets with range questions and sizes at the limits. The counts matched a separate model. I carried out the steps, stopping partway in about half, and then ran `--steps` again and carried those out too. No file or value was lost, and finished runs gave the promised figures.
- 3,600 random datasets and questions with odd text: bytes that aren't UTF-8, escapes, control characters and combining marks. Nothing panicked, and made-up questions that can be typed read back.
- Forms of the options and sizes, and questions from a link, a pipe and `/dev/stdin`.
- 500,000 files in one folder (2 s), 400,000 under seven keys (5 s, or 20 s with 200 questions), and a million split by date.

I didn't try a dataset that spans mount points.

### Bugs
I found no new wrong answer, and one case that's far too slow.

**1. A file of date ranges takes minutes on a million files.** This makes ten years of daily folders, and 1,000 questions such as a query log would give:

    import datetime, os
    day = lambda i: datetime.date(2015, 1, 1) + datetime.timedelta(i)
    for i in range(3650):
        os.makedirs(f'd/date={day(i)}')
        for j in range(274): open(f'd/date={day(i)}/{j}.parquet', 'w')
    open('q', 'w').writelines(f'date between {day(i)} and {day(i + 30)}\n' for i in range(0, 3000, 3))

`tinytables d -q q` took **289 s**, with no sign of progress, and the first 100 questions alone took 35 s. Seconds would do, since a question has one answer for all the files of a folder: `tinytables d` takes 3 s, and the same 1,000 questions take 2 s on the same folders with one file each. README.md gives 5 seconds for a million files, and says only that "each question adds time".

### For the owner to decide
I saw each of these, and none is in the list above. They follow the notes or look deliberate. The first four can damage data if the steps are carried out, and `--steps` exits with 0 for each.
- **The steps merge different tables that share a folder.** `season=2024/players.csv` and `season=2024/shots.csv` become `merged-1.csv`, and no column says which rows were which. The report says "No inconsistencies found."
- **The steps merge files that are still being written.** `d.parquet._COPYING_` and `e.parquet._COPYING_` become `merged-1.parquet._COPYING_`, and so it goes for `.parquet.tmp`.
- **The steps erase or garble some values.** `player=Null` becomes `player=__HIVE_DEFAULT_PARTITION__`, even with `--exact player`. `stat=FG%above` gives a column with the byte 0xAB in place of `%ab`. Both old folders are then removed.
- **Months and versions with one dot are decimals.** October's `month=2024.10` is merged with January's `month=2024.1`, and gets the column `2024.1`. The report does list the two spellings, and `--exact` keeps them apart. But even with it, `month >= 2024.9` skips `2024.10` and `2024.11`, with none unsure.
- **After a stop partway, `--steps` can say that nothing is left to do.** With `team=A/merged-1.csv` and `team=B/merged-1.csv` done, and two files still in `team=C/game=1`, `--steps --keep team` prints `0 steps to team`. The layout is now taken to be `team`, so the rest are strays, which the steps never mention. Adding `--layout team,game` finishes the job.
- **SQL in a value is taken as plain text.** `date >= current_date-7`, `team = ?`, `team = B*` and `team = ‘BOS’` (curly quotes) are accepted and count 0 files, none unsure. An unknown key gets a warning, but these get none.
- **Two limits in README.md give "No inconsistencies found" and too low a count.** `season=BOS/team=2024` among proper folders isn't reported, though SPEC.md asks for swapped levels, and `--keep season` moves its file to `season=BOS`. And `date=2024-01-05` skips `date=20240105`.
