// Ranges over values whose order is in doubt.
import server/scenarios { run_command }
import ../main { inconsistent, report_of, tiny_sizes, with_dataset }
import ../questions { Cost }

// Gives the folders a file each, of 1, 2, 4 … bytes, so that a cost's bytes say which were opened.
fn expect_cost(folders: [Text], options: Str, expected: Cost) {
  with_dataset(List.filled_by(folders.size, at => ("{folders[at]}/a.csv", 1 << at)), () => {
    result = report_of("d {options}")
    expect result.partitions.size == folders.size and result.questions[0].cost == expected
  })
}

test "a range opens a file if any of its codes is in it" with scenarios {
  with_dataset([("team=BOS/x", 1), ("team=PHO/x", 2), ("team=SUN/x", 4), ("team=UTA/x", 8)], () => {
    (question, files, bytes, unsure_files) = each(
      ("team > R", 3, 14, 2),
      ("team < R", 3, 7, 2),
      ("team > T", 1, 8, 0),
      ("team <= PHO", 3, 7, 0),
      ("team < SUN", 1, 1, 0),
    )
    result = report_of("d --same team={each("PHO,SUN", "SUN,PHO")} -w '{question}'")
    expect result.questions[0].cost == Cost { files, bytes, unsure_files }
  })
}

test "the report shows which files a range over codes is unsure of" with scenarios {
  files: List<(Text, Size)> = [
    ("team=BOS/a.csv", 1),
    ("team=PHO/a.csv", 2),
    ("team=SUN/a.csv", 4),
    ("team=UTA/a.csv", 8),
  ]
  with_dataset(files, () => {
    command = "d --same team=PHO,SUN -w 'team > R' -w 'team <= PHO' -w 'team < SUN'"
    expect run_command("{command} {tiny_sizes}") == inconsistent("""
      Layout: team
        4 data files, 15 B, 3 partitions, 0 strays

      Partitions, by most files (3)
        team=PHO  2 files  6 B
        team=BOS   1 file  1 B
        team=UTA   1 file  8 B

      Values spelled in several ways (1)
        team  "PHO" in 1 file, "SUN" in 1 file

      Questions
            question     files  bytes  unsure
        Q1  team > R         3   14 B       2
        Q2  team <= PHO      3    7 B       0
        Q3  team < SUN       1    1 B       0
        An unsure file is opened because its path doesn't say whether it's wanted.

      Layouts, with small files merged
        layout           partitions  files  files/question  bytes/question    work
        today, unmerged           3      4             2.3             7 B  100.0%
        team                      3      3             1.7             7 B   78.3%  proposed
        (flat)                    1      1             1.0            15 B   81.5%

      Proposed layout: team
        4 files would become 3.
        Q1  3 files, 14 B  ->  2 files, 14 B
        Q2  3 files, 7 B   ->  2 files, 7 B
        Q3  1 file, 1 B    ->  1 file, 1 B

      Merge groups, by most files (1)
        team=PHO: 2 files, 6 B
        To see each group's files, add --all.
      """)
  })
}

test "a range opens a dotted date among dashed ones, and keeps them apart" with scenarios {
  dates: List<Text> = ["date=2023.12.31", "date=2024.01.05", "date=2024-01-06", "date=2024-02-01"]
  (question, files, bytes, unsure_files) =
    each(("date between 2024-01-01 and 2024-01-31", 2, 6, 1), ("date = 2024-01-05", 0, 0, 0))
  expect_cost(dates, "-w '{question}'", Cost { files, bytes, unsure_files })
}

test "a range opens dotted dates that aren't padded" with scenarios {
  expect_cost(
    List.filled_by(12, at => "date=2024.{at + 1}.5"),
    "-w 'date between 2024.9.1 and 2024.12.31'",
    Cost { files: 4, bytes: 0b1111_0000_0000, unsure_files: 4 },
  )
}

test "a range opens weeks that aren't padded" with scenarios {
  expect_cost(List.filled_by(12, at => "week=2024W{at + 1}"), "-w 'week <= 2024W10'", Cost {
    files: 10,
    bytes: 0b0011_1111_1111,
    unsure_files: 8,
  })
}

test "a range takes 2024.10 for a month or a number if its key is exact, and else for a number"
    with scenarios {
  (months, options, files, bytes, unsure_files) = each(
    ("1 9 10 11", "--exact month -w 'month >= 2024.9'", 3, 14, 2),
    ("1 9 10 11", "--exact month -w 'month <= 2024.1'", 2, 5, 1),
    ("9 10 11", "-w 'month >= 2024.9'", 1, 1, 0),
  )
  folders = months.words().map(month => "month=2024.{month}")
  expect_cost(folders, options, Cost { files, bytes, unsure_files })
}
