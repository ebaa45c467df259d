// What the report finds in a dataset, and how it shows that.
import server/scenarios { CommandResult, run_command, write_file }
import ../main { inconsistent, refusal, tiny_sizes, untidy, with_dataset }

test "a survey finds swapped levels, spellings and strays" with scenarios {
  with_dataset(untidy, () => {
    result = run_command("d")
    expect result.exit_code == 1
    expect result.stdout.starts_with("""
      Layout: season/team
        6 data files, 95 B, 3 partitions, 1 stray
        1 hidden name passed over

      Partitions, by most files (3)
        season=2024/team=BOS  3 files  30 B
        season=2025/team=LAL   1 file  40 B
        season=2024/team=LAL   1 file  20 B

      Swapped levels (1)
        Team=LAL/season=2025  1 file  belongs in season=2025/team=LAL

      Keys spelled in several ways (1)
        team  "team" in 4 files, "Team" in 1 file

      Values spelled in several ways (1)
        team  "BOS" in 2 files, "bos" in 1 file

      Strays (1)
        season=2024/lost.csv  5 B  too shallow
      """)
  })
}

test "each kind of finding is enough for exit code 1" with scenarios {
  (other, exit_code) =
    each(("a=2/b=1/x", 0), ("b=1/a=2/x", 1), ("A=2/b=1/x", 1), ("a=01/b=1/x", 1), ("a=2/x", 1))
  with_dataset([("a=1/b=1/x", 1), (other, 1)], () => {
    result = run_command("d")
    expect result.exit_code == exit_code
    expect result.stdout.contains("No inconsistencies found.") == (exit_code == 0)
  })
}

test "each stray has its reason, and questions still count it" with scenarios {
  files: List<(Text, Size)> = [
    ("season=2024/team=BOS/a.csv", 10),
    ("season=2024/team=LAL/a.csv", 11),
    ("season=2024/team=NULL/a.csv", 12),
    ("season=2023/a.csv", 1),
    ("season=2024/club=BOS/a.csv", 2),
    ("season=2024/team=BOS/old/a.csv", 3),
    ("season=2024/team=BOS/team=LAL/a.csv", 4),
    ("season=2024/team=LAL/retry=1/a.csv", 5),
    ("season=2024/_SUCCESS", 0),
  ]
  with_dataset(files, () => {
    write_file("asked", "# Weekly\n\nseason=2024 and team=BOS\nplayer=Tatum\n")
    command = "d -q asked --all --keep season,team"
    expect run_command("{command} {tiny_sizes}") == inconsistent("""
      Layout: season/team
        8 data files, 48 B, 3 partitions, 5 strays
        1 hidden name passed over

      Hidden names (1)
        season=2024/_SUCCESS

      Partitions, by most files (3)
        season=2024/team=BOS                         1 file  10 B
        season=2024/team=LAL                         1 file  11 B
        season=2024/team=__HIVE_DEFAULT_PARTITION__  1 file  12 B

      Strays (5)
        season=2023/a.csv                    1 B  too shallow
        season=2024/club=BOS/a.csv           2 B  other keys
        season=2024/team=BOS/old/a.csv       3 B  a folder's name isn't key=value
        season=2024/team=BOS/team=LAL/a.csv  4 B  a key is repeated
        season=2024/team=LAL/retry=1/a.csv   5 B  too deep

      Questions
            question                  files  bytes  unsure
        Q1  season=2024 and team=BOS      5   31 B       3
        Q2  player=Tatum                  8   48 B       8
        An unsure file is opened because its path doesn't say whether it's wanted.
        Q2: no folder has the key player.

      Layouts, with small files merged
        layout           partitions  files  files/question  bytes/question    work
        today, unmerged           3      8             6.5            39 B  100.0%
        season/team               3      8             6.5            39 B  100.0%  proposed
        season                    1      8             7.0            45 B  110.0%
        team                      3      8             6.5            39 B  100.0%
        (flat)                    1      8             7.0            45 B  110.0%

      Proposed layout: season/team
        8 files would become 8.
        Q1  5 files, 31 B  ->  5 files, 31 B
        Q2  8 files, 48 B  ->  8 files, 48 B
      """)
  })
}

test "spellings of a season or a date are one value, but 20240105 is a number" with scenarios {
  files: List<(Text, Size)> = [
    ("season=2023-24/date=2024-01-05/a.csv", 10),
    ("season=2023-24/date=2024-01-05/b.csv", 11),
    ("Season=2023_2024/date=2024_1_5/c.csv", 12),
    ("season=2023-24/date=20240105/a.csv", 13),
    ("season=2022/date=2022-01-05/a.csv", 14),
  ]
  with_dataset(files, () => {
    command = "d -w 'season=2023-2024 and date=2024/1/5' -w 'season >= 2024' --keep season,date"
    expect run_command("{command} {tiny_sizes}") == inconsistent("""
      Layout: season/date
        5 data files, 60 B, 3 partitions, 0 strays

      Partitions, by most files (3)
        season=2023-24/date=2024-01-05  3 files  33 B
        season=2022/date=2022-01-05      1 file  14 B
        season=2023-24/date=20240105     1 file  13 B

      Keys spelled in several ways (1)
        season  "season" in 4 files, "Season" in 1 file

      Values spelled in several ways (2)
        season  "2023-24" in 3 files, "2023_2024" in 1 file
        date    "2024-01-05" in 2 files, "2024_1_5" in 1 file

      Questions
            question                            files  bytes  unsure
        Q1  season=2023-2024 and date=2024/1/5      3   33 B       0
        Q2  season >= 2024                          4   46 B       4
        An unsure file is opened because its path doesn't say whether it's wanted.

      Layouts, with small files merged
        layout           partitions  files  files/question  bytes/question    work
        today, unmerged           3      5             3.5            39 B  100.0%
        season/date               3      5             3.5            39 B  100.0%  proposed
        season                    2      5             4.0            46 B  115.4%
        date                      3      5             4.0            46 B  116.1%
        (flat)                    1      5             5.0            60 B  147.7%

      Proposed layout: season/date
        5 files would become 5.
        Q1  3 files, 33 B  ->  3 files, 33 B
        Q2  4 files, 46 B  ->  4 files, 46 B
      """)
  })
}

test "--layout and --exact override what's inferred" with scenarios {
  with_dataset(untidy, () => {
    expect run_command("d --layout Season").stdout.contains("1 partition, 5 strays")
    expect run_command("d --layout ''").stdout.contains("0 partitions, 6 strays")
    expect run_command("d --exact team").stdout.contains("4 partitions, 1 stray")
    expect run_command("d --exact taem") == refusal("--exact: no folder has the key taem")
    expect run_command("d --layout {each("a,,b", "a,A")}")
      == refusal("--layout needs different keys with commas between them")
  })
}

test "an empty dataset has nothing to report" with scenarios {
  with_dataset([("_SUCCESS", 0)], () => {
    result = run_command(each("d", "d -w a=1", "d --layout a"))
    expect result.exit_code == 0 and result.stdout.contains("0 data files, 0 B, 0 partitions")
  })
}

test "a long list is shortened unless --all is given" with scenarios {
  with_dataset([], () => {
    for number in 10..22 { write_file("d/old/{number}", "") }
    expect run_command("d").stdout.contains("  ... and 2 more, which --all lists\n")
    expect not run_command("d").stdout.contains("old/20")
    expect run_command("d --all").stdout.contains("old/21")
  })
}

test "--all lists the hidden names" with scenarios {
  with_dataset(untidy, () => {
    expect run_command("d --all").stdout
      .contains("Hidden names (1)\n  season=2024/team=BOS/_SUCCESS\n")
  })
}

test "a name can't send escapes to the terminal" with scenarios {
  with_dataset([("a\u{1b}[2J=b\u{1b}[2J/x", 1), ("c\u{1b}[2J", 1)], () => {
    expect not run_command("d").stdout.contains("\u{1b}")
  })
}

test "the JSON report keeps its form" with scenarios {
  with_dataset([("a=1/x", 1), ("a=01/y", 2), ("z", 4)], () => {
    expected = [
      `{"files":3,"bytes":7,"layout":["a"],`,
      `"partitions":[{"partition":"a=01","bytes":3,"files":["a=01/y","a=1/x"]}],`,
      `"swapped":[],"key_spellings":[],"value_spellings":[{"key":"a","spellings":[`,
      `{"text":"01","files":1,"example_folder":"a=01"},`,
      `{"text":"1","files":1,"example_folder":"a=1"}]}],`,
      `"strays":[{"path":"z","bytes":4,"reason":"too_shallow"}],"hidden":[],"not_surveyed":[],`,
      `"are_questions_made_up":false,"questions":[{"question":"a=2",`,
      `"cost":{"files":1,"bytes":4,"unsure_files":1},"absent_keys":[]}],`,
      `"layouts":[{"layout":["a"],"partitions":1,"files":2,`,
      `"costs":[{"files":1,"bytes":4,"unsure_files":1}],"relative_work":1},`,
      `{"layout":[],"partitions":1,"files":2,`,
      `"costs":[{"files":2,"bytes":7,"unsure_files":2}],"relative_work":1.75}],`,
      `"proposed":{"layout":["a"],"partitions":1,"files":2,`,
      `"costs":[{"files":1,"bytes":4,"unsure_files":1}],"relative_work":1},`,
      `"merge_groups":[{"partition":"a=01","bytes":3,"files":["a=01/y","a=1/x"]}],`,
      `"name_clashes":[]}`,
    ]
    expect run_command("d -w a=2 --open-cost 0 --json")
      == CommandResult { exit_code: 1, stdout: expected.join("") + "\n" }
  })
}
