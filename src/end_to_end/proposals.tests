// The layouts that the report compares, and the merges that it proposes.
import server/scenarios { run_command }
import ../main { printed, refusal, tiny_sizes, untidy, with_dataset }

test "layouts are compared, and merges are planned for the cheapest" with scenarios {
  with_dataset(untidy, () => {
    output = run_command("d -w season=2024 --target 100 --open-cost 10 --all").stdout
    expect output.ends_with("""
      Layouts, with small files merged
        layout           partitions  files  files/question  bytes/question    work
        today, unmerged           3      6             5.0            55 B  100.0%
        season/team               3      4             3.0            55 B   81.0%
        season                    2      3             2.0            55 B   71.4%  proposed
        team                      2      4             4.0            95 B  128.6%
        (flat)                    1      3             3.0            95 B  119.0%

      Proposed layout: season
        6 files would become 3.
        Before moving any file, make sure that its rows have a column for: team.
        Q1  5 files, 55 B  ->  2 files, 55 B

      Merge groups, by most files (1)
        season=2024: 4 files, 50 B
          season=2024/team=BOS/a.csv
          season=2024/team=BOS/b.csv
          season=2024/team=bos/c.csv
          season=2024/team=LAL/d.csv

      """)
  })
}

test "--keep and --small change the plan" with scenarios {
  with_dataset(untidy, () => {
    expect run_command("d --keep team").stdout.contains("  team=LAL: 2 files, 60 B\n")
    expect run_command("d --keep '' --small 20").stdout.contains("  .: 3 files, 30 B\n")
    expect not run_command("d --small 10").stdout.contains("Merge groups")
    expect run_command("d --keep game") == refusal("--keep: the layout doesn't have the key game")
    expect run_command("d --small 1GiB") == refusal("--small is above --target")
    expect run_command("d --target={each("big", "-1", "99999999999PB")}")
      == refusal("--target needs a size, such as 64MiB")
  })
}

test "a merge group has small files of one format, up to the target" with scenarios {
  files: List<(Text, Size)> = [
    ("team=BOS/a.csv", 20),
    ("team=BOS/b.csv", 20),
    ("team=BOS/c.csv", 1),
    ("team=BOS/d.csv", 21),
    ("team=BOS/e.csv", 2),
    ("team=BOS/f.1.csv.gz", 3),
    ("team=BOS/g.2.csv.gz", 4),
    ("team=BOS/h.json.gz", 5),
  ]
  with_dataset(files, () => {
    command = "d -w team=BOS --keep team --small 21 --all"
    expect run_command("{command} {tiny_sizes}") == printed("""
      Layout: team
        8 data files, 76 B, 1 partition, 0 strays
        No inconsistencies found.

      Partitions, by most files (1)
        team=BOS  8 files  76 B

      Questions
            question  files  bytes  unsure
        Q1  team=BOS      8   76 B       0

      Layouts, with small files merged
        layout           partitions  files  files/question  bytes/question    work
        today, unmerged           1      8             8.0            76 B  100.0%
        team                      1      5             5.0            76 B   80.8%  proposed
        (flat)                    1      5             5.0            76 B   80.8%

      Proposed layout: team
        8 files would become 5.
        Q1  8 files, 76 B  ->  5 files, 76 B

      Merge groups, by most files (3)
        team=BOS: 2 files, 40 B
          team=BOS/a.csv
          team=BOS/b.csv
        team=BOS: 2 files, 3 B
          team=BOS/c.csv
          team=BOS/e.csv
        team=BOS: 2 files, 7 B
          team=BOS/f.1.csv.gz
          team=BOS/g.2.csv.gz
      """)
  })
}
