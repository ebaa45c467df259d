// The layouts that the report compares, and the merges that it proposes.
import server/scenarios { run_command }
import ../main { refusal, untidy, with_dataset }

test "layouts are compared, and merges are planned for the cheapest" with scenarios {
  with_dataset(untidy, () => {
    output = run_command("d -w season=2024 --target 100 --open-cost 10 --all").stdout
    expect output.ends_with("""
      Layouts, with small files merged
        layout           partitions  files  files/question  bytes/question    work
        today, unmerged           3      6             5.0            55 B  100.0%
        season/team               3      4             3.0            55 B   81.0%
        season                    2      3             2.0            55 B   71.4%  proposed
        team                      2      4             4.0            95 B  128.6%
        (flat)                    1      3             3.0            95 B  119.0%

      Proposed layout: season
        6 files would become 3.
        Before moving any file, make sure that its rows have a column for: team.
        Q1  5 files, 55 B  ->  2 files, 55 B

      Merge groups, by most files (1)
        season=2024: 4 files, 50 B
          season=2024/team=BOS/a.csv
          season=2024/team=BOS/b.csv
          season=2024/team=bos/c.csv
          season=2024/team=LAL/d.csv

      """)
  })
}

test "--keep and --small change the plan" with scenarios {
  with_dataset(untidy, () => {
    expect run_command("d --keep team").stdout.contains("  team=LAL: 2 files, 60 B\n")
    expect run_command("d --keep '' --small 20").stdout.contains("  .: 3 files, 30 B\n")
    expect not run_command("d --small 10").stdout.contains("Merge groups")
    expect run_command("d --keep game") == refusal("--keep: the layout doesn't have the key game")
    expect run_command("d --small 1GiB") == refusal("--small is above --target")
    expect run_command("d --target={each("big", "-1", "99999999999PB")}")
      == refusal("--target needs a size, such as 64MiB")
  })
}
