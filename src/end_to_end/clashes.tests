// The paths at which the proposal would put several files.
import system
import server/scenarios { run_command, write_file }
import ../clashes { Clash }
import ../main { large_files, report_of, tiny_sizes, with_dataset }

test "large files with one name clash in a coarser layout, and merged ones don't" with scenarios {
  var files = large_files(["season=2024/team=LAL/game=1/tracking.parquet"])
  for game in [1, 2, 10] {
    files.push(("season=2024/team=BOS/game={game}/tracking.parquet", 20))
    files.push(("season=2024/team=BOS/game={game}/events.parquet", 3))
  }

  with_dataset(files, () => {
    result = run_command("d -w 'season=2024 and team=BOS' --all {tiny_sizes}")
    expect result.exit_code == 0
    expect result.stdout.ends_with("""
      Proposed layout: season/team
        7 files would become 5.
        Before moving any file, make sure that its rows have a column for: game.
        Q1  6 files, 69 B  ->  4 files, 69 B

      Names that would clash if moved (1)
        season=2024/team=BOS/tracking.parquet: 3 files
          season=2024/team=BOS/game=1/tracking.parquet
          season=2024/team=BOS/game=10/tracking.parquet
          season=2024/team=BOS/game=2/tracking.parquet

      Merge groups, by most files (1)
        season=2024/team=BOS: 3 files, 9 B
          season=2024/team=BOS/game=1/events.parquet
          season=2024/team=BOS/game=10/events.parquet
          season=2024/team=BOS/game=2/events.parquet

      """)
    expect not run_command("d --keep season,team,game {tiny_sizes}").stdout.contains("clash")
  })
}

test "swapped and respelled folders clash in today's layout" with scenarios {
  files = large_files([
    "season=2024/team=BOS/a.csv",
    "season=2024/team=BOS/b.csv",
    "season=2024/team=BOS/c.csv",
    "season=2024/team=bos/b.csv",
    "season=2024/team=bos/C.csv",
    "team=BOS/season=2024/a.csv",
    "team=BOS/season=2024/b.csv",
    "season=2024/team=LAL/a.csv",
  ])
  with_dataset(files, () => {
    result = run_command("d -w team=BOS --keep season,team {tiny_sizes}")
    expect result.exit_code == 1
    expect result.stdout.ends_with("""
      Names that would clash if moved (2)
        season=2024/team=BOS/b.csv: 3 files
        season=2024/team=BOS/a.csv: 2 files

      """)
  })
}

test "a stray clashes only with a file that's bound for its very path" with scenarios {
  files = large_files(["team=BOS/game=1/a.csv", "team=BOS/game=2/b.csv", "team=LAL/game=1/b.csv"])
  with_dataset(files + [("team=BOS/a.csv", 5), ("team=bos/b.csv", 5)], () => {
    expect run_command("d -w team=BOS --keep team --json {tiny_sizes}").stdout.ends_with(
      `"name_clashes":[{"path":"team=BOS/a.csv",`
        + `"files":["team=BOS/a.csv","team=BOS/game=1/a.csv"]}]}`
        + "\n"
    )
  })
}

test "a flat layout's clashes are bare names, and a long list is shortened" with scenarios {
  with_dataset([], () => {
    for team in ["BOS", "LAL"] {
      for number in 1..=11 { write_file("d/team={team}/p{number}.csv", "x".repeat(10)) }
    }

    command = "d -w team=BOS --keep '' {tiny_sizes}"
    shown = [1, 10, 11, 2, 3, 4, 5, 6, 7, 8].map(number => "  p{number}.csv: 2 files\n").join("")
    expect run_command(command).stdout.ends_with(
      "\nNames that would clash if moved (11)\n{shown}  ... and 1 more, which --all lists\n"
    )
    expect run_command("{command} --all").stdout
      .ends_with("  p9.csv: 2 files\n    team=BOS/p9.csv\n    team=LAL/p9.csv\n")
  })
}

test "clashes and their files are in byte order, even if they aren't UTF-8" with scenarios {
  // The lone byte 0x80 comes before the two bytes of this letter, but its escape comes after.
  (low, high) = (system.decode_file_name([0x80]), "\u{e9}")
  with_dataset(
    large_files(["a={high}/{high}", "a={high}/{low}", "a={low}/{high}", "a={low}/{low}"]),
    () => {
      expect report_of("d --keep '' {tiny_sizes}").name_clashes == [
        Clash { path: low, files: ["a={low}/{low}", "a={high}/{low}"] },
        Clash { path: high, files: ["a={low}/{high}", "a={high}/{high}"] },
      ]
    },
  )
}
