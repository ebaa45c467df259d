// The steps that --steps lists, as text and as JSON.
import server/scenarios { run_command, write_file }
import ../main { printed, tiny_sizes, warned, warning, with_dataset }

test "the steps merge, move and remove, and never touch a hidden name" with scenarios {
  files: List<(Text, Size)> = [
    ("season=2024/team=BOS/game=1/events.csv", 4),
    ("season=2024/team=BOS/game=1/tracking.snappy.parquet", 20),
    ("season=2024/team=BOS/game=2/events.csv", 5),
    ("season=2024/team=BOS/game=2/tracking.snappy.parquet", 20),
    ("season=2024/team=BOS/game=2/_SUCCESS", 0),
    ("season=2024/team=BOS/game=10/events.csv", 6),
    ("season=2024/team=BOS/game=10/tracking.snappy.parquet", 20),
    ("season=2024/team=LAL/game=1/tracking.snappy.parquet", 30),
  ]
  with_dataset(files, () => {
    command = "d --steps -w 'season=2024 and team=BOS' {tiny_sizes}"
    expect run_command(command) == printed("""
      8 steps to season/team
        merge into season=2024/team=BOS/merged-1.csv
          season=2024/team=BOS/game=1/events.csv, adding game=1
          season=2024/team=BOS/game=10/events.csv, adding game=10
          season=2024/team=BOS/game=2/events.csv, adding game=2
        move to season=2024/team=BOS/tracking.snappy.parquet
          season=2024/team=BOS/game=1/tracking.snappy.parquet, adding game=1
        move to season=2024/team=BOS/tracking-2.snappy.parquet
          season=2024/team=BOS/game=10/tracking.snappy.parquet, adding game=10
        move to season=2024/team=BOS/tracking-3.snappy.parquet
          season=2024/team=BOS/game=2/tracking.snappy.parquet, adding game=2
        move to season=2024/team=LAL/tracking.snappy.parquet
          season=2024/team=LAL/game=1/tracking.snappy.parquet, adding game=1
        remove season=2024/team=LAL/game=1
        remove season=2024/team=BOS/game=10
        remove season=2024/team=BOS/game=1
      """)
  })
}

test "the steps' JSON has each source's columns, with null for an unknown value" with scenarios {
  files: List<(Text, Size)> = [
    ("season=2024/team=Golden%20State/game=7/a.csv", 3),
    ("season=2024/team=Golden%20State/game=7/b.csv", 3),
    ("game=07/season=2024/TEAM=golden_state/c.csv", 3),
    ("season=2024/team=NULL/game=8/a.csv", 20),
  ]
  with_dataset(files, () => {
    expected = [
      `{"layout":["season"],"steps":[`,
      `{"action":"merge","path":"season=2024/merged-1.csv","sources":[`,
      `{"path":"game=07/season=2024/TEAM=golden_state/c.csv",`,
      `"columns":{"team":"Golden State","game":"7"}},`,
      `{"path":"season=2024/team=Golden%20State/game=7/a.csv",`,
      `"columns":{"team":"Golden State","game":"7"}},`,
      `{"path":"season=2024/team=Golden%20State/game=7/b.csv",`,
      `"columns":{"team":"Golden State","game":"7"}}]},`,
      `{"action":"move","path":"season=2024/a.csv","sources":[`,
      `{"path":"season=2024/team=NULL/game=8/a.csv","columns":{"team":null,"game":"8"}}]},`,
      `{"action":"remove","path":"season=2024/team=NULL/game=8","sources":[]},`,
      `{"action":"remove","path":"season=2024/team=NULL","sources":[]},`,
      `{"action":"remove","path":"season=2024/team=Golden%20State/game=7","sources":[]},`,
      `{"action":"remove","path":"season=2024/team=Golden%20State","sources":[]},`,
      `{"action":"remove","path":"game=07/season=2024/TEAM=golden_state","sources":[]},`,
      `{"action":"remove","path":"game=07/season=2024","sources":[]},`,
      `{"action":"remove","path":"game=07","sources":[]}]}`,
    ]
    stderr = warning("game", `"7", "07"`) + warning("team", `"Golden%20State", "golden_state"`)
    expect run_command("d --steps --keep season --json {tiny_sizes}")
      == warned(stderr, expected.join(""))
  })
}

test "the steps mend swapped and respelled folders, and reuse a name that a merge has freed"
    with scenarios {
  files: List<(Text, Size)> = [
    ("season=2024/team=BOS/big.csv", 20),
    ("season=2024/team=BOS/a.csv", 2),
    ("season=2024/team=BOS/b.csv", 2),
    ("season=2024/team=bos/big.csv", 20),
    ("team=BOS/season=2024/a.csv", 20),
    ("season=2024/team=NULL/x.csv", 20),
    ("season=2024/late.csv", 1),
  ]
  with_dataset(files, () => {
    command = "d --steps --keep season,team {tiny_sizes}"
    expect run_command(command) == warned(warning("team", `"BOS", "bos"`), """
      8 steps to season/team
        merge into season=2024/team=BOS/merged-1.csv
          season=2024/team=BOS/a.csv
          season=2024/team=BOS/b.csv
        move to season=2024/team=__HIVE_DEFAULT_PARTITION__/x.csv
          season=2024/team=NULL/x.csv
        move to season=2024/team=BOS/big-2.csv
          season=2024/team=bos/big.csv
        move to season=2024/team=BOS/a.csv
          team=BOS/season=2024/a.csv
        remove team=BOS/season=2024
        remove team=BOS
        remove season=2024/team=bos
        remove season=2024/team=NULL
      """)
  })
}

test "a new name avoids strays, and the names of files that are still to be moved" with scenarios {
  files: List<(Text, Size)> = [
    ("team=BOS/merged-1.csv", 1),
    ("team=BOS/big.csv", 20),
    ("team=BOS/game=1/a.csv", 9),
    ("team=BOS/game=1/b.csv", 9),
    ("team=BOS/game=1/c.csv", 9),
    ("team=BOS/game=1/big.csv", 20),
    ("team=BOS/game=2/a.csv", 9),
    ("team=BOS/game=2/b.csv", 9),
    ("team=BOS/game=2/c.csv", 9),
    ("team=BOS/game=2/big-2.csv", 20),
    ("team=BOS/game=2/merged-2.csv", 20),
  ]
  with_dataset(files, () => {
    command = "d --steps --layout team,game --keep team {tiny_sizes}"
    expect run_command(command) == printed("""
      7 steps to team
        merge into team=BOS/merged-3.csv
          team=BOS/game=1/a.csv, adding game=1
          team=BOS/game=1/b.csv, adding game=1
          team=BOS/game=1/c.csv, adding game=1
          team=BOS/game=2/a.csv, adding game=2
        merge into team=BOS/merged-4.csv
          team=BOS/game=2/b.csv, adding game=2
          team=BOS/game=2/c.csv, adding game=2
        move to team=BOS/big-3.csv
          team=BOS/game=1/big.csv, adding game=1
        move to team=BOS/big-2.csv
          team=BOS/game=2/big-2.csv, adding game=2
        move to team=BOS/merged-2.csv
          team=BOS/game=2/merged-2.csv, adding game=2
        remove team=BOS/game=2
        remove team=BOS/game=1
      """)
  })
}

test "the steps to a flat layout avoid a folder's name" with scenarios {
  files: List<(Text, Size)> = [
    ("team=BOS/game=1/000000_0", 3),
    ("team=BOS/game=1/000001_0", 3),
    ("team=BOS/game=1/a.1.csv.gz", 3),
    ("team=BOS/game=1/old", 20),
    ("team=LAL/game=/b.2.csv.gz", 3),
    ("old/x.csv", 1),
  ]
  with_dataset(files, () => {
    command = "d --steps --keep '' {tiny_sizes}"
    expect run_command(command) == printed("""
      7 steps to (flat)
        merge into merged-1
          team=BOS/game=1/000000_0, adding team=BOS, game=1
          team=BOS/game=1/000001_0, adding team=BOS, game=1
        merge into merged-1.csv.gz
          team=BOS/game=1/a.1.csv.gz, adding team=BOS, game=1
          team=LAL/game=/b.2.csv.gz, adding team=LAL, game=NULL
        move to old-2
          team=BOS/game=1/old, adding team=BOS, game=1
        remove team=LAL/game=
        remove team=LAL
        remove team=BOS/game=1
        remove team=BOS
      """)
  })
}

test "with no steps, there's just the first line" with scenarios {
  files: List<(Text, Size)> = [
    ("team=BOS/a.csv", 20),
    ("team=BOS/b.csv", 3),
    ("team=LAL/a.csv", 3),
    ("late.csv", 3),
  ]
  with_dataset(files, () => {
    expect run_command("d --steps --keep team --all {tiny_sizes}") == printed("0 steps to team")
  })
}

test "the steps put the levels in the order that --keep gives" with scenarios {
  files: List<(Text, Size)> = [
    ("season=2023/team=BOS/a.csv", 20),
    ("season=2023/team=LAL/a.csv", 20),
    ("season=2023/team=LAL/.a.csv.crc", 1),
    ("team=BOS/season=2024/a.csv", 20),
  ]
  with_dataset(files, () => {
    expected = [
      `{"layout":["team","season"],"steps":[`,
      `{"action":"move","path":"team=BOS/season=2023/a.csv","sources":[`,
      `{"path":"season=2023/team=BOS/a.csv","columns":{}}]},`,
      `{"action":"move","path":"team=LAL/season=2023/a.csv","sources":[`,
      `{"path":"season=2023/team=LAL/a.csv","columns":{}}]},`,
      `{"action":"remove","path":"season=2023/team=BOS","sources":[]}]}`,
    ]
    expect run_command("d --steps --keep team,season --json {tiny_sizes}")
      == printed(expected.join(""))
  })
}

test "the steps' text is never shortened, and a name can't add a line to it" with scenarios {
  with_dataset([("a=1%0A/x\n  remove y", 20)], () => {
    expect run_command("d --steps --keep ''") == printed("""
      2 steps to (flat)
        move to x\u{fffd}  remove y
          a=1%0A/x\u{fffd}  remove y, adding a=1\u{fffd}
        remove a=1%0A
      """)
    for number in 0..30 { write_file("d/a=2/{number}", "") }
    expect run_command("d --steps --keep '' {tiny_sizes}").stdout.lines().size == 1 + 31 + 2 + 2
  })
}
