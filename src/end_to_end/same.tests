// Values that --same calls equal. Ranges over them are in ranges.tests.
import server/scenarios { run_command }
import ../main {
  inconsistent, printed, refusal, report_of, tiny_sizes, warned, warning, with_dataset,
}

test "values that are called the same share a partition, and either finds both" with scenarios {
  files: List<(Text, Size)> = [
    ("season=2023/team=BOS/a.csv", 20),
    ("season=2023/team=PHO/a.csv", 15),
    ("season=2024/team=BOS/a.csv", 21),
    ("season=2024/team=PHO/a.csv", 2),
    ("season=2024/team=PHX/a.csv", 3),
    ("season=2024/team=PHX/b.csv", 4),
    ("season=2024/team=PHX/c.csv", 12),
  ]
  with_dataset(files, () => {
    command = "d --same team=PHX,PHO -w team=PHX -w 'season=2024 and team=PHO'"
    result = run_command("{command} {tiny_sizes}")
    expect result.exit_code == 1
    expect result.stdout == """
      Layout: season/team
        7 data files, 77 B, 4 partitions, 0 strays

      Partitions, by most files (4)
        season=2024/team=PHX  4 files  21 B
        season=2023/team=BOS   1 file  20 B
        season=2023/team=PHX   1 file  15 B
        season=2024/team=BOS   1 file  21 B

      Values spelled in several ways (1)
        team  "PHX" in 3 files, "PHO" in 2 files

      Questions
            question                  files  bytes  unsure
        Q1  team=PHX                      5   36 B       0
        Q2  season=2024 and team=PHO      4   21 B       0

      Layouts, with small files merged
        layout           partitions  files  files/question  bytes/question    work
        today, unmerged           4      7             4.5            28 B  100.0%
        season/team               4      5             2.5            28 B   72.8%  proposed
        season                    2      5             4.0            59 B  135.4%
        team                      2      5             3.0            36 B   89.8%
        (flat)                    1      5             5.0            77 B  172.8%

      Proposed layout: season/team
        7 files would become 5.
        Q1  5 files, 36 B  ->  3 files, 36 B
        Q2  4 files, 21 B  ->  2 files, 21 B

      Merge groups, by most files (1)
        season=2024/team=PHX: 3 files, 9 B
        To see each group's files, add --all.

      """
  })
}

test "the steps give values that are called the same their commonest spelling" with scenarios {
  files: List<(Text, Size)> = [
    ("team=BKN/game=1/a.csv", 20),
    ("team=BRK/game=2/a.csv", 21),
    ("team=BRK/game=3/b.csv", 22),
    ("team=PHO/game=1/a.csv", 2),
    ("team=PHX/game=2/a.csv", 3),
    ("team=PHX/game=3/a.csv", 4),
  ]
  with_dataset(files, () => {
    command = "d --same team=PHO,PHX --same team=BKN,BRK -w team=PHX --keep team --steps"
    stderr = warning("team", `"BRK", "BKN"`) + warning("team", `"PHX", "PHO"`)
    expect run_command("{command} {tiny_sizes}") == warned(stderr, """
      12 steps to team
        merge into team=PHX/merged-1.csv
          team=PHO/game=1/a.csv, adding game=1
          team=PHX/game=2/a.csv, adding game=2
          team=PHX/game=3/a.csv, adding game=3
        move to team=BRK/a.csv
          team=BKN/game=1/a.csv, adding game=1
        move to team=BRK/a-2.csv
          team=BRK/game=2/a.csv, adding game=2
        move to team=BRK/b.csv
          team=BRK/game=3/b.csv, adding game=3
        remove team=PHX/game=3
        remove team=PHX/game=2
        remove team=PHO/game=1
        remove team=PHO
        remove team=BRK/game=3
        remove team=BRK/game=2
        remove team=BKN/game=1
        remove team=BKN
      """)
  })
}

test "lists that share a value join up, and columns get the commonest spelling" with scenarios {
  files: List<(Text, Size)> = [
    ("season=2024/team=BOS/a.csv", 1),
    ("season=2024/team=PHX/a.csv", 2),
    ("season=2024/team=PHX/b.csv", 3),
    ("season=2024/team=SUN/a.csv", 4),
    ("season=2024/team=pho/a.csv", 5),
  ]
  with_dataset(files, () => {
    command =
      "d --same Team=SUN,PHO --same team=phx,pho -w season=2024 --keep season --steps --json"
    expected = [
      `{"layout":["season"],"steps":[`,
      `{"action":"merge","path":"season=2024/merged-1.csv","sources":[`,
      `{"path":"season=2024/team=BOS/a.csv","columns":{"team":"BOS"}},`,
      `{"path":"season=2024/team=PHX/a.csv","columns":{"team":"PHX"}},`,
      `{"path":"season=2024/team=PHX/b.csv","columns":{"team":"PHX"}},`,
      `{"path":"season=2024/team=SUN/a.csv","columns":{"team":"PHX"}},`,
      `{"path":"season=2024/team=pho/a.csv","columns":{"team":"PHX"}}]},`,
      `{"action":"remove","path":"season=2024/team=pho","sources":[]},`,
      `{"action":"remove","path":"season=2024/team=SUN","sources":[]},`,
      `{"action":"remove","path":"season=2024/team=PHX","sources":[]},`,
      `{"action":"remove","path":"season=2024/team=BOS","sources":[]}]}`,
    ]
    stderr = warning("team", `"PHX", "SUN", "pho"`)
    expect run_command("{command} {tiny_sizes}") == warned(stderr, expected.join(""))
  })
}

test "--same applies to its own key alone" with scenarios {
  files: List<(Text, Size)> = [
    ("team=BOS/rival=PHO/a.csv", 1),
    ("team=BOS/rival=PHX/a.csv", 2),
    ("team=PHO/rival=BOS/a.csv", 3),
    ("team=PHX/rival=BOS/a.csv", 4),
    ("team=PHX/rival=LAL/a.csv", 5),
  ]
  with_dataset(files, () => {
    command = "d --same team=PHX,PHO -w team=PHX --keep team,rival --steps"
    expect run_command("{command} {tiny_sizes}") == warned(warning("team", `"PHX", "PHO"`), """
      3 steps to team/rival
        merge into team=PHX/rival=BOS/merged-1.csv
          team=PHO/rival=BOS/a.csv
          team=PHX/rival=BOS/a.csv
        remove team=PHO/rival=BOS
        remove team=PHO
      """)
  })
}

test "with lists for two keys, neither key gets the other's" with scenarios {
  files: List<(Text, Size)> = [
    ("team=PHO/rival=BKN/a.csv", 1),
    ("team=PHX/rival=NJN/a.csv", 2),
    ("team=BKN/rival=PHO/a.csv", 4),
    ("team=NJN/rival=PHX/a.csv", 8),
  ]
  with_dataset(files, () => {
    command = "d --same team=PHX,PHO --same rival=BKN,NJN"
      + " -w rival=PHX -w team=NJN -w 'team=PHO and rival=NJN'"
    expect run_command("{command} {tiny_sizes}") == inconsistent("""
      Layout: team/rival
        4 data files, 15 B, 3 partitions, 0 strays

      Partitions, by most files (3)
        team=PHO/rival=BKN  2 files  3 B
        team=BKN/rival=PHO   1 file  4 B
        team=NJN/rival=PHX   1 file  8 B

      Values spelled in several ways (2)
        team   "PHO" in 1 file, "PHX" in 1 file
        rival  "BKN" in 1 file, "NJN" in 1 file

      Questions
            question                files  bytes  unsure
        Q1  rival=PHX                   1    8 B       0
        Q2  team=NJN                    1    8 B       0
        Q3  team=PHO and rival=NJN      2    3 B       0

      Layouts, with small files merged
        layout           partitions  files  files/question  bytes/question    work
        today, unmerged           3      4             1.3             6 B  100.0%
        team/rival                3      3             1.0             6 B   83.1%  proposed
        team                      3      3             1.7             8 B  128.8%
        rival                     3      3             1.7             8 B  128.8%
        (flat)                    1      1             1.0            15 B  127.1%

      Proposed layout: team/rival
        4 files would become 3.
        Q1  1 file, 8 B   ->  1 file, 8 B
        Q2  1 file, 8 B   ->  1 file, 8 B
        Q3  2 files, 3 B  ->  1 file, 3 B

      Merge groups, by most files (1)
        team=PHO/rival=BKN: 2 files, 3 B
        To see each group's files, add --all.
      """)
  })
}

test "a value that no folder has can be called the same, and asked for" with scenarios {
  files: List<(Text, Size)> = [
    ("team=BOS/a.csv", 20),
    ("team=PHX/a.csv", 15),
    ("team=PHX/b.csv", 16),
  ]
  with_dataset(files, () => {
    command =
      "d --same 'team=PHX,PHO,Phoenix%2C AZ' -w \"team='phoenix, az'\" -w 'team not in (PHO)'"
    expect run_command("{command} {tiny_sizes}") == printed("""
      Layout: team
        3 data files, 51 B, 2 partitions, 0 strays
        No inconsistencies found.

      Partitions, by most files (2)
        team=PHX  2 files  31 B
        team=BOS   1 file  20 B

      Questions
            question            files  bytes  unsure
        Q1  team='phoenix, az'      2   31 B       0
        Q2  team not in (PHO)       1   20 B       0

      Layouts, with small files merged
        layout           partitions  files  files/question  bytes/question    work
        today, unmerged           2      3             1.5            25 B  100.0%
        team                      2      3             1.5            25 B  100.0%  proposed
        (flat)                    1      3             3.0            51 B  200.0%

      Proposed layout: team
        3 files would become 3.
        Q1  2 files, 31 B  ->  2 files, 31 B
        Q2  1 file, 20 B   ->  1 file, 20 B
      """)
  })
}

test "--same covers only the very spellings of an exact key" with scenarios {
  files: List<(Text, Size)> = [
    ("team=PHO/a.csv", 1),
    ("team=PHX/a.csv", 2),
    ("team=PHX/b.csv", 3),
    ("team=pho/a.csv", 4),
  ]
  with_dataset(files, () => {
    command = "d --same team=PHX,PHO --exact team -w team=PHX --keep team --steps"
    expect run_command("{command} {tiny_sizes}") == warned(warning("team", `"PHX", "PHO"`), """
      2 steps to team
        merge into team=PHX/merged-1.csv
          team=PHO/a.csv
          team=PHX/a.csv
          team=PHX/b.csv
        remove team=PHO
      """)
  })
}

test "--same needs a key and two values, none of them unknown" with scenarios {
  with_dataset([("team=PHO/a.csv", 2), ("team=PHX/a.csv", 3)], () => {
    for list in [
      "", "team", "PHX,PHO", "=PHX,PHO", "%20=PHX,PHO", "team=", "team=PHX", "team=a%2Cb",
    ] {
      expect run_command("d --same '{list}'")
        == refusal("--same \"{list}\" needs a key and two or more values, as in team=PHX,PHO")
    }

    exact = each("", "--exact team")
    for list in [
      "PHX,NULL", "PHX,", ",PHX,PHO", "PHX, ", "%4Eull,PHX", "PHX,__HIVE_DEFAULT_PARTITION__",
    ] {
      expect run_command("d --same 'team={list}' -w team=PHX {exact}")
        == refusal("--same \"team={list}\" has a value that's empty or null")
    }

    expect run_command("d --same team=PHX,{each("PHX", "phx")}") == run_command("d")
  })
}

test "--same needs a key that some folder has" with scenarios {
  with_dataset([("team=PHO/a.csv", 2), ("team=PHX/a.csv", 3)], () => {
    lists = each(
      "--same club=PHX,PHO",
      "--same club=a,A",
      "--same Club=a,b --same side=a,b",
      "--same side=a,b --same Club=a,b",
    )
    expect run_command("d {lists} -w team=PHX") == refusal("--same: no folder has the key club")
  })
}

test "--same reads its key and values as a folder's are read" with scenarios {
  (list, first, second) = each(
    ("game=07,final", "game=7.0", "Game=FINAL"),
    ("-diff=1,-1", "-diff=1", "-diff=-1"),
    ("a%3Db=c=d, e", "a%3db=c%3Dd", "a%3db=e"),
    ("FG%=50%,one%20half", "FG%=50%25", "FG%=one_half"),
  )
  with_dataset([("{first}/x", 1), ("{second}/x", 2)], () => {
    expect report_of("d").partitions.size == 2
    expect report_of("d --same '{list}'").partitions.size == 1
  })
}
