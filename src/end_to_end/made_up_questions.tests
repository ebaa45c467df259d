// The questions that are made up for a run that's given none.
import json
import printf
import shlex
import server/scenarios { run_command }
import ../main { printed, report_of, tiny_sizes, with_dataset }
import ../readers
import ../report { Report }

test "with no questions, a middling value of each key is asked for" with scenarios {
  files: List<(Text, Size)> = [
    ("a=1/x", 1),
    ("a=1/y", 1),
    ("a=1/z", 1),
    ("a=2/x", 1),
    ("a=3/x", 1),
    ("a=3/y", 1),
  ]
  with_dataset(files, () => {
    expect run_command("d").stdout.contains("""
      Questions (made up: give your own with --where)
            question  files  bytes  unsure
        Q1  a=3           2    2 B       0
      """)
  })
}

test "a question is made up for every key, and the layouts show their average" with scenarios {
  with_dataset([("a=1/b=1/x", 10), ("a=1/b=2/x", 30)], () => {
    output = run_command("d").stdout
    expect output.contains(
      "  Q1  a=1           2   40 B       0\n  Q2  b=2           1   30 B       0\n"
    )
    expect output.contains(
      "  today, unmerged           2      2             1.5            35 B  100.0%\n"
    )
  })
}

test "with no questions, the report proposes a layout and the steps lead to the same one"
    with scenarios {
  files: List<(Text, Size)> = [
    ("team=BOS/game=1/a.csv", 1),
    ("team=BOS/game=2/a.csv", 2),
    ("team=BOS/game=3/a.csv", 3),
    ("team=LAL/game=1/a.csv", 4),
    ("team=LAL/game=2/a.csv", 5),
    ("team=LAL/game=3/a.csv", 6),
  ]
  with_dataset(files, () => {
    expect run_command("d {tiny_sizes}") == printed("""
      Layout: team/game
        6 data files, 21 B, 6 partitions, 0 strays
        No inconsistencies found.

      Partitions, by most files (6)
        team=BOS/game=1  1 file  1 B
        team=BOS/game=2  1 file  2 B
        team=BOS/game=3  1 file  3 B
        team=LAL/game=1  1 file  4 B
        team=LAL/game=2  1 file  5 B
        team=LAL/game=3  1 file  6 B

      Questions (made up: give your own with --where)
            question  files  bytes  unsure
        Q1  team=LAL      3   15 B       0
        Q2  game=2        2    7 B       0

      Layouts, with small files merged
        layout           partitions  files  files/question  bytes/question    work
        today, unmerged           6      6             2.5            11 B  100.0%
        team/game                 6      6             2.5            11 B  100.0%
        team                      2      2             1.5            18 B   91.7%
        game                      3      3             2.0            14 B   94.4%
        (flat)                    1      1             1.0            21 B   86.1%  proposed

      Proposed layout: (flat)
        6 files would become 1.
        Before moving any file, make sure that its rows have a column for: team, game.
        Q1  3 files, 15 B  ->  1 file, 21 B
        Q2  2 files, 7 B   ->  1 file, 21 B

      Merge groups, by most files (1)
        .: 6 files, 21 B
        To see each group's files, add --all.
      """)
    expect run_command("d --steps {tiny_sizes}") == printed("""
      9 steps to (flat)
        merge into merged-1.csv
          team=BOS/game=1/a.csv, adding team=BOS, game=1
          team=BOS/game=2/a.csv, adding team=BOS, game=2
          team=BOS/game=3/a.csv, adding team=BOS, game=3
          team=LAL/game=1/a.csv, adding team=LAL, game=1
          team=LAL/game=2/a.csv, adding team=LAL, game=2
          team=LAL/game=3/a.csv, adding team=LAL, game=3
        remove team=LAL/game=3
        remove team=LAL/game=2
        remove team=LAL/game=1
        remove team=LAL
        remove team=BOS/game=3
        remove team=BOS/game=2
        remove team=BOS/game=1
        remove team=BOS
      """)
  })
}

test "a made-up question quotes what --where couldn't read bare" with scenarios {
  with_dataset([("season=2024/home team=Golden State/player=De'Aaron/a.csv", 20)], () => {
    expect run_command("d").stdout.contains("""
      Questions (made up: give your own with --where)
            question                    files  bytes  unsure
        Q1  season=2024                     1   20 B       0
        Q2  'home team'='Golden State'      1   20 B       0
        Q3  player='De''Aaron'              1   20 B       0
      """)
  })
}

test "a made-up question can be passed to --where" with scenarios {
  (folder, question) = each(
    ("team=a;b", "team='a;b'"),
    ("team=Golden%20State", "team=Golden%20State"),
    ("team=Golden\u{a0}State", "team='Golden\u{a0}State'"),
    ("a%3Db==c", "'a=b'='=c'"),
    ("FG%=50%", "fg%=50%"),
    ("FG%25above=1", "fg%25above=1"),
    ("-diff=1", "-diff=1"),
  )
  with_dataset([("{folder}/a.csv", 20)], () => {
    made_up = report_of("d").questions
    expect made_up.map(answer => answer.question) == [question]
    expect report_of(shlex.join(["d", "--where", question])).questions == made_up
  })
}

const name_pieces: List<Text> = [
  "a",
  "B",
  "7",
  "41",
  "and",
  "not",
  "-",
  "#",
  "%",
  "%25",
  "%20",
  "%3D",
  "%27",
  "%ff",
  " ",
  "\t",
  "\u{a0}",
  "\u{2003}",
  "=",
  "<",
  ">",
  "!",
  "(",
  ")",
  ",",
  ";",
  "'",
  "\"",
  "\\",
  "\u{130}",
  "\u{301}",
]

type Piece = Int where 0 <= it < name_pieces.size
type Pieces = List<Piece> where 1 <= it.size <= 4

fn spelled(pieces: Pieces) -> Text { pieces.map(piece => name_pieces[piece]).join("") }

test "any made-up question that can be printed gets the same figures from --where" (
  key: Pieces,
  value: Pieces,
  is_exact: Bool,
) with scenarios {
  set_time_limit(120s)

  // The drawn value has the most files, so it's the one that's asked for, unless it's null.
  level = "{spelled(key)}={spelled(value)}"
  key_spelling = level.cut('=').0
  with_dataset(
    [("{level}/x", 1), ("{level}/y", 2), ("{key_spelling}=other/x", 4), ("z", 8)],
    () => {
      has_key = not readers.read_key(key_spelling).is_empty()
      command = if is_exact and has_key { shlex.join(["d", "--exact={key_spelling}"]) } else { "d" }
      made_up = report_of(command).questions
      expect made_up.size == Int(has_key)
      for answer in made_up {
        if printf.replace_control_chars(answer.question) != answer.question { continue }
        expect run_command(command).stdout.contains("  Q1  {answer.question}  ")
        result = run_command("{command} --json --where {shlex.quote(answer.question)}")
        expect result.stderr == "" and json.decode<Report>(result.stdout).questions == made_up
      }
    },
  )
}
