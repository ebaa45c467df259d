// The questions that are made up for a run that's given none.
import json
import printf
import shlex
import server/scenarios { run_command }
import ../dataset
import ../main { report_of, with_dataset }
import ../report { Report }

test "with no questions, a middling value of each key is asked for" with scenarios {
  files: List<(Text, Size)> = [
    ("a=1/x", 1),
    ("a=1/y", 1),
    ("a=1/z", 1),
    ("a=2/x", 1),
    ("a=3/x", 1),
    ("a=3/y", 1),
  ]
  with_dataset(files, () => {
    expect run_command("d").stdout.contains("""
      Questions (made up: give your own with --where)
            question  files  bytes  unsure
        Q1  a=3           2    2 B       0
      """)
  })
}

test "a question is made up for every key, and the layouts show their average" with scenarios {
  with_dataset([("a=1/b=1/x", 10), ("a=1/b=2/x", 30)], () => {
    output = run_command("d").stdout
    expect output.contains(
      "  Q1  a=1           2   40 B       0\n  Q2  b=2           1   30 B       0\n"
    )
    expect output.contains(
      "  today, unmerged           2      2             1.5            35 B  100.0%\n"
    )
  })
}

test "a made-up question quotes what --where couldn't read bare" with scenarios {
  with_dataset([("season=2024/home team=Golden State/player=De'Aaron/a.csv", 20)], () => {
    expect run_command("d").stdout.contains("""
      Questions (made up: give your own with --where)
            question                    files  bytes  unsure
        Q1  season=2024                     1   20 B       0
        Q2  'home team'='Golden State'      1   20 B       0
        Q3  player='De''Aaron'              1   20 B       0
      """)
  })
}

test "a made-up question can be passed to --where" with scenarios {
  (folder, question) = each(
    ("team=a;b", "team='a;b'"),
    ("team=Golden%20State", "team=Golden%20State"),
    ("team=Golden\u{a0}State", "team='Golden\u{a0}State'"),
    ("a%3Db==c", "'a=b'='=c'"),
    ("FG%=50%", "fg%=50%"),
    ("FG%25above=1", "fg%25above=1"),
    ("-diff=1", "-diff=1"),
  )
  with_dataset([("{folder}/a.csv", 20)], () => {
    made_up = report_of("d").questions
    expect made_up.map(answer => answer.question) == [question]
    expect report_of(shlex.join(["d", "--where", question])).questions == made_up
  })
}

const name_pieces: List<Text> = [
  "a",
  "B",
  "7",
  "41",
  "and",
  "not",
  "-",
  "#",
  "%",
  "%25",
  "%20",
  "%3D",
  "%27",
  "%ff",
  " ",
  "\t",
  "\u{a0}",
  "\u{2003}",
  "=",
  "<",
  ">",
  "!",
  "(",
  ")",
  ",",
  ";",
  "'",
  "\"",
  "\\",
  "\u{130}",
  "\u{301}",
]

type Piece = Int where 0 <= it < name_pieces.size
type Pieces = List<Piece> where 1 <= it.size <= 4

fn spelled(pieces: Pieces) -> Text { pieces.map(piece => name_pieces[piece]).join("") }

test "any made-up question that can be printed gets the same figures from --where" (
  key: Pieces,
  value: Pieces,
  is_exact: Bool,
) with scenarios {
  set_time_limit(120s)

  // The drawn value has the most files, so it's the one that's asked for, unless it's null.
  level = "{spelled(key)}={spelled(value)}"
  key_spelling = level.cut('=').0
  with_dataset(
    [("{level}/x", 1), ("{level}/y", 2), ("{key_spelling}=other/x", 4), ("z", 8)],
    () => {
      has_key = not dataset.read_key(key_spelling).is_empty()
      command = if is_exact and has_key { shlex.join(["d", "--exact={key_spelling}"]) } else { "d" }
      made_up = report_of(command).questions
      expect made_up.size == Int(has_key)
      for answer in made_up {
        if printf.replace_control_chars(answer.question) != answer.question { continue }
        expect run_command(command).stdout.contains("  Q1  {answer.question}  ")
        result = run_command("{command} --json --where {shlex.quote(answer.question)}")
        expect result.stderr == "" and json.decode<Report>(result.stdout).questions == made_up
      }
    },
  )
}
