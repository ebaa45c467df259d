// The questions that --where and --questions give.
import json
import server/scenarios { run_command, write_file }
import ../main { refusal, untidy, with_dataset }
import ../report { Report }

test "questions come from options and from a file" with scenarios {
  with_dataset(untidy, () => {
    write_file("asked", "\u{feff}# Weekly\r\n\r\nseason > 2024\r\nplayer = Tatum\r\n")
    expect run_command("d -w team=BOS -q asked").stdout.contains("""
      Questions
            question        files  bytes  unsure
        Q1  team=BOS            4   35 B       1
        Q2  season > 2024       1   40 B       0
        Q3  player = Tatum      6   95 B       6
        An unsure file is opened because its path doesn't say whether it's wanted.
        Q3: no folder has the key player.
      """)
    expect run_command("d -q -", input: "team=BOS") == run_command("d -w team=BOS")
  })
}

test "--exact applies to questions as well as to folders" with scenarios {
  with_dataset([("jersey=0/x", 1), ("jersey=00/x", 2), ("jersey=7/x", 4)], () => {
    (question, bytes) = each(("jersey=00", 2), ("jersey=0", 1), ("jersey!=00", 5), ("jersey>0", 6))
    source = each("-w '{question}'", "-q -")
    output = run_command("d --json --exact Jersey {source}", input: question).stdout
    expect json.decode<Report>(output).questions[0].cost.bytes == bytes
  })
}

test "a semicolon at the end of a question is dropped" with scenarios {
  files: List<(Text, Size)> = [
    ("team=BOS/game=6/a.csv", 20),
    ("team=BOS/game=7/a.csv", 21),
    ("team=LAL/game=7/a.csv", 22),
    ("team=a;b/game=8/a.csv", 23),
  ]
  with_dataset(files, () => {
    input = "game<7;\nteam in (BOS, LAL) ; \nteam='a;b';\n"
    expect run_command("d -w 'team=BOS;' -q -", input: input).stdout.contains("""
      Questions
            question            files  bytes  unsure
        Q1  team=BOS                2   41 B       0
        Q2  game<7                  1   20 B       0
        Q3  team in (BOS, LAL)      3   63 B       0
        Q4  team='a;b'              1   23 B       0
      """)
  })
}

test "any other semicolon outside quotes is refused" with scenarios {
  with_dataset(untidy, () => {
    problem = "a semicolon has to be at the end, or in quotes"
    expect run_command("d -w 'team=BOS; and game=7'")
      == refusal(`--where "team=BOS; and game=7", column 9: ` + problem)
    write_file("asked", "a=1;\na=1;;\n")
    expect run_command("d -q asked") == refusal("asked, line 2, column 4: {problem}")
  })
}

test "a mistake in a question says where it is" with scenarios {
  with_dataset(untidy, () => {
    expect run_command("d -w team=") == refusal(`--where "team=", column 6: expected a value`)
    write_file("asked", "a=1\na=1 or a=2\n")
    expect run_command("d -q asked") == refusal("asked, line 2, column 5: expected the word and")
    write_file("asked", "# None yet\n")
    expect run_command("d -q asked") == refusal("asked has no questions")
  })
}
