// What the report finds in a dataset, and how it shows that.
import server/scenarios { CommandResult, run_command, write_file }
import ../main { refusal, untidy, with_dataset }

test "a survey finds swapped levels, spellings and strays" with scenarios {
  with_dataset(untidy, () => {
    result = run_command("d")
    expect result.exit_code == 1
    expect result.stdout.starts_with("""
      Layout: season/team
        6 data files, 95 B, 3 partitions, 1 stray
        1 hidden name passed over

      Partitions, by most files (3)
        season=2024/team=BOS  3 files  30 B
        season=2025/team=LAL   1 file  40 B
        season=2024/team=LAL   1 file  20 B

      Swapped levels (1)
        Team=LAL/season=2025  1 file  belongs in season=2025/team=LAL

      Keys spelled in several ways (1)
        team  "team" in 4 files, "Team" in 1 file

      Values spelled in several ways (1)
        team  "BOS" in 2 files, "bos" in 1 file

      Strays (1)
        season=2024/lost.csv  5 B  too shallow
      """)
  })
}

test "each kind of finding is enough for exit code 1" with scenarios {
  (other, exit_code) =
    each(("a=2/b=1/x", 0), ("b=1/a=2/x", 1), ("A=2/b=1/x", 1), ("a=01/b=1/x", 1), ("a=2/x", 1))
  with_dataset([("a=1/b=1/x", 1), (other, 1)], () => {
    result = run_command("d")
    expect result.exit_code == exit_code
    expect result.stdout.contains("No inconsistencies found.") == (exit_code == 0)
  })
}

test "--layout and --exact override what's inferred" with scenarios {
  with_dataset(untidy, () => {
    expect run_command("d --layout Season").stdout.contains("1 partition, 5 strays")
    expect run_command("d --layout ''").stdout.contains("0 partitions, 6 strays")
    expect run_command("d --exact team").stdout.contains("4 partitions, 1 stray")
    expect run_command("d --exact taem") == refusal("--exact: no folder has the key taem")
    expect run_command("d --layout {each("a,,b", "a,A")}")
      == refusal("--layout needs different keys with commas between them")
  })
}

test "an empty dataset has nothing to report" with scenarios {
  with_dataset([("_SUCCESS", 0)], () => {
    result = run_command(each("d", "d -w a=1", "d --layout a"))
    expect result.exit_code == 0 and result.stdout.contains("0 data files, 0 B, 0 partitions")
  })
}

test "a long list is shortened unless --all is given" with scenarios {
  with_dataset([], () => {
    for number in 10..22 { write_file("d/old/{number}", "") }
    expect run_command("d").stdout.contains("  ... and 2 more, which --all lists\n")
    expect not run_command("d").stdout.contains("old/20")
    expect run_command("d --all").stdout.contains("old/21")
  })
}

test "--all lists the hidden names" with scenarios {
  with_dataset(untidy, () => {
    expect run_command("d --all").stdout
      .contains("Hidden names (1)\n  season=2024/team=BOS/_SUCCESS\n")
  })
}

test "a name can't send escapes to the terminal" with scenarios {
  with_dataset([("a\u{1b}[2J=b\u{1b}[2J/x", 1), ("c\u{1b}[2J", 1)], () => {
    expect not run_command("d").stdout.contains("\u{1b}")
  })
}

test "the JSON report keeps its form" with scenarios {
  with_dataset([("a=1/x", 1), ("a=01/y", 2), ("z", 4)], () => {
    expected = [
      `{"files":3,"bytes":7,"layout":["a"],`,
      `"partitions":[{"partition":"a=01","bytes":3,"files":["a=01/y","a=1/x"]}],`,
      `"swapped":[],"key_spellings":[],"value_spellings":[{"key":"a","spellings":[`,
      `{"text":"01","files":1,"example_folder":"a=01"},`,
      `{"text":"1","files":1,"example_folder":"a=1"}]}],`,
      `"strays":[{"path":"z","bytes":4,"reason":"too_shallow"}],"hidden":[],"not_surveyed":[],`,
      `"are_questions_made_up":false,"questions":[{"question":"a=2",`,
      `"cost":{"files":1,"bytes":4,"unsure_files":1},"absent_keys":[]}],`,
      `"layouts":[{"layout":["a"],"partitions":1,"files":2,`,
      `"costs":[{"files":1,"bytes":4,"unsure_files":1}],"relative_work":1},`,
      `{"layout":[],"partitions":1,"files":2,`,
      `"costs":[{"files":2,"bytes":7,"unsure_files":2}],"relative_work":1.75}],`,
      `"proposed":{"layout":["a"],"partitions":1,"files":2,`,
      `"costs":[{"files":1,"bytes":4,"unsure_files":1}],"relative_work":1},`,
      `"merge_groups":[{"partition":"a=01","bytes":3,"files":["a=01/y","a=1/x"]}],`,
      `"name_clashes":[]}`,
    ]
    expect run_command("d -w a=2 --open-cost 0 --json")
      == CommandResult { exit_code: 1, stdout: expected.join("") + "\n" }
  })
}
