// The warnings that --steps gives of spellings that it treats as one value.
import server/scenarios { run_command }
import ../main { tiny_sizes, warned, warning, with_dataset }

test "the steps warn that they join two spellings, and look-alikes of logs don't stop them"
    with scenarios {
  files: List<(Text, Size)> = [
    ("jersey=0/a.csv", 2),
    ("jersey=0/b.csv", 1),
    ("jersey=00/a.csv", 3),
    ("_delta_log.bak/0.json", 2),
    (".old/_delta_log/0.json", 2),
  ]
  with_dataset(files, () => {
    command = "d --steps --keep jersey {tiny_sizes}"
    stderr = warning("jersey", `"0", "00"`)
    expect run_command(command) == warned(stderr, """
      2 steps to jersey
        merge into jersey=0/merged-1.csv
          jersey=0/a.csv
          jersey=0/b.csv
          jersey=00/a.csv
        remove jersey=00
      """)
    expect run_command("{command} --json").stderr == stderr
    expect run_command("{command} --exact jersey").stderr == ""
    expect run_command("d").stderr == ""
  })
}

test "no warning is left out or cut short, even with no steps to take" with scenarios {
  paddings = List.filled_by(60, count => "0".repeat(count))
  paths = List.filled_by(12, n => paddings.map(zeros => "a={zeros}{n + 10}/x")).join([])
  with_dataset(paths.map(path => (path, 1)), () => {
    result = run_command("d --steps --layout b")
    expect result.exit_code == 0 and result.stdout == "0 steps to b\n"
    expected = List.filled_by(12, n => {
      warning("a", paddings.reversed().map(zeros => "\"{zeros}{n + 10}\"").join(", "))
    })

    expect result.stderr == expected.join("")
  })
}

test "a name can't add a line to a warning" with scenarios {
  with_dataset([("k\u{1b}=a\nb/x", 1), ("k\u{1b}=A\nb/x", 1)], () => {
    expect run_command("d --steps").stderr == warning("k\u{fffd}", "\"A\u{fffd}b\", \"a\u{fffd}b\"")
  })
}
