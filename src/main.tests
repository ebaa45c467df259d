// Runs the real main on a simulated machine. The tests in end_to_end/ share these helpers, and each
// of its files has one subject.
import server/scenarios { CommandResult, run_command, write_file }

// Runs a test's commands on a machine that has files of these sizes in the folder d.
pub fn with_dataset(files: [(Text, Size)], scene: fn()) {
  scenarios.run(main, autostart: false, () => {
    for (path, size) in files { write_file("d/{path}", "x".repeat(size)) }
    scene()
  })
}

// With these, a file of 10 bytes or more is too large to merge.
pub const tiny_sizes = "--target 40 --open-cost 10"

// These are too large to merge under `tiny_sizes`.
pub fn large_files(paths: [Str]) -> List<(Text, Size)> { paths.map(path => (copy path, 20)) }

pub const untidy: List<(Text, Size)> = [
  ("season=2024/team=BOS/a.csv", 10),
  ("season=2024/team=BOS/b.csv", 10),
  ("season=2024/team=BOS/_SUCCESS", 0),
  ("season=2024/team=bos/c.csv", 10),
  ("season=2024/team=LAL/d.csv", 20),
  ("season=2024/lost.csv", 5),
  ("Team=LAL/season=2025/e.csv", 40),
]

pub fn report_of(command: Str) -> Report {
  json.decode<Report>(run_command("{command} --json").stdout)
}

pub fn printed(lines: Str) -> CommandResult { CommandResult { exit_code: 0, stdout: "{lines}\n" } }

pub fn inconsistent(lines: Str) -> CommandResult {
  CommandResult { ..printed(lines), exit_code: 1 }
}

// The spellings are given as they're shown, in quotes and with commas between them.
pub fn warning(key: Str, spellings: Str) -> Text {
  "tinytables: the steps treat these spellings of {key} as one value: {spellings}\n"
}

pub fn warned(stderr: Str, lines: Str) -> CommandResult {
  CommandResult { ..printed(lines), stderr }
}

pub fn refusal(message: Str) -> CommandResult {
  CommandResult { exit_code: 2, stderr: "tinytables: {message}\n" }
}

test "the dataset has to be a folder" with scenarios {
  with_dataset([("a", 1)], () => {
    expect run_command("x") == refusal(`"x": no such file or folder`)
    expect run_command("d/a") == refusal(`"d/a": it isn't a folder`)
  })
}

test "a reader that goes away ends the tool quietly" with scenarios {
  with_dataset(untidy, () => {
    process = scenarios.start_command("d")
    process.close_output()
    expect process.wait_for_exit(1m) == 141
  })
}
