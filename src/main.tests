// These tests run the real main on a simulated machine.
import server/scenarios { CommandResult, run_command, write_file }

// Runs a test's commands on a machine that has files of these sizes in the folder d.
fn with_dataset(files: [(Str, Size)], scene: fn()) {
  scenarios.run(main, autostart: false, () => {
    for (path, size) in files { write_file("d/{path}", "x".repeat(size)) }
    scene()
  })
}

fn refusal(message: Str) -> CommandResult {
  CommandResult { exit_code: 2, stderr: "tinytables: {message}\n" }
}

test "files and bytes are counted" with scenarios {
  with_dataset([("season=2024/a", 10), ("season=2025/b", 5)], () => {
    expect run_command("d") == CommandResult { stdout: "2 files, 15 bytes\n" }
  })
}

test "the dataset has to be a folder" with scenarios {
  with_dataset([("a", 1)], () => {
    expect run_command("x") == refusal(`"x": no such file or folder`)
    expect run_command("d/a") == refusal(`"d/a": it isn't a folder`)
  })
}
