// Runs that can't survey the whole dataset, since a folder is locked or something is renamed.
import json
import sim
import system
import server/scenarios { CommandResult, run_command, write_file }
import ../main { refusal, untidy, with_dataset }
import ../model
import ../report { Report }
import ../steps { Steps }
import ./generated { with_generated }

test "an incomplete survey says so, and exits with 3" with scenarios {
  with_dataset(untidy, () => {
    scenarios.main_host().edit_disk(disk => disk.denied = ["d/season=2024"])
    result = run_command("d")
    expect result.exit_code == 3 and result.stdout.contains("The survey is incomplete")
    expect result.stdout.contains("Not surveyed (1)\n  season=2024  access is denied\n")

    in_json = run_command("d --json")
    expect in_json.exit_code == 3
    expect json.decode<Report>(in_json.stdout).not_surveyed.map(gap => gap.path) == ["season=2024"]
  })
}

test "a key that's refused as missing may be in a folder that couldn't be read" with scenarios {
  with_dataset([("season=2024/jersey=00/x", 1)], () => {
    scenarios.main_host().edit_disk(disk => disk.denied = ["d/season=2024"])
    (option, argument, message) = each(
      ("--exact", "jersey", "no folder has the key jersey"),
      ("--same", "jersey=0,1", "no folder has the key jersey"),
      ("--keep", "jersey", "the layout doesn't have the key jersey"),
    )
    gap = "1 path couldn't be surveyed, starting with season=2024: access is denied"
    expect run_command("d {option} {argument}") == refusal("{option}: {message}, but {gap}")
  })
}

table Option  | text: Str {
  exact_team  | "--exact team"
  exact_game  | "--exact game"
  same_team   | "--same team=BOS,PHX"
  same_game   | "--same game=9,10"
  keep_season | "--keep season"
  keep_game   | "--keep game"
  give_layout | "--layout season,game"
  ask         | "-w game=9"
  as_json     | "--json"
  show_all    | "--all"
}

test "however a run ends, it names a folder that it couldn't read" (
  samples: List<model.Sample>,
  setup: model.Setup,
  options: List<Option>,
) with scenarios {
  set_time_limit(120s)
  with_generated(model.place(samples, setup), () => {
    write_file("d/locked/x", "")
    scenarios.main_host().edit_disk(disk => disk.denied = ["d/locked"])
    result = run_command("d {options.map(option => option.text).join(" ")}")
    expect result.exit_code == if result.stdout.is_empty() { 2 } else { 3 }
    expect "{result.stdout}{result.stderr}".contains("locked")
  })
}

const busy_dataset: List<Text> = [
  "a=1/_SUCCESS", "a=1/b=1/x", "a=1/b=1/y", "a=2/b=1/x", "a=2/b=2/x",
]

// Another program renames the path just before the run's nth file operation. Returns none if the
// run ended first.
fn run_with_rename(command: Str, n: Int, from: Str, to: Str) -> CommandResult? {
  (result, renamed) = sim.pause_at_file_operation(
    n,
    1m,
    () => run_command(command),
    _ => {
      (source, target) = (system.any_path("d/{from}"), system.any_path("d/{to}"))
      scenarios.main_host().edit_disk(disk => {
        with Fs = edit disk { expect Fs.rename(:path(source), :path(target)) is :done }
      })
    },
  )

  if renamed is none { none } else { result }
}

fn is_at_or_below(path: Str, top: Str) -> Bool { "{path}/".starts_with("{top}/") }

test "whenever anything is renamed, each file is counted or reported as not surveyed"
    with scenarios {
  set_time_limit(120s)
  (from, to) = each(
    ("a=1", "a=3"),
    ("a=2", "a=0"),
    ("a=2/b=1", "a=2/b=3"),
    ("a=2/b=2", "a=2/b=0"),
    ("a=1/b=1/x", "a=1/b=1/z"),
    ("a=1/b=1/y", "a=1/b=1/w"),
  )
  (last, lists_steps) = (45, each(false, true))
  n = each(1..=last)
  with_dataset(busy_dataset.map(path => (path, 1)), () => {
    command = if lists_steps { "d --json --steps --keep ''" } else { "d --json" }
    output = run_with_rename(command, n, from, to) else return
    expect n < last  // So no operation was left out.

    if lists_steps {
      is_refused = output.exit_code == 3 and output.stdout == "" and output.stderr.contains(from)
      expect is_refused or json.decode<Steps>(output.stdout).steps[0].sources.size == 4
      return
    }

    result = json.decode<Report>(output.stdout)
    counted = result.partitions.flat_map(partition => partition.files)
    gaps = result.not_surveyed.map(gap => gap.path)
    for path in busy_dataset[1..] {
      new_path = if is_at_or_below(path, from) { "{to}{path[from.size..]}" } else { path }
      expect counted.count(each => each == path or each == new_path)
          + gaps.count(gap => is_at_or_below(path, gap))
        == 1
    }

    expect gaps.all(gap => is_at_or_below(gap, from))
    expect output.exit_code == if gaps.is_empty() { 0 } else { 3 }
  })
}

test "a hidden name that vanishes isn't missed" with scenarios {
  n = each(1..=45)
  with_dataset(busy_dataset.map(path => (path, 1)), () => {
    output = run_with_rename("d", n, "a=1/_SUCCESS", "a=1/_DONE") else return
    expect output.exit_code == 0
  })
}
