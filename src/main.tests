// Runs the real main on a simulated machine. The tests in end_to_end/ share these helpers, and each
// of its files has one subject.
import printf
import random
import sim
import server/scenarios { CommandResult, run_command, write_file }
import ./model
import ./steps_model

// Runs a test's commands on a machine that has files of these sizes in the folder d.
pub fn with_dataset(files: [(Text, Size)], scene: fn()) {
  scenarios.run(main, autostart: false, () => {
    for (path, size) in files { write_file("d/{path}", "x".repeat(size)) }
    scene()
  })
}

pub fn large_files(paths: [Str]) -> List<(Text, Size)> { paths.map(path => (copy path, 20)) }

pub const untidy: List<(Text, Size)> = [
  ("season=2024/team=BOS/a.csv", 10),
  ("season=2024/team=BOS/b.csv", 10),
  ("season=2024/team=BOS/_SUCCESS", 0),
  ("season=2024/team=bos/c.csv", 10),
  ("season=2024/team=LAL/d.csv", 20),
  ("season=2024/lost.csv", 5),
  ("Team=LAL/season=2025/e.csv", 40),
]

// With these, a file of 10 bytes or more is too large to merge.
pub const tiny_sizes = "--target 40 --open-cost 10"

pub fn report_of(command: Str) -> Report {
  json.decode<Report>(run_command("{command} --json").stdout)
}

pub fn printed(lines: Str) -> CommandResult { CommandResult { exit_code: 0, stdout: "{lines}\n" } }

// The spellings are given as they're shown, in quotes and with commas between them.
pub fn warning(key: Str, spellings: Str) -> Text {
  "tinytables: the steps treat these spellings of {key} as one value: {spellings}\n"
}

pub fn warned(stderr: Str, lines: Str) -> CommandResult {
  CommandResult { ..printed(lines), stderr }
}

pub fn refusal(message: Str) -> CommandResult {
  CommandResult { exit_code: 2, stderr: "tinytables: {message}\n" }
}

test "an incomplete survey says so, and exits with 3" with scenarios {
  with_dataset(untidy, () => {
    scenarios.main_host().edit_disk(disk => disk.denied = ["d/season=2024"])
    result = run_command("d")
    expect result.exit_code == 3 and result.stdout.contains("The survey is incomplete")
    expect result.stdout.contains("Not surveyed (1)\n  season=2024  access is denied\n")

    in_json = run_command("d --json")
    expect in_json.exit_code == 3
    expect json.decode<Report>(in_json.stdout).not_surveyed.map(gap => gap.path) == ["season=2024"]
  })
}

test "a key that's refused as missing may be in a folder that couldn't be read" with scenarios {
  with_dataset([("season=2024/jersey=00/x", 1)], () => {
    scenarios.main_host().edit_disk(disk => disk.denied = ["d/season=2024"])
    (option, argument, message) = each(
      ("--exact", "jersey", "no folder has the key jersey"),
      ("--same", "jersey=0,1", "no folder has the key jersey"),
      ("--keep", "jersey", "the layout doesn't have the key jersey"),
    )
    gap = "1 path couldn't be surveyed, starting with season=2024: access is denied"
    expect run_command("d {option} {argument}") == refusal("{option}: {message}, but {gap}")
  })
}

test "the dataset has to be a folder" with scenarios {
  with_dataset([("a", 1)], () => {
    expect run_command("x") == refusal(`"x": no such file or folder`)
    expect run_command("d/a") == refusal(`"d/a": it isn't a folder`)
  })
}

fn where_options(all_asked: [model.Asked]) -> Text {
  all_asked.map(asked => " -w '{asked.map(filter => filter.text).join(" and ")}'").join("")
}

fn same_option(list: model.Same) -> Text { " --same {list.key}={list.spellings}" }

// Returns the command that surveys a generated dataset.
fn command_for(files: [model.Known], setup: model.Setup, all_asked: [model.Asked]) -> Text {
  var command = "d --small {model.small} --target {model.target} --open-cost {model.open_cost}"
  command.add(where_options(all_asked))
  if setup.is_layout_given { command.add(" --layout {setup.layout().join(",")}") }
  if setup.is_team_exact and files.any(file => file.keys().has("team")) {
    command.add(" --exact team")
  }

  for list in setup.same {
    if files.any(file => file.keys().has(list.key)) { command.add(same_option(list)) }
  }

  command
}

fn with_generated(files: [model.Known], scene: fn()) {
  with_dataset([("_SUCCESS", 0)], () => {
    for file in files { write_file("d/{file.path}", "x".repeat(file.size)) }
    scene()
  })
}

test "the report agrees with a model of the spec" (
  samples: List<model.Sample>,
  setup: model.Setup,
  all_asked: model.AllAsked,
) with scenarios {
  set_time_limit(120s)
  files = model.place(samples, setup)
  command = "{command_for(files, setup, all_asked)} --json"
  with_generated(files, () => {
    output = run_command(command)
    result = json.decode<Report>(output.stdout)
    if setup.is_layout_given {
      expect result.layout == setup.layout()
    } else {
      model.check_inferred_layout(result.layout, files)
    }

    model.check_partitions(result, files)
    model.check_findings(result, output.exit_code, files)
    model.check_costs_today(result, files, setup, all_asked)
    model.check_merges(result, files, setup, all_asked)
    model.check_clashes(result, files)
    model.check_choice(result)

    // A layout that wasn't proposed has the figures of the plan that --keep gives for it.
    for other in result.layouts {
      kept = json.decode<Report>(run_command("{command} --keep '{other.layout.join(",")}'").stdout)
      expect kept.proposed == other
      model.check_merges(kept, files, setup, all_asked)
      model.check_clashes(kept, files)
    }
  })
}

// Surveys the files that the steps leave, and returns what the questions cost there.
fn costs_after(
  rows: Map<Text, List<model.Known>>,
  setup: model.Setup,
  all_asked: [model.Asked],
) -> List<questions.Cost> {
  write_file("after/_SUCCESS", "")
  for path, held in rows {
    write_file("after/{path}", "x".repeat(held.sum(file => file.size)))
  }

  var command = "after{where_options(all_asked)}"
  folders = rows.map((path, _) => copy dataset.folder_and_name(path).0).join("/")
  if setup.is_team_exact and folders.contains("team=") { command.add(" --exact team") }
  for list in setup.same {
    if folders.contains("{list.key}=") { command.add(same_option(list)) }
  }

  report_of(command).questions.map(answer => answer.cost)
}

test "the steps agree with a model, can be carried out, and leave what the report promised" (
  samples: List<model.Sample>,
  clutter: List<steps_model.Clutter>,
  setup: model.Setup,
  all_asked: model.AllAsked,
  kept: List<u8>?,
) with scenarios {
  set_time_limit(120s)
  today = steps_model.cluttered(model.place(samples, setup), clutter)
  with_generated(today.files, () => {
    for path in today.hidden { write_file("d/{path}", "") }
    for path in today.empty_folders {
      scenarios.main_host().edit_disk(disk => disk.folders["d/{path}"] = true)
    }

    var command = command_for(today.files, setup, all_asked)
    layout = report_of(command).layout
    if kept is some(picks) and not layout.is_empty() {
      keys = Set.of(picks.map(pick => layout[pick % layout.size])).keys()
      command.add(" --keep '{keys.join(",")}'")
    }

    promised = report_of(command)
    expected = steps_model.expected_steps(promised, today)
    output = run_command("{command} --steps --json")
    if steps_model.first_obstacle(expected, today) is some(stray) {
      expect promised.strays.any(each => each.path == stray)
      expect output.exit_code == 2 and output.stdout == ""
      expect output.stderr.contains("the stray {stray} is") and output.stderr.lines().size == 1
      return
    }

    result = json.decode<Steps>(output.stdout)
    expect output.exit_code == 0 and result.layout == promised.proposed.layout
    expect result.steps.map(step => (step.action, step.path, step.sources.map(each => each.path)))
      == expected
    for step in result.steps {
      for source in step.sources {
        steps_model.check_values(source, step.path, promised, today.files)
        steps_model.check_lost_spellings(source, step.path, output.stderr.lines(), today.files)
      }
    }

    warnings = promised.value_spellings.map(variants => {
      warning(variants.key, variants.spellings.map(each => "\"{each.text}\"").join(", "))
    })

    expect output.stderr == warnings.join("")

    rows = steps_model.carry_out(result.steps, today)
    expect rows.size == promised.proposed.files
    expect promised.strays.all(stray => rows[stray.path].map(file => file.path) == [stray.path])
    expect costs_after(rows, setup, all_asked) == promised.proposed.costs
  })
}

test "the order of the --same lists, and of their values, changes no answer" (
  samples: List<model.Sample>,
  setup: model.Setup,
  all_asked: List<model.Asked>,
  lists: List<model.Same>,
  seed: u64,
) with scenarios {
  set_time_limit(120s)
  var rng = random.new(seed), shuffled = List<Text>()
  for list in lists {
    var spellings = list.spellings.split(',').list()
    rng.shuffle(edit spellings)
    shuffled.push(" --same {list.key}={spellings.join(",")}")
  }

  rng.shuffle(edit shuffled)
  files = model.place(samples, setup)
  command = command_for(files, model.Setup { ..setup, same: [] }, all_asked.first_items(3))
  with_generated(files, () => {
    for output in ["--json", "--steps"] {
      expect run_command("{command} {output}{shuffled.join("")}")
        == run_command("{command} {output}{lists.map(list => same_option(list)).join("")}")
    }
  })
}

fn files_and_size(count: Int, bytes: Int) -> Text {
  "{count.with_noun("file", "files")}, {printf.format_size(bytes, :binary)}"
}

test "the text has the same strays, costs, clashes and merge groups as the JSON" (
  samples: List<model.Sample>,
  setup: model.Setup,
  all_asked: model.AllAsked,
) with scenarios {
  set_time_limit(120s)
  files = model.place(samples, setup)
  command = command_for(files, setup, all_asked)
  with_generated(files, () => {
    result = json.decode<Report>(run_command("{command} --json").stdout)

    // This takes out the padding of tables.
    lines = run_command("{command} --all").stdout.lines().map(line => line.words().list().join(" "))
    layout = result.proposed.layout
    expect lines.has(
      "Proposed layout: {if layout.is_empty() { "(flat)" } else { layout.join("/") }}"
    )
    expect lines.has(
      "{result.files.with_noun("file", "files")} would become {result.proposed.files}."
    )
    for stray in result.strays {
      expect lines.has("{stray.path} {stray.bytes} B {stray.reason.description}")
    }

    for index, answer in result.questions {
      (now, then) = (answer.cost, result.proposed.costs[index])
      size = printf.format_size(now.bytes, :binary)
      expect lines.has("Q{index + 1} {answer.question} {now.files} {size} {now.unsure_files}")
      expect lines.has(
        "Q{index + 1} {files_and_size(now.files, now.bytes)} -> {files_and_size(then.files, then.bytes)}"
      )
    }

    clash_section = lines
      .split_where(line => line.is_empty())
      .first_where(section => section[0].starts_with("Names that would clash"))
    clash_lines = result.name_clashes.flat_map(
      clash => ["{clash.path}: {clash.files.size} files"] + clash.files
    )
    expect (clash_section is none) == clash_lines.is_empty()
    if clash_section is some(section) { expect section[1..] == clash_lines }

    heading = lines.find_where(line => line.starts_with("Merge groups")) else lines.size - 1
    groups = result.merge_groups.sorted_by(group => -group.files.size)
    expect lines[heading + 1..] == groups.flat_map(group => {
      name = if group.partition.is_empty() { "." } else { group.partition }
      ["{name}: {files_and_size(group.files.size, group.bytes)}"] + group.files
    })
  })
}

table Option  | text: Str {
  exact_team  | "--exact team"
  exact_game  | "--exact game"
  same_team   | "--same team=BOS,PHX"
  same_game   | "--same game=9,10"
  keep_season | "--keep season"
  keep_game   | "--keep game"
  give_layout | "--layout season,game"
  ask         | "-w game=9"
  as_json     | "--json"
  show_all    | "--all"
}

test "however a run ends, it names a folder that it couldn't read" (
  samples: List<model.Sample>,
  setup: model.Setup,
  options: List<Option>,
) with scenarios {
  set_time_limit(120s)
  with_generated(model.place(samples, setup), () => {
    write_file("d/locked/x", "")
    scenarios.main_host().edit_disk(disk => disk.denied = ["d/locked"])
    result = run_command("d {options.map(option => option.text).join(" ")}")
    expect result.exit_code == if result.stdout.is_empty() { 2 } else { 3 }
    expect "{result.stdout}{result.stderr}".contains("locked")
  })
}

const busy_dataset: List<Text> = [
  "a=1/_SUCCESS", "a=1/b=1/x", "a=1/b=1/y", "a=2/b=1/x", "a=2/b=2/x",
]

// Another program renames the path just before the run's nth file operation. Returns none if the
// run ended first.
fn run_with_rename(command: Str, n: Int, from: Str, to: Str) -> CommandResult? {
  (result, renamed) = sim.pause_at_file_operation(
    n,
    1m,
    () => run_command(command),
    _ => {
      (source, target) = (system.any_path("d/{from}"), system.any_path("d/{to}"))
      scenarios.main_host().edit_disk(disk => {
        with Fs = edit disk { expect Fs.rename(:path(source), :path(target)) is :done }
      })
    },
  )

  if renamed is none { none } else { result }
}

fn is_at_or_below(path: Str, top: Str) -> Bool { "{path}/".starts_with("{top}/") }

test "whenever anything is renamed, each file is counted or reported as not surveyed"
    with scenarios {
  set_time_limit(120s)
  (from, to) = each(
    ("a=1", "a=3"),
    ("a=2", "a=0"),
    ("a=2/b=1", "a=2/b=3"),
    ("a=2/b=2", "a=2/b=0"),
    ("a=1/b=1/x", "a=1/b=1/z"),
    ("a=1/b=1/y", "a=1/b=1/w"),
  )
  (last, lists_steps) = (45, each(false, true))
  n = each(1..=last)
  with_dataset(busy_dataset.map(path => (path, 1)), () => {
    command = if lists_steps { "d --json --steps --keep ''" } else { "d --json" }
    output = run_with_rename(command, n, from, to) else return
    expect n < last  // So no operation was left out.

    if lists_steps {
      is_refused = output.exit_code == 3 and output.stdout == "" and output.stderr.contains(from)
      expect is_refused or json.decode<Steps>(output.stdout).steps[0].sources.size == 4
      return
    }

    result = json.decode<Report>(output.stdout)
    counted = result.partitions.flat_map(partition => partition.files)
    gaps = result.not_surveyed.map(gap => gap.path)
    for path in busy_dataset[1..] {
      new_path = if is_at_or_below(path, from) { "{to}{path[from.size..]}" } else { path }
      expect counted.count(each => each == path or each == new_path)
          + gaps.count(gap => is_at_or_below(path, gap))
        == 1
    }

    expect gaps.all(gap => is_at_or_below(gap, from))
    expect output.exit_code == if gaps.is_empty() { 0 } else { 3 }
  })
}

test "a hidden name that vanishes isn't missed" with scenarios {
  n = each(1..=45)
  with_dataset(busy_dataset.map(path => (path, 1)), () => {
    output = run_with_rename("d", n, "a=1/_SUCCESS", "a=1/_DONE") else return
    expect output.exit_code == 0
  })
}

test "a reader that goes away ends the tool quietly" with scenarios {
  with_dataset(untidy, () => {
    process = scenarios.start_command("d")
    process.close_output()
    expect process.wait_for_exit(1m) == 141
  })
}
