// Whole runs on generated datasets, compared with the models and with each other.
import json
import printf
import random
import server/scenarios { run_command, write_file }
import ../main { report_of, warning, with_dataset }
import ../model
import ../questions
import ../report { Report }
import ../samples
import ../steps { Steps }
import ../steps_model

pub fn with_generated(files: [model.Known], scene: fn()) {
  with_dataset([("_SUCCESS", 0)], () => {
    for file in files { write_file("d/{file.path}", "x".repeat(file.size)) }
    scene()
  })
}

fn same_option(list: model.Same) -> Text { " --same {list.key}={list.spellings}" }

// Returns the options that give the questions and say how values are read. `keys` are those that
// some folder has, since --exact and --same refuse any other.
fn question_options(keys: [Text], setup: model.Setup, all_asked: [model.Asked]) -> Text {
  var options = ""
  for asked in all_asked {
    options.add(" -w '{asked.map(filter => filter.text).join(" and ")}'")
  }

  if setup.is_team_exact and keys.has("team") { options.add(" --exact team") }
  for list in setup.same {
    if keys.has(list.key) { options.add(same_option(list)) }
  }

  options
}

// Returns the command that surveys a generated dataset.
fn command_for(files: [model.Known], setup: model.Setup, all_asked: [model.Asked]) -> Text {
  var command = "d --small {model.small} --target {model.target} --open-cost {model.open_cost}"
  if setup.is_layout_given { command.add(" --layout {setup.layout().join(",")}") }

  command + question_options(files.flat_map(file => file.keys()), setup, all_asked)
}

test "the report agrees with a model of the spec" (
  samples: List<model.Sample>,
  setup: model.Setup,
  all_asked: model.AllAsked,
) with scenarios {
  set_time_limit(120s)
  files = model.place(samples, setup)
  command = "{command_for(files, setup, all_asked)} --json"
  with_generated(files, () => {
    output = run_command(command)
    result = json.decode<Report>(output.stdout)
    if setup.is_layout_given {
      expect result.layout == setup.layout()
    } else {
      model.check_inferred_layout(result.layout, files)
    }

    model.check_partitions(result, files)
    model.check_findings(result, output.exit_code, files)
    model.check_costs_today(result, files, setup, all_asked)
    model.check_merges(result, files, setup, all_asked)
    model.check_clashes(result, files)
    model.check_choice(result)

    // A layout that wasn't proposed has the figures of the plan that --keep gives for it.
    for other in result.layouts {
      kept = json.decode<Report>(run_command("{command} --keep '{other.layout.join(",")}'").stdout)
      expect kept.proposed == other
      model.check_merges(kept, files, setup, all_asked)
      model.check_clashes(kept, files)
    }
  })
}

fn files_and_size(count: Int, bytes: Int) -> Text {
  "{count.with_noun("file", "files")}, {printf.format_size(bytes, :binary)}"
}

test "the text has the same strays, costs, clashes and merge groups as the JSON" (
  samples: List<model.Sample>,
  setup: model.Setup,
  all_asked: model.AllAsked,
) with scenarios {
  set_time_limit(120s)
  files = model.place(samples, setup)
  command = command_for(files, setup, all_asked)
  with_generated(files, () => {
    result = json.decode<Report>(run_command("{command} --json").stdout)

    // This takes out the padding of tables.
    lines = run_command("{command} --all").stdout.lines().map(line => line.words().list().join(" "))
    layout = result.proposed.layout
    expect lines.has(
      "Proposed layout: {if layout.is_empty() { "(flat)" } else { layout.join("/") }}"
    )
    expect lines.has(
      "{result.files.with_noun("file", "files")} would become {result.proposed.files}."
    )
    for stray in result.strays {
      expect lines.has("{stray.path} {stray.bytes} B {stray.reason.description}")
    }

    for index, answer in result.questions {
      (now, then) = (answer.cost, result.proposed.costs[index])
      size = printf.format_size(now.bytes, :binary)
      expect lines.has("Q{index + 1} {answer.question} {now.files} {size} {now.unsure_files}")
      expect lines.has(
        "Q{index + 1} {files_and_size(now.files, now.bytes)} -> {files_and_size(then.files, then.bytes)}"
      )
    }

    clash_section = lines
      .split_where(line => line.is_empty())
      .first_where(section => section[0].starts_with("Names that would clash"))
    clash_lines = result.name_clashes.flat_map(
      clash => ["{clash.path}: {clash.files.size} files"] + clash.files
    )
    expect (clash_section is none) == clash_lines.is_empty()
    if clash_section is some(section) { expect section[1..] == clash_lines }

    heading = lines.find_where(line => line.starts_with("Merge groups")) else lines.size - 1
    groups = result.merge_groups.sorted_by(group => -group.files.size)
    expect lines[heading + 1..] == groups.flat_map(group => {
      name = if group.partition.is_empty() { "." } else { group.partition }
      ["{name}: {files_and_size(group.files.size, group.bytes)}"] + group.files
    })
  })
}

// Surveys the files that the steps leave, and returns what the questions cost there.
fn costs_after(
  rows: Map<Text, List<model.Known>>,
  setup: model.Setup,
  all_asked: [model.Asked],
) -> List<questions.Cost> {
  write_file("after/_SUCCESS", "")
  for path, held in rows {
    write_file("after/{path}", "x".repeat(held.sum(file => file.size)))
  }

  keys = rows.keys().flat_map(path => samples.file(path).folder.keys())
  report_of("after{question_options(keys, setup, all_asked)}").questions.map(answer => answer.cost)
}

test "the steps agree with a model, can be carried out, and leave what the report promised" (
  samples: List<model.Sample>,
  clutter: List<steps_model.Clutter>,
  setup: model.Setup,
  all_asked: model.AllAsked,
  kept: List<u8>?,
) with scenarios {
  set_time_limit(120s)
  today = steps_model.cluttered(model.place(samples, setup), clutter)
  with_generated(today.files, () => {
    for path in today.hidden { write_file("d/{path}", "") }
    for path in today.empty_folders {
      scenarios.main_host().edit_disk(disk => disk.folders["d/{path}"] = true)
    }

    var command = command_for(today.files, setup, all_asked)
    layout = report_of(command).layout
    if kept is some(picks) and not layout.is_empty() {
      keys = Set.of(picks.map(pick => layout[pick % layout.size])).keys()
      command.add(" --keep '{keys.join(",")}'")
    }

    promised = report_of(command)
    expected = steps_model.expected_steps(promised, today)
    output = run_command("{command} --steps --json")
    if steps_model.first_obstacle(expected, today) is some(stray) {
      expect promised.strays.any(each => each.path == stray)
      expect output.exit_code == 2 and output.stdout == ""
      expect output.stderr.contains("the stray {stray} is") and output.stderr.lines().size == 1
      return
    }

    result = json.decode<Steps>(output.stdout)
    expect output.exit_code == 0 and result.layout == promised.proposed.layout
    expect result.steps.map(step => (step.action, step.path, step.sources.map(each => each.path)))
      == expected
    for step in result.steps {
      for source in step.sources {
        steps_model.check_values(source, step.path, promised, today.files)
        steps_model.check_lost_spellings(source, step.path, output.stderr.lines(), today.files)
      }
    }

    warnings = promised.value_spellings.map(variants => {
      warning(variants.key, variants.spellings.map(each => "\"{each.text}\"").join(", "))
    })

    expect output.stderr == warnings.join("")

    rows = steps_model.carry_out(result.steps, today)
    expect rows.size == promised.proposed.files
    expect promised.strays.all(stray => rows[stray.path].map(file => file.path) == [stray.path])
    expect costs_after(rows, setup, all_asked) == promised.proposed.costs
  })
}

test "the order of the --same lists, and of their values, changes no answer" (
  samples: List<model.Sample>,
  setup: model.Setup,
  all_asked: List<model.Asked>,
  lists: List<model.Same>,
  seed: u64,
) with scenarios {
  set_time_limit(120s)
  var rng = random.new(seed), shuffled = List<Text>()
  for list in lists {
    var spellings = list.spellings.split(',').list()
    rng.shuffle(edit spellings)
    shuffled.push(" --same {list.key}={spellings.join(",")}")
  }

  rng.shuffle(edit shuffled)
  files = model.place(samples, setup)
  command = command_for(files, model.Setup { ..setup, same: [] }, all_asked.first_items(3))
  with_generated(files, () => {
    for output in ["--json", "--steps"] {
      expect run_command("{command} {output}{shuffled.join("")}")
        == run_command("{command} {output}{lists.map(list => same_option(list)).join("")}")
    }
  })
}
