// Words a report, or its steps, for people.
import printf
import ./layouts
import ./page { Page, Row }
import ./questions { Cost }
import ./rehearsals { Source }
import ./report { Alternative, Report }
import ./spellings { Variants }
import ./steps { Steps }

pub fn render(result: Report, shows_all: Bool) -> Text {
  var out = Page.new(shows_all)
  add_summary(edit out, result)
  add_findings(edit out, result)
  add_questions(edit out, result)
  add_layouts(edit out, result)
  add_proposal(edit out, result)
  add_clashes(edit out, result)
  add_merge_groups(edit out, result)
  out.text
}

fn size(bytes: Int) -> Text { printf.format_size(bytes, :binary) }

fn counted(count: Int, noun: Str) -> Text {
  "{count.with_commas()} {noun}{if count == 1 { "" } else { "s" }}"
}

fn layout_name(layout: [Text]) -> Text {
  if layout.is_empty() { "(flat)" } else { layout.join("/") }
}

pub fn folder_name(path: Str) -> Text {
  if path.is_empty() { "." } else { path }
}

fn add_summary(edit out: Page, result: Report) {
  out.heading("Layout: {layout_name(result.layout)}")
  partitions = counted(result.partitions.size, "partition")
  strays = counted(result.strays.size, "stray")
  out.line("{counted(result.files, "data file")}, {size(result.bytes)}, {partitions}, {strays}")
  if not result.hidden.is_empty() {
    out.line("{counted(result.hidden.size, "hidden name")} passed over")
  }

  if not result.not_surveyed.is_empty() {
    out.line("The survey is incomplete, so every count may be too low.")
  } else if result.is_consistent() {
    out.line("No inconsistencies found.")
  }

  out.list("Not surveyed", result.not_surveyed, [], gap => [folder_name(gap.path), gap.reason])
  if out.shows_all { out.list("Hidden names", result.hidden, [], path => [path]) }

  fullest_first = result.partitions.sorted_by(each => -each.files.size)
  out.list("Partitions, by most files", fullest_first, [:left, :right, :right], each => {
    [folder_name(each.partition), counted(each.files.size, "file"), size(each.bytes)]
  })
}

fn add_findings(edit out: Page, result: Report) {
  out.list("Swapped levels", result.swapped, [:left, :right], each => {
    [each.folder, counted(each.files, "file"), "belongs in {each.partition}"]
  })

  add_spellings(edit out, "Keys spelled in several ways", result.key_spellings)
  add_spellings(edit out, "Values spelled in several ways", result.value_spellings)
  out.list("Strays", result.strays, [:left, :right], stray => {
    [stray.path, size(stray.bytes), stray.reason.description]
  })
}

fn add_spellings(edit out: Page, title: Str, all_variants: [Variants]) {
  out.list(title, all_variants, [], variants => {
    uses = variants.spellings.map(each => "\"{each.text}\" in {counted(each.files, "file")}")
    [variants.key, uses.join(", ")]
  })
}

fn add_questions(edit out: Page, result: Report) {
  if result.questions.is_empty() { return }

  source = if result.are_questions_made_up { " (made up: give your own with --where)" } else { "" }
  out.heading("Questions{source}")
  var rows: List<Row> = [["", "question", "files", "bytes", "unsure"]]
  for index, answer in result.questions {
    cost = answer.cost
    rows.push([
      "Q{index + 1}",
      answer.question,
      cost.files.with_commas(),
      size(cost.bytes),
      cost.unsure_files.with_commas(),
    ])
  }

  out.table(rows, [:left, :left, :right, :right, :right])
  if result.questions.any(answer => answer.cost.unsure_files > 0) {
    out.line("An unsure file is opened because its path doesn't say whether it's wanted.")
  }

  for index, answer in result.questions {
    for key in answer.absent_keys { out.line("Q{index + 1}: no folder has the key {key}.") }
  }
}

// The files and the bytes that the average question opens.
fn mean_cells(costs: [Cost]) -> Row {
  if costs.is_empty() { return ["-", "-"] }

  files = costs.sum(cost => F64(cost.files)) / F64(costs.size)
  bytes = costs.sum(cost => i128(cost.bytes)) / i128(costs.size)
  [files.to_fixed(1), size(Int(bytes))]
}

fn layout_row(name: Str, each: Alternative) -> Row {
  work = if each.relative_work is some(share) { "{(share * 100.0).to_fixed(1)}%" } else { "-" }
  cells: Row = [name, each.partitions.with_commas(), each.files.with_commas()]
  cells + mean_cells(each.costs) + [work]
}

fn add_layouts(edit out: Page, result: Report) {
  today = Alternative {
    layout: result.layout,
    partitions: result.partitions.size,
    files: result.files,
    costs: result.questions.map(answer => answer.cost),
    relative_work: if result.proposed.relative_work is none { none } else { 1.0 },
  }

  var rows: List<Row> = [
    ["layout", "partitions", "files", "files/question", "bytes/question", "work"],
    layout_row("today, unmerged", today),
  ]
  for each in result.layouts {
    var row = layout_row(layout_name(each.layout), each)
    if each.layout == result.proposed.layout { row.push("proposed") }
    rows.push(row)
  }

  out.heading("Layouts, with small files merged")
  out.table(rows, [:left, :right, :right, :right, :right, :right])
}

fn add_proposal(edit out: Page, result: Report) {
  proposed = result.proposed
  out.heading("Proposed layout: {layout_name(proposed.layout)}")
  out.line("{counted(result.files, "file")} would become {proposed.files.with_commas()}.")
  dropped = layouts.dropped_keys(result.layout, proposed.layout)
  if not dropped.is_empty() {
    out.line(
      "Before moving any file, make sure that its rows have a column for: {dropped.join(", ")}."
    )
  }

  rows: List<Row> = List.filled_by(result.questions.size, index => {
    ["Q{index + 1}", opened(result.questions[index].cost), "->", opened(proposed.costs[index])]
  })

  out.table(rows, [])
}

fn opened(cost: Cost) -> Text { "{counted(cost.files, "file")}, {size(cost.bytes)}" }

fn add_clashes(edit out: Page, result: Report) {
  clashes = result.name_clashes
  if clashes.is_empty() { return }

  out.heading("Names that would clash if moved ({clashes.size.with_commas()})")
  for clash in out.shown(clashes) {
    out.line("{clash.path}: {counted(clash.files.size, "file")}")
    add_files(edit out, clash.files)
  }

  out.note_omitted(clashes)
}

fn add_files(edit out: Page, paths: [Text]) {
  if not out.shows_all { return }

  for path in paths { out.line("  {path}") }
}

fn add_merge_groups(edit out: Page, result: Report) {
  if result.merge_groups.is_empty() { return }

  groups = result.merge_groups.sorted_by(group => -group.files.size)
  out.heading("Merge groups, by most files ({groups.size.with_commas()})")
  for group in out.shown(groups) {
    out.line(
      "{folder_name(group.partition)}: {counted(group.files.size, "file")}, {size(group.bytes)}"
    )
    add_files(edit out, group.files)
  }

  out.note_omitted(groups)
  if not out.shows_all { out.line("To see each group's files, add --all.") }
}

pub fn render_steps(result: Steps) -> Text {
  var out = Page.new(shows_all: true)
  out.heading("{counted(result.steps.size, "step")} to {layout_name(result.layout)}")
  for step in result.steps {
    out.line(match step.action {
      :merge => "merge into {step.path}"
      :move => "move to {step.path}"
      :remove => "remove {step.path}"
    })

    for source in step.sources { out.line("  {source_line(source)}") }
  }

  out.text
}

fn source_line(source: Source) -> Text {
  if source.columns.is_empty() { return source.path }

  columns = source.columns.map((key, value) => "{key}={value else "NULL"}")
  "{source.path}, adding {columns.join(", ")}"
}

pub fn spellings_warning(variants: Variants) -> Text {
  quoted = variants.spellings.map(each => "\"{each.text}\"").join(", ")
  printf.replace_control_chars(
    "the steps treat these spellings of {variants.key} as one value: {quoted}"
  )
}
