// Generated datasets whose true keys and values are known, and what the spec says of them. Nothing
// here calls the program's code.
import ./questions { Cost }
import ./report { Alternative, Report }

pub const small = 100
pub const target = 200
pub const open_cost = 50

// This stands for the season 2023-24, which is a text among numbers.
const split_season = -1

pub table Season | spelling: Str                | year: Int? {
  early          | "2023"                       | 2023
  padded         | "02023"                      | 2023
  late           | "2024"                       | 2024
  split          | "2023-2024"                  | split_season
  missing        | "__HIVE_DEFAULT_PARTITION__" | none
}

pub table Team | spelling: Str | number: Int? | exact_number: Int? {
  boston       | "BOS"         | 1            | 1
  lower_boston | "bos"         | 1            | 3
  lakers       | "L%20A"       | 2            | 2
  other_lakers | "l_a"         | 2            | 4
  missing      | "NULL"        | none         | none
}

pub table Game | spelling: Str | number: Int {
  ninth        | "9"           | 9
  tenth        | "10"          | 10
}

pub table Format | ending: Str {
  csv            | ".csv"
  zipped_csv     | ".csv.gz"
  zipped_json    | ".json.gz"
  bare           | ""
}

pub type Flaw = swapped | no_first | no_last | too_deep | in_plain_folder | two_teams | at_top

type Copies = Int where 1 <= it <= 3

// Some files in one folder. Many are in the right place and have the usual format, so that there's
// a layout to infer and there are files to merge.
pub data Sample {
  season: Season,
  team: Team,
  game: Game,
  flaw: Flaw?,
  format: Format?,
  size: u8,
  copies: Copies,
}

// Lists for --same. No folder has PHX, which is team 5, or the season 2025, or games 0 and 11.
pub table Same   | key: Str | spellings: Str | values: List<Int>    | exact_values: List<Int>? {
  two_teams      | "team"   | "BOS,L%20A"    | [1, 2]               | [1, 2]
  boston_moved   | "team"   | "bos,PHX"      | [1, 5]               | [3, 5]
  lakers_moved   | "team"   | "PHX,l_a"      | [5, 2]               | [5, 4]
  early_and_next | "season" | "2023,2025"    | [2023, 2025]         | none
  late_and_split | "season" | "2024,2023-24" | [2024, split_season] | none
  late_and_next  | "season" | "2025,2024.0"  | [2025, 2024]         | none
  around_tenth   | "game"   | "9,11"         | [9, 11]              | none
  around_ninth   | "game"   | "0,010,11"     | [0, 10, 11]          | none
}

type AllSame = List<Same> where it.size <= 3

pub data Setup { has_games: Bool, is_layout_given: Bool, is_team_exact: Bool, same: AllSame }

// All the values that a chain of lists links to this one, from the lowest.
fn Setup.codes(self, key: Str, value: Int) -> List<Int> {
  var linked = Set.of([value])
  for _ in @same {
    for list in @same.filter(each => each.key == key) {
      listed = if @is_team_exact { list.exact_values else list.values } else { list.values }
      if listed.any(each => linked.has(each)) { linked.extend(listed) }
    }
  }

  linked.keys().sorted()
}

pub fn Setup.layout(self) -> List<Text> {
  if @has_games { ["season", "team", "game"] } else { ["season", "team"] }
}

// `value` is none for a null, and is the same for spellings that are equal or are called the same.
pub data Level { key: Text, spelling: Text, value: Int? }

pub data Known {
  folder: Text,
  name: Text,
  path: Text,
  size: Int,
  format: Format,
  levels: List<Level>,
  has_plain_name: Bool,
}

pub fn place(samples: [Sample], setup: Setup) -> List<Known> {
  var files = List<Known>()
  for sample in samples {
    levels = levels_of(sample, setup).map(level => {
      Level { ..level, value: level.value.map(value => setup.codes(level.key, value)[0]) }
    })

    var names = levels.map(level => "{level.key}={level.spelling}")
    has_plain_name = sample.flaw == :in_plain_folder
    if has_plain_name { names.insert(1, "old") }

    folder = names.join("/")
    format = sample.format else :csv
    for _ in 0..sample.copies {
      // Each folder numbers its own files, as writers do, so names are repeated across folders.
      name = "{files.count(file => file.folder == folder)}{format.ending}"
      files.push(Known {
        folder,
        name,
        path: (names + [name]).join("/"),
        size: sample.size,
        format,
        levels,
        has_plain_name,
      })
    }
  }

  files
}

fn team_level(team: Team, setup: Setup) -> Level {
  value = if setup.is_team_exact { team.exact_number } else { team.number }
  Level { key: "team", spelling: team.spelling, value }
}

fn levels_of(sample: Sample, setup: Setup) -> List<Level> {
  var levels: List<Level> = [
    Level { key: "season", spelling: sample.season.spelling, value: sample.season.year },
    team_level(sample.team, setup),
  ]
  if setup.has_games {
    levels.push(Level { key: "game", spelling: sample.game.spelling, value: sample.game.number })
  }

  flaw = sample.flaw else return levels
  match flaw {
    :swapped => levels.swap(0, 1)
    :no_first => _ = levels.remove(0)
    :no_last => _ = levels.pop()
    :too_deep => levels.push(Level { key: "retry", spelling: "1", value: 1 })
    :two_teams => levels.push(team_level(:boston, setup))
    :at_top => levels.clear()
    :in_plain_folder => {}
  }

  levels
}

pub fn Known.keys(self) -> List<Text> { @levels.map(level => level.key) }

pub fn Known.value_of(self, key: Str) -> Int? {
  given = @levels.filter(level => level.key == key)
  first = try given.first()
  if given.all(level => level.value == first.value) { first.value } else { none }
}

fn Known.fits(self, layout: [Text]) -> Bool {
  not @has_plain_name and @keys().sorted() == layout.sorted()
}

fn Known.partition(self, layout: [Text]) -> List<Int?> { layout.map(key => @value_of(key)) }

pub table Filter | text: Str              | key: Str {
  boston         | "team = BOS"           | "team"
  not_boston     | "team not in (BOS)"    | "team"
  early          | "season = 2023"        | "season"
  late           | "season > 2023"        | "season"
  since_split    | "season >= 2023-24"    | "season"
  first_games    | "game between 1 and 9" | "game"
}

pub type Asked = List<Filter> where 1 <= it.size <= 3
pub type AllAsked = List<Asked> where 1 <= it.size <= 3

// Returns -1, 0 or 1 for below, equal or above, or none if that depends on how they're written.
fn side_of(codes: [Int], bounds: [Int]) -> Int? {
  if codes == bounds { return 0 }
  if codes.has(split_season) or bounds.has(split_season) { return none }
  if codes.all(code => bounds.all(bound => code < bound)) { return -1 }
  if codes.all(code => bounds.all(bound => code > bound)) { 1 } else { none }
}

// Returns none if the path doesn't settle it.
fn passes(filter: Filter, file: Known, setup: Setup) -> Bool? {
  codes = setup.codes(filter.key, try file.value_of(filter.key))
  match filter {
    :boston => codes.has(1)
    :not_boston => not codes.has(1)
    :early => codes.has(2023)
    :late => (try side_of(codes, setup.codes("season", 2023))) > 0
    :since_split => (try side_of(codes, setup.codes("season", split_season))) >= 0
    :first_games => {
      (low, high) = (side_of(codes, [1]), side_of(codes, setup.codes("game", 9)))
      if low == -1 or high == 1 { return false }
      if low is none or high is none { none } else { true }
    }
  }
}

fn cost_of(asked: [Filter], files: [Known], setup: Setup) -> Cost {
  opened = files.filter(file => asked.all(filter => passes(filter, file, setup) != false))
  Cost {
    files: opened.size,
    bytes: opened.sum(file => file.size),
    unsure_files: opened.count(file => asked.any(filter => passes(filter, file, setup) is none)),
  }
}

pub fn named(files: [Known], paths: [Text]) -> List<Known> {
  paths.map(path => files.first_where(file => file.path == path) else panic("no such file"))
}

fn sorted_paths(files: [Known]) -> List<Text> { files.map(file => file.path).sorted() }

// Folders count first, then files, and then keys.
fn support(voters: [Known], keys: [Text]) -> (Int, Int, Int) {
  (Set.of(voters.map(file => file.folder)).size, voters.size, keys.size)
}

pub fn check_inferred_layout(layout: [Text], files: [Known]) {
  voters =
    files.filter(file => not file.has_plain_name and Set.of(file.keys()).size == file.levels.size)
  if voters.is_empty() { expect layout.is_empty() }

  for voter in voters {
    keys = voter.keys()
    expect support(voters.filter(file => file.fits(layout)), layout)
      >= support(voters.filter(file => file.fits(keys)), keys)
    if voter.fits(layout) {
      expect support(voters.filter(file => file.keys() == layout), layout)
        >= support(voters.filter(file => file.keys() == keys), keys)
    }
  }
}

// The name has each of the layout's keys, with a spelling that some folder has for the file's
// value.
fn is_name_for(name: Str, file: Known, layout: [Text], files: [Known]) -> Bool {
  parts = name.split('/').filter(part => not part.is_empty())
  parts.size == layout.size and layout.all(key => {
    part = parts[layout.find(key) else panic("a key of the layout")]
    value = file.value_of(key) else return part == "{key}=__HIVE_DEFAULT_PARTITION__"
    files.any(other => other.levels.any(level => {
      level.key == key and level.value == value and part == "{key}={level.spelling}"
    }))
  })
}

pub fn check_partitions(result: Report, files: [Known]) {
  layout = result.layout
  expect result.files == files.size and result.bytes == files.sum(file => file.size)
  expect result.strays.map(stray => stray.path).sorted()
    == sorted_paths(files.filter(file => not file.fits(layout)))

  partitions = files.filter(file => file.fits(layout)).group_by(file => file.partition(layout))
  expect result.partitions.map(partition => partition.files.sorted()).sorted()
    == partitions.values().map(members => sorted_paths(members)).sorted()
  for partition in result.partitions {
    members = named(files, partition.files)
    expect partition.bytes == members.sum(file => file.size)
    expect is_name_for(partition.partition, members[0], layout, files)
  }
}

pub fn check_findings(result: Report, exit_code: Int, files: [Known]) {
  layout = result.layout
  swapped = files.filter(file => file.fits(layout) and file.keys() != layout)
  expect result.swapped.map(each => (each.folder, each.files)).sorted()
    == swapped
      .group_by(file => file.folder)
      .map((folder, members) => (folder, members.size))
      .sorted()

  by_value = files.flat_map(file => file.levels).group_by(level => (level.key, level.value))
  spellings =
    by_value.values().map(levels => Set.of(levels.map(level => level.spelling)).keys().sorted())
  respelled = spellings.filter(texts => texts.size > 1)
  expect result.value_spellings
      .map(each => each.spellings.map(spelling => spelling.text).sorted())
      .sorted()
    == respelled.sorted()

  is_tidy = swapped.is_empty() and respelled.is_empty() and files.all(file => file.fits(layout))
  expect exit_code == if is_tidy { 0 } else { 1 }
}

pub fn check_costs_today(result: Report, files: [Known], setup: Setup, all_asked: [Asked]) {
  expect result.questions.map(answer => answer.cost)
    == all_asked.map(asked => cost_of(asked, files, setup))
}

// Carries out the merge groups, and compares what's left with what the report promised.
pub fn check_merges(result: Report, files: [Known], setup: Setup, all_asked: [Asked]) {
  layout = result.proposed.layout
  merged = result.merge_groups.flat_map(group => group.files)
  expect Set.of(merged).size == merged.size

  var after = files.filter(file => not merged.has(file.path))
  for group in result.merge_groups {
    sources = named(files, group.files)
    expect sources.size > 1 and sources.all(file => file.size < small and file.fits(result.layout))
    expect sources.all(file => file.partition(layout) == sources[0].partition(layout))
    expect sources.all(file => file.format == sources[0].format)
    expect group.bytes == sources.sum(file => file.size) and group.bytes <= target
    expect is_name_for(group.partition, sources[0], layout, files)
    after.push(Known { ..sources[0], size: group.bytes })
  }

  for edit file in after {
    if file.fits(result.layout) { file.levels.retain(level => layout.has(level.key)) }
  }

  members = files.filter(file => file.fits(result.layout))
  expect result.proposed.partitions == members.group_by(file => file.partition(layout)).size
  expect result.proposed.files == after.size
  expect result.proposed.costs == all_asked.map(asked => cost_of(asked, after, setup))

  // Any two small files fit in the target, so a partition has at most one of a format left over.
  left_over = members.filter(file => file.size < small and not merged.has(file.path))
  expect left_over.group_by(file => (file.partition(layout), file.format)).size == left_over.size
}

// A member keeps those levels of its partition's name that the proposed layout has.
pub fn destination(file: Known, result: Report) -> Text {
  partition = result.partitions.first_where(each => each.files.has(file.path)) else return file.path
  levels = partition.partition.split('/').map(level => copy level)
  kept = result.proposed.layout.flat_map(key => levels.filter(level => level.starts_with("{key}=")))
  (kept + [file.name]).join("/")
}

// Moves the files that aren't merged, and compares the paths that get several with the report's.
pub fn check_clashes(result: Report, files: [Known]) {
  merged = result.merge_groups.flat_map(group => group.files)
  expected = files
    .filter(file => not merged.has(file.path))
    .group_by(file => destination(file, result))
    .map((path, arrivals) => (path, sorted_paths(arrivals)))
    .filter(((_, paths)) => paths.size > 1)
  expect result.name_clashes.map(clash => (clash.path, clash.files))
    == expected.sorted_by(((path, paths)) => (-paths.size, path))
}

fn work(costs: [Cost]) -> Int { costs.sum(cost => cost.bytes + cost.files * open_cost) }

// The least work wins, and a tie goes to more keys.
fn rank(each: Alternative) -> (Int, Int) { (work(each.costs), -each.layout.size) }

pub fn check_choice(result: Report) {
  expect result.layouts.has(result.proposed)
  today = work(result.questions.map(answer => answer.cost))
  for other in result.layouts {
    expect rank(result.proposed) <= rank(other)
    expect other.layout == result.layout.filter(key => other.layout.has(key))
    expect other.relative_work
      == if today == 0 { none } else { F64(work(other.costs)) / F64(today) }
  }

  // With up to three keys, every subset is among those that are tried.
  tried = Set.of(result.layouts.map(each => each.layout))
  expect tried.size == result.layouts.size
  if result.layout.size <= 3 { expect tried.size == 1 << result.layout.size }
}
