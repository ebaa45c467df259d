// Generated datasets whose true keys and values are known, and what the spec says of them. Nothing
// here calls the program's code.
import ./report { Report }

pub table Season | spelling: Str                | year: Int? {
  early          | "2023"                       | 2023
  padded         | "02023"                      | 2023
  late           | "2024"                       | 2024
  missing        | "__HIVE_DEFAULT_PARTITION__" | none
}

pub table Team | spelling: Str | number: Int? {
  boston       | "BOS"         | 1
  lower_boston | "bos"         | 1
  lakers       | "L%20A"       | 2
  other_lakers | "l_a"         | 2
  missing      | "NULL"        | none
}

pub type Shape = usual | swapped | no_team | no_season | too_deep | in_plain_folder

pub data Sample { season: Season, team: Team, shape: Shape, size: u8 }

// `season` and `team` are none if the path doesn't give them.
pub data Known { path: Text, size: Int, season: Int?, team: Int?, is_stray: Bool }

pub fn place(samples: [Sample]) -> List<Known> {
  List.filled_by(samples.size, index => {
    sample = samples[index]
    season = "season={sample.season.spelling}"
    team = "team={sample.team.spelling}"
    folder = match sample.shape {
      :usual => "{season}/{team}"
      :swapped => "{team}/{season}"
      :no_team => season
      :no_season => team
      :too_deep => "{season}/{team}/retry=1"
      :in_plain_folder => "{season}/old/{team}"
    }

    Known {
      path: "{folder}/{index}.csv",
      size: sample.size,
      season: if sample.shape == :no_season { none } else { sample.season.year },
      team: if sample.shape == :no_team { none } else { sample.team.number },
      is_stray: sample.shape is not :usual | :swapped,
    }
  })
}

pub table Asked | text: Str {
  boston        | "team = Bos"
  late          | "season > 2023"
  early_lakers  | "season = 2023 and team not in (BOS)"
}

// A file is opened if some row that it could hold is wanted.
fn opens(asked: Asked, file: Known) -> Bool {
  seasons: List<Int> = if file.season is some(year) { [year] } else { [2023, 2024] }
  teams: List<Int> = if file.team is some(number) { [number] } else { [1, 2] }
  seasons.any(season => teams.any(team => match asked {
    :boston => team == 1
    :late => season > 2023
    :early_lakers => season == 2023 and team != 1
  }))
}

fn partition_of(file: Known, layout: [Text]) -> (Int?, Int?) {
  (
    if layout.has("season") { file.season } else { none },
    if layout.has("team") { file.team } else { none },
  )
}

fn named(files: [Known], paths: [Text]) -> List<Known> {
  paths.map(path => files.first_where(file => file.path == path) else panic("no such file"))
}

pub fn check_partitions(result: Report, files: [Known]) {
  strays = files.filter(file => file.is_stray).map(file => file.path)
  expect result.strays.map(stray => stray.path).sorted() == strays.sorted()

  partitions = files.filter(file => not file.is_stray).group_by(file => (file.season, file.team))
  expect result.partitions.map(partition => partition.files.sorted()).sorted()
    == partitions.values().map(members => members.map(file => file.path).sorted()).sorted()
}

pub fn check_cost_today(result: Report, files: [Known], asked: Asked) {
  opened = files.filter(file => opens(asked, file))
  expect result.questions[0].cost.files == opened.size
  expect result.questions[0].cost.bytes == opened.sum(file => file.size)
}

// Carries out the merge groups, and compares what's left with what the report promised.
pub fn check_merges(result: Report, files: [Known], asked: Asked, small: Int, target: Int) {
  layout = result.proposed.layout
  merged = result.merge_groups.flat_map(group => group.files)
  expect Set.of(merged).size == merged.size

  var after = files.filter(file => not merged.has(file.path))
  for group in result.merge_groups {
    sources = named(files, group.files)
    expect sources.size > 1 and sources.all(file => file.size < small and not file.is_stray)
    expect sources.all(file => partition_of(file, layout) == partition_of(sources[0], layout))
    expect group.bytes == sources.sum(file => file.size) and group.bytes <= target
    after.push(Known { ..sources[0], size: group.bytes })
  }

  for edit file in after {
    if file.is_stray { continue }
    (season, team) = partition_of(file, layout)
    file.season = season
    file.team = team
  }

  opened = after.filter(file => opens(asked, file))
  expect result.proposed.files == after.size
  expect result.proposed.costs[0].files == opened.size
  expect result.proposed.costs[0].bytes == opened.sum(file => file.size)

  // Any two small files fit in the target, so a partition has at most one that's left over.
  left_over =
    files.filter(file => file.size < small and not file.is_stray and not merged.has(file.path))
  expect left_over.group_by(file => partition_of(file, layout)).size == left_over.size
}
