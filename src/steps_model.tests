// What README.md and NOTES.md say of the steps, worked out slowly from the report. Nothing here
// calls the program's code.
import ./model { Known }
import ./rehearsals { Action, Source, Step }
import ./report { Report }

// Names that a step or a partition's folder is likely to want.
pub table Name | text: Str {
  first        | "0.csv"
  second       | "0-2.csv"
  third        | "0-3.csv"
  bare         | "0"
  merged       | "merged.csv"
  first_merge  | "merged-1.csv"
  second_merge | "merged-2.csv"
  team         | "team=BOS"
  null_season  | "season=__HIVE_DEFAULT_PARTITION__"
}

pub type Thing = file(Name, size: u8) | empty_folder(Name) | marker

type Depth = Int where 0 <= it <= 3

// Something that's put in one of the folders on the way to a generated file.
pub data Clutter { near: u8, depth: Depth, thing: Thing }

pub data Dataset { files: List<Known>, empty_folders: List<Text> = [], hidden: List<Text> = [] }

fn inside(folder: Str, name: Str) -> Text {
  if folder == "" { name } else { "{folder}/{name}" }
}

fn split(path: Str) -> (Text, Text) {
  slash = path.find_last('/') else return ("", path)
  (path[..slash], path[slash + 1..])
}

fn above(path: Str) -> List<Text> {
  folder = split(path).0
  if folder == "" { [] } else { above(folder) + [folder] }
}

fn Dataset.folders(self) -> Set<Text> {
  leaves = @files.map(file => file.path) + @empty_folders + @hidden
  Set.of(leaves.flat_map(path => above(path)) + @empty_folders)
}

fn Dataset.paths(self) -> Set<Text> {
  Set.of(@folders().keys() + @files.map(file => file.path) + @hidden)
}

pub fn cluttered(files: [Known], all_clutter: [Clutter]) -> Dataset {
  var result = Dataset { files }
  keyed = files.filter(file => not file.has_plain_name)
  if keyed.is_empty() { return result }

  for clutter in all_clutter {
    levels = copy keyed[clutter.near % keyed.size].levels.first_items(clutter.depth)
    folder = levels.map(level => "{level.key}={level.spelling}").join("/")
    name = match clutter.thing {
      :file(each, _) | :empty_folder(each) => each.text
      :marker => "_SUCCESS"
    }

    path = inside(folder, name)
    if result.paths().has(path) { continue }
    match clutter.thing {
      :file(_, size) => {
        format: model.Format = if name.has('.') { :csv } else { :bare }
        result.files.push(Known { folder, name, path, size, format, levels, has_plain_name: false })
      }
      :empty_folder(_) => result.empty_folders.push(path)
      :marker => result.hidden.push(path)
    }
  }

  result
}

// A step without its columns.
pub type Outline = (Action, Text, List<Text>)

fn lowest_free(start: Str, first: Int, ending: Str, taken: Set<Text>) -> Text {
  var number = first
  while taken.has("{start}-{number}{ending}") { number += 1 }
  "{start}-{number}{ending}"
}

// Whether or not a stray is in their way.
pub fn expected_steps(result: Report, today: Dataset) -> List<Outline> {
  merged = result.merge_groups.flat_map(group => group.files)
  unmerged = today.files.filter(file => not merged.has(file.path)).sorted_by(file => file.path)
  var steps = List<Outline>(), now = today.paths(), taken = today.paths()
  taken.extend(unmerged.map(file => model.destination(file, result)))

  for group in result.merge_groups {
    ending = model.named(today.files, group.files)[0].format.ending
    path = lowest_free(inside(group.partition, "merged"), 1, ending, taken)
    steps.push((:merge, path, group.files))
    now.retain(each => not group.files.has(each))
    now.extend([path])
    taken.extend([path])
  }

  for file in unmerged {
    var path = model.destination(file, result)
    if path == file.path { continue }
    if now.has(path) {
      path = lowest_free(path.trim_suffix(file.format.ending), 2, file.format.ending, taken)
    }

    steps.push((:move, path, [file.path]))
    now.retain(each => each != file.path)
    now.extend([path])
    taken.extend([path])
  }

  for folder in reverse today.folders().keys().sorted() {
    if today.empty_folders.has(folder) or now.any(each => each.starts_with("{folder}/")) {
      continue
    }

    steps.push((:remove, folder, []))
    now.retain(each => each != folder)
  }

  steps
}

// Returns the first file that's where one of the steps needs a folder.
pub fn first_obstacle(steps: [Outline], today: Dataset) -> Text? {
  needed = steps.flat_map(step => above(step.1))
  copy try needed.first_where(folder => today.files.any(file => file.path == folder))
}

// Does what the owner's script would, and knows nothing of how names are chosen. Returns each
// file's path afterward, with today's files whose rows it has.
pub fn carry_out(steps: [Step], today: Dataset) -> Map<Text, List<Known>> {
  var rows: Map<Text, List<Known>> = Map.of(today.files, file => (file.path, [file]))
  var folders = today.folders()
  for step in steps {
    if step.action == :remove {
      expect folders.swap_remove(step.path)
      expect not (rows.keys() + folders.keys() + today.hidden).any(
        path => above(path).has(step.path)
      )
    } else {
      expect above(step.path).all(folder => not rows.has(folder))
      folders.extend(above(step.path))
      expect not (rows.has(step.path) or folders.has(step.path) or today.hidden.has(step.path))
      held = step.sources.flat_map(source => rows.swap_remove(source.path) else panic("it's gone"))
      rows[step.path] = held
    }

    expect rows.values().flat_map(held => held.map(file => file.path)).sorted()
      == today.files.map(file => file.path).sorted()
  }

  rows
}

// The spellings of the file's value that most files have. There may be a tie.
fn commonest_spellings(file: Known, key: Str, files: [Known]) -> List<Text> {
  var counts = Map<Text, Int>()
  for other in files {
    levels = other.levels.filter(level => level.key == key and level.value == file.value_of(key))
    for spelling in Set.of(levels.map(level => level.spelling)) { counts.increment(spelling) }
  }

  counts.keys().filter(spelling => counts[spelling] == counts.values().max())
}

// Each of the source's values is in its new path or else among its columns.
pub fn check_values(source: Source, new_path: Str, result: Report, files: [Known]) {
  file = model.named(files, [source.path])[0]
  expect source.columns.keys() == result.layout.filter(key => not result.proposed.layout.has(key))
  for key in file.keys() {
    spellings = commonest_spellings(file, key, files)
    if file.value_of(key) is none {
      expect result.proposed.layout.has(key) or source.columns[key] is none
    } else if result.proposed.layout.has(key) {
      expect spellings.any(spelling => new_path.split('/').has("{key}={spelling}"))
    } else {
      expect spellings.any(spelling => source.columns[key] == spelling.replace("%20", " "))
    }
  }
}

// A spelling that's in neither the source's new path nor its columns is lost for good, so some
// warning has to give it. An unknown value has nothing to lose.
pub fn check_lost_spellings(source: Source, new_path: Str, warnings: [Str], files: [Known]) {
  for level in model.named(files, [source.path])[0].levels {
    is_kept = new_path.split('/').has("{level.key}={level.spelling}")
      or source.columns.any((key, value) => {
        key == level.key and value == level.spelling.replace("%20", " ")
      })

    expect level.value is none
      or is_kept
      or warnings.any(line => line.contains(level.key) and line.contains("\"{level.spelling}\""))
  }
}
