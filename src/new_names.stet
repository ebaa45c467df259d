// Chooses the paths of merged and moved files, so that none is overwritten.
import ./packing
import ./paths { path_in }
import ./rehearsals { Rehearsal }
import ./step_rules { is_inside }

// `wanted` has the path that each file that has to move would get under its own name.
pub type Namer {
  wanted: Set<Text>,
  // A name that isn't free never becomes free, so each search for a number resumes where it ended.
  last_numbers: Map<Text, Int> = Map(),
}

pub fn Namer.new(take wanted: Set<Text>) -> Namer { Namer { wanted } }

// `source_name` is the name of any of the group's files, which all have one format.
pub fn Namer.merged_path(edit self, folder: Str, source_name: Str, so_far: Rehearsal) -> Text {
  claim is_inside(result, folder) and not so_far.now.has(result)

  format = packing.format_of(source_name)
  @numbered_path(folder, if format.is_empty() { "merged" } else { "merged.{format}" }, 1, so_far)
}

pub fn Namer.moved_path(edit self, folder: Str, name: Str, so_far: Rehearsal) -> Text {
  claim is_inside(result, folder) and not so_far.now.has(result)

  path = path_in(folder, name)
  if so_far.now.has(path) { @numbered_path(folder, name, 2, so_far) } else { path }
}

fn Namer.numbered_path(edit self, folder: Str, name: Str, first: Int, so_far: Rehearsal) -> Text {
  claim is_inside(result, folder) and not so_far.now.has(result)

  dot = name.find_or_end('.')
  edit number = @last_numbers.get_or_insert(path_in(folder, name), first)
  loop {
    path = path_in(folder, "{name[..dot]}-{number}{name[dot..]}")
    if not (so_far.today.has(path) or @wanted.has(path) or so_far.now.has(path)) { return path }
    number += 1
  }
}
