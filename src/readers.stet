// Reads keys and values, wherever they're written, so that filters and folders agree.
import system
import unicode
import ./dataset { Folder, Level }
import ./places { Binding, Place }
import ./synonyms { Synonyms }
import ./values { Value }

// What --exact and --same say about each key's values.
pub data Reader { exact_keys: List<Text> = [], synonyms: Map<Text, Frozen<Synonyms>> = Map() }

// Values of one key that the user has called the same.
pub data SameValues { key: Text, values: List<Value> }

// Joins this key's lists. Those of other keys mustn't count, since two keys can share values.
fn join_lists(key: Str, lists: [SameValues]) -> Synonyms {
  claim every list in lists { list.key != key or result.joins(list.values) }

  synonyms.of(lists.filter(list => list.key == key).map(list => list.values))
}

pub fn Reader.joining(self, lists: [SameValues]) -> Reader {
  claim result.exact_keys == @exact_keys
  claim every key: Text {
    result.synonyms.has(key) == lists.any(list => list.key == key)
  }

  claim every list in lists { result.synonyms[list.key].joins(list.values) }

  var joined = Map<Text, Frozen<Synonyms>>()
  for list in lists {
    invariant every each in lists {
      if joined.get(each.key) is some(same) { same.joins(each.values) }
    }

    if not joined.has(list.key) { joined[list.key] = Frozen.of(join_lists(list.key, lists)) }
  }

  Reader { exact_keys: @exact_keys, synonyms: joined }
}

// Looks up what `joining` worked out. A key that had no lists has no synonyms.
pub fn Reader.synonyms_of(self, key: Str) -> Frozen<Synonyms> {
  @synonyms.get(key) else Frozen.of(synonyms.of([]))
}

// Undoes %XX escapes. A name that wasn't escaped, such as 50%, stays as it is.
pub fn unescape(spelling: Str) -> Text {
  decoded = system.raw_name_bytes(spelling).percent_decode() else return spelling
  system.decode_file_name(decoded)
}

pub fn read_key(spelling: Str) -> Text { unicode.name_key(unescape(spelling)) }

// Returns a spelling that `read_key` reads as this key, whose own escapes are already undone.
pub fn spell_key(key: Str) -> Text {
  if unescape(key) == key { key } else { key.replace("%", "%25") }
}

// Returns none if the spelling stands for a missing value.
pub fn Reader.value(self, key: Str, spelling: Str) -> Value? {
  claim (result is none) == (@value_as_written(key, spelling) is none)
  claim if @value_as_written(key, spelling) is some(written) {
    result == @synonyms_of(key).leader(written)
  }

  value = try @value_as_written(key, spelling)
  if @synonyms.get(key) is some(same) { same.leader(value) } else { value }
}

// Like `value`, but keeps synonyms apart.
pub fn Reader.value_as_written(self, key: Str, spelling: Str) -> Value? {
  text = unescape(spelling)
  if @exact_keys.has(key) { values.read_exact(text) } else { values.read(text) }
}

fn Reader.level(self, name: Str) -> Level? {
  (key_spelling, some(value_spelling)) = name.cut('=') else return none
  key = read_key(key_spelling)
  if key.is_empty() { return none }

  Level { value: @value(key, value_spelling), key, key_spelling, value_spelling }
}

pub fn Reader.folder(self, path: Str) -> Folder {
  claim result.path == path
  claim knows_just_what_levels_give(result.place, result.levels)

  names = if path.is_empty() { List<Str>() } else { path.split('/').list() }
  levels = names.filter_map(name => @level(name))
  Folder { path, has_plain_name: levels.size < names.size, place: place_of(levels), levels }
}

spec fn all_give(levels: [Level], key: Str, value: Value) -> Bool {
  levels.any(level => level.key == key)
    and every level in levels { level.key != key or level.value == value }
}

// A key is known just if some level names it, and all that do give the same value.
spec fn knows_just_what_levels_give(place: Place, levels: [Level]) -> Bool {
  every key: Text {
    if place.value_of(key) is some(value) { all_give(levels, key, value) }
  }
    and every level in levels {
      if level.value is some(value) and all_give(levels, level.key, value) {
        place.value_of(level.key) == value
      }
    }
}

fn place_of(levels: [Level]) -> Place {
  claim knows_just_what_levels_give(result, levels)

  var bindings = List<Binding>()
  for level in levels {
    invariant every binding in bindings { all_give(levels, binding.key, binding.value) }

    value = level.value else continue
    if levels.all(other => other.key != level.key or other.value == level.value) {
      bindings.push(Binding { key: level.key, value })
    }
  }

  Place { bindings }
}
