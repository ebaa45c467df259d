// Finds keys and values that are spelled in more than one way.
import ./dataset { File }
import ./places { Binding }
import ./values { Value }

pub data Spelling { text: Text, files: Int, example_folder: Text }

// The spellings of a key, or of one of its values, with the commonest first.
pub data Variants { key: Text, spellings: List<Spelling> }

type Tally = Map<Text, Spelling>

pub data Spellings {
  of_keys: Map<Text, Tally> = Map(),
  of_values: Map<(Text, Value?), Tally> = Map(),
}

pub fn collect(files: [File]) -> Spellings {
  var found = Spellings {}
  for group in dataset.by_folder(files) {
    levels = group[0].folder.levels

    // A path may repeat a key, and its files still count once for each spelling.
    for (key, text) in Set.of(levels.map(level => (level.key, level.key_spelling))) {
      record(edit found.of_keys.get_or_insert(key, Map()), text, group)
    }

    for (key, value, text) in Set.of(
      levels.map(level => (level.key, level.value, level.value_spelling))
    ) {
      record(edit found.of_values.get_or_insert((key, value), Map()), text, group)
    }
  }

  found
}

fn record(edit tally: Tally, text: Str, group: [File]) {
  folder = group[0].folder.path
  edit spelling = tally.get_or_insert(text, Spelling { text, files: 0, example_folder: folder })
  spelling.files += group.size
}

fn commonest_first(tally: Tally) -> List<Spelling> {
  tally.values().sorted_by(spelling => -spelling.files)
}

fn variants(key: Str, tally: Tally) -> Variants? {
  if tally.size > 1 { Variants { key, spellings: commonest_first(tally) } } else { none }
}

pub fn Spellings.varied_keys(self) -> List<Variants> {
  @of_keys.filter_map((key, tally) => variants(key, tally))
}

pub fn Spellings.varied_values(self) -> List<Variants> {
  @of_values.filter_map((subject, tally) => variants(subject.0, tally))
}

// Returns the commonest spelling of each key and value, so that a partition has one name.
pub fn Spellings.usual(self) -> UsualSpellings {
  var usual = UsualSpellings {}
  for key, tally in @of_keys { usual.keys[key] = commonest_first(tally)[0].text }
  for (key, value), tally in @of_values {
    if value is some(known) {
      usual.values[Binding { key, value: known }] = commonest_first(tally)[0].text
    }
  }

  usual
}

pub type UsualSpellings { keys: Map<Text, Text> = Map(), values: Map<Binding, Text> = Map() }

pub fn UsualSpellings.key(self, key: Str) -> Text { @keys.get(key) else key }

// Requires a binding that's from one of the files.
pub fn UsualSpellings.value(self, binding: Binding) -> Str { @values[binding] }

// Returns the folder that a partition of these files should have.
pub fn UsualSpellings.path(self, partition: places.Place, layout: [Text]) -> Text {
  names = layout.map(key => {
    value = if partition.value_of(key) is some(known) {
      @value(Binding { key, value: known })
    } else {
      "__HIVE_DEFAULT_PARTITION__"
    }

    "{@key(key)}={value}"
  })

  names.join("/")
}
