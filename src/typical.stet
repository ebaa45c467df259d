// Makes up questions, for a run that's given none.
import ./places { Binding }
import ./question_syntax { write_word }
import ./questions { Filter, Question }
import ./readers
import ./spellings { UsualSpellings }
import ./survey { Survey }
import ./values { Value }

// Asks for one value of each key: the one with the median number of files.
pub fn questions_for(surveyed: Survey, usual: UsualSpellings) -> List<Question> {
  surveyed.layout.filter_map(key => {
    value = try median_value(surveyed, key)
    spelling = usual.value(Binding { key, value })
    text = "{write_word(readers.spell_key(key))}={write_word(spelling)}"
    Question { text, filters: [Filter { key, test: :one_of([value]) }] }
  })
}

fn median_value(surveyed: Survey, key: Str) -> Value? {
  var file_counts = Map<Value, Int>()
  for partition, files in surveyed.partitions {
    if partition.value_of(key) is some(value) { file_counts.get_or_insert(value, 0) += files.size }
  }

  entries = file_counts.entry_list().sorted_by(entry => entry.value)
  entries.get(entries.size / 2)?.key
}
