// Works out which files a question has to open.
import ./dataset { File, Folder }
import ./places { Place }
import ./synonyms { Synonyms }
import ./values { Order, Value }

pub table Comparison | symbol: Str {
  at_most            | "<="
  less               | "<"
  at_least           | ">="
  greater            | ">"
}

table allows(comparison: Comparison, order: Order) -> Bool {
  :less or :at_most     | :below => true
  :at_most or :at_least | :same  => true
  :at_least or :greater | :above => true
  _                     | _      => false
}

pub type Test = one_of(List<Value>) | none_of(List<Value>) | compare(Comparison, Value)

// A range needs the key's synonyms, since a value with several codes is at several points in it.
pub data Filter { key: Text, test: Test, synonyms: Frozen<Synonyms> = Frozen.of(synonyms.of([])) }

// A row answers a question if it passes all of the filters.
pub data Question { text: Text, filters: List<Filter> }

// `unsure` means that the folders' names can't settle it, so the file has to be opened.
pub type Verdict = wanted | unsure | ruled_out

fn verdict_of(passes: Bool) -> Verdict {
  if passes { :wanted } else { :ruled_out }
}

// Whether the filter has an answer for this value. Query engines differ on whether the number 2024
// is above the text 2023-24, and a team that's both PHO and PHX is on both sides of PHP.
pub spec fn settles(filter: Filter, value: Value) -> Bool {
  :compare(_, bound) = filter.test else return true
  same = filter.synonyms
  same.are_same(value, bound) or same.is_before(value, bound) or same.is_after(value, bound)
}

// Whether a row with this value may be wanted. It mustn't call the code that it checks.
pub spec fn may_pass(filter: Filter, value: Value) -> Bool {
  same = filter.synonyms
  not settles(filter, value) or match filter.test {
    :one_of(allowed) => allowed.has(value)
    :none_of(excluded) => not excluded.has(value)
    :compare(:less, bound) => same.is_before(value, bound)
    :compare(:at_most, bound) => same.is_before(value, bound) or same.are_same(value, bound)
    :compare(:at_least, bound) => same.is_after(value, bound) or same.are_same(value, bound)
    :compare(:greater, bound) => same.is_after(value, bound)
  }
}

pub fn Filter.verdict(self, place: Place) -> Verdict {
  // A file whose key is unknown counts as needing to be opened by any filter on that key.
  claim if place.value_of(@key) is none { result == :unsure }

  // A known key rules out just the values that can't pass.
  claim if place.value_of(@key) is some(known) {
    (result == :ruled_out) == not may_pass(self, known)
      and (result == :unsure) == not settles(self, known)
  }

  value = place.value_of(@key) else return :unsure
  match @test {
    :one_of(allowed) => verdict_of(allowed.has(value))
    :none_of(excluded) => verdict_of(not excluded.has(value))
    :compare(comparison, bound) => {
      order = @synonyms.compare(value, bound) else return :unsure
      verdict_of(allows(comparison, order))
    }
  }
}

// A range never skips a file that it would open if the folder and the bound were written with other
// codes and read as they stand, unless the two are the same value.
pub proof fn no_code_is_missed(filter: Filter, place: Place, code: Value, bound_code: Value) {
  claim if filter.test is :compare(comparison, bound)
      and place.value_of(filter.key) is some(value) {
    same = filter.synonyms
    if filter.verdict(place) == :ruled_out
        and same.are_same(code, value)
        and same.are_same(bound_code, bound)
        and not same.are_same(value, bound) {
      values.compare(code, bound_code) is some(order) and not allows(comparison, order)
    }
  }
}

pub fn Question.verdict(self, place: Place) -> Verdict {
  // A file is skipped only if some filter rules it out by a key that's known.
  claim (result == :ruled_out) == @filters.any(filter => {
    place.value_of(filter.key) is not none and filter.verdict(place) == :ruled_out
  })

  claim (result != :ruled_out) == may_answer(self, place)
  claim (result == :wanted) == @filters.all(filter => filter.verdict(place) == :wanted)

  if @filters.any(filter => filter.verdict(place) == :ruled_out) { return :ruled_out }

  if @filters.any(filter => filter.verdict(place) == :unsure) { :unsure } else { :wanted }
}

pub fn Question.uses_key(self, key: Str) -> Bool { @filters.any(filter => filter.key == key) }

// Whether a row whose keys are as in `row` may be one that the question asks for.
pub spec fn may_answer(question: Question, row: Place) -> Bool {
  opaque

  every filter in question.filters {
    if row.value_of(filter.key) is some(value) { may_pass(filter, value) }
  }
}

// Whether all that `place` says is true of a row whose keys are as in `row`.
pub spec fn could_hold(place: Place, row: Place) -> Bool {
  every key: Text {
    place.value_of(key) is none or place.value_of(key) == row.value_of(key)
  }
}

// A file that could hold a row that's asked for is opened, under today's layout or any other.
pub proof fn no_answer_is_missed(question: Question, place: Place, row: Place, layout: [Text]) {
  require could_hold(place, row), may_answer(question, row)

  claim question.verdict(place) != :ruled_out
  claim question.verdict(place.partition(layout)) != :ruled_out
}

// What a question has to open. `unsure_files` are among `files`.
pub data Cost { files: Int = 0, bytes: Int = 0, unsure_files: Int = 0 }

// An amount that's only counted if the place may hold an answer.
pub spec fn if_opened(question: Question, place: Place, amount: Int) -> Int {
  if may_answer(question, place) { amount } else { 0 }
}

pub spec fn files_opened(question: Question, files: [File]) -> Int {
  files.sum(file => if_opened(question, file.folder.place, 1))
}

pub spec fn bytes_opened(question: Question, files: [File]) -> Int {
  files.sum(file => if_opened(question, file.folder.place, file.size))
}

// Counts some files that all get the same verdict.
pub fn Cost.add(edit self, verdict: Verdict, files: Int, bytes: Int) {
  if verdict == :ruled_out { return }

  @files += files
  @bytes += bytes
  if verdict == :unsure { @unsure_files += files }
}

// Files of one folder, which every question treats alike. A folder can have very many, and there
// can be thousands of questions, so those are only put to batches.
pub data Batch { folder: Frozen<Folder>, files: Int, bytes: Int }

spec fn if_unsure(question: Question, place: Place, amount: Int) -> Int {
  if question.verdict(place) == :unsure { amount } else { 0 }
}

// The question's totals over the batches are its totals over the files.
pub spec fn stand_for(batches: [Batch], files: [File], question: Question) -> Bool {
  batches.sum(each => if_opened(question, each.folder.place, each.files))
      == files_opened(question, files)
    and batches.sum(each => if_opened(question, each.folder.place, each.bytes))
      == bytes_opened(question, files)
    and batches.sum(each => if_unsure(question, each.folder.place, each.files))
      == files.count(file => question.verdict(file.folder.place) == :unsure)
}

// Neighbors that share a folder share a batch.
pub fn batches_of(files: [File]) -> List<Batch> {
  claim every question: Question { stand_for(result, files, question) }

  var batches = List<Batch>()
  for at, file in files {
    invariant every question: Question { stand_for(batches, files[..at], question) }

    if edit batches.last() is some(last) and last.folder == file.folder {
      last.files += 1
      last.bytes += file.size
    } else {
      batches.push(Batch { folder: file.folder, files: 1, bytes: file.size })
    }
  }

  batches
}

// The cost of reading the files where they are now.
pub fn Question.cost(self, batches: [Batch]) -> Cost {
  claim result.files == batches.sum(each => if_opened(self, each.folder.place, each.files))
  claim result.bytes == batches.sum(each => if_opened(self, each.folder.place, each.bytes))
  claim result.unsure_files == batches.sum(each => if_unsure(self, each.folder.place, each.files))

  var cost = Cost {}
  for batch in batches {
    cost.add(@verdict(batch.folder.place), batch.files, batch.bytes)
  }

  cost
}
