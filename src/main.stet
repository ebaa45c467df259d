// tinytables DATASET [OPTIONS]
import cli
import io
import json
import settings
import system
import ./dataset { ByteCount }
import ./layouts
import ./listing { Listing }
import ./packing { Sizes }
import ./proposals { Tuning }
import ./question_syntax
import ./questions { Question }
import ./readers { Reader, SameValues }
import ./rehearsals { Obstacle }
import ./report { Report }
import ./step_rules
import ./steps { Steps }
import ./text_report

// Rows are never read: apart from listing the dataset, the program only reads its questions.
claim never uses files except [listing.list, read_questions]

// They're all that the survey found, and the questions and sizes that the options gave.
spec fn are_as_read(listed: Listing, given: List<Question>, limits: Tuning) -> Bool {
  any listing.list returned found { identical(found, listed) }
    and any read_questions returned asked { identical(asked, given) }
    and any read_tuning returned tuning { identical(tuning, limits) }
}

// The report is of all that was listed and asked, and it's the one that gets printed.
claim before report.build(listed, _, given, limits, _) { are_as_read(listed, given, limits) }

claim before text_report.render(shown, _) {
  any report.build returned built { identical(built, shown) }
}

claim before json.encode<Report>(shown) {
  any report.build returned built { identical(built, shown) }
}

// So are the steps. None are listed if the survey is incomplete, or if it met a table's own log.
claim before steps.build(listed, _, given, limits, _) {
  are_as_read(listed, given, limits)
    and listed.gaps.is_empty()
    and every path in listed.hidden { not step_rules.is_log(path) }
}

claim before print_steps(shown, _) {
  any steps.build returned built { identical(built, shown) }
}

// Surveys a dataset that's split into key=value folders.
data Options {
  dataset: cli.File,
  filters: List<cli.AnyText>,  // a sample question, such as "season=2024 and team in (BOS, LAL)"
  questions: cli.FileOrDash?,  // a file with a question on each line
  layout: Text?,  // the keys that it should be split by, as in season,team (default: the commonest)
  exact: List<Text>,  // a key whose values are equal only if they're spelled the same
  same: List<cli.AnyText>,  // values of a key that are equal, as in team=PHX,PHO
  keep: Text?,  // plan merges for a layout with these keys (default: the cheapest)
  target: Text = "128MiB",  // the largest size of a merged file
  small: Text?,  // merge only files below this size (default: a quarter of the target)
  open_cost: Text = "4MiB",  // how much could be read in the time that it takes to open a file
  lists_steps: Bool,  // print the steps that carry out the proposal, in place of the report
  as_json: Bool,  // print the whole report, or the steps, as JSON
  all: Bool,  // don't shorten long lists
}

Options is cli.Cli {
  dataset as "DATASET",
  filters as "-w --where QUESTION",
  questions as "-q --questions FILE",
  layout as "--layout KEYS",
  exact as "--exact KEY",
  same as "--same KEY=VALUE,VALUE",
  keep as "--keep KEYS",
  target as "--target SIZE",
  small as "--small SIZE",
  open_cost as "--open-cost SIZE",
  lists_steps as "--steps",
  as_json as "--json"
}

// What the options say about the dataset, once they've been read.
data Request {
  reader: Reader,
  layout: List<Text>?,  // the keys that --layout gives
  kept: List<Text>?,    // the keys that --keep gives
  tuning: Tuning,
  asked: List<Question>,
}

// Why the options can't be followed, in words for the user.
data Mistake { message: Text }

// Why a dataset can't be given steps, though it could be given a report.
type NoSteps = incomplete(gaps: Text) | has_log(path: Text) | blocked(Obstacle)

// Reads a list such as "season,team". An empty one is the flat layout.
fn read_keys(option: Str, given: Text?) -> List<Text>? {
  text = try given
  if text.is_empty() { return List<Text>() }

  keys = text.split(',').map(key => readers.read_key(key))
  if keys.has("") or Set.of(keys).size < keys.size {
    fail Mistake { message: "{option} needs different keys with commas between them" }
  }

  keys
}

// Reads a list such as "team=PHX,PHO".
fn read_same(text: Str, reader: Reader) -> SameValues {
  (key_spelling, after_key) = text.cut('=')
  key = readers.read_key(key_spelling)
  spellings = (after_key else "").split(',').list()
  if key.is_empty() or spellings.size < 2 {
    fail Mistake {
      message: "--same \"{text}\" needs a key and two or more values, as in team=PHX,PHO",
    }
  }

  values = spellings.map(spelling => {
    reader.value_as_written(key, spelling)
      else fail Mistake { message: "--same \"{text}\" has a value that's empty or null" }
  })

  SameValues { key, values }
}

fn reader_for(options: Options) -> Reader {
  plain = Reader { exact_keys: options.exact.map(key => readers.read_key(key)) }
  plain.joining(options.same.map(list => read_same(list.text(), plain)))
}

fn read_size(option: Str, text: Str) -> ByteCount {
  if settings.SizeBase.binary.parse_size(text) is some(bytes) and bytes >= 0 { return bytes }

  fail Mistake { message: "{option} needs a size, such as 64MiB" }
}

fn read_tuning(options: Options) -> Tuning {
  target = read_size("--target", options.target)
  small = if options.small is some(text) { read_size("--small", text) } else { target / 4 }
  if small > target { fail Mistake { message: "--small is above --target" } }

  Tuning { sizes: Sizes { small, target }, open_cost: read_size("--open-cost", options.open_cost) }
}

fn read_question(source: Str, text: Str, reader: Reader) -> Question {
  question_syntax.parse(text, reader) catch e {
    fail Mistake { message: "{source}, column {e.column}: {e.message}" }
  }
}

fn read_questions(options: Options, reader: Reader) -> List<Question> {
  claim never uses files except [io.reader_or_stdin, io.Reader.read_all]
  claim before io.reader_or_stdin(path) { options.questions is some(file) and path == file.path() }
  claim every question_syntax.parse(_, used) returned _ { identical(used, reader) }

  var asked =
    options.filters.map(each => read_question("--where \"{each.text()}\"", each.text(), reader))
  file = options.questions else return asked

  contents = io.reader_or_stdin(file.path()).read_all()
  for index, line in system.decode_file_name(contents).lines() {
    if line.is_blank() or line.trim_start().starts_with("#") { continue }
    asked.push(read_question("{file.text()}, line {index + 1}", line, reader))
  }

  if asked.is_empty() { fail Mistake { message: "{file.text()} has no questions" } }

  asked
}

fn read_request(options: Options) -> Request {
  reader = reader_for(options)
  layout = read_keys("--layout", options.layout)
  kept = read_keys("--keep", options.keep)
  tuning = read_tuning(options)
  asked = read_questions(options, reader)
  Request { reader, layout, kept, tuning, asked }
}

// Returns none if the whole dataset was surveyed.
fn describe_gaps(found: Listing) -> Text? {
  gap = try found.gaps.first()
  paths = found.gaps.size.with_noun("path", "paths")
  "{paths} couldn't be surveyed, starting with {text_report.folder_name(gap.path)}: {gap.reason}"
}

// What an option names may be in a part of the dataset that couldn't be surveyed.
fn not_found(message: Str, found: Listing) -> Mistake {
  gaps = describe_gaps(found) else return Mistake { message }
  Mistake { message: "{message}, but {gaps}" }
}

fn check_keys(option: Str, keys: [Text], found: Listing) {
  missing = keys.first_where(key => not dataset.has_key(found.files, key)) else return
  fail not_found("{option}: no folder has the key {missing}", found)
}

// Returns today's layout, unless an option names a key that wasn't found.
fn checked_layout(found: Listing, request: Request) -> List<Text> {
  check_keys("--exact", request.reader.exact_keys, found)
  check_keys("--same", request.reader.synonyms.keys().sorted(), found)

  layout = request.layout else layouts.infer(found.files)
  if request.kept is some(keys) and keys.first_where(key => not layout.has(key)) is some(key) {
    fail not_found("--keep: the layout doesn't have the key {key}", found)
  }

  layout
}

fn build_report(found: Listing, request: Request) -> Report {
  report.build(found, checked_layout(found, request), request.asked, request.tuning, request.kept)
}

fn print_report(result: Report, as_json: Bool, shows_all: Bool) {
  output = if as_json { json.encode(result) + "\n" } else { text_report.render(result, shows_all) }
  io.with_stdout(add => add(output))
}

fn exit_code(result: Report) -> u8 {
  if not result.not_surveyed.is_empty() { 3 } else if result.is_consistent() { 0 } else { 1 }
}

// The order of the refusals is a rule, since it decides the message and the exit code: first an
// incomplete survey, then a log, then a key that wasn't found, and last a step that can't be done.
fn build_steps(found: Listing, request: Request) -> Steps {
  if describe_gaps(found) is some(gaps) { fail NoSteps.incomplete(gaps) }
  if found.first_log() is some(path) { fail NoSteps.has_log(path) }

  layout = checked_layout(found, request)
  steps.build(found, layout, request.asked, request.tuning, request.kept) catch Obstacle(obstacle) {
    fail NoSteps.blocked(obstacle)
  }
}

fn print_steps(result: Steps, as_json: Bool) {
  // These come first, since a reader that stops early ends the program.
  for variants in result.value_spellings {
    io.print_error("tinytables: {text_report.spellings_warning(variants)}")
  }

  output = if as_json { json.encode(result) + "\n" } else { text_report.render_steps(result) }
  io.with_stdout(add => add(output))
}

fn NoSteps.reason(self) -> Text {
  match self {
    :incomplete(gaps) => gaps
    :has_log(path) => "{path} is a table's own log, which lists its files by name"
    :blocked(:file_in_the_way(path, source)) => "the stray {path} is where {source} needs a folder"
    :blocked(:long_name(path, source)) =>
      "{source} needs {path}, whose name would pass {rehearsals.max_name_bytes} bytes"
  }
}

fn run(options: Options) -> u8 {
  // Questions and folders are read in the same way, or a filter could miss its own folder.
  claim every listing.list(_, for_folders) returned _ {
    every question_syntax.parse(_, for_questions) returned _ {
      identical(for_questions, for_folders)
    }
  }

  // If part of the dataset couldn't be surveyed, the exit code says so.
  claim if succeeds {
    any listing.list returned found { (result == 3) == not found.gaps.is_empty() }
  }

  request = read_request(options)
  found = listing.list(options.dataset.path(), request.reader)
  if options.lists_steps {
    print_steps(build_steps(found, request), options.as_json)
    return 0
  }

  result = build_report(found, request)
  print_report(result, options.as_json, options.all)
  exit_code(result)
}

fn main() -> u8 {
  claim every run(_) returned code { result == code }

  // A refusal exits with 3 just if it's of steps for a dataset that couldn't all be surveyed.
  claim every run(options) failed _ {
    (result == 3)
      == (options.lists_steps and any listing.list returned found { not found.gaps.is_empty() })
  }

  options = cli.read<Options>("tinytables") catch e { return cli.report(e) }
  run(options) catch e {
    message = match e {
      Mistake(mistake) => mistake.message
      NoSteps(refusal) => "no steps are listed, since {refusal.reason()}"
      io.Error(error) => "{error}"
      listing.TooLarge(_) => "the files' sizes add up to 8 EiB or more"
    }

    code: u8 = if e is NoSteps(:incomplete(_)) { 3 } else { 2 }
    io.report(code, "tinytables: {system.unquoted_line(message)}")
  }
}
