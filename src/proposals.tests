import ./question_syntax
import ./readers { Reader }
import ./samples

fn ask(texts: [Str]) -> List<Question> { texts.map(text => question_syntax.parse(text, Reader {})) }

fn names(layouts: [List<Text>]) -> List<Text> { layouts.map(keys => keys.join("")) }

expect names(candidates([], [])) == [""]
expect names(candidates(["s", "t", "g"], [])) == ["stg", "st", "tg", "sg", "s", "t", "g", ""]

test "in a deep layout, the keys that questions use are tried" {
  tried = names(candidates(["a", "b", "c", "d", "e"], ask(["d=1 and b=1", "e=1 and z=1"])))
  expect tried.has("bd") and tried.has("bde") and not tried.has("ce")
}

test "each question's own keys are tried, and not only the first's" {
  tried = names(candidates(["a", "b", "c", "d", "e"], ask(["a=1 and c=1", "b=1 and e=1"])))
  expect tried.has("ac") and tried.has("be")
}

// Two seasons of twenty games, each with one file.
fn proposed_keys(file_size: Size, asked: [Str], kept: List<Text>? = none) -> Text {
  files = List.filled_by(40, index => samples.file("s={index / 20}/g={index % 20}/x", file_size))
  tuning = Tuning { sizes: Sizes { small: 100, target: 400 }, open_cost: 50 }
  proposal = propose(survey.of(files, ["s", "g"]), ask(asked), tuning, kept)
  expect proposal.outcomes.has(proposal.proposed)
  proposal.plan.layout.join("")
}

test "a key is dropped when its files are tiny and no question needs it" {
  expect proposed_keys(10, ["s=1"]) == "s"
  expect proposed_keys(10, ["g=1"]) == "g"
  expect proposed_keys(10, ["s=1 and g=1"]) == "sg"
}

test "every question counts toward the choice" {
  // Asking for a season takes 250 under s and 1,400 under g. Asking for a game takes 500 and 70.
  expect proposed_keys(10, each(["s=1", "g=1"], ["g=1", "s=1"])) == "s"
  expect proposed_keys(10, ["s=1", "g=1", "g=2", "g=3", "g=4", "g=5"]) == "g"
}

expect work([Cost { files: 1, bytes: 2 }, Cost { files: 30, bytes: 40 }], 1000) == 31_042

test "a layout is left alone if nothing is gained" { expect proposed_keys(100, ["s=1"]) == "sg" }

test "the user's choice overrides the cheapest" {
  expect proposed_keys(10, ["s=1"], ["g", "s"]) == "gs"
}
