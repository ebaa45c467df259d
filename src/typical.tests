import ./readers { Reader }
import ./samples

fn made_up_for(key: Str, value: Str) -> List<Question> {
  files = samples.files(["{key}={value}/x"])
  questions_for(survey.of(files, files[0].folder.keys()), spellings.collect(files).usual())
}

test "a made-up question's text says what its filters do" (key: Text, value: Text) {
  for question in made_up_for("{each("", "%25", "%254")}{key}", value) {
    expect question_syntax.parse(question.text, Reader {}) == question
  }
}

test "just white space and the syntax's punctuation are quoted" {
  for code in 1..=0x3000 {
    char = Char.of(u32(code)) else panic("not a surrogate")
    if char == '/' { continue }

    word = "a{char}z"
    is_quoted = char.is_space() or `=<>!(),;'"`.contains("{char}")
    written = if is_quoted { "'{word.replace("'", "''")}'" } else { word }
    expect made_up_for("k", word)[0].text == "k={written}"
  }
}
