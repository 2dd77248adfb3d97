import ./changes
import ./dictionary

fn small_language() -> Language {
  Language(
    dictionary.parse("dant | tooth\nnant | stream\ncath | cat"),
    changes.parse("nasal | d>n | fy\nsoft | c>g | y 'r"),
  )
}

// Returns the gloss of the story's last word, as its cue and its forms.
fn last_gloss(story: Str) -> Text {
  var tracer = Tracer()
  last = tracer.read(story, small_language()).last() else panic("the story has no words")
  gloss = tracer.glosses[last.gloss]
  "{gloss.cue else "-"}: {gloss.forms.map(candidate => candidate.form).join(" ")}"
}

expect last_gloss("Fy nant") == "fy: dant nant"
expect last_gloss("y nant") == "-: nant dant"
expect last_gloss("fy nant, y nant") == "-: nant dant"
expect last_gloss("nant, fy NANT") == "fy: dant nant"
expect last_gloss("Mae’r gath") == "'r: cath"
expect last_gloss("y ci") == "-: "

test "a cue reaches across spaces and one line's end, and nothing else" {
  expect last_gloss("fy{each("  ", "\t", "\r\n", " \n ", "\u{a0}")}nant") == "fy: dant nant"
  expect last_gloss("fy{each(". ", ", ", " 2 ", "\n\n", "\r\n \r\n")}nant") == "-: nant dant"
}

test "stories share glosses, but a cue doesn't carry over from one to the next" {
  var tracer = Tracer()
  first = tracer.read("nant fy", small_language())
  second = tracer.read("  Nant", small_language())
  expect second == [Use { gloss: first[0].gloss, start: 2 }]
}
