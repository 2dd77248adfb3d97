import ./changes
import ./dictionary
import ./reader

fn small_study() -> Study {
  welsh = Language(
    dictionary.parse("dant | tooth\nnant | stream\ncath | cat"),
    changes.parse("nasal | d>n | fy\nsoft | c>g | y 'r"),
  )

  Study(welsh, reader.parse(""), :glossary)
}

// Returns the gloss of the story's last word, as its cue and its forms.
fn last_gloss(story: Str) -> Text {
  study = small_study()
  var tracer = Tracer()
  tracer.read(story, study)
  last = tracer.uses().last() else panic("the story has no words")
  found: Text = match last.entry.kind {
    :formless => ""
    :as_printed | :changed => study.language.dictionary.forms.at(last.entry.lesson)
    :traced => tracer.glosses.all[last.gloss].forms.map(each => each.form).join(" ")
  }

  "{if last.cue == no_cue { "-" } else { study.language.cues.spelling(last.cue) }}: {found}"
}

expect last_gloss("Fy nant") == "fy: dant nant"
expect last_gloss("y nant") == "-: nant dant"
expect last_gloss("fy nant, y nant") == "-: nant dant"
expect last_gloss("nant, fy NANT") == "fy: dant nant"
expect last_gloss("Mae’r gath") == "'r: cath"
expect last_gloss("y ci") == "-: "

test "a cue reaches across spaces and one line's end, and nothing else" {
  expect last_gloss("fy{each("  ", "\t", "\r\n", " \n ", "\u{a0}")}nant") == "fy: dant nant"
  expect last_gloss("fy{each(". ", ", ", " 2 ", "\n\n", "\r\n \r\n")}nant") == "-: nant dant"
}

test "stories share glosses, but a cue doesn't carry over from one to the next" {
  var tracer = Tracer()
  tracer.read("nant fy", small_study())
  first = tracer.uses()[0]
  tracer.read("  Nant", small_study())
  expect tracer.uses() == [Use { ..first, start: 2 }]
}
