import ./changes
import ./dictionary
import ./reader

// `others` is how many changes come ahead of the two that matter. Only am calls for those.
fn small_study(others: Size = 0) -> Study {
  ahead = List.filled_by(others, at => "other {at} | x>z | am\n").join("")
  Study(
    dictionary.parse("dant | tooth\nnant | stream\ncath | cat\n'nant | a\n'fy | b"),
    changes.parse(ahead + "nasal | d>n | fy\nsoft | c>g | y 'r"),
    endings: [],
    reader.parse(""),
    :glossary,
  )
}

// Returns the gloss of the story's last word, as its cue and its ways' forms.
fn last_gloss(story: Str, others: Size = 0) -> Text {
  study = small_study(others)
  var tracer = Tracer()
  tracer.read(story, study)
  last = tracer.uses().last() else panic("the story has no words")
  found: Text = match last.kind {
    :formless => ""
    :as_printed | :changed => study.language.dictionary.forms.at(last.form)
    :traced => tracer.glosses.all[last.gloss].ways.map(each => each.form).join(" ")
  }

  "{if last.cue == no_cue { "-" } else { study.language.cues.spelling(last.cue) }}: {found}"
}

expect last_gloss("Fy nant") == "fy: dant nant"
expect last_gloss("y nant") == "-: nant dant"
expect last_gloss("fy nant, y nant") == "-: nant dant"
expect last_gloss("nant, fy NANT") == "fy: dant nant"
expect last_gloss("Mae’r gath") == "'r: cath"
expect last_gloss("y ci") == "-: "

test "no word before counts for a clipped word, which is the bare word to the next" {
  mark = each("'", "’", "‘")
  expect last_gloss("fy {mark}nant") == "': 'nant nant dant"
  expect last_gloss("{mark}fy nant") == "fy: dant nant"
  expect last_gloss("y {mark}gath") == "-: cath"
  expect last_gloss("fy{mark}nant") == "-: 'nant"
  expect last_gloss("{mark} nant") == "-: nant dant"
}

test "a cue calls for its own changes and no others, however long the table is" {
  others = each(31, 32, 62, 63, 64, 65, 127, 128, 300)
  expect last_gloss("fy nant", others) == "fy: dant nant"
  expect last_gloss("y gath", others) == "y: cath"
  expect last_gloss("{each("am", "y")} nant", others) == "-: nant dant"
  expect last_gloss("{each("am", "fy")} gath", others) == "-: cath"
}

test "a cue reaches across spaces and one line's end, and nothing else" {
  expect last_gloss("fy{each("  ", "\t", "\r\n", " \n ", "\u{a0}")}nant") == "fy: dant nant"
  expect last_gloss("fy{each(". ", ", ", " 2 ", "\n\n", "\r\n \r\n")}nant") == "-: nant dant"
}

test "stories share glosses, but a cue doesn't carry over from one to the next" {
  var tracer = Tracer()
  tracer.read("nant fy", small_study())
  first = tracer.uses()[0]
  tracer.read("  Nant", small_study())
  expect tracer.uses() == [Use { ..first, start: 2 }]
}
