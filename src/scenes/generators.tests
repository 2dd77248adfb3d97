// Generates groups and stories for the model.
import sim
import unicode
import server/scenarios { write_file }
import ../model { Group, Rule, Suffix }

// The generated groups draw on a few words that collide with each other under these changes.
pub const pairs: List<(Text, Text)> = [
  ("c", "g"),
  ("g", ""),
  ("d", "n"),
  ("t", "d"),
  ("ll", "l"),
  ("c", "ch"),
  ("", "h"),
  ("g", "ng"),
]

// These reach into the forms' openings, replace whole forms, and make words too long for a key.
pub const ending_pairs: List<(Text, Text)> = [
  ("", "n"),
  ("", "an"),
  ("n", ""),
  ("o", "an"),
  ("an", "ân"),
  ("ân", "an"),
  ("y", "r"),
  ("ŵy", "can"),
  ("fy", "tan"),
  ("go", ""),
  ("λ", "law"),
  ("wyd", "odd"),
  ("au", ""),
  ("", "gogerych"),
]

// The last is a form too.
pub const ending_names: List<Text> = ["plural", "past", "cân"]

pub const cues: List<Text> = ["y", "fy", "'i", "â", "dan", "llongyfarchiadau", "d"]

pub const forms: List<Text> = [
  "y", "fy", "'i", "â", "can", "cân", "gan", "tan", "dan", "llaw", "glaw", "go", "ŵy", "gŵr",
  "mam-gu", "canolbwyntiwyd", "ganolbwyntiwyd", "cyfarwyddiadau", "llongyfarchiadau", "gλ", "'y",
  "'â", "'can", "'gan", "'law", "'sut", "'λ", "'nganolbwyntiwyd", "'llongyfarchiadau", "'f", "offi",
]

pub const printed: List<Text> = [
  "y",
  "Y",
  "fy",
  "a'i",
  "a’i",
  "Â",
  "a\u{302}",
  "can",
  "gan",
  "Gân",
  "ga\u{302}n",
  "CHAN",
  "an",
  "ân",
  "ngan",
  "dan",
  "nan",
  "law",
  "l\u{ad}aw",
  "o",
  "hŵy",
  "Hw\u{302}y",
  "ŵr",
  "mam-gu",
  "sut",
  "Siân",
  "Sia\u{302}n",
  "ganolbwyntiwyd",
  "nganolbwyntiwyd",
  "hganolbwyntiwyd",
  "chyfarwyddiadau",
  "longyfarchiadau",
  "Llongyfarchiadau",
  "hllongyfarchiadau",
  "Llanfairpwllgwyngyll",
  "llanfairpwllgwyngyllgogerych",
  "Λ",
  "h",
  "Cyfarwyddiad",
  "ganolbwyntiodd",
  "d'an",
  "ﬀy",
  "ffy",
  "Oﬃ",
]

const gaps: List<Text> = [
  " ",
  " ",
  " ",
  " ",
  " ",
  "\n",
  "\r\n",
  "\n\n",
  ", ",
  " ‘",
  " ’",
  " '",
  "''",
  "'",
  "’ ",
  " — ",
  "\u{a0}",
]

// These come straight before a word. Only some of them are just f or d, and joined to it.
const joiners: List<Text> = [
  "f'",
  "F’",
  "d'",
  "D‘",
  "d\u{ad}'",
  "a'f'",
  "ff'",
  "ﬀ'",
  "mam-d'",
  "d '",
  "f ",
]

fn any_printed() -> Text {
  (if Sim.below(5) == 0 { sim.one_of(joiners) } else { "" }) + sim.one_of(printed)
}

fn some_of(words: [Text]) -> List<Text> { words.filter(_ => Sim.below(3) != 0) }

pub fn any_group(has_endings: Bool) -> Group {
  // This many prefixes are too many for the lexicon, so that every word is traced back.
  prefixes = List.filled_by(sim.one_of([0, 0, 17]), at => (Text(), "a".repeat(at) + "n"))

  // These fit no form, and push the others past the 64 changes that one word of bits can hold.
  idle = List.filled_by(sim.one_of([0, 0, 60, 130]), at => ("x".repeat(at + 1), Text()))
  rules = (idle + pairs.filter(_ => Sim.below(4) != 0) + prefixes).map(((from, to)) => Rule {
    name: "change",
    from,
    to,
    cues: some_of(cues),
  })

  suffixes = List.filled_by(if has_endings { sim.one_of([4, 16]) } else { 0 }, _ => {
    (from, to) = sim.one_of(ending_pairs)
    Suffix { name: sim.one_of(ending_names), from, to }
  })

  chosen = some_of(forms)
  Group {
    forms: chosen,
    doubled: chosen.filter(_ => Sim.below(3) == 0),
    known_suffixes: ending_names.filter(
      name => suffixes.any(each => each.name == name) and Sim.below(2) == 0
    ),
    suffixes,
    rules,
    known: some_of(forms + ["sut", "law", "siân", "llanfairpwllgwyngyll", "'o", "'dan"]),
  }
}

pub fn any_story() -> Text {
  sim.one_of(["", "'", "‘"])
    + List.filled_by(Sim.below(60), _ => any_printed() + sim.one_of(gaps)).join("")
}

pub fn write_group(made: Group, stories: [Text]) {
  first_rows = made.forms.map(form => "{form} | meaning")
  second_rows = made.doubled.map(form => "{unicode.upper(form)} | another")
  write_file("g/dictionary.txt", (first_rows + second_rows).join("\n"))
  lines = made.rules.map(rule => "{rule.name} | {rule.from}>{rule.to} | {rule.cues.join(" ")}")
  write_file("g/changes.txt", lines.join("\n"))
  suffix_lines = made.suffixes.map(suffix => "{suffix.name} | {suffix.from}>{suffix.to}")
  write_file("g/endings.txt", suffix_lines.join("\n"))
  write_file(
    "g/readers/ann.txt",
    (made.known + made.known_suffixes.map(name => "+{name}")).join(" "),
  )
  for index, story in stories { write_file("g/stories/{index}", story) }
}
