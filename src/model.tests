// A slow model of the whole command, which uses none of the program's code. It works forward, by
// giving every form every ending and making every change to that, where the program works back from
// the word.
import unicode
import ./plain_scan { PlainWord, plain_words }

pub data Rule { name: Text, from: Text, to: Text, cues: List<Text> }

pub data Suffix { name: Text, from: Text, to: Text }

// The forms and the known words are in lower case, with composed accents.
pub data Group {
  forms: List<Text>,
  rules: List<Rule>,
  known: List<Text>,
  suffixes: List<Suffix> = [],
  known_suffixes: List<Text> = [],  // Their names.
  doubled: List<Text> = [],         // Forms that have a second row in the dictionary, in capitals.
}

data Reading { form: Text, suffix: Suffix? = none, rule: Rule? = none, is_called: Bool = false }

// This has a number for each of the ranking's four tests. Lower comes first.
fn Reading.grade(self) -> List<Int> {
  [
    if @is_called { 0 } else { 1 },
    if @suffix is none { 0 } else { 1 },
    if @rule is none { 0 } else { 1 },
    if @suffix is some(suffix) { -suffix.from.char_list().size } else { 0 },
  ]
}

fn Reading.note(self) -> Text {
  var note = ""
  if @suffix is some(suffix) { note.add("  [+{suffix.name} {suffix.from}>{suffix.to}]") }
  if @rule is some(rule) { note.add("  [{rule.name} {rule.from}>{rule.to}]") }
  note
}

data Entry { word: Text, cue: Text?, readings: List<Reading> }

pub const ligatures: List<(Text, Text)> = [
  ("ﬀ", "ff"),
  ("ﬁ", "fi"),
  ("ﬂ", "fl"),
  ("ﬃ", "ffi"),
  ("ﬄ", "ffl"),
]

pub fn in_plain_letters(text: Str) -> Text {
  var out: Text = text
  for (ligature, plain) in ligatures { out = out.replace(ligature, plain) }
  out
}

fn key(word: PlainWord) -> Text {
  lower = unicode.lower(in_plain_letters(word.text))
  unicode.nfc(lower).replace("’", "'").replace("‘", "'").replace("\u{ad}", "")
}

// A word on the reader's list that the dictionary lacks is a form too.
fn Group.all_forms(self) -> List<Text> { @forms + @known.filter(word => not @forms.has(word)) }

// `before` is the word before, or ' for an apostrophe, or empty.
fn Group.entry(self, word: Text, before: Text) -> Entry {
  forms = @all_forms()
  var readings = List<Reading>()
  is_clipped = before == "'" and forms.has("'{word}")
  if is_clipped { readings.push(Reading { form: "'{word}" }) }

  var suffixes: List<Suffix?> = [none]
  for suffix in @suffixes { suffixes.push_unique(suffix) }
  for suffix in suffixes {
    made = forms.filter_map(form => (form, try with_suffix(form, suffix)))
    for (form, text) in made {
      if text == word { readings.push(Reading { form, suffix }) }
    }

    for rule in @rules {
      for (form, text) in made {
        if not text.starts_with(rule.from) or rule.to + text[rule.from.size..] != word { continue }
        readings.push(Reading { form, suffix, rule, is_called: rule.cues.has(before) })
      }
    }
  }

  if readings.is_empty() and word.starts_with("'") and before is "f" | "d" {
    bare = @entry(word[1..], before)
    if not bare.readings.is_empty() { return Entry { word, cue: before, readings: bare.readings } }
  }

  readings.sort_by(reading => reading.grade())
  Entry {
    word,
    cue: if is_clipped or readings.any(reading => reading.is_called) { before } else { none },
    readings,
  }
}

fn with_suffix(form: Text, suffix: Suffix?) -> Text? {
  Suffix { from, to, .. } = suffix else return form
  if form.ends_with(from) { form[..form.size - from.size] + to } else { none }
}

fn Group.entries(self, story: Str) -> List<(Entry, PlainWord)> {
  found = plain_words(story)
  List.filled_by(found.size, at => {
    gap = if at == 0 { "." } else { story[found[at - 1].end..found[at].start] }
    is_next = unicode.trim(gap) == "" and gap.count("\n") < 2
    is_after_apostrophe = story[..found[at].start].char_list().last() is some('\'' | '’' | '‘')
    before: Text = if is_after_apostrophe { "'" } else if is_next { key(found[at - 1]) } else { "" }
    (@entry(key(found[at]), before), found[at])
  })
}

fn Entry.is_likeliest(self, reading: Reading) -> Bool { reading.grade() == @readings[0].grade() }

// Returns the reading's form if that's new, and its ending's name, with a +, if that's new.
fn Group.lacks(self, reading: Reading) -> List<Text> {
  var lacked = List<Text>()
  if not @known.has(reading.form) { lacked.push(reading.form) }
  if reading.suffix is some(suffix) and not @known_suffixes.has(suffix.name) {
    lacked.push("+{suffix.name}")
  }

  lacked
}

// It's empty if the word counts as known.
fn Group.to_learn(self, entry: Entry) -> List<Text> {
  if entry.readings.is_empty() { return [entry.word] }

  for reading in entry.readings {
    if entry.is_likeliest(reading) and not @lacks(reading).is_empty() { return @lacks(reading) }
  }

  []
}

fn Group.section(self, entry: Entry) -> Text {
  if entry.readings.is_empty() { return "Not in the dictionary" }
  if entry.readings.any(each => entry.is_likeliest(each) and not @known.has(each.form)) {
    return "New words"
  }

  if not @to_learn(entry).is_empty() { return "New endings" }
  if entry.readings[0].rule is not none and not entry.readings[0].is_called {
    return "Probably known"
  }

  if entry.readings.all(each => @lacks(each).is_empty()) { "Known" } else { "Probably known" }
}

pub data Counts { words: Int, known: Int, to_learn: Int }

pub fn Group.counts(self, story: Str) -> Counts {
  all = @entries(story).map(((entry, _)) => @to_learn(entry))
  known = all.count(lacked => lacked.is_empty())
  Counts { words: all.size, known, to_learn: Set.of(all.flat_map(lacked => lacked)).size }
}

pub fn Counts.percent(self) -> Text {
  tenths = if @words == 0 { 0 } else { 1000 * @known / @words }
  "{tenths / 10}.{tenths % 10}%"
}

// Returns the form as each of its rows writes it, and that row's meaning.
fn Group.senses(self, form: Text) -> List<(Text, Text)> {
  if not @forms.has(form) { return [(form, "(on your list)")] }
  if not @doubled.has(form) { return [(form, "meaning")] }
  [(form, "meaning"), (unicode.upper(form), "another")]
}

fn Group.short_way(self, reading: Reading) -> Text {
  senses = @senses(reading.form)
  "{senses[0].0}: {senses.map(sense => sense.1).join("; ")}{reading.note()}"
}

pub fn Group.glossary(
  self,
  name: Str,
  story: Str,
  with_known: Bool,
  is_short: Bool = false,
) -> Text {
  counts = @counts(story)
  noun = if counts.words == 1 { "word" } else { "words" }
  var out = "== {name}: {counts.percent()} known ({counts.known} of {counts.words} {noun}), "
  out.add("{counts.to_learn} to learn\n")

  all = @entries(story)
  for section in ["New words", "New endings", "Not in the dictionary", "Probably known", "Known"] {
    if section == "Known" and not with_known { continue }
    var listed = List<Entry>()
    for (entry, _) in all {
      if @section(entry) == section { listed.push_unique(entry) }
    }

    if not listed.is_empty() { out.add("\n{section}\n") }
    for entry in listed {
      after = if entry.cue is some(cue) { " (after {cue})" } else { "" }
      if is_short {
        ways = entry.readings.map(reading => @short_way(reading)).join(" | ")
        out.add("  {entry.word}{after}{if ways.is_empty() { "" } else { " = " }}{ways}\n")
        continue
      }

      places = all.filter(each => each.0 == entry).map(each => "{each.1.line}:{each.1.column}")
      out.add("  {entry.word}{after}  ×{places.size} at {places.join(" ")}\n")
      for reading in entry.readings {
        star = if entry.is_likeliest(reading) { "*" } else { " " }
        for (written, meaning) in @senses(reading.form) {
          out.add("    {star} {written}: {meaning}{reading.note()}\n")
        }
      }
    }
  }

  out
}
