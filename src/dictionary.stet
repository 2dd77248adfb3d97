// The group's dictionary, whose rows look like `cath | cat`.
import printf
import ./letters
import ./rows
import ./spellings { Spellings }

// A form's number in the dictionary.
pub type FormId = Size

// How many zeros follow the last sense, so that any sense can be read this many bytes at a time.
pub const padding = 32

// A form may have several rows, as de does for south and right. `senses` has a line for each, and
// `ends` has a 0 and then the end of each form's lines.
pub type Dictionary { pub readonly forms: Spellings, senses: Text, ends: List<Size> }

pub fn Dictionary.has(self, form: Str) -> Bool {
  claim result == @forms.all.has(form.bytes)

  @forms.number_of(form) is not none
}

// Returns a line such as "Mai: May" for each of the form's senses. They're safe to print.
pub inline fn Dictionary.senses_of(self, form: FormId) -> Str {
  @senses[@ends[form]..@ends[form + 1]]
}

// Returns the form's senses as one line with no end, such as "Mai: May; that". Rows that differ
// only in how they write the form give one meaning.
pub fn Dictionary.joined_senses_of(self, form: FormId) -> Text {
  var joined = "", meanings = List<Str>()
  for line in @senses_of(form).lines() {
    (_, some(meaning)) = line.cut_text(": ") else panic("a sense has a form and a meaning")
    if meanings.has(meaning) { continue }

    if meanings.is_empty() { joined.add(line) } else { joined.add("; {meaning}") }
    meanings.push(meaning)
  }

  joined
}

// Returns bytes that start with `senses_of(form)` and go on for at least `padding` more, and how
// many of them are the senses.
pub inline fn Dictionary.padded_senses_of(self, form: FormId) -> ([u8], Size) {
  (@senses.bytes[@ends[form]..], @ends[form + 1] - @ends[form])
}

// These two are hints that a form's senses will be needed, to be given in this order. They accept
// any number.
pub inline fn Dictionary.prefetch_form(self, form: Size) { @ends.prefetch(form) }

pub inline fn Dictionary.prefetch_senses(self, form: Size) {
  if @ends.get(form) is some(start) {
    @senses.bytes.prefetch(start)
    @senses.bytes.prefetch(start + padding - 1)
  }
}

// One row of the dictionary. `written` is the form as the row has it, with any capitals.
data Sense { written: Str, meaning: Str }

// Returns none if there's no | in the row.
inline fn Sense.of(row: Str) -> Sense? {
  (written, meaning) = row.cut('|')
  Sense { written: written.trim(), meaning: (try meaning).trim() }
}

pub simd fn parse(text: Str) -> Dictionary {
  var forms = Spellings(), all = List<(FormId, Str)>()
  most = text.bytes.count(byte => byte == '|')
  forms.reserve(most)
  all.reserve(most)
  for row in rows.rows(text) {
    Sense { written, meaning } = Sense.of(row.text) else fail row.mistake("expected FORM | MEANING")
    if meaning.is_empty() { fail row.mistake("the meaning is missing") }
    form = if letters.is_plain(written) {
      forms.add(written)
    } else {
      forms.add(row.spelling(written))
    }

    all.push((form, row.text))
  }

  if not all.is_sorted_by(row => row.0) { all.sort_by_int(row => row.0) }

  var senses = "", ends = List<Size>.filled(forms.count() + 1, 0), of_form = List<Sense>()
  senses.reserve(text.size + padding)
  for (form, row) in all {
    sense = Sense.of(row) else panic("the row was read above")
    if ends[form + 1] == 0 { of_form.clear() }
    if of_form.has(sense) { continue }

    of_form.push(sense)
    add_line(edit senses, sense)
    ends[form + 1] = senses.size
  }

  senses.add("\0".repeat(padding))
  Dictionary { forms, senses, ends }
}

// Makes a form of each word on a reader's list that the dictionary lacks. `listed` leads from each
// spelling to how it's written.
pub fn Dictionary.add_listed(edit self, listed: Map<Text, Text>) {
  claim every form: Text {
    @forms.all.has(form.bytes) == ((old @forms.all).has(form.bytes) or listed.has(form))
  }

  @senses.truncate(@senses.size - padding)
  for spelling, written in listed {
    if @has(spelling) { continue }

    _ = @forms.add(spelling)
    add_line(edit @senses, Sense { written, meaning: "(on your list)" })
    @ends.push(@senses.size)
  }

  @senses.add("\0".repeat(padding))
}

fn add_line(edit out: Text, sense: Sense) {
  start = out.size
  out.add("{sense.written}: {sense.meaning}")
  if not letters.is_plainly_printable(out[start..]) {
    safe = printf.replace_control_chars(out[start..])
    out.truncate(start)
    out.add(safe)
  }

  out.push('\n')
}

test "a form keeps each of its senses once" {
  dictionary = parse("Mai | May\nci|dog\nmai | that\nci | dog")
  expect dictionary.forms.count() == 2
  expect (dictionary.forms.at(0), dictionary.senses_of(0)) == ("mai", "Mai: May\nmai: that\n")
  expect (dictionary.forms.at(1), dictionary.senses_of(1)) == ("ci", "ci: dog\n")
}

test "joined senses have the form once, as it's first written, and each meaning once" {
  dictionary = parse("Mai | May\nci | dog\nmai | that: see taw\nMAI | May\nmai | a; b")
  expect dictionary.joined_senses_of(0) == "Mai: May; that: see taw; a; b"
  expect dictionary.joined_senses_of(1) == "ci: dog"
}

expect parse("ci | dog\ncath") fails rows.Mistake { line: 2, message: "expected FORM | MEANING" }
expect parse("ci |") fails rows.Mistake { line: 1, message: "the meaning is missing" }
expect parse("ar ôl | after") fails rows.Mistake { line: 1, message: "\"ar ôl\" isn't one word" }
