// The group's dictionary, whose rows look like `cath | cat`.
import printf
import ./letters
import ./rows
import ./spellings { Spellings }

// A form's number in the dictionary.
pub type FormId = Size

// How many zeros follow the last sense, so that any sense can be read this many bytes at a time.
pub const padding = 32

pub data Span { start: Size = 0, end: Size = 0 }

// A form may have several rows, as de does for south and right. `senses` has a line for each, and
// `ends` has a 0 and then the end of each form's lines. For the few forms with more than one line,
// `meanings` says where in `senses` each meaning is.
pub type Dictionary {
  pub readonly forms: Spellings,
  senses: Text,
  ends: List<Size>,
  meanings: Map<FormId, List<Span>>,
}

pub fn Dictionary.has(self, form: Str) -> Bool {
  claim result == @forms.all.has(form.bytes)

  @forms.number_of(form) is not none
}

// Returns a line such as "Mai: May" for each of the form's senses. They're safe to print.
pub inline fn Dictionary.senses_of(self, form: FormId) -> Str {
  @senses[@ends[form]..@ends[form + 1]]
}

// Returns the form's senses as one line with no end, such as "Mai: May; that". Rows that differ
// only in how they write the form give one meaning.
pub fn Dictionary.short_senses_of(self, form: FormId) -> Text {
  spans = @meanings.get(form) else return @senses[@ends[form]..@ends[form + 1] - 1]

  var line: Text = @senses[@ends[form]..spans[0].start], meanings = List<Str>()
  for span in spans { meanings.push_unique(@senses[span.start..span.end]) }
  line.add(meanings.join("; "))
  line
}

// Returns bytes that start with `senses_of(form)` and go on for at least `padding` more, and how
// many of them are the senses.
pub inline fn Dictionary.padded_senses_of(self, form: FormId) -> ([u8], Size) {
  (@senses.bytes[@ends[form]..], @ends[form + 1] - @ends[form])
}

// These two are hints that a form's senses will be needed, to be given in this order. They accept
// any number.
pub inline fn Dictionary.prefetch_form(self, form: Size) { @ends.prefetch(form) }

pub inline fn Dictionary.prefetch_senses(self, form: Size) {
  if @ends.get(form) is some(start) {
    @senses.bytes.prefetch(start)
    @senses.bytes.prefetch(start + padding - 1)
  }
}

// One row of the dictionary. `written` is the form as the row has it, with any capitals.
data Sense { written: Str, meaning: Str }

// Returns none if there's no | in the row.
inline fn Sense.of(row: Str) -> Sense? {
  (written, meaning) = row.cut('|')
  Sense { written: written.trim(), meaning: (try meaning).trim() }
}

pub simd fn parse(text: Str) -> Dictionary {
  var forms = Spellings(), all = List<(FormId, Str)>()
  most = text.bytes.count(byte => byte == '|')
  forms.reserve(most)
  all.reserve(most)
  for row in rows.rows(text) {
    Sense { written, meaning } = Sense.of(row.text) else fail row.mistake("expected FORM | MEANING")
    if meaning.is_empty() { fail row.mistake("the meaning is missing") }
    form = if letters.is_plain(written) {
      forms.add(written)
    } else {
      forms.add(row.spelling(written))
    }

    all.push((form, row.text))
  }

  if not all.is_sorted_by(row => row.0) { all.sort_by_int(row => row.0) }

  var senses = "", ends = List<Size>.filled(forms.count() + 1, 0), of_form = List<Sense>()
  var meanings = Map<FormId, List<Span>>(), first = Span {}
  senses.reserve(text.size + padding)
  for (form, row) in all {
    sense = Sense.of(row) else panic("the row was read above")
    if ends[form + 1] == 0 { of_form.clear() }
    if of_form.has(sense) { continue }

    of_form.push(sense)
    meaning = add_line(edit senses, sense)
    ends[form + 1] = senses.size
    if of_form.size == 1 {
      first = meaning
    } else {
      meanings.get_or_insert_by(form, () => [first]).push(meaning)
    }
  }

  senses.add("\0".repeat(padding))
  Dictionary { forms, senses, ends, meanings }
}

// Makes a form of each word on a reader's list that the dictionary lacks. `listed` leads from each
// spelling to how it's written.
pub fn Dictionary.add_listed(edit self, listed: Map<Text, Text>) {
  claim every form: Text {
    @forms.all.has(form.bytes) == ((old @forms.all).has(form.bytes) or listed.has(form))
  }

  @senses.truncate(@senses.size - padding)
  for spelling, written in listed {
    if @has(spelling) { continue }

    _ = @forms.add(spelling)
    _ = add_line(edit @senses, Sense { written, meaning: "(on your list)" })
    @ends.push(@senses.size)
  }

  @senses.add("\0".repeat(padding))
}

// Returns where the meaning is. A form is one word, so only the meaning can be unsafe to print.
fn add_line(edit out: Text, sense: Sense) -> Span {
  out.add("{sense.written}: ")
  start = out.size
  if letters.is_plainly_printable(sense.meaning) {
    out.add(sense.meaning)
  } else {
    out.add(printf.replace_control_chars(sense.meaning))
  }

  end = out.size
  out.push('\n')
  Span { start, end }
}

test "a form keeps each of its senses once" {
  dictionary = parse("Mai | May\nci|dog\nmai | that\nci | dog")
  expect dictionary.forms.count() == 2
  expect (dictionary.forms.at(0), dictionary.senses_of(0)) == ("mai", "Mai: May\nmai: that\n")
  expect (dictionary.forms.at(1), dictionary.senses_of(1)) == ("ci", "ci: dog\n")
}

test "short senses have the form once, as it's first written, and each meaning once" {
  dictionary = parse("Mai | May\nci | dog\nmai | that: see taw\nMAI | May\nmai | a; b")
  expect dictionary.short_senses_of(0) == "Mai: May; that: see taw; a; b"
  expect dictionary.short_senses_of(1) == "ci: dog"
}

test "meanings that are printed alike are one in the short senses" {
  expect parse("ci | a\u{1}\nci | a\u{2}").short_senses_of(0) == "ci: a\u{fffd}"
}

test "no form is unsafe to print" {
  for code in 0..0x2100 {
    c = Char.of(u32(code)) else panic("there are no surrogates this low")
    if c.is_unsafe_to_print() {
      expect parse("c{c}i | dog") fails rows.Mistake { line: 1, .. }
    }
  }
}

expect parse("ci | dog\ncath") fails rows.Mistake { line: 2, message: "expected FORM | MEANING" }
expect parse("ci |") fails rows.Mistake { line: 1, message: "the meaning is missing" }
expect parse("ar ôl | after") fails rows.Mistake { line: 1, message: "\"ar ôl\" isn't one word" }
