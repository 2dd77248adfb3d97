// The group's dictionary, whose rows look like `cath | cat`.
import printf
import ./letters
import ./rows
import ./spellings { Spellings }

// A form's number in the dictionary.
pub type FormId = Size

// How many zeros follow the last sense, so that any sense can be read this many bytes at a time.
pub const padding = 32

// A form may have several rows, as de does for south and right. `senses` has a line for each, and
// `ends` has a 0 and then the end of each form's lines.
pub type Dictionary { pub readonly forms: Spellings, senses: Text, ends: List<Size> }

pub fn Dictionary.has(self, form: Str) -> Bool { @forms.number_of(form) is not none }

// Returns a line such as "Mai: May" for each of the form's senses. They're safe to print.
pub inline fn Dictionary.senses_of(self, form: FormId) -> Str {
  @senses[@ends[form]..@ends[form + 1]]
}

// Returns bytes that start with `senses_of(form)` and go on for at least `padding` more, and how
// many of them are the senses.
pub inline fn Dictionary.padded_senses_of(self, form: FormId) -> ([u8], Size) {
  (@senses.bytes[@ends[form]..], @ends[form + 1] - @ends[form])
}

// These two are hints that a form's senses will be needed, to be given in this order. They accept
// any number.
pub inline fn Dictionary.prefetch_form(self, form: Size) { @ends.prefetch(form) }

pub inline fn Dictionary.prefetch_senses(self, form: Size) {
  if @ends.get(form) is some(start) {
    @senses.bytes.prefetch(start)
    @senses.bytes.prefetch(start + padding - 1)
  }
}

// One row of the dictionary. `written` is the form as the row has it, with any capitals.
data Sense { form: FormId, written: Str, meaning: Str }

pub fn parse(text: Str) -> Dictionary {
  var forms = Spellings(), all = List<Sense>()
  most = text.count("\n") + 1
  forms.reserve(most)
  all.reserve(most)
  for row in rows.rows(text) {
    (before, some(after)) = row.text.cut('|') else fail row.mistake("expected FORM | MEANING")
    (written, meaning) = (before.trim(), after.trim())
    if meaning.is_empty() { fail row.mistake("the meaning is missing") }
    form = if letters.is_plain(written) {
      forms.add(written)
    } else {
      forms.add(row.spelling(written))
    }

    all.push(Sense { form, written, meaning })
  }

  if not all.is_sorted_by(sense => sense.form) { all.sort_by_int(sense => sense.form) }

  var senses = "", ends = List<Size>.filled(forms.count() + 1, 0), first = 0
  senses.reserve(text.size + padding)
  for at, sense in all {
    if sense.form != all[first].form { first = at }
    if not all[first..at].has(sense) { add_line(edit senses, sense) }
    ends[sense.form + 1] = senses.size
  }

  senses.add("\0".repeat(padding))
  Dictionary { forms, senses, ends }
}

fn add_line(edit out: Text, sense: Sense) {
  start = out.size
  out.add("{sense.written}: {sense.meaning}")
  if not letters.is_plainly_printable(out[start..]) {
    safe = printf.replace_control_chars(out[start..])
    out.truncate(start)
    out.add(safe)
  }

  out.push('\n')
}

test "a form keeps each of its senses once" {
  dictionary = parse("Mai | May\nci|dog\nmai | that\nci | dog")
  expect dictionary.forms.count() == 2
  expect (dictionary.forms.at(0), dictionary.senses_of(0)) == ("mai", "Mai: May\nmai: that\n")
  expect (dictionary.forms.at(1), dictionary.senses_of(1)) == ("ci", "ci: dog\n")
}

expect parse("ci | dog\ncath") fails rows.Mistake { line: 2, message: "expected FORM | MEANING" }
expect parse("ci |") fails rows.Mistake { line: 1, message: "the meaning is missing" }
expect parse("ar ôl | after") fails rows.Mistake { line: 1, message: "\"ar ôl\" isn't one word" }
