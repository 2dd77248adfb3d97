// The group's dictionary, whose rows look like `cath | cat`.
import ./rows

// One row of the dictionary. `written` is the form as the row has it, with any capitals.
pub data Sense { written: Text, meaning: Text }

// A form may have several rows, as de does for south and right. The keys are spellings.
pub type Dictionary { pub readonly senses: Map<Text, List<Sense>> }

pub fn parse(text: Str) -> Dictionary {
  var senses = Map<Text, List<Sense>>()
  for row in rows.rows(text) {
    (form, some(meaning)) = row.text.cut('|') else fail row.mistake("expected FORM | MEANING")
    sense = Sense { written: form.trim(), meaning: meaning.trim() }
    if sense.meaning.is_empty() { fail row.mistake("the meaning is missing") }
    senses.get_or_insert(row.spelling(sense.written), []).push_unique(sense)
  }

  Dictionary { senses }
}

test "a form keeps each of its senses once" {
  dictionary = parse("Mai | May\nci|dog\nmai | that\nci | dog")
  expect dictionary.senses.keys() == ["mai", "ci"]
  expect dictionary.senses["mai"].map(sense => sense.written) == ["Mai", "mai"]
  expect dictionary.senses["ci"] == [Sense { written: "ci", meaning: "dog" }]
}

expect parse("ci | dog\ncath") fails rows.Mistake { line: 2, message: "expected FORM | MEANING" }
expect parse("ci |") fails rows.Mistake { line: 1, message: "the meaning is missing" }
expect parse("ar ôl | after") fails rows.Mistake { line: 1, message: "\"ar ôl\" isn't one word" }
