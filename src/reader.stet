// What one reader knows, and how each word of a story stands with them.
import ./endings { Ending }
import ./forms { Gloss }
import ./letters
import ./rows

// `known` has the spellings of dictionary forms, and of any names or other words that the
// dictionary lacks. Each leads to the word as the list first has it. `known_endings` has the names
// of endings.
pub type Reader { pub readonly known: Map<Text, Text>, pub readonly known_endings: Set<Text> }
  where known.all((word, _) => not word.has(0))

// Reads words that are separated by spaces or lines. One such as +plural names some of `endings`.
pub fn parse(text: Str, endings: [Ending] = []) -> Reader {
  var known = Map<Text, Text>(), known_endings = Set<Text>()
  for row in rows.rows(text) {
    for word in row.text.words() {
      if word.strip_prefix("+") is some(written) {
        name = letters.spelling(written)
        if not endings.any(ending => ending.name == name) {
          fail row.mistake("\"{word}\" isn't a name in endings.txt")
        }

        known_endings.add(name)
      } else {
        _ = known.get_or_insert(row.spelling(word), word)
      }
    }
  }

  Reader { known, known_endings }
}

// A glossary has its sections in this order.
pub table Standing | heading: Str {
  new              | "New words"
  untraced         | "Not in the dictionary"
  probably_known   | "Probably known"
  known            | "Known"
}

// Returns what the reader has to learn for this word to count as known: a form that ties for
// likeliest, or the word itself if it has no forms. Returns none if it counts already.
pub fn Reader.to_learn(self, gloss: Gloss) -> Text? {
  claim (result is none)
    == (not gloss.forms.is_empty()
      and every at in 0..gloss.likeliest { @known.has(gloss.forms[at].form) })

  claim if result is some(word) {
    if gloss.forms.is_empty() { word == gloss.word } else { not @known.has(word) }
  }

  // Where unknown forms tie, it's the first of them.
  claim every at in 0..gloss.likeliest {
    form = gloss.forms[at].form
    if not @known.has(form) and every earlier in 0..at { @known.has(gloss.forms[earlier].form) } {
      result == some(form)
    }
  }

  if gloss.forms.is_empty() { return gloss.word }

  gloss.forms[..gloss.likeliest].first_where(each => not @known.has(each.form))?.form
}

pub fn Reader.standing(self, gloss: Gloss) -> Standing {
  // A glossary leaves out known words, so a word is only that if it can't be new to the reader.
  claim (result == :known)
    == (not gloss.forms.is_empty()
      and every candidate in gloss.forms { @known.has(candidate.form) })

  // The other sections.
  claim (result == :untraced) == gloss.forms.is_empty()
  claim (result == :new) == any at in 0..gloss.likeliest { not @known.has(gloss.forms[at].form) }

  if @to_learn(gloss) is not none {
    return if gloss.forms.is_empty() { :untraced } else { :new }
  }

  if gloss.forms.all(candidate => @known.has(candidate.form)) { :known } else { :probably_known }
}
