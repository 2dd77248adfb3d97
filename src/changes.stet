// The group's table of changes, whose rows look like `nasal | c>ngh t>nh | fy yn`.
import ./letters
import ./rows

// Replaces the opening `from` with `to`. Either may be empty, as when gardd loses its g or afal
// gains an h. `cues` has the words that call for this change in the word after them.
pub data Change { name: Text, from: Text, to: Text, cues: Set<Text> }
  where not to.has(0) and cues.all(cue => not cue.is_empty() and not cue.has(0))

pub fn Change.label(self) -> Text { "{@name} {@from}>{@to}" }

// Rows that give the same change under the same name pool their cues.
pub fn parse(text: Str) -> List<Change> {
  var cues_of = Map<(Text, Text, Text), Set<Text>>()
  for row in rows.rows(text) {
    [written, pairs, cue_words] = row.text.split('|').map(cell => cell.trim())
      else fail row.mistake("expected NAME | FROM>TO ... | WORDS BEFORE")

    if written.is_empty() { fail row.mistake("the change's name is missing") }
    name = letters.without_ligatures(written)
    if pairs.is_empty() { fail row.mistake("expected a change such as c>g") }
    cues = cue_words.words().map(cue => row.spelling(cue))
    for pair in pairs.words() {
      (from, to) = row.sides(pair) else fail row.mistake("expected a change such as c>g")
      cues_of.get_or_insert((name, from, to), Set()).extend(cues)
    }
  }

  cues_of.map(((name, from, to), cues) => Change { name, from, to, cues })
}
