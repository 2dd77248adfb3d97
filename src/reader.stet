// What one reader knows, and how each word of a story stands with them.
import ./endings { Ending }
import ./letters
import ./rows
import ./ways { Gloss, Way }

// `known` has the spellings of dictionary forms, and of any names or other words that the
// dictionary lacks. Each leads to the word as the list first has it. `known_endings` has the names
// of endings.
pub type Reader { pub readonly known: Map<Text, Text>, pub readonly known_endings: Set<Text> }
  where known.all((word, _) => not word.has(0))

// Reads words that are separated by spaces or lines. One such as +plural names some of `endings`.
pub fn parse(text: Str, endings: [Ending] = []) -> Reader {
  var known = Map<Text, Text>(), known_endings = Set<Text>()
  names = Set.of(endings.map(ending => ending.name))
  for row in rows.rows(text) {
    for word in row.text.words() {
      if word.strip_prefix("+") is some(written) {
        name = letters.spelling(written)
        if not names.has(name) { fail row.mistake("\"{word}\" isn't a name in endings.txt") }

        known_endings.add(name)
      } else {
        _ = known.get_or_insert(row.spelling(word), word)
      }
    }
  }

  Reader { known, known_endings }
}

// A glossary has its sections in this order.
pub table Standing | heading: Str {
  new              | "New words"
  new_ending       | "New endings"
  untraced         | "Not in the dictionary"
  probably_known   | "Probably known"
  known            | "Known"
}

pub inline fn Standing.counts_as_known(self) -> Bool {
  (self == :known) | (self == :probably_known)
}

// Says whether the way has an ending whose name the reader hasn't listed.
pub spec fn Reader.lacks_ending(self, way: Way, endings: [Ending]) -> Bool {
  way.ending is some(at) and at < endings.size and not @known_endings.has(endings[at].name)
}

pub spec fn Reader.knows(self, way: Way, endings: [Ending]) -> Bool {
  @known.has(way.form) and not @lacks_ending(way, endings)
}

// Returns the name of the way's ending, if it has one that the reader hasn't listed.
pub fn Reader.new_ending(self, way: Way, endings: [Ending]) -> Text? {
  claim (result is not none) == @lacks_ending(way, endings)
  claim if result is some(name) { way.ending is some(at) and name == endings[at].name }

  name = endings[try way.ending].name
  if @known_endings.has(name) { none } else { name }
}

fn Reader.is_new(self, way: Way, endings: [Ending]) -> Bool {
  claim result == not @knows(way, endings)

  not @known.has(way.form) or @new_ending(way, endings) is not none
}

// Returns the first way that ties for likeliest and that the reader doesn't know, if there is one.
pub fn Reader.to_learn(self, gloss: Gloss, endings: [Ending]) -> Way? {
  claim (result is none) == every at in 0..gloss.likeliest { @knows(gloss.ways[at], endings) }
  claim if result is some(way) { gloss.ways.has(way) and not @knows(way, endings) }

  // Where unknown ways tie, it's the first of them.
  claim every at in 0..gloss.likeliest {
    if not @knows(gloss.ways[at], endings)
        and every earlier in 0..at { @knows(gloss.ways[earlier], endings) } {
      result == some(gloss.ways[at])
    }
  }

  gloss.ways[..gloss.likeliest].first_where(way => @is_new(way, endings))
}

pub fn Reader.standing(self, gloss: Gloss, endings: [Ending]) -> Standing {
  // A glossary leaves out known words, so a word is only that if the reader knows every way, and
  // the first needs no change or one that's called for.
  claim (result == :known)
    == (not gloss.ways.is_empty()
      and not gloss.is_doubtful
      and every way in gloss.ways { @knows(way, endings) })

  // A word that may need an unlisted ending is never left out, and never counts as known if that
  // way is starred.
  claim every index, way in gloss.ways {
    if way.ending is some(at) and at < endings.size and not @known_endings.has(endings[at].name) {
      result != :known and (index >= gloss.likeliest or result != :probably_known)
    }
  }

  // The other sections.
  claim (result == :untraced) == gloss.ways.is_empty()
  claim (result == :new) == any at in 0..gloss.likeliest { not @known.has(gloss.ways[at].form) }
  claim (result is :new | :new_ending)
    == any at in 0..gloss.likeliest { not @knows(gloss.ways[at], endings) }

  starred = gloss.ways[..gloss.likeliest]
  if starred.is_empty() { return :untraced }
  if starred.any(way => not @known.has(way.form)) { return :new }
  if starred.any(way => @is_new(way, endings)) { return :new_ending }

  may_be_new = gloss.is_doubtful or gloss.ways.any(way => @is_new(way, endings))
  if may_be_new { :probably_known } else { :known }
}
