// What a story is traced for, which decides how much of the work can be left undone.
import ./lexicon { Familiarity, Kind }

pub type Purpose =
  | score          // To count the words that are known, and what there is to learn.
  | glossary       // To list every word but those under "Known".
  | full_glossary  // To list every word.

// Says whether a word only has to be counted, and needs no use. A score has no need of any word
// whose ways are all known, but a glossary may have to list one that has changed.
pub inline table Purpose.may_skip(self, familiarity: Familiarity) -> Bool {
  :score    | :known_changed or :known_as_printed => true
  :glossary | :known_as_printed                   => true
  _         | _                                   => false
}

// Says whether the word before can make a difference. For a word with one way, it only affects the
// entry and the choice between "Known" and "Probably known", which a score doesn't show.
pub inline table Purpose.needs_cue(self, kind: Kind) -> Bool {
  _                           | :traced  => true
  :glossary or :full_glossary | :changed => true
  _                           | _        => false
}
