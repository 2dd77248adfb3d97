// Finds every way to get a word from the dictionary's forms, and ranks them by the word before it.
// Every word here is a spelling.
import ./changes { Change }
import ./dictionary { Dictionary }
import ./ending_index { EndingIndex }
import ./endings { Ending }

// A way to get a word: a form, then any ending, and then any change. `ending` and `change` are
// positions in their tables.
pub data Way { form: Text, ending: Size? = none, change: Size? }

// Says whether making the change to `form` gives `word`.
pub spec fn yields(change: Change, form: [u8], word: [u8]) -> Bool {
  form.starts_with(change.from.bytes) and word == change.to.bytes + form[change.from.size..]
}

// Says whether giving `form` the ending makes `word`.
spec fn inflects(ending: Ending, form: [u8], word: [u8]) -> Bool {
  form.ends_with(ending.from.bytes)
    and word == form[..form.size - ending.from.size] + ending.to.bytes
}

// Says whether `word` is what this change, or none, makes of `unchanged`.
spec fn changes_to(change: Size?, unchanged: Str, word: Str, changes: [Change]) -> Bool {
  match change {
    none => unchanged == word
    some(at) => at < changes.size and yields(changes[at], unchanged.bytes, word.bytes)
  }
}

spec fn explains(way: Way, word: Str, changes: [Change], endings: [Ending]) -> Bool {
  match way.ending {
    none => changes_to(way.change, way.form, word, changes)
    some(at) => at < endings.size and any inflected: Text {
      inflects(endings[at], way.form.bytes, inflected.bytes)
        and changes_to(way.change, inflected, word, changes)
    }
  }
}

// Says whether the way's form is in the dictionary, and the way gives the word.
pub spec fn is_way_of(
  way: Way,
  word: Str,
  dictionary: Dictionary,
  changes: [Change],
  endings: [Ending],
) -> Bool {
  dictionary.forms.all.has(way.form.bytes) and explains(way, word, changes, endings)
}

// Says whether `form` is the word with an apostrophe in front, as 'na is for na.
pub spec fn is_clipped_form(form: [u8], word: [u8]) -> Bool { form == "'".bytes + word }

pub spec fn has_clipped_form(word: Str, dictionary: Dictionary) -> Bool {
  dictionary.forms.all.has("'".bytes + word.bytes)
}

// Says whether the way is its form as it stands.
spec fn stands(way: Way) -> Bool { way.ending is none and way.change is none }

// Having no ending, or no change, counts as coming before the table's first.
spec fn row(position: Size?) -> Int {
  if position is some(at) { at } else { -1 }
}

// Ways go by their endings' rows and then by their changes'. A clipped form comes before the
// bare word.
spec fn precedes(first: Way, second: Way) -> Bool {
  if first.ending != second.ending { return row(first.ending) < row(second.ending) }
  if first.change != second.change { return row(first.change) < row(second.change) }

  stands(first) and is_clipped_form(first.form.bytes, second.form.bytes)
}

spec fn is_in_table_order(ways: [Way]) -> Bool {
  every later in 0..ways.size {
    every earlier in 0..later { precedes(ways[earlier], ways[later]) }
  }
}

// Says whether the ways that could tie, after some word, are in the tables' order.
pub spec fn has_ties_in_order(ways: [Way], endings: [Ending]) -> Bool {
  every later in 0..ways.size {
    every earlier in 0..later {
      (first, second) = (ways[earlier], ways[later])
      is_simpler(first, second, endings)
        or is_simpler(second, first, endings)
        or precedes(first, second)
    }
  }
}

// Returns the one spelling that the change would turn into `word`, if there is one.
fn undo(change: Change, word: Str) -> Text? {
  claim every form: Text {
    yields(change, form.bytes, word.bytes) == (result == some(form))
  }

  change.from + try word.strip_prefix(change.to)
}

// Returns the one spelling that the ending would turn into `word`, if there is one.
fn undo_ending(ending: Ending, word: Str) -> Text? {
  claim every form: Text {
    inflects(ending, form.bytes, word.bytes) == (result == some(form))
  }

  stem = try word.strip_suffix(ending.to)
  stem + ending.from
}

// What a word may have been before its change, if it has had one. It needn't be a form.
data Unchanged { word: Text, change: Size? }

// Returns the word itself first, and then goes in the table's order.
fn undo_changes(word: Str, changes: [Change]) -> List<Unchanged> {
  claim every each: Unchanged {
    result.has(each) == changes_to(each.change, each.word, word, changes)
  }

  claim every later in 0..result.size {
    every earlier in 0..later { row(result[earlier].change) < row(result[later].change) }
  }

  var found: List<Unchanged> = [Unchanged { word, change: none }]
  for at, change in changes {
    if undo(change, word) is some(earlier) { found.push(Unchanged { word: earlier, change: at }) }
  }

  found
}

// Returns the positions of the endings that may have made one of the words, in the table's order.
fn endings_to_try(unchanged: [Unchanged], index: EndingIndex) -> List<Size> {
  claim every at in result { at < index.endings.size }
  claim every later in 0..result.size {
    every earlier in 0..later { result[earlier] < result[later] }
  }

  claim has_fitting(result, unchanged, index.endings)

  var found = List<Size>()
  for done, each in unchanged {
    invariant every at in found { at < index.endings.size }
    invariant has_fitting(found, unchanged[..done], index.endings)

    found.append(index.fitting(each.word))
  }

  found.sort()
  found.dedup()
  found
}

spec fn has_fitting(positions: [Size], unchanged: [Unchanged], endings: [Ending]) -> Bool {
  every each in unchanged {
    every at, ending in endings {
      if each.word.bytes.ends_with(ending.to.bytes) {
        any position in positions { position == at }
      }
    }
  }
}

// Says whether the way's ending is before this row, or is at it with a change that's done.
spec fn is_tried(way: Way, ending: Int, done: [Unchanged]) -> Bool {
  row(way.ending) < ending
    or (row(way.ending) == ending and any each in done { each.change == way.change })
}

// Returns every way to get `word`, in the order of the endings and then of the changes.
pub fn trace_back(
  word: Str,
  dictionary: Dictionary,
  changes: [Change],
  endings: [Ending],
  ending_index: EndingIndex,
) -> List<Way> {
  proved require ending_index.endings == endings

  // A way is suggested exactly when its form is in the dictionary and it gives the word.
  claim every way: Way {
    result.has(way) == is_way_of(way, word, dictionary, changes, endings)
  }

  claim is_in_table_order(result)

  unchanged = undo_changes(word, changes)
  var found = List<Way>()
  for index, each in unchanged {
    invariant is_in_table_order(found) and every way: Way {
      found.has(way)
        == (is_way_of(way, word, dictionary, changes, endings)
          and is_tried(way, -1, unchanged[..index]))
    }

    if dictionary.has(each.word) { found.push(Way { form: each.word, change: each.change }) }
  }

  to_try = endings_to_try(unchanged, ending_index)
  prove every way: Way {
    if is_way_of(way, word, dictionary, changes, endings) and way.ending is some(at) {
      to_try.has(at)
    }
  }

  for done, at in to_try {
    invariant is_in_table_order(found) and every way: Way {
      found.has(way)
        == (is_way_of(way, word, dictionary, changes, endings)
          and row(way.ending) < (to_try.get(done) else endings.size))
    }

    for index, each in unchanged {
      invariant is_in_table_order(found) and every way: Way {
        found.has(way)
          == (is_way_of(way, word, dictionary, changes, endings)
            and is_tried(way, at, unchanged[..index]))
      }

      if undo_ending(endings[at], each.word) is some(form) and dictionary.has(form) {
        found.push(Way { form, ending: at, change: each.change })
      }
    }
  }

  found
}

fn Way.is_called(self, before: Text?, changes: [Change]) -> Bool {
  @change is some(at) and before is some(word) and changes[at].cues.has(word)
}

// How well a way fits the word before it. Lower is likelier, and the parts count in turn.
fn Way.fit(self, before: Text?, changes: [Change], endings: [Ending]) -> (Bool, Bool, Bool, Int) {
  is_called = @is_called(before, changes)
  taken_off = if @ending is some(at) { endings[at].from.char_count() } else { 0 }
  (not is_called, @ending is not none, @change is not none, -taken_off)
}

pub spec fn is_called_for(way: Way, before: Text?, changes: [Change]) -> Bool {
  way.change is some(at)
    and at < changes.size
    and before is some(word)
    and changes[at].cues.has(word)
}

// Says whether the way needs a change that the word before doesn't call for.
spec fn is_uncalled(way: Way, before: Text?, changes: [Change]) -> Bool {
  way.change is not none and not is_called_for(way, before, changes)
}

spec fn letters_off(way: Way, endings: [Ending]) -> Int {
  if way.ending is some(at) and at < endings.size { endings[at].from.char_count() } else { 0 }
}

// No ending comes first, then no change, and then the ending that takes off more letters.
spec fn is_simpler(first: Way, second: Way, endings: [Ending]) -> Bool {
  if (first.ending is none) != (second.ending is none) { return first.ending is none }
  if (first.change is none) != (second.change is none) { return first.change is none }

  letters_off(first, endings) > letters_off(second, endings)
}

// The claims' own measure of a fit. A change that's called for comes before all else.
spec fn is_likelier(
  first: Way,
  second: Way,
  before: Text?,
  changes: [Change],
  endings: [Ending],
) -> Bool {
  is_called = is_called_for(first, before, changes)
  if is_called != is_called_for(second, before, changes) { return is_called }

  is_simpler(first, second, endings)
}

// Says whether the ways go by fit and then by the tables' order, so that none is there twice.
spec fn is_in_order(ways: [Way], before: Text?, changes: [Change], endings: [Ending]) -> Bool {
  every later in 0..ways.size {
    every earlier in 0..later {
      (first, second) = (ways[earlier], ways[later])
      is_likelier(first, second, before, changes, endings)
        or (not is_likelier(second, first, before, changes, endings) and precedes(first, second))
    }
  }
}

// Puts the likeliest ways first. Those that fit equally well keep their order.
pub fn rank(ways: [Way], before: Text?, changes: [Change], endings: [Ending]) -> List<Way> {
  require every way in ways {
    (if way.change is some(at) { at < changes.size })
      and if way.ending is some(at) { at < endings.size }
  }

  // The word before never rules a way out.
  claim is_permutation(result, ways)

  // Changes that it calls for come first, and then the word as it stands.
  claim every later in 0..result.size {
    every earlier in 0..later {
      if is_called_for(result[later], before, changes) {
        is_called_for(result[earlier], before, changes)
      } else if stands(result[later]) {
        stands(result[earlier]) or is_called_for(result[earlier], before, changes)
      }
    }
  }

  claim if has_ties_in_order(ways, endings) { is_in_order(result, before, changes, endings) }

  ways.sorted_by(way => way.fit(before, changes, endings))
}

// A word's ways, likeliest first. The first `likeliest` of them fit equally well.
pub data Gloss {
  word: Text,
  ways: List<Way>,
  likeliest: Size,
  is_clipped: Bool = false,   // An apostrophe just before the word may be part of it.
  is_doubtful: Bool = false,  // Its first way needs a change that the word before doesn't call for.
} where likeliest <= ways.size and (likeliest > 0 or ways.is_empty())

// Says whether the gloss has all of its word's ways, and nothing else.
pub spec fn Gloss.is_complete(
  self,
  dictionary: Dictionary,
  changes: [Change],
  endings: [Ending],
) -> Bool {
  every way: Way {
    @ways.has(way)
      == (is_way_of(way, @word, dictionary, changes, endings)
        or (@is_clipped
          and stands(way)
          and is_clipped_form(way.form.bytes, @word.bytes)
          and dictionary.forms.all.has(way.form.bytes)))
  }
}

// Says whether the ways are in order, `likeliest` covers just those that tie with the first, and
// `is_doubtful` is right.
pub spec fn Gloss.is_ranked(self, before: Text?, changes: [Change], endings: [Ending]) -> Bool {
  is_in_order(@ways, before, changes, endings)
    and @is_doubtful == (@ways.size > 0 and is_uncalled(@ways[0], before, changes))
    and every at, way in @ways {
      (at < @likeliest) == not is_likelier(@ways[0], way, before, changes, endings)
    }
}

pub fn Gloss.of(
  word: Str,
  ways: [Way],
  before: Text?,
  changes: [Change],
  endings: [Ending],
) -> Gloss {
  claim result.word == word and not result.is_clipped and is_permutation(result.ways, ways)
  claim if has_ties_in_order(ways, endings) { result.is_ranked(before, changes, endings) }

  // allow(slow-guard): the check loops over one word's few ways, once for each gloss.
  ranked = rank(ways, before, changes, endings)
  worse = ranked.find_where(
    way => way.fit(before, changes, endings) != ranked[0].fit(before, changes, endings)
  )
  is_doubtful =
    ranked.first() is some(way) and way.change is not none and not way.is_called(before, changes)
  Gloss { word, ways: ranked, likeliest: worse else ranked.size, is_doubtful }
}

// Returns the word's gloss when it comes straight after an apostrophe, or none if the word with one
// in front isn't a form. Call it on the gloss that the word has with no word before.
pub fn Gloss.clipped(self, dictionary: Dictionary, changes: [Change], endings: [Ending]) -> Gloss? {
  claim (result is not none) == has_clipped_form(@word, dictionary)
  claim if result is some(gloss) { gloss.word == @word and gloss.is_clipped }
  claim if result is some(gloss)
      and not @is_clipped
      and @is_complete(dictionary, changes, endings)
      and @is_ranked(none, changes, endings) {
    gloss.is_complete(dictionary, changes, endings) and gloss.is_ranked(none, changes, endings)
  }

  form = "'" + @word
  if not dictionary.has(form) { return none }

  ways = [Way { form, change: none }] + @ways
  Gloss { ..Gloss.of(@word, ways, none, changes, endings), is_clipped: true }
}
