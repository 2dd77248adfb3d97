// How much of a story a reader knows, and the reading order that follows from it.
import ./glosses { Verdict }
import ./keys { Key, no_key }
import ./probing { home, is_between, is_full_between, next_slot }
import ./study { Study }
import ./tracer { Tracer, Use }

// `words` and `known` count every repeat. `to_learn` counts cath, gath and chath as one, and
// all the endings of one name as another.
pub data Score { words: Size, known: Size, to_learn: Size } where known <= words

// Scores one story after another. Its lists are only scratch space.
pub type Scorer { met: List<u64> = [], untraced: List<Key> = [], slots: List<u32> = [] }

pub fn Scorer.new() -> Scorer { Scorer {} }

spec fn is_to_learn(use: Use) -> Bool { use.standing is :new | :new_ending | :untraced }

// The form that the reader has to learn for a word, if there is one.
spec fn new_form_of(use: Use, verdicts: [Verdict]) -> u32? {
  if use.standing is not :new { return none }
  if use.kind is :traced { (try verdicts.get(use.gloss)).new_form } else { use.form }
}

// How many different forms the words have for the reader to learn.
spec fn count_new_forms(uses: [Use], verdicts: [Verdict]) -> Int {
  last = uses.last() else return 0
  (earlier, form) = (uses[..uses.size - 1], new_form_of(last, verdicts))
  is_repeat = any use in earlier { new_form_of(use, verdicts) == form }
  count_new_forms(earlier, verdicts) + Int(form is not none and not is_repeat)
}

// How many different words have no ways. Each word has a key of its own.
spec fn count_untraced(uses: [Use]) -> Int {
  last = uses.last() else return 0
  earlier = uses[..uses.size - 1]
  is_repeat = any use in earlier { use.standing is :untraced and use.key == last.key }
  count_untraced(earlier) + Int(last.standing is :untraced and not is_repeat)
}

// Says whether some word's verdict is to learn the name of the ending at this position.
spec fn teaches(uses: [Use], verdicts: [Verdict], ending: Int) -> Bool {
  any use in uses {
    use.kind is :traced and verdicts.get(use.gloss)?.new_ending is some(at) and at == ending
  }
}

spec fn count_names(uses: [Use], verdicts: [Verdict], endings: Int) -> Int {
  range_list(0, endings).count(ending => teaches(uses, verdicts, ending))
}

spec fn count_keys(all: [Key]) -> Int {
  last = all.last() else return 0
  count_keys(all[..all.size - 1]) + Int(not all[..all.size - 1].has(last))
}

// Scores the story that the tracer read last.
pub simd fn Scorer.score(edit self, tracer: Tracer, study: Study) -> Score {
  claim result.words == tracer.word_count()
  claim result.words - result.known == tracer.uses().count(use => is_to_learn(use))
  claim result.to_learn
    == count_new_forms(tracer.uses(), tracer.glosses.verdicts)
      + count_untraced(tracer.uses())
      + count_names(tracer.uses(), tracer.glosses.verdicts, study.language.endings.size)

  (found, verdicts) = (tracer.uses(), tracer.glosses.verdicts[..])
  @met.clear()
  @met.grow_to(study.language.dictionary.forms.count() / 64 + 1, 0)
  @untraced.grow_to(found.size, no_key)

  // This loop only branches for a new word that's :traced. `met` has a bit for each new form so
  // far.
  edit met = @met[..]
  edit untraced = @untraced[..]
  var unknown = 0, new_forms = 0, untraced_count = 0
  for at, use in found {
    invariant unknown == found[..at].count(each => is_to_learn(each)) and 0 <= untraced_count <= at
    invariant new_forms == count_new_forms(found[..at], verdicts)
    invariant count_keys(untraced[..untraced_count]) == count_untraced(found[..at])
    invariant every form in 0..64 * met.size {
      has_bit(met[form / 64], form % 64)
        == any each in found[..at] { new_form_of(each, verdicts) is some(id) and id == form }
    }

    invariant every key: Key {
      untraced[..untraced_count].has(key)
        == any each in found[..at] { each.standing is :untraced and each.key == key }
    }

    unknown += Int(not use.standing.counts_as_known())

    (form, is_new) = form_to_learn(use, verdicts)
    bit = u64(Int(is_new)) << (form % 64)
    edit bits = met[form / 64]
    new_forms += Int((bit & ~bits) != 0)
    bits |= bit

    is_untraced = use.standing == :untraced
    untraced[untraced_count] = use.key
    untraced_count += Int(is_untraced)
    prove found[..at + 1] == found[..at] + [use]
  }

  var to_learn = new_forms + count_distinct(untraced[..untraced_count], edit @slots)
  to_learn += count_new_endings(found, verdicts, study.language.endings.size)
  Score { words: tracer.word_count(), known: tracer.word_count() - unknown, to_learn }
}

// Returns a FormId, and whether the word has it to teach. If it hasn't, the FormId may be any.
inline fn form_to_learn(use: Use, verdicts: [Verdict]) -> (u32, Bool) {
  is_new = use.standing == :new
  if not (is_new & (use.kind == :traced)) { return (use.form, is_new) }

  new_form = verdicts[use.gloss].new_form
  (new_form else 0, new_form is not none)
}

// Counts each name once. `endings` is how many the group has.
fn count_new_endings(uses: [Use], verdicts: [Verdict], endings: Size) -> Size {
  claim result == count_names(uses, verdicts, endings)

  if endings == 0 { return 0 }

  var is_needed = List.filled(endings, false)
  for index, use in uses {
    invariant is_needed.size == endings
      and every at in 0..endings { is_needed[at] == teaches(uses[..index], verdicts, at) }

    if use.kind is :traced and verdicts[use.gloss].new_ending is some(at) { is_needed[at] = true }
  }

  is_needed.count(each => each)
}

// `slots` becomes a hash table of positions in `all`, each plus 1.
fn count_distinct(all: [Key], edit slots: List<u32>) -> Size {
  claim result == count_keys(all)

  size = 8 << all.size.bit_width()
  slots.clear()
  slots.grow_to(size, 0)
  var count = 0
  for position, key in all {
    invariant every at, slot in slots {
      slot == 0
        or (slot <= position and is_full_between(slots, home(all[slot - 1].hash(), size), at))
    }

    invariant every done in all[..position] {
      any slot in slots { slot != 0 and all[slot - 1] == done }
    }

    start = home(key.hash(), size)
    var at = start
    while slots[at] != 0 and not all[slots[at] - 1].matches(key) {
      invariant every passed in 0..size {
        if is_between(passed, start, at) { slots[passed] != 0 and all[slots[passed] - 1] != key }
      }

      at = next_slot(at, size)
    }

    prove (slots[at] != 0) == all[..position].has(key)
    count += Int(slots[at] == 0)
    slots[at] = u32(position + 1)
  }

  count
}

// Returns the share that's known in tenths of a percent, rounded down.
pub fn Score.per_mille(self) -> Int {
  claim 0 <= result <= 1000
  claim if @words == 0 { result == 0 } else { 0 <= 1000 * @known - result * @words < @words }

  // Nobody is told that they know all of a story when they don't.
  claim (result == 1000) == (@words > 0 and @known == @words)

  if @words == 0 { 0 } else { Int(i128(@known) * 1000 / @words) }
}

pub fn Score.percent(self) -> Text { "{@per_mille() / 10}.{@per_mille() % 10}%" }

pub fn Score.summary(self) -> Text {
  noun = if @words == 1 { "word" } else { "words" }
  "{@percent()} known ({@known} of {@words} {noun}), {@to_learn} to learn"
}

pub data Scored { story: Text, score: Score }

// Says whether the reader knows a strictly larger share of `a` than of `b`. A story with no
// words has a share of 0.
spec fn is_better_known(a: Score, b: Score) -> Bool {
  a.known * max(b.words, 1) > b.known * max(a.words, 1)
}

// Says whether two stories are in the right order, given that neither is better known.
spec fn settles_tie(first: Scored, second: Scored) -> Bool {
  if (first.score.words == 0) != (second.score.words == 0) { return second.score.words == 0 }
  if first.score.to_learn != second.score.to_learn {
    return first.score.to_learn < second.score.to_learn
  }

  first.story <= second.story
}

fn comes_before(first: Scored, second: Scored) -> Bool {
  // A story with no words has nothing to offer, so it goes last.
  (a, b) = (first.score, second.score)
  if (a.words == 0) != (b.words == 0) { return b.words == 0 }

  (a_share, b_share) = (i128(a.known) * b.words, i128(b.known) * a.words)
  if a_share != b_share { return a_share > b_share }
  if a.to_learn != b.to_learn { a.to_learn < b.to_learn } else { first.story < second.story }
}

// Puts the best-known stories first, and then those with less to learn.
pub fn reading_order(stories: [Scored]) -> List<Scored> {
  claim is_permutation(result, stories)
  claim every later in 0..result.size {
    every earlier in 0..later {
      not is_better_known(result[later].score, result[earlier].score)
    }
  }

  // Among equal shares, stories with no words go last. The rest goes by fewest to learn, and then
  // by name.
  claim every later in 0..result.size {
    every earlier in 0..later {
      is_better_known(result[earlier].score, result[later].score)
        or settles_tie(result[earlier], result[later])
    }
  }

  var ordered = copy stories
  ordered.sort_with((a, b) => comes_before(a, b))
  ordered
}
