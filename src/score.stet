// How much of a story a reader knows, and the reading order that follows from it.
import ./keys { Key, no_key }
import ./tracer { Study, Tracer }

// `words` and `known` count every repeat. `to_learn` counts cath, gath and chath as one.
pub data Score { words: Size, known: Size, to_learn: Size } where known <= words

// Scores one story after another. A lesson is a form or a word that the reader has to learn. Its
// lists are only scratch space.
pub type Scorer { met: List<u64> = [], strangers: List<Key> = [], slots: List<u32> = [] }

pub fn Scorer.new() -> Scorer { Scorer {} }

// Scores the story that the tracer read last.
pub simd fn Scorer.score(edit self, tracer: Tracer, study: Study) -> Score {
  found = tracer.uses()
  lessons = study.language.dictionary.forms.count() + tracer.glosses.all.size
  @met.clear()
  @met.grow_to(lessons / 64 + 1, 0)
  @strangers.grow_to(found.size, no_key)

  // This loop has no branch on the word. `met` has a bit for each numbered lesson.
  edit met = @met[..]
  edit strangers = @strangers[..]
  var unknown = 0, to_learn = 0, stranger_count = 0
  for use in found {
    is_unknown = (use.entry.standing == :new) | (use.entry.standing == :untraced)
    is_stranger = use.entry.kind == :formless
    bit = u64(Int(is_unknown & (not is_stranger))) << (use.entry.lesson % 64)
    edit bits = met[use.entry.lesson / 64]
    to_learn += Int((bit & ~bits) != 0)
    bits |= bit
    unknown += Int(is_unknown)
    strangers[stranger_count] = use.key
    stranger_count += Int(is_unknown & is_stranger)
  }

  to_learn += count_distinct(strangers[..stranger_count], edit @slots)
  Score { words: tracer.word_count(), known: tracer.word_count() - unknown, to_learn }
}

// `slots` becomes a hash table of positions in `all`, each plus 1.
fn count_distinct(all: [Key], edit slots: List<u32>) -> Size {
  size = 8 << all.size.bit_width()
  slots.clear()
  slots.grow_to(size, 0)
  var count = 0
  for position, key in all {
    var at = Int(key.hash().mul_high(u64(size)))
    while slots[at] != 0 and not all[slots[at] - 1].matches(key) { at = (at + 1) & (size - 1) }
    count += Int(slots[at] == 0)
    slots[at] = u32(position + 1)
  }

  count
}

// Returns the share that's known in tenths of a percent, rounded down.
pub fn Score.per_mille(self) -> Int {
  claim 0 <= result <= 1000
  claim if @words == 0 { result == 0 } else { 0 <= 1000 * @known - result * @words < @words }

  // Nobody is told that they know all of a story when they don't.
  claim (result == 1000) == (@words > 0 and @known == @words)

  if @words == 0 { 0 } else { Int(i128(@known) * 1000 / @words) }
}

pub fn Score.percent(self) -> Text { "{@per_mille() / 10}.{@per_mille() % 10}%" }

pub fn Score.summary(self) -> Text {
  "{@percent()} known ({@known} of {@words.with_noun("word", "words")}), {@to_learn} to learn"
}

pub data Scored { story: Text, score: Score }

// Says whether the reader knows a strictly larger share of `a` than of `b`. A story with no
// words has a share of 0.
spec fn is_better_known(a: Score, b: Score) -> Bool {
  a.known * max(b.words, 1) > b.known * max(a.words, 1)
}

// Says whether two stories are in the right order, given that neither is better known.
spec fn settles_tie(first: Scored, second: Scored) -> Bool {
  if (first.score.words == 0) != (second.score.words == 0) { return second.score.words == 0 }
  if first.score.to_learn != second.score.to_learn {
    return first.score.to_learn < second.score.to_learn
  }

  first.story <= second.story
}

fn comes_before(first: Scored, second: Scored) -> Bool {
  // A story with no words has nothing to offer, so it goes last.
  (a, b) = (first.score, second.score)
  if (a.words == 0) != (b.words == 0) { return b.words == 0 }

  (a_share, b_share) = (i128(a.known) * b.words, i128(b.known) * a.words)
  if a_share != b_share { return a_share > b_share }
  if a.to_learn != b.to_learn { a.to_learn < b.to_learn } else { first.story < second.story }
}

// Puts the best-known stories first, and then those with less to learn.
pub fn reading_order(stories: [Scored]) -> List<Scored> {
  claim is_permutation(result, stories)
  claim every later in 0..result.size {
    every earlier in 0..later {
      not is_better_known(result[later].score, result[earlier].score)
    }
  }

  // Among equal shares, stories with no words go last. The rest goes by fewest to learn, and then
  // by name.
  claim every later in 0..result.size {
    every earlier in 0..later {
      is_better_known(result[earlier].score, result[later].score)
        or settles_tie(result[earlier], result[later])
    }
  }

  var ordered = copy stories
  ordered.sort_with((a, b) => comes_before(a, b))
  ordered
}
