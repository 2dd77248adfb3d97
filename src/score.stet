// How much of a story a reader knows, and the reading order that follows from it.
import ./reader { Reader }
import ./tracer { Gloss, Use }

// `words` and `known` count every repeat. `to_learn` counts cath, gath and chath as one.
pub data Score { words: Size, known: Size, to_learn: Size } where known <= words

// Scores one story after another, for one reader and one Tracer, and asks about each gloss once.
// A lesson is a form or a word that the reader has to learn.
pub type Scorer {
  lesson_by_gloss: List<Size?>,  // A position in `last_story_by_lesson`, or none if it's known.
  last_story_by_lesson: Map<Text, Int>,
  story: Int,  // Counts from 1.
}

pub fn Scorer.new() -> Scorer {
  Scorer { lesson_by_gloss: [], last_story_by_lesson: Map(), story: 0 }
}

pub fn Scorer.score(edit self, found: [Use], glosses: [Gloss], reader: Reader) -> Score {
  for gloss in glosses[@lesson_by_gloss.size..] {
    lesson = reader.to_learn(gloss).map(word => @last_story_by_lesson.position_or_insert(word, 0))
    @lesson_by_gloss.push(lesson)
  }

  @story += 1
  var known = 0, to_learn = 0
  for use in found {
    if @lesson_by_gloss[use.gloss] is some(lesson) {
      last_story = replace(edit @last_story_by_lesson.value_at(lesson), @story)
      to_learn += Int(last_story != @story)
    } else {
      known += 1
    }
  }

  Score { words: found.size, known, to_learn }
}

// Returns the share that's known in tenths of a percent, rounded down.
pub fn Score.per_mille(self) -> Int {
  claim 0 <= result <= 1000

  // Nobody is told that they know all of a story when they don't.
  claim (result == 1000) == (@words > 0 and @known == @words)

  if @words == 0 { 0 } else { Int(i128(@known) * 1000 / @words) }
}

pub fn Score.percent(self) -> Text { "{@per_mille() / 10}.{@per_mille() % 10}%" }

pub fn Score.summary(self) -> Text {
  "{@percent()} known ({@known} of {@words.with_noun("word", "words")}), {@to_learn} to learn"
}

pub data Scored { story: Text, score: Score }

// Says whether the reader knows a strictly larger share of `a` than of `b`. A story with no
// words has a share of 0.
spec fn is_better_known(a: Score, b: Score) -> Bool {
  a.known * max(b.words, 1) > b.known * max(a.words, 1)
}

// A story with no words has nothing to offer, so it goes last.
fn comes_before(a: Score, b: Score) -> Bool {
  if a.words == 0 or b.words == 0 { return a.words > b.words }

  (a_share, b_share) = (i128(a.known) * b.words, i128(b.known) * a.words)
  a_share > b_share or (a_share == b_share and a.to_learn < b.to_learn)
}

// Puts the best-known stories first, and then those with less to learn. Ties keep their order.
pub fn reading_order(stories: [Scored]) -> List<Scored> {
  claim is_permutation(result, stories)
  claim every later in 0..result.size {
    every earlier in 0..later {
      not is_better_known(result[later].score, result[earlier].score)
    }
  }

  var ordered = copy stories
  ordered.sort_with((a, b) => comes_before(a.score, b.score))
  ordered
}
