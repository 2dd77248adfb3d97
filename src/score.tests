import ./changes
import ./dictionary
import ./endings
import ./reader

test "repeats count toward the share, and a form is learned once" {
  forms = dictionary.parse("cath | cat\ny | the")
  study = Study(forms, changes.parse("any | c>g c>ch | y"), endings: [], reader.parse("y"), :score)
  var tracer = Tracer(), scorer = Scorer()
  tracer.read("Y gath, y cath, chath Mot.", study)
  expect scorer.score(tracer, study) == Score { words: 6, known: 2, to_learn: 2 }

  // What one story has to teach is still new in the next.
  tracer.read("gath Smot", study)
  expect scorer.score(tracer, study) == Score { words: 2, known: 0, to_learn: 2 }
}

test "an ending's name is learned once in each story, and apart from any form of that name" {
  table_rows = endings.parse("cath | >od\npast | >odd\ncath | >au")
  forms = dictionary.parse("cath | cat\nto | roof")
  study = Study(forms, changes.parse(""), table_rows, reader.parse("to"), :score)
  var tracer = Tracer(), scorer = Scorer()
  for (story, to_learn) in [("toau tood to", 1), ("toau cathod to", 2), ("toodd cathod to", 3)] {
    tracer.read(story, study)
    expect scorer.score(tracer, study) == Score { words: 3, known: 1, to_learn }
  }
}

test "unlisted words that differ in only two letters are each one to learn" {
  // The two letters fall in a key's low half, across its middle, in its high half or past its end.
  (opening, ending) =
    each(("", "llanfairpwll"), ("llanfai", ""), ("llanfair", ""), ("n".repeat(15), ""))
  letters = "abcdefgh".char_list()
  story = letters.flat_map(a => letters.map(b => "{opening}{a}{b}{ending} ")).join("")
  study = Study(dictionary.parse(""), changes.parse(""), endings: [], reader.parse(""), :score)
  var tracer = Tracer(), scorer = Scorer()
  tracer.read(story + story, study)
  expect scorer.score(tracer, study) == Score { words: 128, known: 0, to_learn: 64 }
}

expect Score { words: 3, known: 2, to_learn: 1 }.percent() == "66.6%"
expect Score { words: 100_000, known: 99_999, to_learn: 1 }.percent() == "99.9%"
expect Score { words: 0, known: 0, to_learn: 0 }.percent() == "0.0%"

test "a summary has the score's counts in plain digits, whatever their size" (score: Score) {
  counts = score.summary().words().filter_map(word => word.trim_prefix("(").to_int())
  expect counts == [score.known, score.words, score.to_learn]
}

fn scored(story: Str, known: Size, words: Size, to_learn: Size) -> Scored {
  Scored { story, score: Score { words, known, to_learn } }
}

test "the order goes by the exact share, then by what there is to learn" {
  stories = [
    scored("empty", 0, 0, 0),
    scored("all new", 0, 5, 5),
    scored("half, more to learn", 5, 10, 5),
    scored("half", 50, 100, 2),
    scored("half again", 2, 4, 2),
    scored("just over half", 50_001, 100_000, 900),
  ]

  expect reading_order(stories).map(each => each.story)
    == ["just over half", "half", "half again", "half, more to learn", "all new", "empty"]
}

test "stories that tie go by name, whatever order they come in" {
  stories = [scored("c", 0, 0, 0), scored("b", 1, 2, 1), scored("a", 2, 4, 1), scored("B", 0, 0, 0)]
  expect reading_order(stories).map(each => each.story) == ["a", "b", "B", "c"]
}
