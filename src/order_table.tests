import ./score { Score }

fn plain_table(stories: [Scored]) -> Text {
  var lines: List<List<Text>> = [["#", "Known", "Words", "To learn", "Story"]]
  for index, Scored { story, score } in stories {
    name = printf.replace_control_chars(story)
    lines.push(["{index + 1}", score.percent(), "{score.words}", "{score.to_learn}", name])
  }

  unicode.format_table(lines, [:right, :right, :right, :right, :left])
}

test "any stories make the plain table" (found: List<(Text, Score)>) {
  // A file's name is never empty.
  stories = found.map(((name, score)) => Scored { story: "a{name}", score })
  expect of(stories) == plain_table(stories)
}

test "awkward names make the plain table" {
  story = each("tŷ ", " ", "a\tb", "\u{200e}", "\u{61c}", "\u{202e}a", "猫 ")
  stories = List.filled(10, Scored { story, score: Score { words: 1, known: 1, to_learn: 0 } })
  expect of(stories) == plain_table(stories)
}
