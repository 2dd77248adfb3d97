import ./plain_scan { Piece, plain_words, text_of }

fn words_of(text: Str) -> List<Text> {
  var found = List<Text>()
  each_word(text, Openings.empty(), word => found.push(text[word.start..word.end]))
  found
}

fn expect_plain_edges(text: Str) {
  var found = List<(Int, Int)>()
  each_word(text, Openings.empty(), word => found.push((word.start, word.end)))
  expect found == plain_words(text).map(word => (word.start, word.end))
}

expect words_of("").is_empty()
expect words_of("Mae'r gath yn y tŷ.") == ["Mae", "'r", "gath", "yn", "y", "tŷ"]
expect words_of("‘Dw i’n dod,’ meddai") == ["Dw", "i", "’n", "dod", "meddai"]
expect words_of("mam-gu - a thad--cu-") == ["mam-gu", "a", "thad", "cu"]
expect words_of("dw\u{302}r \u{302} 3×4 ❤\u{fe0f}") == ["dw\u{302}r"]

test "any text has the plain scan's words" (text: Text) { expect_plain_edges(text) }

test "awkward text has the plain scan's words" (indent: u8, pieces: List<Piece>) {
  expect_plain_edges(" ".repeat(indent % 64) + text_of(pieces))
}

test "every pair of characters is read rightly at every place near a block's end" {
  pair = each(Piece.all).text + each(Piece.all).text
  for lead in 52..=65 {
    expect_plain_edges("a".repeat(lead) + pair)
    expect_plain_edges("a".repeat(lead) + pair + "ŵ")
  }
}

test "every character up to U+2100 is read rightly, inside a word and alone" {
  var text = ""
  for code in 0..0x2100 {
    c = Char.of(u32(code)) else panic("there are no surrogates this low")
    text.add("a{c}b {c} ")
  }

  expect_plain_edges(text)
}
