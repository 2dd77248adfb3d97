import ./plain_scan { Piece, plain_words, text_of }

fn scanned(text: [u8]) -> Scan {
  // What an earlier text left behind mustn't matter.
  var scan = Scan()
  scan.read("x".repeat(300), Openings.empty())
  scan.read(text, Openings.empty())
  scan
}

fn words_of(text: Str) -> List<Text> {
  scan = scanned(text)
  var found = List<Text>()
  scan.each_start(start => found.push(scan.printed(text, start).utf8_lossy()))
  found
}

// Also expects all that the tracer's proof supposes of each word, in `reads_as`. The folded bytes
// are its spelling unless they say that they aren't, and an ASCII opening is spelled as it's
// printed.
fn expect_plain_edges(text: Str) {
  scan = scanned(text)
  var found = List<(Int, Int)>()
  scan.each_start(start => {
    (first, end) = scan.span(text, start)
    found.push((first, end))
    (folded, spelling) = (scan.folded[start..end], letters.spelling(text[first..end]).bytes.list())
    expect not spelling.is_empty() and not spelling.has(0)
    expect folded.has(unspelled) or folded == spelling
    if text.bytes[start..].first_items(3).is_ascii() {
      expect every at, byte in spelling.first_items(2) {
        byte == text.bytes[start + at].lower_ascii()
      }
    }
  })

  expect found == plain_words(text).map(word => (word.start, word.end))
}

expect words_of("").is_empty()
expect words_of("Mae'r gath yn y tŷ.") == ["Mae", "'r", "gath", "yn", "y", "tŷ"]
expect words_of("‘Dw i’n dod,’ meddai") == ["Dw", "i", "’n", "dod", "meddai"]
expect words_of("mam-gu - a thad--cu-") == ["mam-gu", "a", "thad", "cu"]
expect words_of("dw\u{302}r \u{302} 3×4 ❤\u{fe0f}") == ["dw\u{302}r"]

test "any text has the plain scan's words" (text: Text) { expect_plain_edges(text) }

test "awkward text has the plain scan's words" (indent: u8, pieces: List<Piece>) {
  expect_plain_edges(" ".repeat(indent % 64) + text_of(pieces))
}

test "every pair of characters is read rightly at every place near a block's end" {
  pair = each(Piece.all).text + each(Piece.all).text
  for lead in 52..=69 {
    expect_plain_edges("a".repeat(lead) + pair)
    expect_plain_edges("a".repeat(lead) + pair + "ŵ")
  }
}

test "every character up to U+2100 is read rightly, inside a word and alone" {
  var text = ""
  for code in 0..0x2100 {
    c = Char.of(u32(code)) else panic("there are no surrogates this low")
    text.add("a{c}b {c} Abc{c} ")
  }

  expect_plain_edges(text)
}

expect scanned("Â’R TŶ, Mam-gu -").folded[..20] == "â\0\0'r\0tŷ\0\0mam-gu\0\0".bytes

fn expect_checked(bytes: [u8]) {
  is_accepted = {
    _ = scanned(bytes)
    true
  } catch NotUtf8(_) {
    false
  }

  expect is_accepted == (bytes.utf8() is not none)
}

test "any bytes are refused unless they're UTF-8" (indent: u8, bytes: List<u8>) {
  expect_checked(concat([" ".repeat(indent % 64), bytes]))
}

const awkward_bytes: List<u8> = ['a', 0x80, 0x97, 0xb4, 0xc0, 0xc3, 0xc5, 0xe2, 0xed, 0xf0, 0xff]

test "broken characters are refused near a block's end, and at the text's" {
  (first, second) = (each(awkward_bytes), each(awkward_bytes))
  for third in awkward_bytes {
    for lead in 61..=63 {
      text = concat(["a".repeat(lead), [first, second, third]])
      expect_checked(text)
      expect_checked(text + [0x80])
    }
  }
}
