import ./openings { Openings }
import ./plain_scan { Piece, plain_words, text_of }
import ./words { Scan }

fn places_in(text: Str) -> List<Place> {
  var scan = Scan(), places = Places(), found = List<Place>()
  scan.read(text, Openings.empty())
  places.measure(scan.blocks)
  scan.each_start(start => found.push(places.of_word(scan.blocks, start)))
  found
}

fn expect_plain_places(text: Str) {
  expect places_in(text)
    == plain_words(text).map(word => Place { line: word.line, column: word.column })
}

expect places_in("tŷ a").last() == Place { line: 1, column: 4 }
expect places_in("ty\u{302} a").last() == Place { line: 1, column: 4 }
expect places_in("\n        a\r\n\n‘a").last() == Place { line: 4, column: 2 }
expect places_in("mae’r").last() == Place { line: 1, column: 4 }

test "any text has the plain scan's places" (text: Text) { expect_plain_places(text) }

test "awkward text has the plain scan's places" (indent: u8, pieces: List<Piece>) {
  expect_plain_places(" ".repeat(indent % 64) + text_of(pieces))
}

test "every character takes the right room at every place near a block's end" {
  piece = each(Piece.all).text
  for lead in 59..=65 { expect_plain_places("a".repeat(lead) + piece + "a\na") }
}
