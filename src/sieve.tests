import ./changes
import ./dictionary
import ./language { Language }
import ./letters
import ./plain_scan { Piece, text_of }
import ./reader

const known: List<Text> = ["g", "ŷ", "'r", "gg", "g-g", "ggggggg"]

fn expect_only_known_dropped(text: Str) {
  ann = reader.parse(known.join(" ") + " gggggggg")
  var forms = dictionary.parse("")
  forms.add_listed(ann.known)
  welsh = Language(forms, changes.parse(""), endings: [])
  sieve = Sieve(Lexicon(welsh, ann), :glossary)
  var scan = Scan(), sifted = Sifted(), all = List<Size>()
  scan.read(text, welsh.openings)
  scan.each_start(start => all.push(start))

  sifted.sift(scan, Sieve.empty())
  expect sifted.starts() == all and sifted.word_count == all.size

  sifted.sift(scan, sieve)
  expect sifted.word_count == all.size
  expect sifted.starts() == all.filter(start => {
    // A word with a soft hyphen in it is kept even if it's known, since the scan can't spell it.
    printed = scan.printed(text, start)
    printed.contains("\u{ad}") or not known.has(letters.spelling(printed.utf8_lossy()))
  })
}

test "short known words are dropped, and no others" {
  expect_only_known_dropped("G’r Ŷ gg-g g-g g- ggggggg gggggggg ggggggggg g\u{302} r")
}

test "awkward text loses only its known words" (pieces: List<Piece>) {
  expect_only_known_dropped(text_of(pieces))
}

test "words are sifted across the edge of a stretch" {
  expect_only_known_dropped("g'r'a".repeat(900)[each(0..5)..] + " ".repeat(9000) + "g a")
}
