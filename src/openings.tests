import ./changes
import ./dictionary
import ./ending_index { EndingIndex }
import ./language { Language }
import ./letters
import ./ways
import ./words { Scan }

fn flagged(text: Str, openings: Openings) -> List<Text> {
  var scan = Scan(), found = List<Text>()
  scan.read(text, openings)
  scan.each_start(start => {
    if scan.may_have_changed(start) { found.push(scan.printed(text, start).utf8_lossy()) }
  })

  found
}

test "only the openings that a change could make are flagged" {
  known = dictionary.parse("cath | cat\ngardd | garden\ngo | quite")
  openings =
    Language(known, changes.parse("soft | c>g g> | y\naspirate | c>ch | a"), endings: []).openings

  expect flagged("cath Gath CHATH sut ardd glaw o, ci", openings) == ["Gath", "CHATH", "ardd", "o"]
}

// Few letters, so that changes often apply, with each way to store an accent.
table Letter | text: Str {
  a          | "a"
  g          | "g"
  capital_h  | "H"
  s          | "s"
  roofed     | "â"
  decomposed | "a\u{302}"
  kelvin     | "\u{212a}"
}

type Letters = List<Letter> where it.size <= 2

fn written(some_letters: [Letter]) -> Text { some_letters.map(letter => letter.text).join("") }

test "a changed word is always flagged" (from: Letters, to: Letters, rest: Letters, indent: u8) {
  (form, printed) = (written(from + rest), written(to + rest))
  if form == "" or printed == "" or letters.spelling(form) == letters.spelling(printed) { return }

  known = dictionary.parse("{form} | a meaning")
  all_changes = changes.parse("any | {written(from)}>{written(to)} |")
  found = ways.trace_back(letters.spelling(printed), known, all_changes, [], EndingIndex([]))
  expect found.size == 1

  text = " ".repeat(indent % 64) + printed + each("", " ", "'r", ".")
  expect flagged(text, Language(known, all_changes, endings: []).openings).first() == printed
}
