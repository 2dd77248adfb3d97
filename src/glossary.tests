import ./changes
import ./dictionary
import ./reader

fn glossary_of(story: Str, known: Str, with_known: Bool = false, layout: Layout = :long) -> Text {
  study = Study(
    dictionary.parse(
      "dant | tooth\nnant | stream\nnant | brook\nTŷ | a\u{1b}house\ny | the\nfy | my"
    ),
    changes.parse("nasal | d>n | fy"),
    endings: [],
    reader.parse(known),
    if with_known { :full_glossary } else { :glossary },
  )

  var tracer = Tracer()
  tracer.read(story, study)
  var writer = Writer(study.language, layout), page = Page()
  end = writer.write("", tracer, study, edit page)
  page.up_to(end).utf8_lossy()
}

test "a word has an entry for each order of its ways, and every entry shows them all" {
  expect glossary_of("Ŵ, y nant.\nFy nant, y Nant", known: "y fy nant") == """

    New words
      nant (after fy)  ×1 at 2:4
        * dant: tooth  [nasal d>n]
          nant: stream
          nant: brook

    Not in the dictionary
      ŵ  ×1 at 1:1

    Probably known
      nant  ×2 at 1:6 2:12
        * nant: stream
        * nant: brook
          dant: tooth  [nasal d>n]

    """
}

test "a short entry is one line, which has every way, likeliest first" {
  expect glossary_of("Ŵ, y nant.\nFy nant, y Nant", known: "y fy nant", layout: :short) == """

    New words
      nant (after fy) = dant: tooth  [nasal d>n] | nant: stream; brook

    Not in the dictionary
      ŵ

    Probably known
      nant = nant: stream; brook | dant: tooth  [nasal d>n]

    """
}

test "a word that's too long for the lexicon stands alone too, if it has no ways" {
  expect glossary_of("Llanfairpwllgwyngyll ci", known: "", layout: :short)
    == "\nNot in the dictionary\n  llanfairpwllgwyngyll\n  ci\n"
}

test "known words are listed only on request" {
  expect glossary_of("y", known: "y") == ""
  expect glossary_of("y", known: "y", with_known: true) == "\nKnown\n  y  ×1 at 1:1\n    * y: the\n"
}

test "a meaning can't send codes to the terminal" {
  expect glossary_of("tŷ", known: "").ends_with("* Tŷ: a\u{fffd}house\n")
  expect glossary_of("tŷ", known: "", layout: :short).ends_with("  tŷ = Tŷ: a\u{fffd}house\n")
}

test "a story with thousands of different words lists each once" {
  all = List.filled_by(
    4200,
    at => Text.from_chars("{at}".char_list().map(c => Char(u8(Int(c) + 0xb0)))),
  )
  listed = glossary_of((all + all).join("\n"), known: "")
  expect listed.lines()[2..].map(line => "{line}")
    == List.filled_by(4200, at => "  {all[at]}  ×2 at {at + 1}:1 {at + 4201}:1")
}
