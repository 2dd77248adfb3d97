import sim
import ./changes { Change }
import ./dictionary
import ./ways { Gloss }

// Few letters, so that words often have several ways.
fn any_word() -> Text {
  List.filled_by(1 + Sim.below(3), _ => sim.one_of(["a", "g", "ŵ"])).join("")
}

test "a lookup says what tracing the word back would" (_seed: u32) {
  welsh = Language(
    dictionary.parse(List.filled_by(Sim.below(20), _ => "{any_word()} | a meaning").join("\n")),
    changes.parse("any | g> a>ŵ ga>g >a | y"),
    endings: [],
  )

  ann = reader.parse(List.filled_by(Sim.below(30), _ => any_word()).join(" "))
  lexicon = Lexicon(welsh, ann)
  for _ in 0..40 {
    word = any_word()
    lookup = lexicon.find(try Key.of(word))
    found =
      ways.trace_back(word, welsh.dictionary, welsh.changes, welsh.endings, welsh.ending_index)
    is_doubtful = found.first()?.change is not none
    gloss = Gloss { word, ways: found, likeliest: found.size, is_doubtful }
    expect lookup.familiarity == match ann.standing(gloss, endings: []) {
      :known => Familiarity.known_as_printed
      :probably_known => :known_changed
      :new | :new_ending | :untraced => :may_be_new
    }

    match found {
      [] => expect lookup.kind == :formless
      [only] => {
        expect lookup.kind == if only.change is none { Kind.as_printed } else { :changed }
        expect welsh.dictionary.forms.at(lookup.form()) == only.form
        if only.change is some(at) { expect lookup.change == at }
      }
      else => expect lookup.kind is :traced
    }
  }
}

test "words that crowd the end of the table are all found" {
  var lexicon = Lexicon.with_room(0, true)
  all = List.filled_by(200, at => Key { low: u64(at + 1), high: 0 })
  for at, key in all {
    lexicon.add(key, Lookup {
      kind: :as_printed,
      familiarity: :may_be_new,
      form_or_serial: u32(at),
    })
  }

  for at, key in all { expect lexicon.find(key).form() == at }
  expect lexicon.find(Key { low: 999, high: 0 }) == stranger
}

test "changes that make too many words leave it empty" {
  welsh = Language(dictionary.parse("ci | dog"), changes.parse("any | >a >b >c |"), endings: [])
  expect Lexicon(welsh, reader.parse(""), words_per_form: 3).is_complete
  expect not Lexicon(welsh, reader.parse(""), words_per_form: 2).is_complete
}

test "more changes than a lookup can number leave it empty" {
  idle = Change { name: "idle", from: "x", to: "", cues: Set() }
  soft = Change { name: "soft", from: "c", to: "g", cues: Set() }
  count = each(0xffff, 0x1_0000)
  welsh =
    Language(dictionary.parse("cath | cat"), List.filled(count - 1, idle) + [soft], endings: [])
  lexicon = Lexicon(welsh, reader.parse(""))
  expect lexicon.is_complete == (count == 0xffff)
  if lexicon.is_complete {
    gath = lexicon.find(Key.of("gath") else no_key)
    expect gath.kind == :changed and gath.change == count - 1
  }
}
