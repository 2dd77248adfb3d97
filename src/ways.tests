import ./changes
import ./dictionary
import ./endings

const table_text = """
  soft     | ll>l               | ei dy
  soft     | c>g t>d b>f m>f g> | ei dy y
  nasal    | c>ngh d>n g>ng     | fy
  aspirate | c>ch               | ei a
  added h  | >h                 | ei
  """

const forms = ["cath", "dant", "nant", "llaw", "glaw", "man", "ban", "fan", "afal", "tân"]

fn ranked(before: Text?, word: Str, ending_rows: Str = "") -> List<Text> {
  known = dictionary.parse(forms.map(form => "{form} | a meaning").join("\n"))
  all_changes = changes.parse(table_text)
  all_endings = endings.parse(ending_rows)
  found = trace_back(word, known, all_changes, all_endings, EndingIndex(all_endings))
  rank(found, before, all_changes, all_endings).map(way => way.form)
}

expect ["cath", "gath", "chath", "nghath"].all(word => ranked(none, word) == ["cath"])
expect ranked("ei", "hafal") == ["afal"]
expect ranked("y", "dân") == ["tân"]
expect ranked("y", "dan").is_empty()
expect ranked("y", "ath").is_empty()

test "the word before changes the order, but not the ways" {
  expect ranked("fy", "nant") == ["dant", "nant"]
  expect ranked("y", "nant") == ["nant", "dant"]
  expect ranked(none, "fan") == ["fan", "ban", "man"]
  expect ranked("dy", "fan") == ["ban", "man", "fan"]
}

test "a word may call for only some of the changes that share a name" {
  expect ranked("dy", "law") == ["llaw", "glaw"]
  expect ranked("y", "law") == ["glaw", "llaw"]
}

test "a form takes one ending, and then one change" {
  expect ranked(none, "chathod", "plural | >od") == ["cath"]
  expect ranked(none, "cathodod", "plural | >od").is_empty()

  // The change is made to what the ending gives, and not to the form.
  expect ranked(none, "gŵn", "plural | dant>cŵn") == ["dant"]
  expect ranked(none, "cŵn", "plural | gath>cŵn").is_empty()
  expect ranked(none, "h", "gone | afal>") == ["afal"]
}

test "the ranking's tests count in turn" {
  rows = "any | th>n t> llaw>fan glaw>ban tân>fan"
  expect ranked(none, "fan", rows) == ["fan", "ban", "man", "llaw", "tân", "glaw"]
  expect ranked("y", "fan", rows) == ["ban", "man", "glaw", "fan", "llaw", "tân"]
}

test "an accented letter is one letter, and ties go by the endings before the changes" {
  expect ranked(none, "x", "any | ban>x tân>x dant>x") == ["dant", "ban", "tân"]
  expect ranked(none, "fax", "any | man>max ban>bax") == ["man", "ban"]
  expect ranked(none, "fax", "any | n>x") == ["fan", "ban", "man"]
}
