import ./changes
import ./dictionary

const table_text = """
  soft     | ll>l               | ei dy
  soft     | c>g t>d b>f m>f g> | ei dy y
  nasal    | c>ngh d>n g>ng     | fy
  aspirate | c>ch               | ei a
  added h  | >h                 | ei
  """

const forms = ["cath", "dant", "nant", "llaw", "glaw", "man", "ban", "fan", "afal", "tân"]

fn ranked(before: Text?, word: Str) -> List<Text> {
  known = dictionary.parse(forms.map(form => "{form} | a meaning").join("\n"))
  all_changes = changes.parse(table_text)
  rank(trace_back(word, known, all_changes), before, all_changes).map(candidate => candidate.form)
}

expect ["cath", "gath", "chath", "nghath"].all(word => ranked(none, word) == ["cath"])
expect ranked("ei", "hafal") == ["afal"]
expect ranked("y", "dân") == ["tân"]
expect ranked("y", "dan").is_empty()
expect ranked("y", "ath").is_empty()

test "the word before changes the order, but not the forms" {
  expect ranked("fy", "nant") == ["dant", "nant"]
  expect ranked("y", "nant") == ["nant", "dant"]
  expect ranked(none, "fan") == ["fan", "ban", "man"]
  expect ranked("dy", "fan") == ["ban", "man", "fan"]
}

test "a word may call for only some of the changes that share a name" {
  expect ranked("dy", "law") == ["llaw", "glaw"]
  expect ranked("y", "law") == ["glaw", "llaw"]
}
