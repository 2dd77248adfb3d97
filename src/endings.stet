// The group's table of endings, whose rows look like `plural | >od en> ci>cŵn`.
import ./rows

// Replaces a form's last letters, `from`, with `to`. Either may be empty, as when cath gains od or
// coeden loses its en. `name` is a spelling.
pub data Ending { name: Text, from: Text, to: Text }

pub fn Ending.label(self) -> Text { "+{@name} {@from}>{@to}" }

// Returns the endings in the table's order, without any that a name repeats.
pub fn parse(text: Str) -> List<Ending> {
  var all = Set<Ending>()
  for row in rows.rows(text) {
    [written, pairs] = row.text.split('|').map(cell => cell.trim())
      else fail row.mistake("expected NAME | FROM>TO ...")

    if written.is_empty() { fail row.mistake("the ending's name is missing") }
    name = row.spelling(written)
    if pairs.is_empty() { fail row.mistake(expected_ending) }
    for pair in pairs.words() {
      (from, to) = row.sides(pair) else fail row.mistake(expected_ending)
      all.add(Ending { name, from, to })
    }
  }

  all.keys()
}

const expected_ending = "expected an ending such as >od or u>odd"
