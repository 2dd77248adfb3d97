import ./changes
import ./dictionary
import ./endings
import ./reader

type File = dictionary | changes | endings | reader
type Line = row | comment | blank

// Everything that Unicode says ends a line, and so that an editor may show as doing so.
table Ending          | text: Str {
  lf                  | "\n"
  cr_lf               | "\r\n"
  cr                  | "\r"
  vertical_tab        | "\u{b}"
  form_feed           | "\u{c}"
  next_line           | "\u{85}"
  line_separator      | "\u{2028}"
  paragraph_separator | "\u{2029}"
}

fn File.row_for(self, word: Str) -> Text {
  match self {
    :dictionary => "{word} | a meaning"
    :changes => "soft | {word}>g | y"
    :endings => "plural | {word}>od"
    :reader => word
  }
}

// Returns the word of each row that was read.
fn File.words_in(self, text: Str) -> List<Text> {
  match self {
    :dictionary => {
      forms = dictionary.parse(text).forms
      List.filled_by(forms.count(), at => "{forms.at(at)}")
    }
    :changes => changes.parse(text).map(change => change.from)
    :endings => endings.parse(text).map(ending => ending.from)
    :reader => reader.parse(text).known.keys()
  }
}

test "a file gives every row that an editor shows, or is refused" (lines: List<(Line, Ending)>) {
  file = each(File.all)
  var text = "", shown = List<Text>()
  for (line, ending) in lines {
    match line {
      :row => {
        word = "ŵ".repeat(shown.size + 1)
        text.add(file.row_for(word))
        shown.push(word)
      }
      :comment => text.add("# Ann’s words")
      :blank => {}
    }

    text.add(ending.text)
  }

  found = file.words_in(text) catch Mistake(_) {
    expect lines.any(((_, ending)) => ending is not :lf | :cr_lf)
    return
  }

  expect found == shown
}
