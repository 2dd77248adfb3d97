// Turns byte offsets into the lines and columns that a reader would count.
import ./letters

// Both start at 1. An accented letter is one column, however it's stored.
pub data Place { line: Int = 1, column: Int = 1 }

// Returns the place that's reached by reading `passed` from this one.
pub fn Place.after(self, passed: Str) -> Place {
  (earlier_lines, some(last_line)) = passed.cut_last('\n')
    else return Place { line: @line, column: @column + columns(passed) }

  Place { line: @line + earlier_lines.count("\n") + 1, column: 1 + columns(last_line) }
}

fn columns(text: Str) -> Int {
  if text.bytes.is_ascii() { return text.size }

  var count = 0
  for c in text.chars { count += Int(not letters.is_mark(c)) }
  count
}

expect Place {}.after("tŷ ") == Place { line: 1, column: 4 }
expect Place {}.after("ty\u{302} ") == Place { line: 1, column: 4 }
expect Place { line: 2, column: 9 }.after("a\r\n\n‘") == Place { line: 4, column: 2 }

test "a text can be passed in any two parts" (first: Text, second: Text) {
  expect Place {}.after(first).after(second) == Place {}.after(first + second)
}
