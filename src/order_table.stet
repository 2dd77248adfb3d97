// Lays out the reading order as a table.
import printf
import unicode
import ./letters
import ./score { Scored }

// Gives what `unicode.format_table` would, without making a Text of each cell.
pub fn of(stories: [Scored]) -> Text {
  widths = [
    width("#", stories.size),
    if stories.any(each => each.score.per_mille() == 1000) { "100.0%".size } else { "Known".size },
    width("Words", stories.map(each => each.score.words).max() else 0),
    width("To learn", stories.map(each => each.score.to_learn).max() else 0),
  ]

  var out = ""
  for column, heading in ["#", "Known", "Words", "To learn"] {
    out.add("{heading.pad_start(widths[column])}  ")
  }

  out.add("Story\n")
  for index, Scored { story, score } in stories {
    add_right(edit out, index + 1, widths[0])
    add_right(edit out, score.per_mille() / 10, 2 + widths[1] - ".0%".size)
    out.add(".{score.per_mille() % 10}%")
    add_right(edit out, score.words, 2 + widths[2])
    add_right(edit out, score.to_learn, 2 + widths[3])
    if letters.is_plainly_printable(story) {
      out.add("  {story}\n")
    } else {
      out.add(unicode.format_table([["", printf.replace_control_chars(story)]], []))
    }
  }

  out
}

fn digit_count(number: Size) -> Int {
  if number == 0 { 1 } else { u64(number).ilog10() + 1 }
}

fn width(heading: Str, largest: Size) -> Int { max(heading.size, digit_count(largest)) }

fn add_right(edit out: Text, number: Size, columns: Int) {
  for _ in digit_count(number)..columns { out.push(' ') }
  out.add_int(number)
}
