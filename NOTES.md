# Notes

## Open questions about the spec

None.

## Rules that must always hold

1. Every form that I'm shown is in the dictionary or on my list, and gives the printed word, either
   as it stands or by one of the group's changes. An apostrophe just before the word may count as
   part of it.
2. If several forms are possible, I'm shown them all. The word before only changes their order.
3. A form whose change is called for by the word before comes ahead of one whose change isn't.
4. Words are found, counted and placed just as a plain scan, a letter at a time, would do it,
   accented letters included.
5. No word that may be new to me is missing from a story's glossary, clipped words included.
6. The reading order has every story once, and never puts a story ahead of one that I know more of.

## Other rules

- Case, the shape of an apostrophe (`'`, `’` or `‘`), a soft hyphen after a letter and the way that
  an accent is stored don't matter. The accent itself does: tan isn't tân. A glossary heads each
  entry with the word in lower case.
- A letter of any script is part of a word. A digit isn't. A soft hyphen after a hyphen ends the
  word.
- A column is one character. A combining accent, a soft hyphen or a leading byte-order mark takes
  none.
- Lines end with LF or CR LF. In the dictionary, the table or a reader's list, any other line ending
  inside a line, such as CR alone, is reported as a mistake. In a story, CR alone is a space.
- The word before only counts across spaces and at most one line's end. It's matched as it's printed,
  so a table has to list ddau as well as dau.
- A change replaces a form's opening as the table spells it, once. It doesn't treat ch or ll as one
  letter unless the table does.
- A word that may be clipped, such as 'na, is one word, placed at its first letter. No word before
  counts for it, and as the word before another it's the bare word.
- A word on the reader's list that the dictionary lacks is written as the list first has it.
- Forms that fit equally well follow the table's order, and all of them get a star.
- A word counts as known if the reader knows all of its likeliest forms. If a less likely form is new
  to them, the glossary still lists the word, under "Probably known".
- A word gets a separate entry for each word before it that calls for one of its changes. Within a
  section, entries are in order of first use.
- The known share counts repeats, and is rounded down. "To learn" counts each form once, however it's
  changed, and each word that has no forms. Where unknown forms tie, it counts the first.
- Each story is scored by itself, so the order doesn't allow for words learned along the way.
- Stories with equal shares go by fewest to learn, and then by name. A story with no words goes last.
- Each form, known word and word in the table's last column has to be a single word. A phrase such as
  ar ôl is reported as a mistake, since it could never match.
- Everything in stories/ is a story, unless its name starts with a dot. One that can't be read, or a
  folder there, stops the run. `glossary` will have printed the stories before it.
- A symbolic link out of its folder is refused, so that a folder from someone else can't get the
  user's other files printed.
- Control characters in a meaning, a change's name or a story's name are printed as U+FFFD.
