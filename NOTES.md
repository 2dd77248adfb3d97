# Notes

## Rules that must always hold

1. Every form that I'm shown is in the dictionary or on my list, and gives the printed word with the
   ending and the change that are shown beside it: at most one of the group's endings, and then at
   most one of its changes. An apostrophe just before the word may count as part of it, for a form
   as it stands. For a word that's joined to *f* or *d*, the form may give it without its
   apostrophe.
2. If there are several ways to get a word, I'm shown them all. The word before only changes their
   order, except that *f* or *d* can give the bare word's ways to a word that has none.
3. A form whose change is called for by the word before comes ahead of one whose change isn't.
4. Words are found, counted and placed just as a plain scan, a letter at a time, would do it,
   accented letters included.
5. No word that may be new to me is missing from a story's glossary, clipped words included. A word
   is only left out if I know every way to get it, and the first needs no change or one that the
   word before calls for. So a way with an ending that I haven't listed keeps the word in, and if
   that way is starred, the word doesn't count as known. README.md's limits say when a new word can
   still pass for one that I know.
6. The reading order has every story once, and never puts a story ahead of one that I know more of.
7. The short glossary has the same entries as the full one, in the same sections and the same order.

## Other rules

- A soft hyphen after a letter doesn't matter, and nor do case, the shape of an apostrophe and the
  way that an accent is stored. The accent itself does: tan isn't tân. A glossary heads each entry
  with the word in lower case.
- In every file, the ligatures U+FB00 to U+FB04, which text from a PDF can have, are read as ff, fi,
  fl, ffi and ffl, and count as those letters in an ending. A form or a meaning is printed as its
  file has it. An entry's heading and the name of a change or an ending have the plain letters.
- A letter of any script is part of a word. A digit isn't. A soft hyphen after a hyphen ends the
  word.
- A column is one character, even a ligature. A combining accent, a soft hyphen or a leading
  byte-order mark takes none.
- In the dictionary, a table or a reader's list, a line ending other than LF or CR LF, such as CR
  alone, is reported as a mistake. In a story, CR alone is a space.
- The word before only counts across spaces and at most one line's end. It's matched as it's
  printed, so a table has to list ddau as well as dau.
- A change replaces a form's opening as the table spells it, once. It doesn't treat ch or ll as one
  letter unless the table does.
- An ending replaces a form's last letters in the same way. It takes off the letters before its `>`,
  even those that it puts back. An accented letter is one letter, and ch or ll is two.
- An ending's name is printed in lower case. A repeat of an ending under one name counts once, where
  it first comes. Under another name it's another way.
- A bad name, a row with no ending, anything but letters on a side, or equal sides is a mistake. So
  is a `+name` on a reader's list that endings.txt lacks.
- A word that may be clipped, such as 'na, is one word, placed at its first letter. No word before
  counts for it, and as the word before another it's the bare word.
- In f'afal, the f is matched in either case, and ff'afal or a'f'afal isn't joined to just f. As the
  word before another, 'afal keeps its apostrophe.
- A word on the reader's list that the dictionary lacks is written as the list first has it.
- In the short glossary, a word's ways are in the full glossary's order. A form is written as the
  dictionary first has it, with its meanings in the dictionary's order. A meaning that a form has
  twice, as under Mawrth and mawrth, is written once.
- The known share counts a word each time that it's used.
- Each story is scored by itself, so the order doesn't allow for words learned along the way.
- Stories with equal shares go by fewest to learn, and then by name. A story with no words goes
  last.
- Each form, known word and word in the last column of changes.txt has to be a single word. A phrase
  such as ar ôl is reported as a mistake, since it could never match.
- Everything in stories/ is a story, unless its name starts with a dot. One that can't be read, or a
  folder there, stops the run. `glossary` will have printed the stories before it.
- Control characters in a meaning, a change's name or a story's name are printed as U+FFFD.
