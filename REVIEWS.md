# Reviews

## 2027-01-07, of d708d6f

Two small bugs. Neither affects a group with ordinary files and Welsh stories.

### What I tried

- A model in Python, written for this review, on 4,000 generated groups: `order`, and `glossary`
  with and without `--all` and `--short`, on one, two and four cores. The groups had endings, clipped
  words, listed names, ties, long words, mixed case, accents stored both ways, soft hyphens and
  CR LF. Every answer matched.
- Odd names for stories and folders, links in and out of the folder, a pipe as a story, files cut
  short, a story replaced during a run, output sent into stories/, and a full, closed or stalled output.
- A 211 MB story on one line, a word past column 5,000,000,000, a 20 MB word, 500,000 forms, 50,000
  meanings for one form, and 100,000 stories with a bad one among them. None took over 8 s. The
  30-million-word library took about the time and memory that README.md gives.

### Bugs

**1. If endings.txt is a broken link, the glossary is made with no endings, and nothing says so.**

    cp -R example g
    echo 'Prynodd tad drenau.' > g/stories/z.txt
    mv g/endings.txt g/endings-2026.txt
    ln -s endings-2026.txt g/endings.txt      # This works.
    mv g/endings-2026.txt g/endings-2027.txt  # This breaks the link.
    darllen glossary g huw z.txt

- Right answer: an error that names endings.txt, and exit code 2. README.md gives that for a file
  that can't be read, and a broken link at changes.txt gets it. The folder does list an endings.txt.
- What it did: exit code 0 and no warning, with *prynodd* and *drenau* under "Not in the
  dictionary". While the link worked, they were under "New endings", as *prynu* and *trên*. Ann, who
  lists `+plural`, gets exit code 1 and a message that blames her own list.

**2. Case matters for a Greek word that ends in ς.** Add `οδος | road` to the example's dictionary,
and get Ann's glossary for the story `ΟΔΟΣ οδος`.

- Right answer: one entry with two uses, and 1 to learn. NOTES.md says that a letter of any script
  is part of a word, and that case doesn't matter.
- What it did: *οδος* is under "New words", *οδοσ* is under "Not in the dictionary", and there are 2
  to learn.

### For the owner to decide

These follow the rules as they're written, but could hurt a reader.

1. **A new word that the dictionary lacks can vanish from the glossary.** In the example group, Ann's
   story `Ai Iau hyn` is "100.0% known", with no entries. *Iau* (Thursday) is read as *i* with a
   plural ending, *ai* as the plural of *a*, and *hyn* (this) as *yn* with an h that no word before
   calls for. Rule 5 in NOTES.md says that no word that may be new is missing. Should a word be under
   "Probably known" if its only ways need an ending, or a change that isn't called for?
2. **A quoted word can vanish in the same way.** If the reader knows *'di* and the dictionary lacks
   *di*, then *‘Di,’* counts as known and is left out. README.md gives this limit.
3. **Some printed forms of a word aren't recognized.** *Maeʼr* with U+02BC is one unknown word.
   *Mam-gu* with a non-breaking hyphen, and *cys-gu* split at a line's end, are two each. README.md
   gives these limits. Text copied from a PDF or a word processor can have them throughout, which
   lowers the story's share.
4. **A story whose lines end with CR alone is all on line 1,** so its places are of no use, and a cue
   reaches across its blank lines. The same line ending in a table is reported as a mistake.
5. **A `|` in a meaning looks like another way in the short glossary.** The row `wrth | near | prep`
   is accepted, and its meaning is printed as `near | prep`. A tab in a meaning is printed as U+FFFD.
6. **`--short` prints every way, where its ticket asks for the likeliest.** That's the open question
   in NOTES.md. It agrees with SPEC.md, so I haven't counted it as a bug.
