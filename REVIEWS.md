# Reviews

## 2027-01-07, of d708d6f

Two small bugs. Neither affects a group with ordinary files and Welsh stories.

### What I tried

- A model in Python, written for this review, on 4,000 generated groups: `order`, and `glossary`
  with and without `--all` and `--short`, on one, two and four cores. The groups had endings, clipped
  words, listed names, ties, long words, mixed case, accents stored both ways, soft hyphens and
  CR LF. Every answer matched.
- Odd names for stories and folders, links in and out of the folder, a pipe as a story, files cut
  short, a story replaced during a run, output sent into stories/, and a full, closed or stalled output.
- A 211 MB story on one line, a word past column 5,000,000,000, a 20 MB word, 500,000 forms, 50,000
  meanings for one form, and 100,000 stories with a bad one among them. None took over 8 s. The
  30-million-word library took about the time and memory that README.md gives.

### Bugs

**1. If endings.txt is a broken link, the glossary is made with no endings, and nothing says so.**

    cp -R example g
    echo 'Prynodd tad drenau.' > g/stories/z.txt
    mv g/endings.txt g/endings-2026.txt
    ln -s endings-2026.txt g/endings.txt      # This works.
    mv g/endings-2026.txt g/endings-2027.txt  # This breaks the link.
    darllen glossary g huw z.txt

- Right answer: an error that names endings.txt, and exit code 2. README.md gives that for a file
  that can't be read, and a broken link at changes.txt gets it. The folder does list an endings.txt.
- What it did: exit code 0 and no warning, with *prynodd* and *drenau* under "Not in the
  dictionary". While the link worked, they were under "New endings", as *prynu* and *trên*. Ann, who
  lists `+plural`, gets exit code 1 and a message that blames her own list.

**2. Case matters for a Greek word that ends in ς.** Add `οδος | road` to the example's dictionary,
and get Ann's glossary for the story `ΟΔΟΣ οδος`.

- Right answer: one entry with two uses, and 1 to learn. NOTES.md says that a letter of any script
  is part of a word, and that case doesn't matter.
- What it did: *οδος* is under "New words", *οδοσ* is under "Not in the dictionary", and there are 2
  to learn.

### For the owner to decide

These follow the rules as they're written, but could hurt a reader.

1. **A new word that the dictionary lacks can vanish from the glossary.** In the example group, Ann's
   story `Ai Iau hyn` is "100.0% known", with no entries. *Iau* (Thursday) is read as *i* with a
   plural ending, *ai* as the plural of *a*, and *hyn* (this) as *yn* with an h that no word before
   calls for. Rule 5 in NOTES.md says that no word that may be new is missing. Should a word be under
   "Probably known" if its only ways need an ending, or a change that isn't called for?
2. **A quoted word can vanish in the same way.** If the reader knows *'di* and the dictionary lacks
   *di*, then *‘Di,’* counts as known and is left out. README.md gives this limit.
3. **Some printed forms of a word aren't recognized.** *Maeʼr* with U+02BC is one unknown word.
   *Mam-gu* with a non-breaking hyphen, and *cys-gu* split at a line's end, are two each. README.md
   gives these limits. Text copied from a PDF or a word processor can have them throughout, which
   lowers the story's share.
4. **A story whose lines end with CR alone is all on line 1,** so its places are of no use, and a cue
   reaches across its blank lines. The same line ending in a table is reported as a mistake.
5. **A `|` in a meaning looks like another way in the short glossary.** The row `wrth | near | prep`
   is accepted, and its meaning is printed as `near | prep`. A tab in a meaning is printed as U+FFFD.
6. **`--short` prints every way, where its ticket asks for the likeliest.** That's the open question
   in NOTES.md. It agrees with SPEC.md, so I haven't counted it as a bug.

## 2027-01-07, of 5dffc57

One bug, which is slowness with a long table of endings. I found no new wrong answer and no panic.
The code is as the review above saw it, and its two bugs are still there.

### What I tried

- A new model in Python on 800 generated groups that stress size: up to 1,500 forms in an unsorted
  dictionary, 200 changes, 1,500 words before, 90 endings and 70 stories, on 1, 3 and 16 cores. They
  had words on each side of 8 and 16 bytes, whole-word endings, and letters of three and four bytes.
  Both commands matched every time, with and without `--all` and `--short`.
- Every letter and mark of Unicode 14, in a dictionary and in a story, with and without a change.
  The glossary matched the model, which lowers a letter at a time and so shares the bug with ς.
- No-break and other spaces after a word before, invisible characters in meanings, and stories in
  UTF-16, in RTF and with ligatures.
- stories/ and readers/ as links, a name that isn't UTF-8, empty files, each table's rows twice
  over, and one group inside another.
- The large library with 100 to 10,100 endings.

### Bugs

**1. With a long table of endings, ordering the large library takes minutes.** An irregular plural
needs an ending of its own, as `ci>cŵn` has in the example, so a dictionary of 50,000 forms can call
for thousands. This gives one to 10,000 of the forms:

    python3 slow/library.py big 15000 0.3
    awk '$1 ~ /^[a-z]+$/ && ++n % 4 == 0 && ++k <= 10000 {print "au | " $1 ">" $1 "edd"}' \
      big/dictionary.txt >> big/endings.txt
    darllen order big ann

- Right answer: the order in seconds. It takes 7 s here without the added rows, and each of those
  fits about one form. The ticket for endings asked for "seconds, not minutes", though it only named
  100 endings. No file gives a limit on their number.
- What it did: it took 125 s on four cores. With 1,000 such rows it took 26 s, and with 5,000, 75 s.
  With the 10,000, a library of 1,000 stories took 16 s, and one story's glossary only 0.1 s.

### For the owner to decide

These follow the rules as they're written, but could hurt a reader. They all use the example group.

1. **A clipped word never calls for its change after a space.** Add `'y | my` to the dictionary and
   `nasal | d>n | 'y` to the changes. The row is accepted, but in *Mae 'y nant* (my tooth), Ann gets
   the star on *nant* (stream), and the word counts as known. *Mae'y nant* stars *dant*. Should the
   clipped form count as the word before, when the table lists it?
2. **A word after *f'* or *d'* gets no meaning.** *f'ardd* (my garden) and *d'afal* (your apple) give
   *f*, *'ardd*, *d* and *'afal* under "Not in the dictionary", though *gardd* and *afal* are in it.
   Should a word such as *'afal*, which has no forms, be read as the bare word?
3. **A clipped word with an ending gets none either.** If Ann lists *'stafell* and `+plural`,
   *'stafelloedd* is under "Not in the dictionary". README.md gives this limit.
4. **A story that isn't plain UTF-8 text can be scored with no warning.** An RTF file is ranked with
   *rtf* and *ansi* as words, and its *tân* as *t*, *e* and *n*. *Mae hi yn y cae.* in UTF-16 with no
   byte-order mark is 11 words of one letter, and "54.5% known". Should such files be refused?
5. **A ligature hides a word.** Text from a PDF can have one for *ff*, which is common in Welsh.
   *Hoffi* with U+FB03 is under "Not in the dictionary" for Ann, who knows it.
