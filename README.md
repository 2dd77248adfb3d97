# darllen, a Welsh reading helper

Welsh words change their first letters in context, so *cath* (cat) may be printed as *gath* or
*chath*, and they take endings, as in *cathod* (cats). `darllen` traces each word of a story back to
its dictionary forms, writes a glossary for a reader, and ranks a library by how much of each story
that reader already knows.

Build it with `stet build -o tmp/darllen`, and try it on the example group:

    $ tmp/darllen order example ann
    #  Known  Words  To learn  Story
    1  90.6%     32         3  y-gath.txt
    2  66.6%     15         5  fy-nant.txt
    3  47.7%     44        21  mam-gu.txt

    $ cat example/stories/fy-nant.txt
    Mae fy nant yn brifo. Dw i'n mynd at y deintydd wrth y nant.

    $ tmp/darllen glossary example huw fy-nant.txt
    == fy-nant.txt: 86.6% known (13 of 15 words), 2 to learn

    New words
      wrth  ×1 at 1:49
        * wrth: by, near
      nant  ×1 at 1:56
        * nant: stream
          dant: tooth  [nasal d>n]

    Probably known
      nant (after fy)  ×1 at 1:8
        * dant: tooth  [nasal d>n]
          nant: stream

Name a story or a reader without its folder. `glossary` covers every story if none is named, and
`--all` adds the words that the reader knows.

For a glossary on paper, `--short` prints the same entries on one line each, with no counts, places
or stars. It works with `--all` too.

    $ tmp/darllen glossary example ann fy-nant.txt --short
    == fy-nant.txt: 66.6% known (10 of 15 words), 5 to learn

    New words
      nant (after fy) = dant: tooth  [nasal d>n] | nant: stream
      brifo = brifo: to hurt
      at = at: to, towards
      deintydd = deintydd: dentist
      wrth = wrth: by, near

    Probably known
      nant = nant: stream | dant: tooth  [nasal d>n]

A form with several meanings is written once, as in `yn = yn: in; (before a verb)`. If there are
several ways to get a word, the likeliest comes first, and the others follow, each after a `|`. A
word that's not in the dictionary stands alone on its line.

Positions are line:column. A word may be a form with at most one ending, and then at most one change
to the result, so *gŵn* may be *ci*. Every way to get it is listed, and those that tie with the
first have a star. They're ranked by these tests, in turn:

1. A change that the word before calls for comes first.
2. No ending comes before an ending.
3. No change comes before a change.
4. An ending that takes off more letters comes first, so *canodd* is *canu* before *can*.

Ties are listed in the order of the endings, and then of the changes.

A reader knows a way if they know its form and have listed its ending, if it has one. Ann has listed
`+plural` and not `+past`, so this is her glossary for *Cysgodd y cathod wrth y tanau*:

    == new.txt: 50.0% known (3 of 6 words), 3 to learn

    New words
      wrth  ×1 at 1:18
        * wrth: by, near
      tanau  ×1 at 1:25
        * tân: fire  [+plural tân>tanau]
          tan: until  [+plural >au]

    New endings
      cysgodd  ×1 at 1:1
        * cysgu: to sleep  [+past u>odd]

A word that the reader seems to know is still listed, under "Probably known", if its first way needs
a change that the word before doesn't call for. It may be a new word that the dictionary lacks, as
*chi* (you) looks like *ci* (dog). So *chi* is listed after *i*, and left out after *a*. It counts
as known either way. A listed ending doesn't bring a word back, or every plural would be listed, so
Ann can lose *Iau* (Thursday) as a plural of *i*.

Endings have another limit: they know no parts of speech, so some suggestions will be wrong. *Tan*
(until) has no plural, but it's offered above. A wrong way can be starred too, and so decide whether
a word counts as known.

A word straight after an apostrophe may be clipped, as in *y ci 'na*. If the word with the
apostrophe in front is a form, that form comes first and ranks as a word that stands unchanged, and
the bare word's forms follow. These uses have their own entry:

      na (after ')  ×1 at 1:7
        * 'na: that, there
        * na: no

That rule has a limit, since the text can't settle whether the apostrophe is a quotation mark. In
*‘Na,’ meddai hi*, the word still gets both forms, and only counts as known if the reader knows
both. If the bare word has no forms, or only changed ones, the clipped form alone is starred, so a
quoted word can count as known because the reader knows the clipped one. A clipped word that's
neither in the dictionary nor on the reader's list is read as the bare word. So is one with an
ending: *'stafelloedd* isn't traced to *'stafell*.

*Fy* and *dy* may lose their y, as in *f'afal* and *d'ardd*. So a word that begins with an
apostrophe, has no ways, and is joined to a word that's just *f* or *d*, gets the ways of the word
without its apostrophe, if there are any. The *f* or *d* is still a word, and is the word before, so
the table of changes should list `d` beside `dy`. These uses have their own entry, whether or not a
change is called for:

      'ardd (after d)  ×1 at 1:2
        * gardd: garden  [soft g>]

A word on the reader's list that the dictionary lacks, such as a name, is a form that they know.
It takes endings, and is traced, ranked and starred like any other. The dictionary's forms are still
shown, and in *dau dai*, *tai* (houses) comes ahead of *Dai*.

      nghymru (after yng)  ×1 at 1:13
        * Cymru: (on your list)  [nasal c>ngh]

The exit code is 1 for a mistake in a file, which is reported with its line, 2 for a wrong argument
or a file that can't be read, and 3 if output was lost. A link that leads nowhere can't be read,
even at endings.txt.

## The group's folder

All files are UTF-8, with lines that end in LF or CR LF. Outside the stories, a line that starts
with `#` is a comment. A file can't be a symbolic link that leads out of the folder that it's in,
so that a folder from someone else can't get your other files printed.

| File | What it holds | Example |
|-|-|-|
| `dictionary.txt` | One form on each line, and its meaning. A form may have several lines | `cath \| cat` |
| `changes.txt` | A name, its changes, and the words that call for them in the next word | `nasal \| c>ngh d>n \| fy yn` |
| `endings.txt` | A one-word name and its endings. A name may have several lines, and a group needn't have this file | `plural \| >od en> ci>cŵn` |
| `readers/NAME.txt` | The forms that a reader knows, any names, and `+name` for the endings of that name, separated by spaces or lines | `ci cath Siân +plural` |
| `stories/` | One plain text file for each story | |

Either side of a change may be empty: `g>` drops a g, and `>h` adds an h. example/changes.txt has
the usual Welsh ones. An ending replaces a form's last letters, or all of them, and either of its
sides may be empty too. example/endings.txt has the common plural and past endings.

In every file, the ligatures U+FB00 to U+FB04, which text from a PDF can have, are read as ff, fi,
fl, ffi and ffl. A ligature takes one column. An entry's heading has the plain letters, and a form
is printed as its file has it.

*Mae'r* is two words, `mae` and `'r`, while *mam-gu* is one.

The apostrophes are `'`, `’` and `‘`, and the hyphen is `-`. U+02BC, U+2010 and U+2011 aren't
apostrophes or hyphens, so *maeʼr* with U+02BC is one word, and *mam-gu* with either of the others
is two. A word that's hyphenated at a line's end is two words as well.

There are three more limits:
- Greek ς differs from σ and Σ, so *ΟΔΟΣ* isn't *οδος*.
- Any story that's valid UTF-8, even RTF, is read as plain text, so its markup counts as words.
- A `|` in a meaning is printed as it is, so in a short glossary it can look like another way.

## What's proved, and what's tested

The proofs go from a story's bytes to a glossary's entries. The rules that they go by are in
src/scan_rules.stet, src/trace_rules.stet and src/ways.stet.

Proved, for every story, dictionary, table of changes, table of endings and reader:
- The SIMD scan finds the same words as a plain scan, with the same count, lines and columns. It
  refuses a story only if it isn't UTF-8, and always refuses one that isn't.
- A word gets every way to make it from a form in the dictionary or on the reader's list, by at most
  one ending and then at most one change. Straight after an apostrophe, it also gets its clipped
  form if it has one. If it has none and is joined to *f* or *d*, it gets every way to make it
  without its apostrophe. It gets no other ways, and no other word before adds one or rules one out.
- A word's ways are in the order that's described above, with ties in the tables' order. The
  likeliest, which get the stars, are just those that tie with the first.
- A word is only left out of a glossary, or put under "Known", if it has at least one way, the
  reader knows them all, and the first needs no change or one that the word before calls for. With
  `--all`, none is left out. Any other word is under "New words", "New endings", "Not in the
  dictionary" or "Probably known", by the rules in NOTES.md.
- So if one of a word's ways has an ending that the reader hasn't listed, the word is never left
  out. If that way is among the likeliest, the word doesn't count as known.
- Each word that isn't left out is in exactly one entry. It has a separate entry after each word
  that calls for one of its changes, after an apostrophe that may clip it, and after an *f* or *d*
  that gives it ways. An entry has the right count and places, and a section's entries are in order
  of first use.
- The known count is all of a story's words, less those under "New words", "New endings" and "Not in
  the dictionary". So "Probably known" words count as known.
- The count to learn takes the first of each word's likeliest ways that the reader doesn't know. It
  counts each new form once, and each new name of endings once. Each word under "Not in the
  dictionary" counts once too, but that's only partly proved. In a group with endings, it's only
  tested.
- Given the stories' counts, the order has each story once, and never puts one ahead of a story with
  a larger known share. Ties go as NOTES.md says. A share is rounded down, and is 100.0% only if
  every word was counted as known.

Where the proofs stop:
- They only know the group's files, and not Welsh. A word that the dictionary lacks can look like a
  known one with a listed ending or a change that's called for, as *Iau* and *a chi* do, and then it
  counts as known and is left out.
- They start once the group's files have been read, and end before anything is printed.
- They don't say that a run finishes, or that it never panics.

Only tested:
- Reading the group's files, and keeping each form with its own meanings.
- That case, ligatures, the shape of an apostrophe and the way that an accent is stored make no
  difference. The program has a quick way and a full way to ignore them, and what's proved of a
  word's ways and section supposes that the two agree. They're compared for each character up to
  U+2100, and on generated text.
- Passing each step's result to the next, and using the same dictionary, tables and reader for the
  whole run. Answers that are remembered from one story to the next are proved right if that holds.
- Sharing the stories among the cores, so that each is scored and printed once, under its own name.
- Printing: the headings, stars, meanings, the endings and changes beside them, numbers, the order's
  table, and which sections are shown. That includes the lines of `--short`, and that it prints the
  same entries as the full glossary.

For those, both commands are compared with a slow model on generated groups and on large ones, and
the built program's counts and positions with a regular expression's on a million words. The short
glossary of those words is compared with the full one.

Checked at run time: that no spelling from the group's files has a zero byte, and any index or sum
that isn't proved safe.

## Speed

`darllen` uses every core, or as many as `STET_CORES` says. On four, a library of 30 million words
(181 MB) with a 50,000-form dictionary takes about 0.25 s and 28 MB to order, and about 0.6 s and 35
MB to write every glossary (about 550 MB, not counting the time to store it), or 1 s with `--short`.
`slow/time.sh FOLDER tmp/darllen` makes such a library and times both commands.

Stories in other scripts take several times as long. So does a table of changes that makes more than
16 words of each form, since every word is then traced back, where most are usually just looked up.

That's so with endings too, and each core remembers every different word that it has traced. With
100 endings, one story's glossary takes about 0.02 s, and that library takes about 2 s and 370 MB to
order. If 30% of its words are given one of 25 endings at random, so that far more of them differ,
it takes about 5 s and 1.1 GB. `python3 slow/library.py FOLDER 15000 0.3` makes that one.

A word is only tried against the endings that put on its last letters. So adding 10,000 whole-word
endings to that library, one for each irregular plural, makes little difference to its time.
