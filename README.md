# darllen, a Welsh reading helper

`darllen` helps a group of Welsh learners to choose their next story and to read it. It ranks the
group's library by how much of each story a reader already knows, and it writes a glossary of the
words that may be new to them.

A Welsh word is often hard to find in a dictionary. Its first letters change in context, so *cath*
(cat) may be printed as *gath* or *chath*, and it takes endings, as in *cathod* (cats). `darllen`
traces each printed word back to every dictionary form that it could have come from.

## Try it

Build the program with `stet build -o tmp/darllen`. Then run the commands on this page in order,
from the top of the project.

The folder example/ holds a small group with two readers, Ann and Huw. `order` lists its stories for
one of them, with the best known first.

    $ tmp/darllen order example ann
    #  Known  Words  To learn  Story
    1  90.6%     32         3  y-gath.txt
    2  66.6%     15         5  fy-nant.txt
    3  47.7%     44        21  mam-gu.txt

`glossary` writes a reader's glossary for the stories that you name, or for every story if you name
none. Name a story or a reader without its folder.

    $ cat example/stories/fy-nant.txt
    Mae fy nant yn brifo. Dw i'n mynd at y deintydd wrth y nant.

    $ tmp/darllen glossary example huw fy-nant.txt
    == fy-nant.txt: 86.6% known (13 of 15 words), 2 to learn

    New words
      wrth  ×1 at 1:49
        * wrth: by, near
      nant  ×1 at 1:56
        * nant: stream
          dant: tooth  [nasal d>n]

    Probably known
      nant (after fy)  ×1 at 1:8
        * dant: tooth  [nasal d>n]
          nant: stream

`--all` adds the words that the reader knows. `--short`, which is meant for paper, prints the same
entries on one line each, with no counts, places or stars. The two can be used together.

    $ tmp/darllen glossary example ann fy-nant.txt --short
    == fy-nant.txt: 66.6% known (10 of 15 words), 5 to learn

    New words
      nant (after fy) = dant: tooth  [nasal d>n] | nant: stream
      brifo = brifo: to hurt
      at = at: to, towards
      deintydd = deintydd: dentist
      wrth = wrth: by, near

    Probably known
      nant = nant: stream | dant: tooth  [nasal d>n]

In a short entry, a `|` separates the ways to get the word, and a form with several meanings is
written once, as in `yn = yn: in; (before a verb)`. A word that's not in the dictionary stands alone
on its line.

The exit code is 1 for a mistake in a file, which is reported with its line, 2 for a wrong argument
or a file that can't be read, and 3 if output was lost. A link that leads nowhere can't be read,
even at endings.txt.

## Set up a group

A group is a folder with these files. They're all UTF-8, with lines that end in LF or CR LF. Outside
the stories, a line that starts with `#` is a comment.

| File | What it holds | Example |
|-|-|-|
| `dictionary.txt` | One form on each line, and its meaning. A form may have several lines | `cath \| cat` |
| `changes.txt` | A name, its changes, and the words that call for them in the next word | `nasal \| c>ngh d>n \| fy yn` |
| `endings.txt` | A one-word name and its endings. A name may have several lines, and a group needn't have this file | `plural \| >od en> ci>cŵn` |
| `readers/NAME.txt` | The forms that a reader knows, any names, and `+name` for the endings of that name, separated by spaces or lines | `ci cath Siân +plural` |
| `stories/` | One plain text file for each story | |

A change replaces a form's first letters, and either of its sides may be empty, so `g>` drops a g
and `>h` adds an h. An ending replaces a form's last letters, or all of them, and either of its
sides may be empty too.

The easiest way to start is to copy the example, which has the usual Welsh changes and the common
plural and past endings. These commands do that, and then add two forms, a name that Ann knows, and
a story.

    $ cp -R example tmp/club
    $ echo "na | no" >> tmp/club/dictionary.txt
    $ echo "'na | that, there" >> tmp/club/dictionary.txt
    $ echo "Cymru" >> tmp/club/readers/ann.txt
    $ echo "Cysgodd y cathod wrth y tanau." > tmp/club/stories/new.txt
    $ tmp/darllen glossary tmp/club ann new.txt
    == new.txt: 50.0% known (3 of 6 words), 3 to learn

    New words
      wrth  ×1 at 1:18
        * wrth: by, near
      tanau  ×1 at 1:25
        * tân: fire  [+plural tân>tanau]
          tan: until  [+plural >au]

    New endings
      cysgodd  ×1 at 1:1
        * cysgu: to sleep  [+past u>odd]

Ann's list has `+plural` and not `+past`, so she knows *cathod*, but *cysgodd* is new to her.

## Read a glossary

### Entries and ways

An entry gives a word, how often it's used, and the line and column of each use. *Mae'r* is two
words, `mae` and `'r`, while *mam-gu* is one.

Below that is every way to get the word. A way is a dictionary form with at most one ending, and
then at most one change to the result, so *gŵn* may be *ci*. The ways are ranked by these tests, in
turn:

1. A change that the word before calls for comes first.
2. No ending comes before an ending.
3. No change comes before a change.
4. An ending that takes off more letters comes first, so *canodd* is *canu* before *can*.

The first way has a star, and so has any that ties with it. Ties are listed in the order of the
endings in their file, and then of the changes.

### Sections

A reader knows a way if they know its form and have listed its ending, if it has one. A word is in
the first of these sections that fits it.

| Section | When a word is in it |
|-|-|
| New words | A starred way has a form that the reader doesn't know. |
| New endings | A starred way has an ending that the reader hasn't listed. |
| Not in the dictionary | The word has no ways. |
| Probably known | The reader doesn't know an unstarred way, or the first way needs a change that the word before doesn't call for. |
| Known | The word is in no other section. Only `--all` shows these. |

Words in the last two sections count as known. "Probably known" is listed because such a word may be
a new one that the dictionary lacks, as *chi* (you) looks like *ci* (dog). So a reader who knows
*ci* is shown *chi* after *i*, but not after *a*, which calls for that change.

### Apostrophes and names

Three kinds of word have rules of their own, and this story has one of each.

    $ echo "Y ci 'na yn d'ardd yng Nghymru." > tmp/club/stories/odd.txt
    $ tmp/darllen glossary tmp/club ann odd.txt --all
    == odd.txt: 62.5% known (5 of 8 words), 3 to learn

    New words
      na (after ')  ×1 at 1:7
        * 'na: that, there
        * na: no
      yng  ×1 at 1:20
        * yng: in

    Not in the dictionary
      d  ×1 at 1:13

    Known
      y  ×1 at 1:1
        * y: the
      ci  ×1 at 1:3
        * ci: dog
      yn  ×1 at 1:10
        * yn: in
        * yn: is ...ing
      'ardd (after d)  ×1 at 1:14
        * gardd: garden  [soft g>]
      nghymru (after yng)  ×1 at 1:24
        * Cymru: (on your list)  [nasal c>ngh]

**A word straight after an apostrophe may be clipped,** as *'na* is. If the word with the apostrophe
in front is a form, that form comes first and ranks as a word that stands unchanged, and the bare
word's ways follow. These uses have their own entry.

***Fy* and *dy* may lose their y,** as in *f'afal* and *d'ardd*. So a word that begins with an
apostrophe, has no ways, and is joined to a word that's just *f* or *d*, gets the ways of the word
without its apostrophe, if there are any. These uses have their own entry, whether or not a change
is called for. The *f* or *d* is still a word, and is the word before, so the table of changes
should list `d` beside `dy`.

**A word on the reader's list that the dictionary lacks,** such as *Cymru*, is a form that they
know. It takes endings, and is traced, ranked and starred like any other. The dictionary's forms are
still shown, and in *dau dai*, *tai* (houses) comes ahead of *Dai*.

## Limits

`darllen` knows only the group's files, and no other Welsh.
- A new word that the dictionary lacks can look like a known one with a listed ending, or with a
  change that's called for. It then counts as known and is left out. Ann can lose *Iau* (Thursday)
  as a plural of *i*, and *chi* after *a*. If a listed ending were enough to bring a word back,
  every plural would be listed.
- Endings know no parts of speech, so some suggestions are wrong. *Tan* (until) has no plural, but
  it's offered above. A wrong way can be starred too, and so decide whether a word counts as known.
- The text can't settle whether an apostrophe is a quotation mark. In *‘Na,’ meddai hi*, the word
  still gets both *'na* and *na*, and only counts as known if the reader knows both. If the bare
  word has no ways, or only changed ones, the clipped form alone is starred. So a quoted word can
  count as known, and be left out, because the reader knows the clipped one.
- A clipped word that's neither in the dictionary nor on the reader's list is read as the bare word.
  So is one with an ending, and *'stafelloedd* isn't traced to *'stafell*.

Some text isn't read as a person would read it.
- The apostrophes are `'`, `’` and `‘`, and the hyphen is `-`. U+02BC, U+2010 and U+2011 aren't
  apostrophes or hyphens, so *maeʼr* with U+02BC is one word, and *mam-gu* with either of the others
  is two. A word that's hyphenated at a line's end is two words as well.
- Greek ς differs from σ and Σ, so *ΟΔΟΣ* isn't *οδος*.
- Any story that's valid UTF-8, even RTF, is read as plain text, so its markup counts as words.

There are three other limits.
- A file can't be a symbolic link that leads out of the folder that it's in, so that a folder from
  someone else can't get your other files printed.
- A `|` in a meaning is printed as it is, so in a short glossary it can look like another way.
- Stories in other scripts take several times as long. So does a group that has endings, or whose
  changes make more than 16 words of each form, since every word is then traced back, where most are
  usually just looked up. Each core remembers every different word that it has traced, so such a
  group needs more memory too.

## What's proved, and what's tested

The proofs go from a story's bytes to a glossary's entries. The rules that they go by are in
src/scan_rules.stet, src/trace_rules.stet and src/ways.stet.

These things are proved, for every story, dictionary, table of changes, table of endings and reader:
- The SIMD scan finds the same words as a plain scan, with the same count, lines and columns. It
  refuses a story only if it isn't UTF-8, and always refuses one that isn't.
- A word gets every way to make it from a form in the dictionary or on the reader's list, by at most
  one ending and then at most one change. Straight after an apostrophe, it also gets its clipped
  form if it has one. If it has none and is joined to *f* or *d*, it gets every way to make it
  without its apostrophe. It gets no other ways, and no other word before adds one or rules one out.
- A word's ways are in the order that's described above, with ties in the tables' order. The
  likeliest, which get the stars, are just those that tie with the first.
- A word is only left out of a glossary, or put under "Known", if it has at least one way, the
  reader knows them all, and the first needs no change or one that the word before calls for. With
  `--all`, none is left out. Any other word is under "New words", "New endings", "Not in the
  dictionary" or "Probably known", as the table of sections says.
- So if one of a word's ways has an ending that the reader hasn't listed, the word is never left
  out. If that way is among the likeliest, the word doesn't count as known.
- Each word that isn't left out is in exactly one entry. It has a separate entry after each word
  that calls for one of its changes, after an apostrophe that may clip it, and after an *f* or *d*
  that gives it ways. An entry has the right count and places, and a section's entries are in order
  of first use.
- The known count is all of a story's words, less those under "New words", "New endings" and "Not in
  the dictionary". So "Probably known" words count as known.
- The count to learn takes the first of each word's likeliest ways that the reader doesn't know. It
  counts each new form once, and each new name of endings once. Each word under "Not in the
  dictionary" counts once too.
- Given the stories' counts, the order has each story once, and never puts one ahead of a story with
  a larger known share. Ties go as NOTES.md says. A share is rounded down, and is 100.0% only if
  every word was counted as known.

The proofs start once the group's files have been read, and end before anything is printed. They go
by those files alone, so the limits above still apply. They don't say that a run finishes, or that
it never panics.

These things are only tested:
- Reading the group's files, and keeping each form with its own meanings.
- That case, ligatures, the shape of an apostrophe and the way that an accent is stored make no
  difference. The program has a quick way and a full way to ignore them, and what's proved of a
  word's ways and section supposes that the two agree. They're compared for each character up to
  U+2100, and on generated text.
- Passing each step's result to the next, and using the same dictionary, tables and reader for the
  whole run. Answers that are remembered from one story to the next are proved right if that holds.
- Sharing the stories among the cores, so that each is scored and printed once, under its own name.
- Printing: the headings, stars, meanings, the endings and changes beside them, numbers, the order's
  table, and which sections are shown. That includes the lines of `--short`, and that it prints the
  same entries as the full glossary.

For those, both commands are compared with a slow model on generated groups and on large ones, and
the built program's counts and positions with a regular expression's on a million words. The short
glossary of those words is compared with the full one. The worked examples of each rule are in
src/scenes/, and test/readme.py runs the commands on this page.

The program checks as it runs that no spelling from the group's files has a zero byte. It also
checks any index or sum that isn't proved safe.

## Speed

`darllen` uses every core, or as many as `STET_CORES` says. On four, a library of 30 million words
(181 MB) with a 50,000-form dictionary takes about 0.25 s and 30 MB to order. It takes about 0.6 s
and 38 MB to write every glossary, in either layout, not counting the time to store them. The
long ones come to about 550 MB. `slow/time.sh FOLDER tmp/darllen` makes such a library and times
both commands.

With 100 endings, one story's glossary takes about 0.02 s, and that library takes about 2 s and 370
MB to order. If 30% of its words are given one of 25 endings at random, so that far more of them
differ, it takes about 5 s and 1.1 GB. `python3 slow/library.py FOLDER 15000 0.3` makes that one.

A word is only tried against the endings that put on its last letters. So adding 10,000 whole-word
endings to that library, one for each irregular plural, makes little difference to its time.
