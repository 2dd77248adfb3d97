# darllen, a Welsh reading helper

Welsh words change their first letters in context, so *cath* (cat) may be printed as *gath* or
*chath*. `darllen` traces each word of a story back to its dictionary forms, writes a glossary for a
reader, and ranks a library by how much of each story that reader already knows.

Build it with `stet build -o tmp/darllen`, and try it on the example group:

    $ tmp/darllen order example ann
    #  Known  Words  To learn  Story
    1  90.6%     32         3  y-gath.txt
    2  66.6%     15         5  fy-nant.txt
    3  47.7%     44        21  mam-gu.txt

    $ cat example/stories/fy-nant.txt
    Mae fy nant yn brifo. Dw i'n mynd at y deintydd wrth y nant.

    $ tmp/darllen glossary example huw fy-nant.txt
    == fy-nant.txt: 86.6% known (13 of 15 words), 2 to learn

    New words
      wrth  ×1 at 1:49
        * wrth: by, near
      nant  ×1 at 1:56
        * nant: stream
          dant: tooth  [nasal d>n]

    Probably known
      nant (after fy)  ×1 at 1:8
        * dant: tooth  [nasal d>n]
          nant: stream

`glossary` covers every story if none is named, and `--all` adds the words that the reader knows.
Positions are line:column. Every possible form is listed, with a star on the likeliest: changes that
the word before calls for come first, then the word as it stands, then any other change.

The exit code is 1 for a mistake in a file, which is reported with its line, 2 for a wrong argument
or a file that can't be read, and 3 if output was lost.

## The group's folder

All files are UTF-8. Outside the stories, a line that starts with `#` is a comment.

| File | What it holds | Example |
|-|-|-|
| `dictionary.txt` | One form on each line, and its meaning. A form may have several lines | `cath \| cat` |
| `changes.txt` | A name, its changes, and the words that call for them in the next word | `nasal \| c>ngh d>n \| fy yn` |
| `readers/NAME.txt` | The forms that a reader knows, and any names, separated by spaces or lines | `ci cath Siân` |
| `stories/` | One plain text file for each story | |

Either side of a change may be empty: `g>` drops a g, and `>h` adds an h. example/changes.txt has the
usual Welsh ones. *Mae'r* is two words, `mae` and `'r`, while *mam-gu* is one.

## What's proved, and what's tested

Nearly every word is looked up in a table, the lexicon, that's made from the dictionary and the
changes. A word is traced back if it has several forms or is over 15 bytes long.

Proved, for every input:
- Tracing a word back through a table of changes finds exactly the forms that the dictionary says it
  has and that give that word, as it stands or by one change.
- Ranking loses no form and adds none, and puts them in the order that's described above.
- A word that's traced back is classed as known, and so can be left out of a glossary, exactly when
  the reader knows all of its forms, or lists the word itself if it has none.
- Given the stories' counts, the order has each story once, and never puts one ahead of a story with
  a larger known share. The share is 100.0% only if every word was counted as known.

Only tested:
- The lexicon gives the same form and class as tracing the word back would. Most of a glossary rests
  on this, including which words are left out as known.
- The SIMD scan finds the same words and places as a plain scan, at every place near a block's edge,
  and refuses just the text that isn't UTF-8.
- The mask of openings never skips a word that has changed. It decides whether the word before is
  looked at, and whether the changes are tried on a word that's traced back.
- The sieve, which counts short known words without looking them up, drops no other word.
- Reading the files, looking a form up, ignoring case, finding the word before, caching, counting,
  positions and the printed text. Both commands are compared with a slow model on generated groups,
  and the built program's counts and positions with a regular expression's on a million words.

Indexes and sums that aren't proved safe are checked at run time.

## Speed

`darllen` uses every core, or as many as `STET_CORES` says. On four, a library of 30 million words
(181 MB) with a 50,000-form dictionary takes about 0.25 s and 28 MB to order, and about 0.6 s and
35 MB to write every glossary (513 MB, not counting the time to store it).
`slow/time.sh FOLDER tmp/darllen` makes such a library and times both commands.

Stories in other scripts take several times as long, and so does a table of changes that makes more
than 16 words of each form, since every word is then traced back.
