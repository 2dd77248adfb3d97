# Notes

## Open questions about the spec

- **Is a word known if the reader knows only some of its possible forms?** It counts as known when
  the reader knows every form that ties for likeliest. If a less likely form is new to them, the
  glossary still lists the word, under "Probably known".
- **Should the order allow for words that are learned along the way?** It doesn't. The spec ranks
  by what the learner "already knows", so each story is scored by itself.
- **Is the apostrophe in `'ma` part of the word?** It can't be told from an opening quotation mark,
  so the word is read as `ma`, and a dictionary has to list it that way.

## Rules that must always hold

1. Every form that I'm shown is in the dictionary, and gives the printed word, either as it stands
   or by one of the group's changes.
2. If several forms are possible, I'm shown them all. The word before only changes their order.
3. A form whose change is called for by the word before comes ahead of one whose change isn't.
4. Words are found, counted and placed just as a plain scan, a letter at a time, would do it,
   accented letters included.
5. No word that may be new to me is missing from a story's glossary.
6. The reading order has every story once, and never puts a story ahead of one that I know more of.
