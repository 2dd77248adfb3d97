// A word that's joined to f or d, as in f'afal, may have the ways of the bare word.
import server/scenarios { CommandResult, run_command }
import ../main { Files, with_group }

const words_to_join =
  "afal | apple\ngardd | garden\nyn | in\ni | to\na | and\nna | no\n'na | that\n"

test "a word that's joined to f or d has the bare word's ways, and its own entry" with scenarios {
  files = Files {
    dictionary: words_to_join,
    changes: "soft | c>g g> | dy d\n",
    known: "yn a\n",
    stories: ["F’afal yn d'ardd, afal.\n"],
  }

  with_group(files, () => {
    expect run_command("glossary g ann") == CommandResult {
      stdout: """
        == a.txt: 16.6% known (1 of 6 words), 4 to learn

        New words
          'afal (after f)  ×1 at 1:2
            * afal: apple
          'ardd (after d)  ×1 at 1:12
            * gardd: garden  [soft g>]
          afal  ×1 at 1:19
            * afal: apple

        Not in the dictionary
          f  ×1 at 1:1
          d  ×1 at 1:11

        """,
    }
  })
}

const soft_aspirate_and_h =
  "soft | c>g t>d b>f m>f g> | y dy i\naspirate | c>ch t>th | a ei\nprefix | >h | ei\n"

test "a word keeps its apostrophe if it has ways, gains none, or is joined to another word"
    with scenarios {
  files = Files {
    dictionary: words_to_join,
    changes: soft_aspirate_and_h,
    endings: "plural | >au\n",
    known: "afal gardd yn i a na +plural\n",
    stories: ["d'afalau d'ardd a'i f'na f'enw yn'afal\n"],
  }

  with_group(files, () => {
    expect run_command("glossary g ann --all") == CommandResult {
      stdout: """
        == a.txt: 33.3% known (4 of 12 words), 6 to learn

        New words
          'na  ×1 at 1:22
            * 'na: that

        Not in the dictionary
          d  ×2 at 1:1 1:10
          'i  ×1 at 1:18
          f  ×2 at 1:21 1:26
          'enw  ×1 at 1:27
          'afal  ×1 at 1:34

        Probably known
          'ardd (after d)  ×1 at 1:11
            * gardd: garden  [soft g>]

        Known
          'afalau (after d)  ×1 at 1:2
            * afal: apple  [+plural >au]
          a  ×1 at 1:17
            * a: and
          yn  ×1 at 1:32
            * yn: in

        """,
    }
  })
}
