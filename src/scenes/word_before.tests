// The word before ranks a word's ways, and decides whether a known word with a change is listed.
import server/scenarios { CommandResult, run_command }
import ../main { Files, with_group }

const soft_nasal_and_aspirate =
  "soft | c>g t>d b>f m>f g> ll>l | y dy d\nnasal | c>ngh d>n | fy\naspirate | c>ch | a\n"

const cat_and_dog = "y | the\nfy | my\ndy | your\na | and\ncath | cat\nci | dog\n"

test "the word before reaches across spaces and one line's end, and no further" with scenarios {
  files = Files {
    dictionary: cat_and_dog + "dant | tooth\nnant | stream\n",
    changes: soft_nasal_and_aspirate,
    known: "fy y nant\n",
    stories: ["Fy\nnant, fy\n\nnant, fy, nant, fy 2 nant, FY  nant.\n"],
  }

  with_group(files, () => {
    expect run_command("glossary g ann") == CommandResult {
      stdout: """
        == a.txt: 80.0% known (8 of 10 words), 1 to learn

        New words
          nant (after fy)  ×2 at 2:1 4:32
            * dant: tooth  [nasal d>n]
              nant: stream

        Probably known
          nant  ×3 at 4:1 4:11 4:22
            * nant: stream
              dant: tooth  [nasal d>n]

        """,
    }
  })
}

test "changes that tie go in the table's order" with scenarios {
  more = "ban | peak\nman | place\nfan | van\nllaw | hand\nglaw | rain\n"
  files = Files {
    dictionary: cat_and_dog + more,
    changes: soft_nasal_and_aspirate,
    known: "dy ban glaw\n",
    stories: ["Dy fan, fan, dy law.\n"],
  }

  with_group(files, () => {
    expect run_command("glossary g ann --short") == CommandResult {
      stdout: """
        == a.txt: 40.0% known (2 of 5 words), 3 to learn

        New words
          fan (after dy) = ban: peak  [soft b>f] | man: place  [soft m>f] | fan: van
          fan = fan: van | ban: peak  [soft b>f] | man: place  [soft m>f]
          law (after dy) = glaw: rain  [soft g>] | llaw: hand  [soft ll>l]

        """,
    }
  })
}

const soft_aspirate_and_h =
  "soft | c>g t>d b>f m>f g> | y dy i\naspirate | c>ch t>th | a ei\nprefix | >h | ei\n"

const common_words = "mae | is\nyn | in\ni | to\nci | dog\na | and\ncath | cat\ny | the\n"

test "a known word is listed if nothing calls for its change, and still counts as known"
    with scenarios {
  files = Files {
    dictionary: common_words,
    changes: soft_aspirate_and_h,
    known: "mae yn i ci a cath y\n",
    stories: ["Mae hyn i chi.\nCath a chi.\n"],
  }

  with_group(files, () => {
    expect run_command("glossary g ann") == CommandResult {
      stdout: """
        == a.txt: 100.0% known (7 of 7 words), 0 to learn

        Probably known
          hyn  ×1 at 1:5
            * yn: in  [prefix >h]
          chi  ×1 at 1:11
            * ci: dog  [aspirate c>ch]

        """,
    }
  })
}

test "a listed ending doesn't bring a word back, and a change that isn't called for does"
    with scenarios {
  files = Files {
    dictionary: common_words,
    changes: soft_aspirate_and_h,
    endings: "plural | >od\n",
    known: "mae yn i ci a cath y Cymru +plural\n",
    stories: ["Cathod, y gathod, gathod. I Gymru. Gymru!\n"],
  }

  with_group(files, () => {
    expect run_command("glossary g ann --all --short") == CommandResult {
      stdout: """
        == a.txt: 100.0% known (7 of 7 words), 0 to learn

        Probably known
          gathod = cath: cat  [+plural >od]  [soft c>g]
          gymru = Cymru: (on your list)  [soft c>g]

        Known
          cathod = cath: cat  [+plural >od]
          y = y: the
          gathod (after y) = cath: cat  [+plural >od]  [soft c>g]
          i = i: to
          gymru (after i) = Cymru: (on your list)  [soft c>g]

        """,
    }
  })
}
