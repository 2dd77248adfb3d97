// A word on the reader's list that the dictionary lacks is a form.
import server/scenarios { CommandResult, run_command }
import ../main { Files, with_group }

const soft_and_nasal = "soft | t>d c>g g> | i y 'r dau\nnasal | c>ngh t>nh | fy yng\n"

const words_around_names = "mae | is\ni | to\nyng | in\ndau | two\ntai | houses\nBangor | Bangor\n"

test "a listed name is a form, which is ranked with the dictionary's" with scenarios {
  files = Files {
    dictionary: words_around_names,
    changes: soft_and_nasal,
    known: "mae i yng dau\nDai Cymru\n",
    stories: ["Mae Dai yng Nghymru.\nI Gymru! Dau dai.\n"],
  }

  with_group(files, () => {
    expect run_command("glossary g ann a.txt") == CommandResult {
      stdout: """
        == a.txt: 87.5% known (7 of 8 words), 1 to learn

        New words
          dai (after dau)  ×1 at 2:14
            * tai: houses  [soft t>d]
              Dai: (on your list)

        Probably known
          dai  ×1 at 1:5
            * Dai: (on your list)
              tai: houses  [soft t>d]

        """,
    }
  })
}

test "a listed name has one line, as the list first has it" with scenarios {
  files = Files {
    dictionary: words_around_names,
    changes: soft_and_nasal,
    known: "mae i yng Siân SIÂN Cymru bangor\n",
    stories: ["Mae siân i Gymru, Bangor.\n"],
  }

  with_group(files, () => {
    expect run_command("glossary g ann a.txt --all") == CommandResult {
      stdout: """
        == a.txt: 100.0% known (5 of 5 words), 0 to learn

        Known
          mae  ×1 at 1:1
            * mae: is
          siân  ×1 at 1:5
            * Siân: (on your list)
          i  ×1 at 1:10
            * i: to
          gymru (after i)  ×1 at 1:12
            * Cymru: (on your list)  [soft c>g]
          bangor  ×1 at 1:19
            * Bangor: Bangor

        """,
    }
  })
}
