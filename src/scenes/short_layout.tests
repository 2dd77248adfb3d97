// --short prints each entry on one line.
import server/scenarios { CommandResult, run_command, write_file }
import ../main { Files, with_group }

const words_to_print = """
  y | the
  mae | is
  yn | in
  yn | (before a verb)
  cath | cat
  cysgu | to sleep
  wrth | by, near
  tân | fire
  yng | in
  byw | to live
  'ma | this, here
  Mawrth | March
  mawrth | Tuesday
  ci | dog

  """

const group_to_print = Files {
  dictionary: words_to_print,
  changes: "soft | c>g t>d m>f | y\nnasal | c>ngh | yng\n",
  endings: "plural | >od ci>cŵn\npast | u>odd\n",
  known: "y mae cysgu Cymru +plural\n",
  stories: [],
}

test "--short puts each of the full glossary's entries on one line" with scenarios {
  files = Files { ..group_to_print, stories: ["Cysgodd y gath wrth y tân, meddai.\n"] }

  with_group(files, () => {
    expect run_command("glossary g ann --short") == CommandResult {
      stdout: """
        == a.txt: 28.5% known (2 of 7 words), 5 to learn

        New words
          gath (after y) = cath: cat  [soft c>g]
          wrth = wrth: by, near
          tân = tân: fire

        New endings
          cysgodd = cysgu: to sleep  [+past u>odd]

        Not in the dictionary
          meddai

        """,
    }

    expect run_command("glossary g ann") == CommandResult {
      stdout: """
        == a.txt: 28.5% known (2 of 7 words), 5 to learn

        New words
          gath (after y)  ×1 at 1:11
            * cath: cat  [soft c>g]
          wrth  ×1 at 1:16
            * wrth: by, near
          tân  ×1 at 1:23
            * tân: fire

        New endings
          cysgodd  ×1 at 1:1
            * cysgu: to sleep  [+past u>odd]

        Not in the dictionary
          meddai  ×1 at 1:28

        """,
    }
  })
}

test "a short entry joins its form's meanings, and has any ending and change" with scenarios {
  files = Files {
    ..group_to_print,
    stories: ["Mae y gath yn cysgu.\nGath, gath! Cathod, gŵn.\nMawrth.\n"],
  }

  with_group(files, () => {
    expect run_command("glossary g ann --short") == CommandResult {
      stdout: """
        == a.txt: 30.0% known (3 of 10 words), 4 to learn

        New words
          gath (after y) = cath: cat  [soft c>g]
          yn = yn: in; (before a verb)
          gath = cath: cat  [soft c>g]
          cathod = cath: cat  [+plural >od]
          gŵn = ci: dog  [+plural ci>cŵn]  [soft c>g]
          mawrth = Mawrth: March; Tuesday

        """,
    }
  })
}

test "--short works with --all, clipped words and listed names" with scenarios {
  files = Files { ..group_to_print, stories: ["Mae y ci 'ma yn byw yng Nghymru.\n"] }

  with_group(files, () => {
    expect run_command("glossary g ann --short --all") == CommandResult {
      stdout: """
        == a.txt: 37.5% known (3 of 8 words), 5 to learn

        New words
          ci = ci: dog
          ma (after ') = 'ma: this, here
          yn = yn: in; (before a verb)
          byw = byw: to live
          yng = yng: in

        Known
          mae = mae: is
          y = y: the
          nghymru (after yng) = Cymru: (on your list)  [nasal c>ngh]

        """,
    }
  })
}

test "--short covers every story, or just those named" with scenarios {
  files = Files { ..group_to_print, stories: ["Mae y gath.\n", "Mae.\n", "123\n"] }

  with_group(files, () => {
    expect run_command("glossary g ann --short") == CommandResult {
      stdout: """
        == a.txt: 66.6% known (2 of 3 words), 1 to learn

        New words
          gath (after y) = cath: cat  [soft c>g]

        == b.txt: 100.0% known (1 of 1 word), 0 to learn

        == c.txt: 0.0% known (0 of 0 words), 0 to learn

        """,
    }

    write_file("g/stories/b.txt", "Mae y ci.\n")
    expect run_command("glossary g ann b.txt --short") == CommandResult {
      stdout: """
        == b.txt: 66.6% known (2 of 3 words), 1 to learn

        New words
          ci = ci: dog

        """,
    }
  })
}

test "order refuses --short" with scenarios {
  files = Files { ..group_to_print, stories: ["Mae y gath.\n"] }

  with_group(files, () => {
    result = run_command("order g ann --short")
    expect result.exit_code == 2 and result.stdout == ""
    expect result.stderr.contains("unknown option") and result.stderr.contains("--short")
  })
}
