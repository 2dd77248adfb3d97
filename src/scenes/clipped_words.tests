// A word straight after an apostrophe may be clipped, as 'na is.
import server/scenarios { CommandResult, run_command }
import ../main { Files, with_group }

const soft_and_nasal = "soft | t>d c>g g> | i y 'r dau\nnasal | c>ngh t>nh | fy yng\n"

const clipped_and_bare_words = """
  y | the
  ci | dog
  cath | cat
  na | no
  'na | that, there
  'ma | this, here
  'di | after (short for wedi)
  di | you
  ti | you
  'r | the
  mae | is
  i | to
  """

test "a clipped word is new to a reader who only knows the bare one" with scenarios {
  files = Files {
    dictionary: clipped_and_bare_words,
    changes: soft_and_nasal,
    known: "y ci na\n",
    stories: ["y ci 'na\n"],
  }

  with_group(files, () => {
    expect run_command("glossary g ann a.txt") == CommandResult {
      stdout: """
        == a.txt: 66.6% known (2 of 3 words), 1 to learn

        New words
          na (after ')  ×1 at 1:7
            * 'na: that, there
            * na: no

        """,
    }
  })
}

test "a word after any apostrophe has its own entry, if it has a clipped form" with scenarios {
  files = Files {
    dictionary: clipped_and_bare_words,
    changes: soft_and_nasal,
    known: "y ci cath na 'ma 'r mae\n",
    stories: ["Mae'r gath ’ma.\n‘Na,’ na, 'na. 'Ci!'\n"],
  }

  with_group(files, () => {
    expect run_command("glossary g ann a.txt --all") == CommandResult {
      stdout: """
        == a.txt: 75.0% known (6 of 8 words), 1 to learn

        New words
          na (after ')  ×2 at 2:2 2:12
            * 'na: that, there
            * na: no

        Known
          mae  ×1 at 1:1
            * mae: is
          'r  ×1 at 1:4
            * 'r: the
          gath (after 'r)  ×1 at 1:7
            * cath: cat  [soft c>g]
          ma (after ')  ×1 at 1:13
            * 'ma: this, here
          na  ×1 at 2:7
            * na: no
          ci  ×1 at 2:17
            * ci: dog

        """,
    }
  })
}

test "all of the bare word's ways follow the clipped one" with scenarios {
  files = Files {
    dictionary: clipped_and_bare_words,
    changes: soft_and_nasal,
    known: "mae di 'di\n",
    stories: ["'Di mae di\n"],
  }

  with_group(files, () => {
    expect run_command("glossary g ann a.txt") == CommandResult {
      stdout: """
        == a.txt: 100.0% known (3 of 3 words), 0 to learn

        Probably known
          di (after ')  ×1 at 1:2
            * 'di: after (short for wedi)
            * di: you
              ti: you  [soft t>d]
          di  ×1 at 1:9
            * di: you
              ti: you  [soft t>d]

        """,
    }
  })
}

test "a short entry keeps a way that ties for likeliest, which may be the new one" with scenarios {
  files = Files {
    dictionary: clipped_and_bare_words,
    changes: soft_and_nasal,
    known: "'na\n",
    stories: ["‘Na!’\n"],
  }

  with_group(files, () => {
    expect run_command("glossary g ann a.txt --short") == CommandResult {
      stdout: """
        == a.txt: 0.0% known (0 of 1 word), 1 to learn

        New words
          na (after ') = 'na: that, there | na: no

        """,
    }
  })
}

test "the order counts clipped words and listed names" with scenarios {
  files = Files {
    dictionary: clipped_and_bare_words,
    changes: soft_and_nasal,
    known: "y ci na i Cymru\n",
    stories: ["y ci 'na\n", "i Gymru\n", "na, y ci\n"],
  }

  with_group(files, () => {
    expect run_command("order g ann") == CommandResult {
      stdout: """
        #   Known  Words  To learn  Story
        1  100.0%      2         0  b.txt
        2  100.0%      3         0  c.txt
        3   66.6%      3         1  a.txt

        """,
    }
  })
}
