// A form may take one ending, and then one change.
import server/scenarios { CommandResult, run_command }
import ../main { Files, with_group }

const three_kinds_of_change = """
  soft     | p>b t>d c>g g> | am i dau dwy y
  nasal    | c>ngh t>nh     | fy
  aspirate | c>ch t>th      | a
  """

const words_that_take_endings = """
  a | and
  am | about
  y | the
  fy | my
  cath | cat
  ci | dog
  coeden | tree
  cerdded | to walk
  canu | to sing
  can | hundred
  talu | to pay

  """

const plural_and_past = """
  # NAME | FROM>TO ...
  plural | >od >au en> ci>cŵn
  past   | >odd ed>odd u>odd

  """

test "a word whose form is known and whose ending isn't is under New endings" with scenarios {
  files = Files {
    dictionary: words_that_take_endings,
    changes: three_kinds_of_change,
    endings: plural_and_past,
    known: "a am y fy cath cerdded +Plural\n",
    stories: ["Cerddodd y cathod a fy nghŵn.\nTalodd y gath am gathod a choed.\n"],
  }

  with_group(files, () => {
    expect run_command("glossary g ann a.txt") == CommandResult {
      stdout: """
        == a.txt: 69.2% known (9 of 13 words), 4 to learn

        New words
          nghŵn (after fy)  ×1 at 1:24
            * ci: dog  [+plural ci>cŵn]  [nasal c>ngh]
          talodd  ×1 at 2:1
            * talu: to pay  [+past u>odd]
          choed (after a)  ×1 at 2:27
            * coeden: tree  [+plural en>]  [aspirate c>ch]

        New endings
          cerddodd  ×1 at 1:1
            * cerdded: to walk  [+past ed>odd]

        """,
    }
  })
}

test "ways are ranked by the word before, the ending, the change and the letters taken off"
    with scenarios {
  more = """
    paned | cuppa
    pan | when
    ban | peak
    tai | houses
    da | good
    i | to
    dau | two
    tad | father
    dadau | dads

    """

  files = Files {
    dictionary: words_that_take_endings + more,
    changes: three_kinds_of_change,
    endings: plural_and_past + "Plural | >ed >i >au\n",
    known: "am i dau paned canu tai tad +past\n",
    stories: ["Canodd baned, dai, am dadau, dadau.\n"],
  }

  with_group(files, () => {
    expect run_command("glossary g ann a.txt --all") == CommandResult {
      stdout: """
        == a.txt: 66.6% known (4 of 6 words), 2 to learn

        New words
          dadau  ×1 at 1:30
            * dadau: dads
              tad: father  [+plural >au]  [soft t>d]

        New endings
          dadau (after am)  ×1 at 1:23
            * tad: father  [+plural >au]  [soft t>d]
              dadau: dads

        Probably known
          canodd  ×1 at 1:1
            * canu: to sing  [+past u>odd]
              can: hundred  [+past >odd]
          baned  ×1 at 1:8
            * paned: cuppa  [soft p>b]
              ban: peak  [+plural >ed]
              pan: when  [+plural >ed]  [soft p>b]
          dai  ×1 at 1:15
            * tai: houses  [soft t>d]
              da: good  [+plural >i]

        Known
          am  ×1 at 1:20
            * am: about

        """,
    }
  })
}

test "ways that tie are all starred, in the order of the endings" with scenarios {
  files = Files {
    dictionary: "rhedeg | to run\nrhed | runs\ntân | fire\ntan | until\ntanu | to spread\nto | roof\n",
    changes: three_kinds_of_change,
    endings: "past | eg>on >on\nplural | >on >au ân>anau\nverb | nu>nau\n",
    known: "rhedeg tân tan +plural\n",
    stories: ["Rhedon, TANAU, toau.\n"],
  }

  with_group(files, () => {
    expect run_command("glossary g ann a.txt --all") == CommandResult {
      stdout: """
        == a.txt: 0.0% known (0 of 3 words), 4 to learn

        New words
          tanau  ×1 at 1:9
            * tân: fire  [+plural ân>anau]
            * tanu: to spread  [+verb nu>nau]
              tan: until  [+plural >au]
          toau  ×1 at 1:16
            * to: roof  [+plural >au]

        New endings
          rhedon  ×1 at 1:1
            * rhedeg: to run  [+past eg>on]
              rhed: runs  [+past >on]
              rhed: runs  [+plural >on]

        """,
    }
  })
}

test "the order counts each new form and each new name of endings" with scenarios {
  files = Files {
    dictionary: words_that_take_endings,
    changes: three_kinds_of_change,
    endings: plural_and_past,
    known: "a y cath cerdded canu +plural\n",
    stories: [
      "Cerddodd y cathod a chanodd y gath.\n",
      "Talodd y gath.\n",
      "Y cathod a y cŵn a y ci.\n",
      "Cathod a chath.\n",
      "Cerddodd y gath.\n",
    ],
  }

  with_group(files, () => {
    expect run_command("order g ann") == CommandResult {
      stdout: """
        #   Known  Words  To learn  Story
        1  100.0%      3         0  d.txt
        2   75.0%      8         1  c.txt
        3   71.4%      7         1  a.txt
        4   66.6%      3         1  e.txt
        5   66.6%      3         2  b.txt

        """,
    }
  })
}

test "a listed word takes endings, and a clipped form doesn't" with scenarios {
  files = Files {
    dictionary: "fy | my\ncath | cat\n'stafell | room\n'na | there\nn | the letter n\n",
    changes: three_kinds_of_change,
    endings: "plural | o>y >od >oedd\nverb | >a\n",
    known: "fy Cymro cathod 'na +plural\n",
    stories: ["Fy Nghymry, cathod, 'stafelloedd, 'na.\n"],
  }

  with_group(files, () => {
    expect run_command("glossary g ann a.txt --all") == CommandResult {
      stdout: """
        == a.txt: 80.0% known (4 of 5 words), 1 to learn

        Not in the dictionary
          stafelloedd  ×1 at 1:22

        Probably known
          cathod  ×1 at 1:13
            * cathod: (on your list)
              cath: cat  [+plural >od]
          na (after ')  ×1 at 1:36
            * 'na: there
              n: the letter n  [+verb >a]

        Known
          fy  ×1 at 1:1
            * fy: my
          nghymry (after fy)  ×1 at 1:4
            * Cymro: (on your list)  [+plural o>y]  [nasal c>ngh]

        """,
    }
  })
}
