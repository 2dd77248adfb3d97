// These tests run the real main on a simulated machine.
import sim
import unicode
import server/scenarios { CommandResult, run_command, start_command, write_file }
import ./model { Group, Rule, Suffix, in_plain_letters, ligatures }

// What's in the group g, whose one reader is Ann. The stories are called a.txt, b.txt and so on.
pub data Files {
  dictionary: Text,
  changes: Text,
  endings: Text? = none,
  known: Text,
  stories: List<Text>,
}

pub fn with_group(files: Files, scene: fn()) {
  scenarios.run(main, autostart: false, () => {
    write_file("g/dictionary.txt", files.dictionary)
    write_file("g/changes.txt", files.changes)
    if files.endings is some(rows) { write_file("g/endings.txt", rows) }
    write_file("g/readers/ann.txt", files.known)
    for at, story in files.stories { write_file("g/stories/{Char(u8(97 + at))}.txt", story) }
    scene()
  })
}

// Two of its files start with a byte-order mark.
pub const two_stories = Files {
  dictionary: "\u{feff}cath | cat\ntŷ | house\ny | the\n",
  changes: "soft | c>g t>d | y dy\n",
  known: "y cath\n",
  stories: ["\u{feff}Dy dŷ.", "Y gath"],
}

test "glossary covers every story, and a hidden file isn't one" with scenarios {
  with_group(two_stories, () => {
    write_file("g/stories/.DS_Store", [0xff])
    expect run_command("glossary g ann") == CommandResult {
      stdout: """
        == a.txt: 0.0% known (0 of 2 words), 2 to learn

        New words
          dŷ (after dy)  ×1 at 1:4
            * tŷ: house  [soft t>d]

        Not in the dictionary
          dy  ×1 at 1:1

        == b.txt: 100.0% known (2 of 2 words), 0 to learn

        """,
    }
  })
}

test "glossary takes one story, and lists known words with --all" with scenarios {
  with_group(two_stories, () => {
    expect run_command("glossary g ann b.txt --all") == CommandResult {
      stdout: """
        == b.txt: 100.0% known (2 of 2 words), 0 to learn

        Known
          y  ×1 at 1:1
            * y: the
          gath (after y)  ×1 at 1:3
            * cath: cat  [soft c>g]

        """,
    }
  })
}

test "a long story's heading writes both of its counts in the same way" with scenarios {
  with_group(two_stories, () => {
    write_file("g/stories/b.txt", "Y gath. ".repeat(600))
    expect run_command("glossary g ann b.txt")
      == CommandResult { stdout: "== b.txt: 100.0% known (1200 of 1200 words), 0 to learn\n" }
  })
}

test "order puts the best-known story first, and an empty one last" with scenarios {
  with_group(two_stories, () => {
    write_file("g/stories/1.txt", "")
    write_file("g/stories/.DS_Store", [0xff])
    expect run_command("order g ann") == CommandResult {
      stdout: """
        #   Known  Words  To learn  Story
        1  100.0%      2         0  b.txt
        2    0.0%      2         2  a.txt
        3    0.0%      0         0  1.txt

        """,
    }
  })
}

const soft_and_nasal = "soft | t>d c>g g> | i y 'r dau\nnasal | c>ngh t>nh | fy yng\n"

const words_around_names = "mae | is\ni | to\nyng | in\ndau | two\ntai | houses\nBangor | Bangor\n"

test "a listed name is a form, which is ranked with the dictionary's" with scenarios {
  files = Files {
    dictionary: words_around_names,
    changes: soft_and_nasal,
    known: "mae i yng dau\nDai Cymru\n",
    stories: ["Mae Dai yng Nghymru.\nI Gymru! Dau dai.\n"],
  }

  with_group(files, () => {
    expect run_command("glossary g ann a.txt") == CommandResult {
      stdout: """
        == a.txt: 87.5% known (7 of 8 words), 1 to learn

        New words
          dai (after dau)  ×1 at 2:14
            * tai: houses  [soft t>d]
              Dai: (on your list)

        Probably known
          dai  ×1 at 1:5
            * Dai: (on your list)
              tai: houses  [soft t>d]

        """,
    }
  })
}

test "a listed name has one line, as the list first has it" with scenarios {
  files = Files {
    dictionary: words_around_names,
    changes: soft_and_nasal,
    known: "mae i yng Siân SIÂN Cymru bangor\n",
    stories: ["Mae siân i Gymru, Bangor.\n"],
  }

  with_group(files, () => {
    expect run_command("glossary g ann a.txt --all") == CommandResult {
      stdout: """
        == a.txt: 100.0% known (5 of 5 words), 0 to learn

        Known
          mae  ×1 at 1:1
            * mae: is
          siân  ×1 at 1:5
            * Siân: (on your list)
          i  ×1 at 1:10
            * i: to
          gymru (after i)  ×1 at 1:12
            * Cymru: (on your list)  [soft c>g]
          bangor  ×1 at 1:19
            * Bangor: Bangor

        """,
    }
  })
}

const clipped_and_bare_words = """
  y | the
  ci | dog
  cath | cat
  na | no
  'na | that, there
  'ma | this, here
  'di | after (short for wedi)
  di | you
  ti | you
  'r | the
  mae | is
  i | to
  """

test "a clipped word is new to a reader who only knows the bare one" with scenarios {
  files = Files {
    dictionary: clipped_and_bare_words,
    changes: soft_and_nasal,
    known: "y ci na\n",
    stories: ["y ci 'na\n"],
  }

  with_group(files, () => {
    expect run_command("glossary g ann a.txt") == CommandResult {
      stdout: """
        == a.txt: 66.6% known (2 of 3 words), 1 to learn

        New words
          na (after ')  ×1 at 1:7
            * 'na: that, there
            * na: no

        """,
    }
  })
}

test "a word after any apostrophe has its own entry, if it has a clipped form" with scenarios {
  files = Files {
    dictionary: clipped_and_bare_words,
    changes: soft_and_nasal,
    known: "y ci cath na 'ma 'r mae\n",
    stories: ["Mae'r gath ’ma.\n‘Na,’ na, 'na. 'Ci!'\n"],
  }

  with_group(files, () => {
    expect run_command("glossary g ann a.txt --all") == CommandResult {
      stdout: """
        == a.txt: 75.0% known (6 of 8 words), 1 to learn

        New words
          na (after ')  ×2 at 2:2 2:12
            * 'na: that, there
            * na: no

        Known
          mae  ×1 at 1:1
            * mae: is
          'r  ×1 at 1:4
            * 'r: the
          gath (after 'r)  ×1 at 1:7
            * cath: cat  [soft c>g]
          ma (after ')  ×1 at 1:13
            * 'ma: this, here
          na  ×1 at 2:7
            * na: no
          ci  ×1 at 2:17
            * ci: dog

        """,
    }
  })
}

test "all of the bare word's forms follow the clipped one" with scenarios {
  files = Files {
    dictionary: clipped_and_bare_words,
    changes: soft_and_nasal,
    known: "mae di 'di\n",
    stories: ["'Di mae di\n"],
  }

  with_group(files, () => {
    expect run_command("glossary g ann a.txt") == CommandResult {
      stdout: """
        == a.txt: 100.0% known (3 of 3 words), 0 to learn

        Probably known
          di (after ')  ×1 at 1:2
            * 'di: after (short for wedi)
            * di: you
              ti: you  [soft t>d]
          di  ×1 at 1:9
            * di: you
              ti: you  [soft t>d]

        """,
    }
  })
}

test "the order counts clipped words and listed names" with scenarios {
  files = Files {
    dictionary: clipped_and_bare_words,
    changes: soft_and_nasal,
    known: "y ci na i Cymru\n",
    stories: ["y ci 'na\n", "i Gymru\n", "na, y ci\n"],
  }

  with_group(files, () => {
    expect run_command("order g ann") == CommandResult {
      stdout: """
        #   Known  Words  To learn  Story
        1  100.0%      2         0  b.txt
        2  100.0%      3         0  c.txt
        3   66.6%      3         1  a.txt

        """,
    }
  })
}

const three_kinds_of_change = """
  soft     | p>b t>d c>g g> | am i dau dwy y
  nasal    | c>ngh t>nh     | fy
  aspirate | c>ch t>th      | a
  """

const words_that_take_endings = """
  a | and
  am | about
  y | the
  fy | my
  cath | cat
  ci | dog
  coeden | tree
  cerdded | to walk
  canu | to sing
  can | hundred
  talu | to pay

  """

const plural_and_past = """
  # NAME | FROM>TO ...
  plural | >od >au en> ci>cŵn
  past   | >odd ed>odd u>odd

  """

test "a word whose form is known and whose ending isn't is under New endings" with scenarios {
  files = Files {
    dictionary: words_that_take_endings,
    changes: three_kinds_of_change,
    endings: plural_and_past,
    known: "a am y fy cath cerdded +Plural\n",
    stories: ["Cerddodd y cathod a fy nghŵn.\nTalodd y gath am gathod a choed.\n"],
  }

  with_group(files, () => {
    expect run_command("glossary g ann a.txt") == CommandResult {
      stdout: """
        == a.txt: 69.2% known (9 of 13 words), 4 to learn

        New words
          nghŵn (after fy)  ×1 at 1:24
            * ci: dog  [+plural ci>cŵn]  [nasal c>ngh]
          talodd  ×1 at 2:1
            * talu: to pay  [+past u>odd]
          choed (after a)  ×1 at 2:27
            * coeden: tree  [+plural en>]  [aspirate c>ch]

        New endings
          cerddodd  ×1 at 1:1
            * cerdded: to walk  [+past ed>odd]

        """,
    }
  })
}

test "ways are ranked by the word before, the ending, the change and the letters taken off"
    with scenarios {
  more = """
    paned | cuppa
    pan | when
    ban | peak
    tai | houses
    da | good
    i | to
    dau | two
    tad | father
    dadau | dads

    """

  files = Files {
    dictionary: words_that_take_endings + more,
    changes: three_kinds_of_change,
    endings: plural_and_past + "Plural | >ed >i >au\n",
    known: "am i dau paned canu tai tad +past\n",
    stories: ["Canodd baned, dai, am dadau, dadau.\n"],
  }

  with_group(files, () => {
    expect run_command("glossary g ann a.txt --all") == CommandResult {
      stdout: """
        == a.txt: 66.6% known (4 of 6 words), 2 to learn

        New words
          dadau  ×1 at 1:30
            * dadau: dads
              tad: father  [+plural >au]  [soft t>d]

        New endings
          dadau (after am)  ×1 at 1:23
            * tad: father  [+plural >au]  [soft t>d]
              dadau: dads

        Probably known
          canodd  ×1 at 1:1
            * canu: to sing  [+past u>odd]
              can: hundred  [+past >odd]
          baned  ×1 at 1:8
            * paned: cuppa  [soft p>b]
              ban: peak  [+plural >ed]
              pan: when  [+plural >ed]  [soft p>b]
          dai  ×1 at 1:15
            * tai: houses  [soft t>d]
              da: good  [+plural >i]

        Known
          am  ×1 at 1:20
            * am: about

        """,
    }
  })
}

test "ways that tie are all starred, in the order of the endings" with scenarios {
  files = Files {
    dictionary: "rhedeg | to run\nrhed | runs\ntân | fire\ntan | until\ntanu | to spread\nto | roof\n",
    changes: three_kinds_of_change,
    endings: "past | eg>on >on\nplural | >on >au ân>anau\nverb | nu>nau\n",
    known: "rhedeg tân tan +plural\n",
    stories: ["Rhedon, TANAU, toau.\n"],
  }

  with_group(files, () => {
    expect run_command("glossary g ann a.txt --all") == CommandResult {
      stdout: """
        == a.txt: 0.0% known (0 of 3 words), 4 to learn

        New words
          tanau  ×1 at 1:9
            * tân: fire  [+plural ân>anau]
            * tanu: to spread  [+verb nu>nau]
              tan: until  [+plural >au]
          toau  ×1 at 1:16
            * to: roof  [+plural >au]

        New endings
          rhedon  ×1 at 1:1
            * rhedeg: to run  [+past eg>on]
              rhed: runs  [+past >on]
              rhed: runs  [+plural >on]

        """,
    }
  })
}

test "the order counts each new form and each new name of endings" with scenarios {
  files = Files {
    dictionary: words_that_take_endings,
    changes: three_kinds_of_change,
    endings: plural_and_past,
    known: "a y cath cerdded canu +plural\n",
    stories: [
      "Cerddodd y cathod a chanodd y gath.\n",
      "Talodd y gath.\n",
      "Y cathod a y cŵn a y ci.\n",
      "Cathod a chath.\n",
      "Cerddodd y gath.\n",
    ],
  }

  with_group(files, () => {
    expect run_command("order g ann") == CommandResult {
      stdout: """
        #   Known  Words  To learn  Story
        1  100.0%      3         0  d.txt
        2   75.0%      8         1  c.txt
        3   71.4%      7         1  a.txt
        4   66.6%      3         1  e.txt
        5   66.6%      3         2  b.txt

        """,
    }
  })
}

test "a listed word takes endings, and a clipped form doesn't" with scenarios {
  files = Files {
    dictionary: "fy | my\ncath | cat\n'stafell | room\n'na | there\nn | the letter n\n",
    changes: three_kinds_of_change,
    endings: "plural | o>y >od >oedd\nverb | >a\n",
    known: "fy Cymro cathod 'na +plural\n",
    stories: ["Fy Nghymry, cathod, 'stafelloedd, 'na.\n"],
  }

  with_group(files, () => {
    expect run_command("glossary g ann a.txt --all") == CommandResult {
      stdout: """
        == a.txt: 80.0% known (4 of 5 words), 1 to learn

        Not in the dictionary
          stafelloedd  ×1 at 1:22

        Probably known
          cathod  ×1 at 1:13
            * cathod: (on your list)
              cath: cat  [+plural >od]
          na (after ')  ×1 at 1:36
            * 'na: there
              n: the letter n  [+verb >a]

        Known
          fy  ×1 at 1:1
            * fy: my
          nghymry (after fy)  ×1 at 1:4
            * Cymro: (on your list)  [+plural o>y]  [nasal c>ngh]

        """,
    }
  })
}

const words_to_print = """
  y | the
  mae | is
  yn | in
  yn | (before a verb)
  cath | cat
  cysgu | to sleep
  wrth | by, near
  tân | fire
  yng | in
  byw | to live
  'ma | this, here
  Mawrth | March
  mawrth | Tuesday
  ci | dog

  """

const group_to_print = Files {
  dictionary: words_to_print,
  changes: "soft | c>g t>d m>f | y\nnasal | c>ngh | yng\n",
  endings: "plural | >od ci>cŵn\npast | u>odd\n",
  known: "y mae cysgu Cymru +plural\n",
  stories: [],
}

test "--short puts each of the full glossary's entries on one line" with scenarios {
  files = Files { ..group_to_print, stories: ["Cysgodd y gath wrth y tân, meddai.\n"] }

  with_group(files, () => {
    expect run_command("glossary g ann --short") == CommandResult {
      stdout: """
        == a.txt: 28.5% known (2 of 7 words), 5 to learn

        New words
          gath (after y) = cath: cat  [soft c>g]
          wrth = wrth: by, near
          tân = tân: fire

        New endings
          cysgodd = cysgu: to sleep  [+past u>odd]

        Not in the dictionary
          meddai

        """,
    }

    expect run_command("glossary g ann") == CommandResult {
      stdout: """
        == a.txt: 28.5% known (2 of 7 words), 5 to learn

        New words
          gath (after y)  ×1 at 1:11
            * cath: cat  [soft c>g]
          wrth  ×1 at 1:16
            * wrth: by, near
          tân  ×1 at 1:23
            * tân: fire

        New endings
          cysgodd  ×1 at 1:1
            * cysgu: to sleep  [+past u>odd]

        Not in the dictionary
          meddai  ×1 at 1:28

        """,
    }
  })
}

test "a short entry joins its form's meanings, and has any ending and change" with scenarios {
  files = Files {
    ..group_to_print,
    stories: ["Mae y gath yn cysgu.\nGath, gath! Cathod, gŵn.\nMawrth.\n"],
  }

  with_group(files, () => {
    expect run_command("glossary g ann --short") == CommandResult {
      stdout: """
        == a.txt: 30.0% known (3 of 10 words), 4 to learn

        New words
          gath (after y) = cath: cat  [soft c>g]
          yn = yn: in; (before a verb)
          gath = cath: cat  [soft c>g]
          cathod = cath: cat  [+plural >od]
          gŵn = ci: dog  [+plural ci>cŵn]  [soft c>g]
          mawrth = Mawrth: March; Tuesday

        """,
    }
  })
}

test "--short works with --all, clipped words and listed names" with scenarios {
  files = Files { ..group_to_print, stories: ["Mae y ci 'ma yn byw yng Nghymru.\n"] }

  with_group(files, () => {
    expect run_command("glossary g ann --short --all") == CommandResult {
      stdout: """
        == a.txt: 37.5% known (3 of 8 words), 5 to learn

        New words
          ci = ci: dog
          ma (after ') = 'ma: this, here
          yn = yn: in; (before a verb)
          byw = byw: to live
          yng = yng: in

        Known
          mae = mae: is
          y = y: the
          nghymru (after yng) = Cymru: (on your list)  [nasal c>ngh]

        """,
    }
  })
}

test "--short covers every story, or just those named" with scenarios {
  files = Files { ..group_to_print, stories: ["Mae y gath.\n", "Mae.\n", "123\n"] }

  with_group(files, () => {
    expect run_command("glossary g ann --short") == CommandResult {
      stdout: """
        == a.txt: 66.6% known (2 of 3 words), 1 to learn

        New words
          gath (after y) = cath: cat  [soft c>g]

        == b.txt: 100.0% known (1 of 1 word), 0 to learn

        == c.txt: 0.0% known (0 of 0 words), 0 to learn

        """,
    }

    write_file("g/stories/b.txt", "Mae y ci.\n")
    expect run_command("glossary g ann b.txt --short") == CommandResult {
      stdout: """
        == b.txt: 66.6% known (2 of 3 words), 1 to learn

        New words
          ci = ci: dog

        """,
    }
  })
}

test "a short entry keeps a way that ties for likeliest, which may be the new one" with scenarios {
  files = Files {
    dictionary: clipped_and_bare_words,
    changes: soft_and_nasal,
    known: "'na\n",
    stories: ["‘Na!’\n"],
  }

  with_group(files, () => {
    expect run_command("glossary g ann a.txt --short") == CommandResult {
      stdout: """
        == a.txt: 0.0% known (0 of 1 word), 1 to learn

        New words
          na (after ') = 'na: that, there | na: no

        """,
    }
  })
}

test "order refuses --short" with scenarios {
  files = Files { ..group_to_print, stories: ["Mae y gath.\n"] }

  with_group(files, () => {
    result = run_command("order g ann --short")
    expect result.exit_code == 2 and result.stdout == ""
    expect result.stderr.contains("unknown option") and result.stderr.contains("--short")
  })
}

test "the help describes --short, with an example" with scenarios {
  command = each("--help", "glossary --help")
  with_group(two_stories, () => {
    help = run_command(command).stdout
    expect help.contains("--short") and help.contains("gath (after y) = cath: cat  [soft c>g]")
  })
}

const soft_aspirate_and_h =
  "soft | c>g t>d b>f m>f g> | y dy i\naspirate | c>ch t>th | a ei\nprefix | >h | ei\n"

const common_words = "mae | is\nyn | in\ni | to\nci | dog\na | and\ncath | cat\ny | the\n"

test "a known word is listed if nothing calls for its change, and still counts as known"
    with scenarios {
  files = Files {
    dictionary: common_words,
    changes: soft_aspirate_and_h,
    known: "mae yn i ci a cath y\n",
    stories: ["Mae hyn i chi.\nCath a chi.\n"],
  }

  with_group(files, () => {
    expect run_command("glossary g ann") == CommandResult {
      stdout: """
        == a.txt: 100.0% known (7 of 7 words), 0 to learn

        Probably known
          hyn  ×1 at 1:5
            * yn: in  [prefix >h]
          chi  ×1 at 1:11
            * ci: dog  [aspirate c>ch]

        """,
    }
  })
}

test "a listed ending doesn't bring a word back, and a change that isn't called for does"
    with scenarios {
  files = Files {
    dictionary: common_words,
    changes: soft_aspirate_and_h,
    endings: "plural | >od\n",
    known: "mae yn i ci a cath y Cymru +plural\n",
    stories: ["Cathod, y gathod, gathod. I Gymru. Gymru!\n"],
  }

  with_group(files, () => {
    expect run_command("glossary g ann --all --short") == CommandResult {
      stdout: """
        == a.txt: 100.0% known (7 of 7 words), 0 to learn

        Probably known
          gathod = cath: cat  [+plural >od]  [soft c>g]
          gymru = Cymru: (on your list)  [soft c>g]

        Known
          cathod = cath: cat  [+plural >od]
          y = y: the
          gathod (after y) = cath: cat  [+plural >od]  [soft c>g]
          i = i: to
          gymru (after i) = Cymru: (on your list)  [soft c>g]

        """,
    }
  })
}

const words_to_join =
  "afal | apple\ngardd | garden\nyn | in\ni | to\na | and\nna | no\n'na | that\n"

test "a word that's joined to f or d has the bare word's ways, and its own entry" with scenarios {
  files = Files {
    dictionary: words_to_join,
    changes: "soft | c>g g> | dy d\n",
    known: "yn a\n",
    stories: ["F’afal yn d'ardd, afal.\n"],
  }

  with_group(files, () => {
    expect run_command("glossary g ann") == CommandResult {
      stdout: """
        == a.txt: 16.6% known (1 of 6 words), 4 to learn

        New words
          'afal (after f)  ×1 at 1:2
            * afal: apple
          'ardd (after d)  ×1 at 1:12
            * gardd: garden  [soft g>]
          afal  ×1 at 1:19
            * afal: apple

        Not in the dictionary
          f  ×1 at 1:1
          d  ×1 at 1:11

        """,
    }
  })
}

test "a word keeps its apostrophe if it has ways, gains none, or is joined to another word"
    with scenarios {
  files = Files {
    dictionary: words_to_join,
    changes: soft_aspirate_and_h,
    endings: "plural | >au\n",
    known: "afal gardd yn i a na +plural\n",
    stories: ["d'afalau d'ardd a'i f'na f'enw yn'afal\n"],
  }

  with_group(files, () => {
    expect run_command("glossary g ann --all") == CommandResult {
      stdout: """
        == a.txt: 33.3% known (4 of 12 words), 6 to learn

        New words
          'na  ×1 at 1:22
            * 'na: that

        Not in the dictionary
          d  ×2 at 1:1 1:10
          'i  ×1 at 1:18
          f  ×2 at 1:21 1:26
          'enw  ×1 at 1:27
          'afal  ×1 at 1:34

        Probably known
          'ardd (after d)  ×1 at 1:11
            * gardd: garden  [soft g>]

        Known
          'afalau (after d)  ×1 at 1:2
            * afal: apple  [+plural >au]
          a  ×1 at 1:17
            * a: and
          yn  ×1 at 1:32
            * yn: in

        """,
    }
  })
}

test "a ligature is its plain letters, and takes one column" with scenarios {
  files = Files {
    dictionary: "hoffi | to like\nceﬀyl | horse\nmi | me\ni | to\n",
    changes: soft_aspirate_and_h,
    known: "i hoﬃ\n",
    stories: ["Hoﬃ ceffyl, hoffi Ceﬀyl i ﬁ. ﬂ\n"],
  }

  with_group(files, () => {
    expect run_command("glossary g ann --all") == CommandResult {
      stdout: """
        == a.txt: 42.8% known (3 of 7 words), 3 to learn

        New words
          ceffyl  ×2 at 1:5 1:19
            * ceﬀyl: horse
          fi (after i)  ×1 at 1:27
            * mi: me  [soft m>f]

        Not in the dictionary
          fl  ×1 at 1:30

        Known
          hoffi  ×2 at 1:1 1:13
            * hoffi: to like
          i  ×1 at 1:25
            * i: to

        """,
    }
  })
}

test "the order counts ligatures, joined words and changes that aren't called for" with scenarios {
  files = Files {
    dictionary: common_words + "afal | apple\nhoffi | to like\n",
    changes: soft_aspirate_and_h,
    known: "mae yn i ci a cath y afal hoffi\n",
    stories: ["Mae hyn i chi.\n", "Hoﬃ f'afal.\n", "Hoﬃ caws.\n"],
  }

  with_group(files, () => {
    expect run_command("order g ann") == CommandResult {
      stdout: """
        #   Known  Words  To learn  Story
        1  100.0%      4         0  a.txt
        2   66.6%      3         1  b.txt
        3   50.0%      2         1  c.txt

        """,
    }
  })
}

const soft_nasal_and_aspirate =
  "soft | c>g t>d b>f m>f g> ll>l | y dy d\nnasal | c>ngh d>n | fy\naspirate | c>ch | a\n"

const cat_and_dog = "y | the\nfy | my\ndy | your\na | and\ncath | cat\nci | dog\n"

test "an accent tells words apart, and a soft hyphen or a byte-order mark takes no column"
    with scenarios {
  more = "tân | fire\ntan | until\nysgol | school\nmam-gu | grandmother\n"
  files = Files {
    dictionary: cat_and_dog + more,
    changes: soft_nasal_and_aspirate,
    known: "y a\n",
    stories: ["\u{feff}Y tân, tan, TÂN.\r\nYs\u{ad}gol a mam-gu.\r\n"],
  }

  with_group(files, () => {
    expect run_command("glossary g ann") == CommandResult {
      stdout: """
        == a.txt: 28.5% known (2 of 7 words), 4 to learn

        New words
          tân  ×2 at 1:3 1:13
            * tân: fire
          tan  ×1 at 1:8
            * tan: until
          ysgol  ×1 at 2:1
            * ysgol: school
          mam-gu  ×1 at 2:9
            * mam-gu: grandmother

        """,
    }
  })
}

test "the word before reaches across spaces and one line's end, and no further" with scenarios {
  files = Files {
    dictionary: cat_and_dog + "dant | tooth\nnant | stream\n",
    changes: soft_nasal_and_aspirate,
    known: "fy y nant\n",
    stories: ["Fy\nnant, fy\n\nnant, fy, nant, fy 2 nant, FY  nant.\n"],
  }

  with_group(files, () => {
    expect run_command("glossary g ann") == CommandResult {
      stdout: """
        == a.txt: 80.0% known (8 of 10 words), 1 to learn

        New words
          nant (after fy)  ×2 at 2:1 4:32
            * dant: tooth  [nasal d>n]
              nant: stream

        Probably known
          nant  ×3 at 4:1 4:11 4:22
            * nant: stream
              dant: tooth  [nasal d>n]

        """,
    }
  })
}

test "changes that tie go in the table's order" with scenarios {
  more = "ban | peak\nman | place\nfan | van\nllaw | hand\nglaw | rain\n"
  files = Files {
    dictionary: cat_and_dog + more,
    changes: soft_nasal_and_aspirate,
    known: "dy ban glaw\n",
    stories: ["Dy fan, fan, dy law.\n"],
  }

  with_group(files, () => {
    expect run_command("glossary g ann --short") == CommandResult {
      stdout: """
        == a.txt: 40.0% known (2 of 5 words), 3 to learn

        New words
          fan (after dy) = ban: peak  [soft b>f] | man: place  [soft m>f] | fan: van
          fan = fan: van | ban: peak  [soft b>f] | man: place  [soft m>f]
          law (after dy) = glaw: rain  [soft g>] | llaw: hand  [soft ll>l]

        """,
    }
  })
}

test "a long word is traced like any other" with scenarios {
  more = "camddealltwriaeth | misunderstanding\ngwrthgyferbyniadol | contrasting\nd | your\n"
  story = """
    Y gamddealltwriaeth a chamddealltwriaeth, camddealltwriaeth.
    D'wrthgyferbyniadol. Llanfairpwllgwyngyll, LLANFAIRPWLLGWYNGYLL.

    """

  files = Files {
    dictionary: cat_and_dog + more,
    changes: soft_nasal_and_aspirate,
    known: "y a fy d\n",
    stories: [story],
  }

  with_group(files, () => {
    expect run_command("glossary g ann") == CommandResult {
      stdout: """
        == a.txt: 33.3% known (3 of 9 words), 3 to learn

        New words
          gamddealltwriaeth (after y)  ×1 at 1:3
            * camddealltwriaeth: misunderstanding  [soft c>g]
          chamddealltwriaeth (after a)  ×1 at 1:23
            * camddealltwriaeth: misunderstanding  [aspirate c>ch]
          camddealltwriaeth  ×1 at 1:43
            * camddealltwriaeth: misunderstanding
          'wrthgyferbyniadol (after d)  ×1 at 2:2
            * gwrthgyferbyniadol: contrasting  [soft g>]

        Not in the dictionary
          llanfairpwllgwyngyll  ×2 at 2:22 2:44

        """,
    }
  })
}

test "equal shares go by fewest to learn, and then by name" with scenarios {
  files = Files {
    dictionary: cat_and_dog,
    changes: soft_nasal_and_aspirate,
    known: "y a\n",
    stories: ["123\n", "Y gath a ci.\n", "Y gath a chath.\n", "Y ci.\n", "Mot.\n"],
  }

  with_group(files, () => {
    write_file("g/stories/.notes", "y y y\n")
    expect run_command("order g ann") == CommandResult {
      stdout: """
        #  Known  Words  To learn  Story
        1  50.0%      4         1  c.txt
        2  50.0%      2         1  d.txt
        3  50.0%      4         2  b.txt
        4   0.0%      1         1  e.txt
        5   0.0%      0         0  a.txt

        """,
    }
  })
}

test "a phrase in the dictionary is a mistake" with scenarios {
  files = Files {
    dictionary: "y | the\nar ôl | after\n",
    changes: soft_nasal_and_aspirate,
    known: "y\n",
    stories: ["Y.\n"],
  }

  with_group(files, () => {
    expect run_command("order g ann") == refusal(1, "dictionary.txt:2: \"ar ôl\" isn't one word")
  })
}

test "a named story that's missing stops the run after those before it" with scenarios {
  files = Files {
    dictionary: cat_and_dog,
    changes: soft_nasal_and_aspirate,
    known: "y\n",
    stories: ["Y gath.\n"],
  }

  with_group(files, () => {
    write_file("g/stories/c.txt", "Y ci.\n")
    expect run_command("glossary g ann a.txt b.txt c.txt") == CommandResult {
      ..refusal(2, "g/stories/b.txt: no such file or folder"),
      stdout: """
        == a.txt: 50.0% known (1 of 2 words), 1 to learn

        New words
          gath (after y)  ×1 at 1:3
            * cath: cat  [soft c>g]

        """,
    }
  })
}

fn refusal(exit_code: u8, message: Str) -> CommandResult {
  CommandResult { exit_code, stderr: "darllen: {message}\n" }
}

test "a mistake in a file is reported with its line" with scenarios {
  with_group(two_stories, () => {
    write_file("g/readers/ann.txt", "y\ncath,")
    expect run_command("glossary g ann")
      == refusal(1, "readers/ann.txt:2: \"cath,\" isn't one word")
    write_file("g/endings.txt", "plural | >od\n\npast | ed>odd u>u\n")
    expect run_command("order g ann") == refusal(1, "endings.txt:3: \"u>u\" changes nothing")
    write_file("g/changes.txt", "soft | c>c | y")
    expect run_command("glossary g ann") == refusal(1, "changes.txt:1: \"c>c\" changes nothing")
    write_file("g/dictionary.txt", "cath")
    expect run_command("glossary g ann") == refusal(1, "dictionary.txt:1: expected FORM | MEANING")
  })
}

test "a reader can only list the endings that the group has" with scenarios {
  with_group(two_stories, () => {
    write_file("g/readers/ann.txt", "cath\n+plurals\n")
    refused = refusal(1, "readers/ann.txt:2: \"+plurals\" isn't a name in endings.txt")
    expect run_command("glossary g ann") == refused
    write_file("g/endings.txt", "plural | >od >au en> ci>cŵn\npast | >odd ed>odd u>odd\n")
    expect run_command("glossary g ann") == refused
  })
}

test "a file whose lines end with CR alone is refused, and not read as one line" with scenarios {
  (file, text) = each(
    ("dictionary.txt", "cath | cat\rtŷ | house\ry | the\r"),
    ("changes.txt", "# The usual changes\rsoft | c>g t>d | y dy\r"),
    ("endings.txt", "# Endings\rplural | >od\r"),
    ("readers/ann.txt", "# Ann's words\ry cath\r"),
  )

  with_group(two_stories, () => {
    write_file("g/{file}", text)
    expect run_command("order g ann") == refusal(1, "{file}:1: lines should end with LF or CR LF")
  })
}

test "a file that can't be read is named" with scenarios {
  with_group(two_stories, () => {
    expect run_command("glossary g bob") == refusal(2, "g/readers/bob.txt: no such file or folder")
    expect run_command("glossary g ann c") == refusal(2, "g/stories/c: no such file or folder")
    write_file("g/stories/a.txt", ['t', 0xe2, 'n'])
    expect run_command("glossary g ann") == refusal(2, "g/stories/a.txt: it isn't UTF-8 text")
  })
}

test "a table of endings that can't be read isn't taken for a missing one" with scenarios {
  with_group(two_stories, () => {
    write_file("g/endings.txt", [0xff])
    expect run_command("order g ann") == refusal(2, "g/endings.txt: it isn't UTF-8 text")
  })
}

test "naming a story or a reader with its folder says what to do" with scenarios {
  with_group(two_stories, () => {
    expect run_command("glossary g ann g/stories/a.txt")
      == refusal(2, "g/stories/a.txt: name the story without its folder")
    expect run_command("order g readers/ann")
      == refusal(2, "readers/ann: name the reader without its folder")
  })
}

test "a story can't be called nothing, . or .." with scenarios {
  name = each("", ".", "..")
  with_group(two_stories, () => {
    expect run_command("glossary g ann '{name}'")
      == refusal(2, "\"{name}\" can't be a story's name")
  })
}

// No story or reader of the group has a name that's made of these.
table NamePiece | text: Str {
  slash         | "/"
  dot           | "."
  folder        | "stories"
  space         | " "
  accent        | "ŷ"
}

test "any name that's refused is in the message" (pieces: List<NamePiece>) with scenarios {
  name = pieces.first_items(6).map(piece => piece.text).join("")
  command = each("order g '{name}'", "glossary g '{name}'", "glossary g ann '{name}'")
  with_group(two_stories, () => {
    result = run_command(command)
    expect result.exit_code == 2 and result.stdout == ""
    expect ["{name}: ", "/{name}.txt: ", "\"{name}\""].any(shown => result.stderr.contains(shown))
    expect result.stderr.contains("without its folder") == name.has('/')
    expect not result.stderr.contains("invalid")
  })
}

test "a mistake in a table is reported ahead of a missing folder" with scenarios {
  with_group(two_stories, () => {
    write_file("h/dictionary.txt", "cath")
    expect run_command("order h ann") == refusal(1, "dictionary.txt:1: expected FORM | MEANING")
  })
}

test "of many stories, the first that can't be read is named" with scenarios {
  with_group(two_stories, () => {
    for number in 10..90 { write_file("g/stories/{number}", "y") }
    for number in [41, 42, 80] { write_file("g/stories/{number}", [0xff]) }
    stopped = refusal(2, "g/stories/41: it isn't UTF-8 text")
    expect run_command("order g ann") == stopped

    earlier = List.filled_by(31, at => "== {10 + at}: 100.0% known (1 of 1 word), 0 to learn\n")
    expect run_command("glossary g ann") == CommandResult { ..stopped, stdout: earlier.join("\n") }
  })
}

test "a reader of the output who goes away ends the tool with 141" with scenarios {
  with_group(two_stories, () => {
    process = start_command("glossary g ann")
    process.close_output()
    expect process.wait_for_exit(1m) == 141
  })
}

// The generated groups draw on a few words that collide with each other under these changes.
const pairs: List<(Text, Text)> = [
  ("c", "g"),
  ("g", ""),
  ("d", "n"),
  ("t", "d"),
  ("ll", "l"),
  ("c", "ch"),
  ("", "h"),
  ("g", "ng"),
]

// These reach into the forms' openings, replace whole forms, and make words too long for a key.
const ending_pairs: List<(Text, Text)> = [
  ("", "n"),
  ("", "an"),
  ("n", ""),
  ("o", "an"),
  ("an", "ân"),
  ("ân", "an"),
  ("y", "r"),
  ("ŵy", "can"),
  ("fy", "tan"),
  ("go", ""),
  ("λ", "law"),
  ("wyd", "odd"),
  ("au", ""),
  ("", "gogerych"),
]

// The last is a form too.
const ending_names: List<Text> = ["plural", "past", "cân"]

const cues: List<Text> = ["y", "fy", "'i", "â", "dan", "llongyfarchiadau", "d"]

const forms: List<Text> = [
  "y", "fy", "'i", "â", "can", "cân", "gan", "tan", "dan", "llaw", "glaw", "go", "ŵy", "gŵr",
  "mam-gu", "canolbwyntiwyd", "ganolbwyntiwyd", "cyfarwyddiadau", "llongyfarchiadau", "gλ", "'y",
  "'â", "'can", "'gan", "'law", "'sut", "'λ", "'nganolbwyntiwyd", "'llongyfarchiadau", "'f", "offi",
]

const printed: List<Text> = [
  "y",
  "Y",
  "fy",
  "a'i",
  "a’i",
  "Â",
  "a\u{302}",
  "can",
  "gan",
  "Gân",
  "ga\u{302}n",
  "CHAN",
  "an",
  "ân",
  "ngan",
  "dan",
  "nan",
  "law",
  "l\u{ad}aw",
  "o",
  "hŵy",
  "Hw\u{302}y",
  "ŵr",
  "mam-gu",
  "sut",
  "Siân",
  "Sia\u{302}n",
  "ganolbwyntiwyd",
  "nganolbwyntiwyd",
  "hganolbwyntiwyd",
  "chyfarwyddiadau",
  "longyfarchiadau",
  "Llongyfarchiadau",
  "hllongyfarchiadau",
  "Llanfairpwllgwyngyll",
  "llanfairpwllgwyngyllgogerych",
  "Λ",
  "h",
  "Cyfarwyddiad",
  "ganolbwyntiodd",
  "d'an",
  "ﬀy",
  "ffy",
  "Oﬃ",
]

const gaps: List<Text> = [
  " ",
  " ",
  " ",
  " ",
  " ",
  "\n",
  "\r\n",
  "\n\n",
  ", ",
  " ‘",
  " ’",
  " '",
  "''",
  "'",
  "’ ",
  " — ",
  "\u{a0}",
]

// These come straight before a word. Only some of them are just f or d, and joined to it.
const joiners: List<Text> = [
  "f'",
  "F’",
  "d'",
  "D‘",
  "d\u{ad}'",
  "a'f'",
  "ff'",
  "ﬀ'",
  "mam-d'",
  "d '",
  "f ",
]

fn any_printed() -> Text {
  (if Sim.below(5) == 0 { sim.one_of(joiners) } else { "" }) + sim.one_of(printed)
}

fn some_of(words: [Text]) -> List<Text> { words.filter(_ => Sim.below(3) != 0) }

fn any_group(has_endings: Bool) -> Group {
  // This many prefixes are too many for the lexicon, so that every word is traced back.
  prefixes = List.filled_by(sim.one_of([0, 0, 17]), at => (Text(), "a".repeat(at) + "n"))

  // These fit no form, and push the others past the 64 changes that one word of bits can hold.
  idle = List.filled_by(sim.one_of([0, 0, 60, 130]), at => ("x".repeat(at + 1), Text()))
  rules = (idle + pairs.filter(_ => Sim.below(4) != 0) + prefixes).map(((from, to)) => Rule {
    name: "change",
    from,
    to,
    cues: some_of(cues),
  })

  suffixes = List.filled_by(if has_endings { sim.one_of([4, 16]) } else { 0 }, _ => {
    (from, to) = sim.one_of(ending_pairs)
    Suffix { name: sim.one_of(ending_names), from, to }
  })

  chosen = some_of(forms)
  Group {
    forms: chosen,
    doubled: chosen.filter(_ => Sim.below(3) == 0),
    known_suffixes: ending_names.filter(
      name => suffixes.any(each => each.name == name) and Sim.below(2) == 0
    ),
    suffixes,
    rules,
    known: some_of(forms + ["sut", "law", "siân", "llanfairpwllgwyngyll", "'o", "'dan"]),
  }
}

fn any_story() -> Text {
  sim.one_of(["", "'", "‘"])
    + List.filled_by(Sim.below(60), _ => any_printed() + sim.one_of(gaps)).join("")
}

fn write_group(made: Group, stories: [Text]) {
  first_rows = made.forms.map(form => "{form} | meaning")
  second_rows = made.doubled.map(form => "{unicode.upper(form)} | another")
  write_file("g/dictionary.txt", (first_rows + second_rows).join("\n"))
  lines = made.rules.map(rule => "{rule.name} | {rule.from}>{rule.to} | {rule.cues.join(" ")}")
  write_file("g/changes.txt", lines.join("\n"))
  suffix_lines = made.suffixes.map(suffix => "{suffix.name} | {suffix.from}>{suffix.to}")
  write_file("g/endings.txt", suffix_lines.join("\n"))
  write_file(
    "g/readers/ann.txt",
    (made.known + made.known_suffixes.map(name => "+{name}")).join(" "),
  )
  for index, story in stories { write_file("g/stories/{index}", story) }
}

test "glossaries match the model" (with_known: Bool, _seed: u32) with scenarios {
  (made, first, second) = (any_group(has_endings: each(false, true)), any_story(), any_story())
  scenarios.run(main, autostart: false, () => {
    write_group(made, [first, second])
    for (option, is_short) in [("", false), ("--short", true)] {
      expected = [
        made.glossary("0", first, with_known, is_short),
        made.glossary("1", second, with_known, is_short),
      ]

      expect run_command("glossary g ann {option} {if with_known { "--all" } else { "" }}")
        == CommandResult { stdout: expected.join("\n") }
    }
  })
}

// This goes by the printed entries alone, and not by the model.
test "no entry is left out if its first way has a change and it has no word before" (_seed: u32)
    with scenarios {
  (made, story) = (any_group(has_endings: each(false, true)), any_story())
  scenarios.run(main, autostart: false, () => {
    // A reader who knows everything has the most to lose.
    names = made.suffixes.map(suffix => suffix.name)
    write_group(Group { ..made, known: made.forms, known_suffixes: names }, [story])
    (all, shown) =
      (run_command("glossary g ann --short --all"), run_command("glossary g ann --short"))
    expect all.exit_code == 0
    for line in all.stdout.lines() {
      if line.cut('|').0.contains("[change ") and not line.contains("(after ") {
        expect shown.stdout.lines().has(line)
      }
    }
  })
}

// Every kind of cell in every file has letters that a ligature can stand for.
const files_with_f: List<(Text, Text)> = [
  (
    "dictionary.txt",
    "hoffi | to like\nfflam | flame\nmi | me\nceffyl | horse\n'fi | I\nffîn | edge",
  ),
  ("changes.txt", "soft | m>f | fi\nprefix | ff>fl | hoffi\nprefix | ff>fl | ceffyl"),
  ("endings.txt", "first | i>ffi >fl\nfirst | ffyl>fi >fl"),
  ("readers/ann.txt", "hoffi Ffion mi +first"),
  (
    "stories/a",
    "Hoffi fllam, ceffyl fllam fi fi 'fi f'fflam ff'mi cefi mffi mifl ffi\u{302}n ffion",
  ),
]

// Writes some of the text's ff, fi, fl, ffi and ffl as ligatures.
fn typeset(text: Str) -> Text {
  var out = "", rest = text
  while rest.char_list().first() is some(first) {
    fitting = ligatures.filter(((_, plain)) => rest.starts_with(plain))
    (written, plain) = sim.one_of(fitting + [("{first}", "{first}")])
    out.add(written)
    rest = rest[plain.size..]
  }

  out
}

test "ligatures in any file only change how a form is printed" (_seed: u32) with scenarios {
  scenarios.run(main, autostart: false, () => {
    for (name, text) in files_with_f { write_file("g/{name}", text) }
    expected = run_command("glossary g ann --all --short")
    expect expected.exit_code == 0

    for (name, text) in files_with_f { write_file("g/{name}", typeset(text)) }
    found = run_command("glossary g ann --all --short")
    expect CommandResult { ..found, stdout: in_plain_letters(found.stdout) } == expected
    for line in found.stdout.lines() {
      heading = line.cut('=').0
      expect in_plain_letters(heading) == heading
    }
  })
}

// Two letters for each number below 676. They sort as the numbers do.
fn letters_for(number: Size) -> Text {
  Text.from_chars([Char(u8(97 + number / 26)), Char(u8(97 + number % 26))])
}

test "hundreds of changes, cues, forms and repeats are all shown" with scenarios {
  codes = List.filled_by(300, letters_for)

  // Each change makes nant of one form, and a word with no other form of another.
  made = Group {
    forms: codes.flat_map(code => ["{code}ant", "{code}o{code}"]),
    rules: codes.map(code => Rule { name: "change", from: code, to: "n", cues: ["y{code}"] }),
    known: [],
  }

  (last, long) = (codes[299], "llanfairpwllgwyngyllgogerychwyrndrobwllllantysiliogogogoch")
  story = "nant y{last} nant y{last} no{last} {long} " + "- a ".repeat(300)
  expected = made.glossary("0", story, with_known: false)
  scenarios.run(main, autostart: false, () => {
    write_group(made, [story])
    expect run_command("glossary g ann") == CommandResult { stdout: expected }
  })
}

test "a row of the table can have hundreds of cues" with scenarios {
  many = List.filled_by(300, letters_for)
  made = Group {
    forms: ["cath"],
    rules: [Rule { name: "soft", from: "c", to: "g", cues: many }],
    known: many,
  }

  story = many.map(cue => "{cue} gath").join(". ")
  scenarios.run(main, autostart: false, () => {
    write_group(made, [story])
    expect run_command("glossary g ann").stdout == made.glossary("0", story, with_known: false)
  })
}

test "a story's name and a change's can't send codes to the terminal" with scenarios {
  with_group(two_stories, () => {
    write_file("g/changes.txt", "so\u{1b}ft | c>g t>d | y dy\n")
    write_file("g/stories/c\u{1b}.txt", "dŷ")
    glossaries = run_command("glossary g ann").stdout
    expect glossaries.contains("== c\u{fffd}.txt") and glossaries.contains("[so\u{fffd}ft t>d]")
    expect run_command("order g ann").stdout.contains("  c\u{fffd}.txt\n")
  })
}

test "the order matches the model" (_seed: u32) with scenarios {
  expect_model_order(any_group(has_endings: each(false, true)), List.filled_by(4, _ => any_story()))
}

// The cores pass their desks on, with all that those remember of other stories.
test "a library that's shared among the cores matches the model" with scenarios {
  suffixes = List.filled_by(each(0, ending_pairs.size), at => {
    (from, to) = ending_pairs[at]
    Suffix { name: ending_names[at % ending_names.size], from, to }
  })

  made = Group {
    forms,
    rules: pairs.map(((from, to)) => Rule {
      name: "change",
      from,
      to,
      cues: cues[from.size..].list(),
    }),
    known: forms[..8].list(),
    known_suffixes: suffixes.first_items(1).map(suffix => suffix.name),
    suffixes,
  }

  stories = List.filled_by(150, story => {
    List.filled_by(story % 7, at => printed[(story + at * (story / 7)) % printed.size]).join(" ")
  })

  expect_model_order(made, stories)
  names = List.filled_by(stories.size, at => ("{at}", at)).sorted()
  expected = names.map(((name, at)) => made.glossary(name, stories[at], with_known: false))
  short =
    names.map(((name, at)) => made.glossary(name, stories[at], with_known: false, is_short: true))
  scenarios.run(main, autostart: false, () => {
    write_group(made, stories)
    expect run_command("glossary g ann") == CommandResult { stdout: expected.join("\n") }
    expect run_command("glossary g ann --short") == CommandResult { stdout: short.join("\n") }
  })
}

fn expect_model_order(made: Group, stories: [Text]) {
  var ranked = List.filled_by(stories.size, at => ("{at}", made.counts(stories[at])))
  ranked.sort_by(((name, _)) => name)
  ranked.sort_by(((_, counts)) => {
    (if counts.words == 0 { 1.0 } else { -F64(counts.known) / F64(counts.words) }, counts.to_learn)
  })

  expected = List.filled_by(ranked.size, at => {
    (name, counts) = ranked[at]
    "{at + 1} {counts.percent()} {counts.words} {counts.to_learn} {name}"
  })

  scenarios.run(main, autostart: false, () => {
    write_group(made, stories)
    output = run_command("order g ann").stdout
    expect output.lines()[1..].map(line => line.words().list().join(" ")) == expected
  })
}
