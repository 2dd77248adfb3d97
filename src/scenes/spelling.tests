// Which printed words are the same word, and where each one is.
import sim
import server/scenarios { CommandResult, run_command, write_file }
import ../main { Files, with_group, with_main }
import ../model { in_plain_letters, ligatures }

const soft_nasal_and_aspirate =
  "soft | c>g t>d b>f m>f g> ll>l | y dy d\nnasal | c>ngh d>n | fy\naspirate | c>ch | a\n"

const cat_and_dog = "y | the\nfy | my\ndy | your\na | and\ncath | cat\nci | dog\n"

test "an accent tells words apart, and a soft hyphen or a byte-order mark takes no column"
    with scenarios {
  more = "tân | fire\ntan | until\nysgol | school\nmam-gu | grandmother\n"
  files = Files {
    dictionary: cat_and_dog + more,
    changes: soft_nasal_and_aspirate,
    known: "y a\n",
    stories: ["\u{feff}Y tân, tan, TÂN.\r\nYs\u{ad}gol a mam-gu.\r\n"],
  }

  with_group(files, () => {
    expect run_command("glossary g ann") == CommandResult {
      stdout: """
        == a.txt: 28.5% known (2 of 7 words), 4 to learn

        New words
          tân  ×2 at 1:3 1:13
            * tân: fire
          tan  ×1 at 1:8
            * tan: until
          ysgol  ×1 at 2:1
            * ysgol: school
          mam-gu  ×1 at 2:9
            * mam-gu: grandmother

        """,
    }
  })
}

test "a long word is traced like any other" with scenarios {
  more = "camddealltwriaeth | misunderstanding\ngwrthgyferbyniadol | contrasting\nd | your\n"
  story = """
    Y gamddealltwriaeth a chamddealltwriaeth, camddealltwriaeth.
    D'wrthgyferbyniadol. Llanfairpwllgwyngyll, LLANFAIRPWLLGWYNGYLL.

    """

  files = Files {
    dictionary: cat_and_dog + more,
    changes: soft_nasal_and_aspirate,
    known: "y a fy d\n",
    stories: [story],
  }

  with_group(files, () => {
    expect run_command("glossary g ann") == CommandResult {
      stdout: """
        == a.txt: 33.3% known (3 of 9 words), 3 to learn

        New words
          gamddealltwriaeth (after y)  ×1 at 1:3
            * camddealltwriaeth: misunderstanding  [soft c>g]
          chamddealltwriaeth (after a)  ×1 at 1:23
            * camddealltwriaeth: misunderstanding  [aspirate c>ch]
          camddealltwriaeth  ×1 at 1:43
            * camddealltwriaeth: misunderstanding
          'wrthgyferbyniadol (after d)  ×1 at 2:2
            * gwrthgyferbyniadol: contrasting  [soft g>]

        Not in the dictionary
          llanfairpwllgwyngyll  ×2 at 2:22 2:44

        """,
    }
  })
}

const soft_aspirate_and_h =
  "soft | c>g t>d b>f m>f g> | y dy i\naspirate | c>ch t>th | a ei\nprefix | >h | ei\n"

test "a ligature is its plain letters, and takes one column" with scenarios {
  files = Files {
    dictionary: "hoffi | to like\nceﬀyl | horse\nmi | me\ni | to\n",
    changes: soft_aspirate_and_h,
    known: "i hoﬃ\n",
    stories: ["Hoﬃ ceffyl, hoffi Ceﬀyl i ﬁ. ﬂ\n"],
  }

  with_group(files, () => {
    expect run_command("glossary g ann --all") == CommandResult {
      stdout: """
        == a.txt: 42.8% known (3 of 7 words), 3 to learn

        New words
          ceffyl  ×2 at 1:5 1:19
            * ceﬀyl: horse
          fi (after i)  ×1 at 1:27
            * mi: me  [soft m>f]

        Not in the dictionary
          fl  ×1 at 1:30

        Known
          hoffi  ×2 at 1:1 1:13
            * hoffi: to like
          i  ×1 at 1:25
            * i: to

        """,
    }
  })
}

// Every kind of cell in every file has letters that a ligature can stand for.
const files_with_f: List<(Text, Text)> = [
  (
    "dictionary.txt",
    "hoffi | to like\nfflam | flame\nmi | me\nceffyl | horse\n'fi | I\nffîn | edge",
  ),
  ("changes.txt", "soft | m>f | fi\nprefix | ff>fl | hoffi\nprefix | ff>fl | ceffyl"),
  ("endings.txt", "first | i>ffi >fl\nfirst | ffyl>fi >fl"),
  ("readers/ann.txt", "hoffi Ffion mi +first"),
  (
    "stories/a",
    "Hoffi fllam, ceffyl fllam fi fi 'fi f'fflam ff'mi cefi mffi mifl ffi\u{302}n ffion",
  ),
]

// Writes some of the text's ff, fi, fl, ffi and ffl as ligatures.
fn typeset(text: Str) -> Text {
  var out = "", rest = text
  while rest.char_list().first() is some(first) {
    fitting = ligatures.filter(((_, plain)) => rest.starts_with(plain))
    (written, plain) = sim.one_of(fitting + [("{first}", "{first}")])
    out.add(written)
    rest = rest[plain.size..]
  }

  out
}

test "ligatures in any file only change how a form is printed" (_seed: u32) with scenarios {
  with_main(() => {
    for (name, text) in files_with_f { write_file("g/{name}", text) }
    expected = run_command("glossary g ann --all --short")
    expect expected.exit_code == 0

    for (name, text) in files_with_f { write_file("g/{name}", typeset(text)) }
    found = run_command("glossary g ann --all --short")
    expect CommandResult { ..found, stdout: in_plain_letters(found.stdout) } == expected
    for line in found.stdout.lines() {
      heading = line.cut('=').0
      expect in_plain_letters(heading) == heading
    }
  })
}
