// Mistakes in the group's files, names that can't be a file's, and files that can't be read.
import server/scenarios { CommandResult, run_command, write_file }
import ../main { Files, two_stories, with_group }

fn refusal(exit_code: u8, message: Str) -> CommandResult {
  CommandResult { exit_code, stderr: "darllen: {message}\n" }
}

test "a mistake in a file is reported with its line" with scenarios {
  with_group(two_stories, () => {
    write_file("g/readers/ann.txt", "y\ncath,")
    expect run_command("glossary g ann")
      == refusal(1, "readers/ann.txt:2: \"cath,\" isn't one word")
    write_file("g/endings.txt", "plural | >od\n\npast | ed>odd u>u\n")
    expect run_command("order g ann") == refusal(1, "endings.txt:3: \"u>u\" changes nothing")
    write_file("g/changes.txt", "soft | c>c | y")
    expect run_command("glossary g ann") == refusal(1, "changes.txt:1: \"c>c\" changes nothing")
    write_file("g/dictionary.txt", "cath")
    expect run_command("glossary g ann") == refusal(1, "dictionary.txt:1: expected FORM | MEANING")
  })
}

const soft_nasal_and_aspirate =
  "soft | c>g t>d b>f m>f g> ll>l | y dy d\nnasal | c>ngh d>n | fy\naspirate | c>ch | a\n"

test "a phrase in the dictionary is a mistake" with scenarios {
  files = Files {
    dictionary: "y | the\nar ôl | after\n",
    changes: soft_nasal_and_aspirate,
    known: "y\n",
    stories: ["Y.\n"],
  }

  with_group(files, () => {
    expect run_command("order g ann") == refusal(1, "dictionary.txt:2: \"ar ôl\" isn't one word")
  })
}

test "a reader can only list the endings that the group has" with scenarios {
  with_group(two_stories, () => {
    write_file("g/readers/ann.txt", "cath\n+plurals\n")
    refused = refusal(1, "readers/ann.txt:2: \"+plurals\" isn't a name in endings.txt")
    expect run_command("glossary g ann") == refused
    write_file("g/endings.txt", "plural | >od >au en> ci>cŵn\npast | >odd ed>odd u>odd\n")
    expect run_command("glossary g ann") == refused
  })
}

test "a file whose lines end with CR alone is refused, and not read as one line" with scenarios {
  (file, text) = each(
    ("dictionary.txt", "cath | cat\rtŷ | house\ry | the\r"),
    ("changes.txt", "# The usual changes\rsoft | c>g t>d | y dy\r"),
    ("endings.txt", "# Endings\rplural | >od\r"),
    ("readers/ann.txt", "# Ann's words\ry cath\r"),
  )

  with_group(two_stories, () => {
    write_file("g/{file}", text)
    expect run_command("order g ann") == refusal(1, "{file}:1: lines should end with LF or CR LF")
  })
}

test "a mistake in a table is reported ahead of a missing folder" with scenarios {
  with_group(two_stories, () => {
    write_file("h/dictionary.txt", "cath")
    expect run_command("order h ann") == refusal(1, "dictionary.txt:1: expected FORM | MEANING")
  })
}

test "a file that can't be read is named" with scenarios {
  with_group(two_stories, () => {
    expect run_command("glossary g bob") == refusal(2, "g/readers/bob.txt: no such file or folder")
    expect run_command("glossary g ann c") == refusal(2, "g/stories/c: no such file or folder")
    write_file("g/stories/a.txt", ['t', 0xe2, 'n'])
    expect run_command("glossary g ann") == refusal(2, "g/stories/a.txt: it isn't UTF-8 text")
  })
}

test "a table of endings that can't be read isn't taken for a missing one" with scenarios {
  with_group(two_stories, () => {
    write_file("g/endings.txt", [0xff])
    expect run_command("order g ann") == refusal(2, "g/endings.txt: it isn't UTF-8 text")
  })
}

test "of many stories, the first that can't be read is named" with scenarios {
  with_group(two_stories, () => {
    for number in 10..90 { write_file("g/stories/{number}", "y") }
    for number in [41, 42, 80] { write_file("g/stories/{number}", [0xff]) }
    stopped = refusal(2, "g/stories/41: it isn't UTF-8 text")
    expect run_command("order g ann") == stopped

    earlier = List.filled_by(31, at => "== {10 + at}: 100.0% known (1 of 1 word), 0 to learn\n")
    expect run_command("glossary g ann") == CommandResult { ..stopped, stdout: earlier.join("\n") }
  })
}

const cat_and_dog = "y | the\nfy | my\ndy | your\na | and\ncath | cat\nci | dog\n"

test "a named story that's missing stops the run after those before it" with scenarios {
  files = Files {
    dictionary: cat_and_dog,
    changes: soft_nasal_and_aspirate,
    known: "y\n",
    stories: ["Y gath.\n"],
  }

  with_group(files, () => {
    write_file("g/stories/c.txt", "Y ci.\n")
    expect run_command("glossary g ann a.txt b.txt c.txt") == CommandResult {
      ..refusal(2, "g/stories/b.txt: no such file or folder"),
      stdout: """
        == a.txt: 50.0% known (1 of 2 words), 1 to learn

        New words
          gath (after y)  ×1 at 1:3
            * cath: cat  [soft c>g]

        """,
    }
  })
}

test "naming a story or a reader with its folder says what to do" with scenarios {
  with_group(two_stories, () => {
    expect run_command("glossary g ann g/stories/a.txt")
      == refusal(2, "g/stories/a.txt: name the story without its folder")
    expect run_command("order g readers/ann")
      == refusal(2, "readers/ann: name the reader without its folder")
  })
}

test "a story can't be called nothing, . or .." with scenarios {
  name = each("", ".", "..")
  with_group(two_stories, () => {
    expect run_command("glossary g ann '{name}'")
      == refusal(2, "\"{name}\" can't be a story's name")
  })
}

// No story or reader of the group has a name that's made of these.
table NamePiece | text: Str {
  slash         | "/"
  dot           | "."
  folder        | "stories"
  space         | " "
  accent        | "ŷ"
}

test "any name that's refused is in the message" (pieces: List<NamePiece>) with scenarios {
  name = pieces.first_items(6).map(piece => piece.text).join("")
  command = each("order g '{name}'", "glossary g '{name}'", "glossary g ann '{name}'")
  with_group(two_stories, () => {
    result = run_command(command)
    expect result.exit_code == 2 and result.stdout == ""
    expect ["{name}: ", "/{name}.txt: ", "\"{name}\""].any(shown => result.stderr.contains(shown))
    expect result.stderr.contains("without its folder") == name.has('/')
    expect not result.stderr.contains("invalid")
  })
}
