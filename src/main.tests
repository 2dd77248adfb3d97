// These tests, and those of each rule in scenes/, run the real main on a simulated machine. Here
// are their helpers, and the tests of the command line and its output.
import server/scenarios { CommandResult, run_command, start_command, write_file }

pub fn with_main(scene: fn()) { scenarios.run(main, autostart: false, () => scene()) }

// What's in the group g, whose one reader is Ann. The stories are called a.txt, b.txt and so on.
pub data Files {
  dictionary: Text,
  changes: Text,
  endings: Text? = none,
  known: Text,
  stories: List<Text>,
}

pub fn with_group(files: Files, scene: fn()) {
  with_main(() => {
    write_file("g/dictionary.txt", files.dictionary)
    write_file("g/changes.txt", files.changes)
    if files.endings is some(rows) { write_file("g/endings.txt", rows) }
    write_file("g/readers/ann.txt", files.known)
    for at, story in files.stories { write_file("g/stories/{Char(u8(97 + at))}.txt", story) }
    scene()
  })
}

// Two of its files start with a byte-order mark.
pub const two_stories = Files {
  dictionary: "\u{feff}cath | cat\ntŷ | house\ny | the\n",
  changes: "soft | c>g t>d | y dy\n",
  known: "y cath\n",
  stories: ["\u{feff}Dy dŷ.", "Y gath"],
}

test "glossary covers every story, and a hidden file isn't one" with scenarios {
  with_group(two_stories, () => {
    write_file("g/stories/.DS_Store", [0xff])
    expect run_command("glossary g ann") == CommandResult {
      stdout: """
        == a.txt: 0.0% known (0 of 2 words), 2 to learn

        New words
          dŷ (after dy)  ×1 at 1:4
            * tŷ: house  [soft t>d]

        Not in the dictionary
          dy  ×1 at 1:1

        == b.txt: 100.0% known (2 of 2 words), 0 to learn

        """,
    }
  })
}

test "glossary takes one story, and lists known words with --all" with scenarios {
  with_group(two_stories, () => {
    expect run_command("glossary g ann b.txt --all") == CommandResult {
      stdout: """
        == b.txt: 100.0% known (2 of 2 words), 0 to learn

        Known
          y  ×1 at 1:1
            * y: the
          gath (after y)  ×1 at 1:3
            * cath: cat  [soft c>g]

        """,
    }
  })
}

test "a long story's heading writes both of its counts in the same way" with scenarios {
  with_group(two_stories, () => {
    write_file("g/stories/b.txt", "Y gath. ".repeat(600))
    expect run_command("glossary g ann b.txt")
      == CommandResult { stdout: "== b.txt: 100.0% known (1200 of 1200 words), 0 to learn\n" }
  })
}

test "the help describes --short, with an example" with scenarios {
  command = each("--help", "glossary --help")
  with_group(two_stories, () => {
    help = run_command(command).stdout
    expect help.contains("--short") and help.contains("gath (after y) = cath: cat  [soft c>g]")
  })
}

test "a story's name and a change's can't send codes to the terminal" with scenarios {
  with_group(two_stories, () => {
    write_file("g/changes.txt", "so\u{1b}ft | c>g t>d | y dy\n")
    write_file("g/stories/c\u{1b}.txt", "dŷ")
    glossaries = run_command("glossary g ann").stdout
    expect glossaries.contains("== c\u{fffd}.txt") and glossaries.contains("[so\u{fffd}ft t>d]")
    expect run_command("order g ann").stdout.contains("  c\u{fffd}.txt\n")
  })
}

test "a reader of the output who goes away ends the tool with 141" with scenarios {
  with_group(two_stories, () => {
    process = start_command("glossary g ann")
    process.close_output()
    expect process.wait_for_exit(1m) == 141
  })
}
