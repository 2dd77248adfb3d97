// These tests run the real main on a simulated machine.
import server/scenarios { CommandResult, run_command, start_command, write_file }

fn with_group(scene: fn()) {
  scenarios.run(main, autostart: false, () => {
    write_file("g/dictionary.txt", "\u{feff}cath | cat\ntŷ | house\ny | the\n")
    write_file("g/changes.txt", "soft | c>g t>d | y dy\n")
    write_file("g/readers/ann.txt", "y cath\n")
    write_file("g/stories/a.txt", "\u{feff}Dy dŷ.")
    write_file("g/stories/b.txt", "Y gath")
    write_file("g/stories/.DS_Store", [0xff])
    scene()
  })
}

test "glossary covers every story" with scenarios {
  with_group(() => {
    expect run_command("glossary g ann") == CommandResult {
      stdout: """
        == a.txt: 0.0% known (0 of 2 words), 2 to learn

        New words
          dŷ (after dy)  ×1 at 1:4
            * tŷ: house  [soft t>d]

        Not in the dictionary
          dy  ×1 at 1:1

        == b.txt: 100.0% known (2 of 2 words), 0 to learn

        """,
    }
  })
}

test "glossary takes one story, and lists known words with --all" with scenarios {
  with_group(() => {
    expect run_command("glossary g ann b.txt --all") == CommandResult {
      stdout: """
        == b.txt: 100.0% known (2 of 2 words), 0 to learn

        Known
          y  ×1 at 1:1
            * y: the
          gath (after y)  ×1 at 1:3
            * cath: cat  [soft c>g]

        """,
    }
  })
}

test "order puts the best-known story first, and an empty one last" with scenarios {
  with_group(() => {
    write_file("g/stories/1.txt", "")
    expect run_command("order g ann") == CommandResult {
      stdout: """
        #   Known  Words  To learn  Story
        1  100.0%      2         0  b.txt
        2    0.0%      2         2  a.txt
        3    0.0%      0         0  1.txt

        """,
    }
  })
}

fn refusal(exit_code: u8, message: Str) -> CommandResult {
  CommandResult { exit_code, stderr: "darllen: {message}\n" }
}

test "a mistake in a file is reported with its line" with scenarios {
  with_group(() => {
    write_file("g/readers/ann.txt", "y\ncath,")
    expect run_command("glossary g ann")
      == refusal(1, "readers/ann.txt:2: \"cath,\" isn't one word")
    write_file("g/changes.txt", "soft | c>c | y")
    expect run_command("glossary g ann") == refusal(1, "changes.txt:1: \"c>c\" changes nothing")
    write_file("g/dictionary.txt", "cath")
    expect run_command("glossary g ann") == refusal(1, "dictionary.txt:1: expected FORM | MEANING")
  })
}

test "a file that can't be read is named" with scenarios {
  with_group(() => {
    expect run_command("glossary g bob") == refusal(2, "g/readers/bob.txt: no such file or folder")
    expect run_command("glossary g ann c") == refusal(2, "g/stories/c: no such file or folder")
    write_file("g/stories/a.txt", ['t', 0xe2, 'n'])
    expect run_command("glossary g ann") == refusal(2, "g/stories/a.txt: it isn't UTF-8 text")
  })
}

test "a reader of the output who goes away ends the tool with 141" with scenarios {
  with_group(() => {
    process = start_command("glossary g ann")
    process.close_output()
    expect process.wait_for_exit(1m) == 141
  })
}
