// The order of a library's stories.
import server/scenarios { CommandResult, run_command, write_file }
import ../main { Files, two_stories, with_group }
import ../model { ligatures }

test "order puts the best-known story first, and an empty one last" with scenarios {
  with_group(two_stories, () => {
    write_file("g/stories/1.txt", "")
    write_file("g/stories/.DS_Store", [0xff])
    expect run_command("order g ann") == CommandResult {
      stdout: """
        #   Known  Words  To learn  Story
        1  100.0%      2         0  b.txt
        2    0.0%      2         2  a.txt
        3    0.0%      0         0  1.txt

        """,
    }
  })
}

const soft_nasal_and_aspirate =
  "soft | c>g t>d b>f m>f g> ll>l | y dy d\nnasal | c>ngh d>n | fy\naspirate | c>ch | a\n"

const cat_and_dog = "y | the\nfy | my\ndy | your\na | and\ncath | cat\nci | dog\n"

test "equal shares go by fewest to learn, and then by name" with scenarios {
  files = Files {
    dictionary: cat_and_dog,
    changes: soft_nasal_and_aspirate,
    known: "y a\n",
    stories: ["123\n", "Y gath a ci.\n", "Y gath a chath.\n", "Y ci.\n", "Mot.\n"],
  }

  with_group(files, () => {
    write_file("g/stories/.notes", "y y y\n")
    expect run_command("order g ann") == CommandResult {
      stdout: """
        #  Known  Words  To learn  Story
        1  50.0%      4         1  c.txt
        2  50.0%      2         1  d.txt
        3  50.0%      4         2  b.txt
        4   0.0%      1         1  e.txt
        5   0.0%      0         0  a.txt

        """,
    }
  })
}

const soft_aspirate_and_h =
  "soft | c>g t>d b>f m>f g> | y dy i\naspirate | c>ch t>th | a ei\nprefix | >h | ei\n"

const common_words = "mae | is\nyn | in\ni | to\nci | dog\na | and\ncath | cat\ny | the\n"

test "the order counts ligatures, joined words and changes that aren't called for" with scenarios {
  files = Files {
    dictionary: common_words + "afal | apple\nhoffi | to like\n",
    changes: soft_aspirate_and_h,
    known: "mae yn i ci a cath y afal hoffi\n",
    stories: ["Mae hyn i chi.\n", "Hoﬃ f'afal.\n", "Hoﬃ caws.\n"],
  }

  with_group(files, () => {
    expect run_command("order g ann") == CommandResult {
      stdout: """
        #   Known  Words  To learn  Story
        1  100.0%      4         0  a.txt
        2   66.6%      3         1  b.txt
        3   50.0%      2         1  c.txt

        """,
    }
  })
}
