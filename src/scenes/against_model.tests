// Runs both commands on generated groups and large ones, and compares them with the slow model.
import server/scenarios { CommandResult, run_command }
import ./generators {
  any_group, any_story, cues, ending_names, ending_pairs, forms, pairs, printed, write_group,
}
import ../main { with_main }
import ../model { Group, Rule, Suffix }

test "glossaries match the model" (with_known: Bool, _seed: u32) with scenarios {
  (made, first, second) = (any_group(has_endings: each(false, true)), any_story(), any_story())
  with_main(() => {
    write_group(made, [first, second])
    for (option, is_short) in [("", false), ("--short", true)] {
      expected = [
        made.glossary("0", first, with_known, is_short),
        made.glossary("1", second, with_known, is_short),
      ]

      expect run_command("glossary g ann {option} {if with_known { "--all" } else { "" }}")
        == CommandResult { stdout: expected.join("\n") }
    }
  })
}

// This goes by the printed entries alone, and not by the model.
test "no entry is left out if its first way has a change and it has no word before" (_seed: u32)
    with scenarios {
  (made, story) = (any_group(has_endings: each(false, true)), any_story())
  with_main(() => {
    // A reader who knows everything has the most to lose.
    names = made.suffixes.map(suffix => suffix.name)
    write_group(Group { ..made, known: made.forms, known_suffixes: names }, [story])
    (all, shown) =
      (run_command("glossary g ann --short --all"), run_command("glossary g ann --short"))
    expect all.exit_code == 0
    for line in all.stdout.lines() {
      if line.cut('|').0.contains("[change ") and not line.contains("(after ") {
        expect shown.stdout.lines().has(line)
      }
    }
  })
}

// Two letters for each number below 676. They sort as the numbers do.
fn letters_for(number: Size) -> Text {
  Text.from_chars([Char(u8(97 + number / 26)), Char(u8(97 + number % 26))])
}

test "hundreds of changes, cues, forms and repeats are all shown" with scenarios {
  codes = List.filled_by(300, letters_for)

  // Each change makes nant of one form, and a word with no other form of another.
  made = Group {
    forms: codes.flat_map(code => ["{code}ant", "{code}o{code}"]),
    rules: codes.map(code => Rule { name: "change", from: code, to: "n", cues: ["y{code}"] }),
    known: [],
  }

  (last, long) = (codes[299], "llanfairpwllgwyngyllgogerychwyrndrobwllllantysiliogogogoch")
  story = "nant y{last} nant y{last} no{last} {long} " + "- a ".repeat(300)
  expected = made.glossary("0", story, with_known: false)
  with_main(() => {
    write_group(made, [story])
    expect run_command("glossary g ann") == CommandResult { stdout: expected }
  })
}

test "a row of the table can have hundreds of cues" with scenarios {
  many = List.filled_by(300, letters_for)
  made = Group {
    forms: ["cath"],
    rules: [Rule { name: "soft", from: "c", to: "g", cues: many }],
    known: many,
  }

  story = many.map(cue => "{cue} gath").join(". ")
  with_main(() => {
    write_group(made, [story])
    expect run_command("glossary g ann").stdout == made.glossary("0", story, with_known: false)
  })
}

test "the order matches the model" (_seed: u32) with scenarios {
  expect_model_order(any_group(has_endings: each(false, true)), List.filled_by(4, _ => any_story()))
}

// The cores pass their desks on, with all that those remember of other stories.
test "a library that's shared among the cores matches the model" with scenarios {
  suffixes = List.filled_by(each(0, ending_pairs.size), at => {
    (from, to) = ending_pairs[at]
    Suffix { name: ending_names[at % ending_names.size], from, to }
  })

  made = Group {
    forms,
    rules: pairs.map(((from, to)) => Rule {
      name: "change",
      from,
      to,
      cues: cues[from.size..].list(),
    }),
    known: forms[..8].list(),
    known_suffixes: suffixes.first_items(1).map(suffix => suffix.name),
    suffixes,
  }

  stories = List.filled_by(150, story => {
    List.filled_by(story % 7, at => printed[(story + at * (story / 7)) % printed.size]).join(" ")
  })

  expect_model_order(made, stories)
  names = List.filled_by(stories.size, at => ("{at}", at)).sorted()
  expected = names.map(((name, at)) => made.glossary(name, stories[at], with_known: false))
  short =
    names.map(((name, at)) => made.glossary(name, stories[at], with_known: false, is_short: true))
  with_main(() => {
    write_group(made, stories)
    expect run_command("glossary g ann") == CommandResult { stdout: expected.join("\n") }
    expect run_command("glossary g ann --short") == CommandResult { stdout: short.join("\n") }
  })
}

fn expect_model_order(made: Group, stories: [Text]) {
  var ranked = List.filled_by(stories.size, at => ("{at}", made.counts(stories[at])))
  ranked.sort_by(((name, _)) => name)
  ranked.sort_by(((_, counts)) => {
    (if counts.words == 0 { 1.0 } else { -F64(counts.known) / F64(counts.words) }, counts.to_learn)
  })

  expected = List.filled_by(ranked.size, at => {
    (name, counts) = ranked[at]
    "{at + 1} {counts.percent()} {counts.words} {counts.to_learn} {name}"
  })

  with_main(() => {
    write_group(made, stories)
    output = run_command("order g ann").stdout
    expect output.lines()[1..].map(line => line.words().list().join(" ")) == expected
  })
}
