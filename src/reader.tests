import ./ways { Way }

fn law(likeliest: Size) -> Gloss {
  ways = [Way { form: "glaw", change: 0 }, Way { form: "llaw", change: 1 }]
  Gloss { word: "law", ways: ways.list(), likeliest }
}

expect parse("# Unit 1\nCi cath\n\n’r ci").known
  == Map.of_pairs([("ci", "Ci"), ("cath", "cath"), ("'r", "’r")])

expect parse("ci\nci, cath") fails rows.Mistake { line: 2, message: "\"ci,\" isn't one word" }

const few_endings = [
  Ending { name: "plural", from: "", to: "od" },
  Ending { name: "dŵr", from: "", to: "odd" },
]

test "a name of endings may be in any case, and isn't a word" {
  ann = parse("+Plural cath\n+DW\u{302}R +plural", few_endings)
  expect ann.known_endings == Set.of(["plural", "dŵr"]) and ann.known.keys() == ["cath"]
}

test "a name that the group lacks is a mistake" {
  word = each("+plurals", "+", "++plural", "+plural,", "+dwr")
  expect parse("ci\n{word}", few_endings) fails rows.Mistake { line: 2, .. }
}

test "a word counts as known when each of its likeliest ways is" {
  expect parse("glaw llaw").standing(law(likeliest: 2), few_endings) == :known
  expect parse("glaw").standing(law(likeliest: 1), few_endings) == :probably_known
  expect parse("llaw").standing(law(likeliest: 1), few_endings) == :new
  expect parse("glaw").to_learn(law(likeliest: 2), few_endings)?.form == "llaw"
  expect parse("law").standing(law(likeliest: 2), few_endings) == :new
}

expect parse("Sian").standing(Gloss { word: "siân", ways: [], likeliest: 0 }, few_endings)
  == :untraced

test "a way is known if its form and its ending are" {
  ways = [Way { form: "ci", ending: 0, change: none }, Way { form: "to", ending: 1, change: none }]
  (known, likeliest, standing, form) = each(
    ("ci to +plural +dŵr", 2, Standing.known, ""),
    ("ci to +plural", 1, Standing.probably_known, ""),
    ("ci to +plural", 2, Standing.new_ending, "to"),
    ("ci +dŵr", 1, Standing.new_ending, "ci"),
    // The first unknown way needn't be the one with a new form.
    ("ci +dŵr", 2, Standing.new, "ci"),
    ("to +plural +dŵr", 1, Standing.new, "ci"),
  )

  (ann, gloss) = (parse(known, few_endings), Gloss { word: "x", ways: ways.list(), likeliest })
  expect ann.standing(gloss, few_endings) == standing
  expect (ann.to_learn(gloss, few_endings)?.form else "") == form
}
