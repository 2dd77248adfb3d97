fn mistake_in(text: Str) -> Text {
  _ = parse(text) catch mistake { return "{mistake.line}: {mistake.message}" }
  "none"
}

test "a name may have several rows, and a repeat under it counts once" {
  expect parse("Plural | >od EN> >od\npast | >od\n# More\nPLURAL | ci>cw\u{302}n en>") == [
    Ending { name: "plural", from: "", to: "od" },
    Ending { name: "plural", from: "en", to: "" },
    Ending { name: "past", from: "", to: "od" },
    Ending { name: "plural", from: "ci", to: "cŵn" },
  ]
}

expect mistake_in("\nplural") == "2: expected NAME | FROM>TO ..."
expect mistake_in("plural | >od | y") == "1: expected NAME | FROM>TO ..."
expect mistake_in(" | >od") == "1: the ending's name is missing"
expect mistake_in("past tense | >odd") == "1: \"past tense\" isn't one word"
expect mistake_in("+past | >odd") == "1: \"+past\" isn't one word"
expect mistake_in("plural |") == "1: expected an ending such as >od or u>odd"
expect mistake_in("plural | >au od") == "1: expected an ending such as >od or u>odd"
expect mistake_in("plural | >od, >au") == "1: \">od,\" should have only letters on each side"
expect mistake_in("plural | a>b>c") == "1: \"a>b>c\" should have only letters on each side"
expect mistake_in("plural | >") == "1: \">\" changes nothing"
expect mistake_in("plural | Â>a\u{302}") == "1: \"Â>a\u{302}\" changes nothing"
