fn mistake_in(text: Str) -> Text {
  _ = parse(text) catch mistake { return "{mistake.line}: {mistake.message}" }
  "none"
}

test "rows with the same change pool their cues" {
  expect parse("soft | c>g LL>l g> | Dy\nsoft | c>g | y ’r\nadded h | >h |") == [
    Change { name: "soft", from: "c", to: "g", cues: Set.of(["dy", "y", "'r"]) },
    Change { name: "soft", from: "ll", to: "l", cues: Set.of(["dy"]) },
    Change { name: "soft", from: "g", to: "", cues: Set.of(["dy"]) },
    Change { name: "added h", from: "", to: "h", cues: Set() },
  ]
}

expect mistake_in("\nsoft | c>g") == "2: expected NAME | FROM>TO ... | WORDS BEFORE"
expect mistake_in(" | c>g | y") == "1: the change's name is missing"
expect mistake_in("soft | | y") == "1: expected a change such as c>g"
expect mistake_in("soft | c > g | y") == "1: expected a change such as c>g"
expect mistake_in("soft | c>g, t>d | y") == "1: \"c>g,\" should have only letters on each side"
expect mistake_in("soft | c>C | y") == "1: \"c>C\" changes nothing"
expect mistake_in("soft | c>g | y, dy") == "1: \"y,\" isn't one word"
