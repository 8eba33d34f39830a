test "a summary names as many as fit in three rows" {
  names: List<Name> = ["apple", "bread", "carrot", "diamond", "emerald", "feather"]
  expect summary("Lost:", names[..1], 20) == ["Lost: apple."]
  expect summary("Lost:", names, 20)
    == ["Lost: apple, bread,", "carrot, diamond,", "emerald, feather."]
  expect summary("Lost:", names, 14) == ["Lost: apple,", "bread, carrot", "and 3 more."]
}

test "the last names are given if they fit, even where their count wouldn't" {
  expect summary("Lost:", ["golden_apple", "cake", "a", "b"], 13)
    == ["Lost:", "golden_apple,", "cake, a, b."]
}

test "a name that's wider than a row keeps its end" {
  expect summary("Lost:", ["enchanted_golden_apple"], 10) == ["Lost:", "…en_apple."]
}

test "of two names, a short one leaves its room to the other" {
  expect pair("big", "golden_apple", 10) == ("big", "…_apple")
  expect pair("golden_apple", "big", 10) == ("…_apple", "big")
  expect pair("golden_apple", "portal_key", 10) == ("…pple", "…_key")
}

test "the texts around two names stay whole" {
  expect around("→ ", "golden_apple", " (", "portal_key", ")", 15) == "→ …pple (…_key)"
}
