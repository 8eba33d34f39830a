fn finds(text: Str, name: Str) -> Bool { Filter { text }.matches(name) }

test "a filter matches any part of a name, with A to Z in either case" {
  expect finds(each("", "p", "AL_k", "key", "portal_key"), each("portal_key", "Portal_KEY"))
  expect not finds(each("pk", "portal_keys", "al k", " ", "p.r", "*"), "portal_key")
}

test "any other character matches only itself" {
  expect finds("ÉP", "Épée") and not finds("ép", "Épée")
  expect not finds("[", "\{") and not finds("@", "`")
}

test "a filter is typed and erased by whole printable characters" {
  filter = Filter {}.followed_by("a\r\n\x1b é")
  expect filter.text == "a é" and filter.without_last().text == "a "
  expect Filter {}.without_last().is_empty()
}
