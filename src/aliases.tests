fn rewritten(pattern: Str, target: Str, name: Str) -> Text? {
  rule = Rule.of(Alias { pattern, target }) else panic("the test's alias is refused")
  rule.rewrite(name)
}

test "a pattern without a star matches only the whole name" {
  expect rewritten("home", "pages/start", "home") == "pages/start"
  expect rewritten("home", "pages/start", each("homes", "home/a", "my/home", "hom")) is none
}

test "a star matches any text, which replaces each star in the target" {
  expect rewritten("@ui/*", "widgets/*", "@ui/forms/button") == "widgets/forms/button"
  expect rewritten("*-plugin", "*/*", "git-plugin") == "git/git"
  expect rewritten("error*", "errors/page*", "error") == "errors/page"
  expect rewritten("errors/*", "oops", "errors/404") == "oops"
}

test "the two ends of a pattern can't share text" { expect rewritten("ab*ba", "x*", "aba") is none }

test "a pattern matches however it's spelled, since the names that it meets are tidy" {
  expect rewritten(each("./@ui/*", "@ui//*", "@ui/./*/"), "widgets/*", "@ui/menu") == "widgets/menu"
  expect rewritten("home/", "./pages//start/", "home") == "pages/start"
}

test "a star in a name is ordinary text" { expect rewritten("@/*", "src/*", "@/a*b") == "src/a*b" }

test "an alias with a stray star, or that leads outside the roots, is refused" {
  (pattern, target) = each(("*/*", "a"), ("a", "b/*"), ("", "a"), ("a", ""), ("a/*", "../*"))
  expect Rule.of(Alias { pattern, target }) is none
}
