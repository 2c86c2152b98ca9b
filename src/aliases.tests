import /tests/helpers { each_text }
import ./paths { SearchPath }

// One alias by itself.

fn rewritten(pattern: Str, target: Str, name: Str) -> Text? {
  rule = Rule.of(Alias { pattern, target }) else panic("the test's alias is refused")
  rule.rewrite(name)
}

test "a pattern without a star matches only the whole name" {
  expect rewritten("home", "pages/start", "home") == "pages/start"
  expect rewritten("home", "pages/start", each("homes", "home/a", "my/home", "hom")) is none
}

test "a star matches any text, which replaces each star in the target" {
  expect rewritten("@ui/*", "widgets/*", "@ui/forms/button") == "widgets/forms/button"
  expect rewritten("*-plugin", "*/*", "git-plugin") == "git/git"
  expect rewritten("error*", "errors/page*", "error") == "errors/page"
  expect rewritten("errors/*", "oops", "errors/404") == "oops"
}

test "the two ends of a pattern can't share text" { expect rewritten("ab*ba", "x*", "aba") is none }

test "a pattern matches however it's spelled, since the names that it meets are tidy" {
  expect rewritten(each("./@ui/*", "@ui//*", "@ui/./*/"), "widgets/*", "@ui/menu") == "widgets/menu"
  expect rewritten("home/", "./pages//start/", "home") == "pages/start"
}

test "a star in a name is ordinary text" { expect rewritten("@/*", "src/*", "@/a*b") == "src/a*b" }

test "an alias with a stray star, or that leads outside the roots, is refused" {
  (pattern, target) = each(("*/*", "a"), ("a", "b/*"), ("", "a"), ("a", ""), ("a/*", "../*"))
  expect Rule.of(Alias { pattern, target }) is none
}

// Aliases in a search path.

test "every alias that matches replaces the name, in order, within each root" {
  path = SearchPath(["theme", "app"], aliases: [
    Alias { pattern: "@ui/*", target: "widgets/*" },
    Alias { pattern: "@mail/*", target: "mail/*" },
    Alias { pattern: "@ui/button", target: "old_button" },
  ])

  expect path.candidates("./@ui//button")
    == ["theme/widgets/button", "theme/old_button", "app/widgets/button", "app/old_button"]
  expect path.candidates("plain") == ["theme/plain", "app/plain"]
}

test "an alias isn't applied to another's target, so a cycle is harmless" {
  cycle = [Alias { pattern: "a", target: "b" }, Alias { pattern: "b", target: "a" }]
  expect SearchPath(["app"], aliases: cycle).candidates("a") == ["app/b"]
}

test "an alias can't be used to leave the roots" {
  path = SearchPath(["."], aliases: [Alias { pattern: "x*", target: "*" }])
  expect path.candidates("x../key") fails :bad_name("../key", :parent_part)
  expect path.candidates("x/etc/key") fails :bad_name("/etc/key", :absolute)

  outward = Alias { pattern: "up/*", target: "../*" }
  expect SearchPath(["app"], aliases: [outward]) fails :alias(outward)
}

test "the pattern ./* matches any name but a relative one, which goes around it" {
  path = SearchPath(["app"], [Alias { pattern: "./*", target: "public/*" }], [".html"])
  expect path.candidates("page") == ["app/public/page.html"]
  expect path.candidates("../private/key", "app/public/list.html") == ["app/private/key.html"]
}

fn with_tilde(target: Str) -> SearchPath {
  SearchPath(["app"], [Alias { pattern: "~*", target }], [".html"])
}

test "a target that starts with ./ never gives a spelling that starts with a slash" {
  expect with_tilde("./*").candidates(each("~/page", "~page")) == ["app/page.html"]
  expect with_tilde("./*/x").candidates("~") == ["app/x.html"]
}

test "every other reason to refuse an alias's spelling still applies" {
  (name, flaw) = each(
    ("~/../key", locations.Flaw.parent_part),
    ("~..", :parent_part),
    ("~/c:/key", :absolute),
    ("~", :empty),
  )
  expect with_tilde("./*").candidates(name) fails :bad_name(_, flaw)
  expect with_tilde("*").candidates("~/page") fails :bad_name("/page", :absolute)
}

fn candidates_if_accepted(path: SearchPath, name: Str) -> List<Text>? {
  path.candidates(name) catch _ { none }
}

test "an alias gives the candidates of its target as it's written, with the star's text put in" {
  target = each_text(4, ["", ".", "/", "*", "x"])
  star = each_text(2, ["", ".", "/", "c:", "x"])
  path = with_tilde(target) catch :alias(_) { return }

  // A name is tidied before it's matched, which would change the star's text.
  name = "~{star}"
  if locations.tidy(name) != name { return }
  expect candidates_if_accepted(path, name)
    == candidates_if_accepted(SearchPath(["app"], suffixes: [".html"]), target.replace("*", star))
}
