import /tests/helpers { Unreadable, each_text, recorded }

test "each root is searched in full before the next: suffixes first, and then entries" {
  path = SearchPath(["theme", "app"], suffixes: [".html", ".txt"], entries: ["index", "main"])
  expect path.candidates("blog") == [
    "theme/blog.html", "theme/blog.txt",
    "theme/blog/index.html", "theme/blog/index.txt",
    "theme/blog/main.html", "theme/blog/main.txt",
    "app/blog.html", "app/blog.txt",
    "app/blog/index.html", "app/blog/index.txt",
    "app/blog/main.html", "app/blog/main.txt",
  ]
}

test "a name is tried as it's written only with no suffixes, or with an empty one" {
  expect SearchPath(["app"]).candidates("a.js") == ["app/a.js"]
  expect SearchPath(["app"], suffixes: [".js"]).candidates("a.js") == ["app/a.js.js"]
  expect SearchPath(["app"], suffixes: [".js", ""]).candidates("a") == ["app/a.js", "app/a"]
}

test "a location that's reached twice keeps its first place" {
  repeated = SearchPath(["app", "lib", "./app/"], suffixes: [".js", ".js"])
  expect repeated.candidates("a") == ["app/a.js", "lib/a.js"]

  nested = SearchPath([".", "a"], entries: ["a"])
  expect nested.candidates("a") == ["a", "a/a", "a/a/a"]
}

test "with no roots there are no candidates" { expect SearchPath([]).candidates("a").is_empty() }

test "a name that could leave the roots is refused" {
  expect SearchPath(["app"]).candidates("../key") fails :bad_name("../key", :parent_part)
}

test "a declaration that could lead somewhere unintended is refused" {
  root = each("", "a\0")
  expect SearchPath(["app", root]) fails :root(root)

  suffix = each("/../..", "\\..", "\0")
  expect SearchPath(["app"], suffixes: [suffix]) fails :suffix(suffix)
  expect SearchPath(["app"], entries: ["../index"]) fails :entry("../index", :parent_part)
}

test "a root of nothing but backslashes and slashes is refused" {
  root = each(`\`, `\\`, `./\`, `\/`, `/\`)
  expect SearchPath(["app", root]) fails :root(root)
}

test "the top folder, and a root with more than backslashes, are accepted" {
  expect SearchPath(["/", `C:\`, `\site`], suffixes: [".html"]).candidates("page")
    == ["/page.html", `C:\/page.html`, `\site/page.html`]
}

test "no name, alias, suffix or entry leads outside the root" {
  pieces: List<Text> = ["/", ".", "..", `\`, "*", "x"]
  piece = each(pieces)
  path = SearchPath(
    ["app"],
    aliases: [Alias { pattern: "x*", target: each("*", ".*", "*.", "x/**") }],
    suffixes: ["", piece],
    entries: ["x{piece}"],
  ) catch _ {
    return
  }

  candidates = path.candidates(each_text(4, pieces)) catch _ { return }
  for candidate in candidates {
    expect candidate.starts_with("app/") and not candidate.contains("\\")
    expect candidate.split('/').all(part => part != ".." and part != "." and part != "")
  }
}

test "a suffix can't make a drive of a name" {
  expect SearchPath(["."], suffixes: [":key"]).candidates("c") fails :bad_name("c:key", :absolute)
  expect SearchPath(["app"], suffixes: [":key"]).candidates("c") == ["app/c:key"]
}

test "resolve asks about each location once, even if roots repeat" {
  var asked = List<Text>()
  resolution = SearchPath(["theme", "app", "theme/"])
    .resolve(Query { name: "a" }, location => recorded(edit asked, location, true))
  expect asked == ["theme/a", "app/a"]
  expect resolution.winner() == "theme/a" and resolution.shadowed() == ["app/a"]
}

test "a check that fails isn't taken for an absence" {
  path = SearchPath(["theme", "app"])
  expect path.resolve(Query { name: "a" }, location => if location == "theme/a" {
    fail Unreadable {}
  } else {
    true
  }) fails Unreadable {}
}

test "each override reaches the next copy below itself, until there are none" {
  path = SearchPath(["theme", "plugin", "app", "theme"], suffixes: [".html", ".txt"])
  files = Set<Text>.of(["app/base.html", "theme/base.txt", "theme/base.html"])
  var chain = List<Text>(), query = Query { name: "base" }
  while path.resolve(query, location => files.has(location)).winner() is some(winner) {
    chain.push(winner)
    query.below = winner
  }

  expect chain == ["theme/base.html", "theme/base.txt", "app/base.html"]
}

test "a lookup below an override asks about nothing at or above it" {
  var lookup = SearchPath(["a", "b", "c"]).start(Query { name: "x", below: "./b//x" })
  expect lookup.take_requests() == ["c/x"]
}

test "looking below a place that the name can't refer to is refused" {
  expect SearchPath(["a", "b"]).start(Query { name: "x", below: "a/y" }) fails :not_a_candidate(
    "a/y"
  )
}
