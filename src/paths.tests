test "each root is searched in full before the next: suffixes first, and then entries" {
  path = SearchPath(["theme", "app"], suffixes: [".html", ".txt"], entries: ["index", "main"])
  expect path.candidates("blog") == [
    "theme/blog.html", "theme/blog.txt",
    "theme/blog/index.html", "theme/blog/index.txt",
    "theme/blog/main.html", "theme/blog/main.txt",
    "app/blog.html", "app/blog.txt",
    "app/blog/index.html", "app/blog/index.txt",
    "app/blog/main.html", "app/blog/main.txt",
  ]
}

test "a name is tried as it's written only with no suffixes, or with an empty one" {
  expect SearchPath(["app"]).candidates("a.js") == ["app/a.js"]
  expect SearchPath(["app"], suffixes: [".js"]).candidates("a.js") == ["app/a.js.js"]
  expect SearchPath(["app"], suffixes: [".js", ""]).candidates("a") == ["app/a.js", "app/a"]
}

test "a location that's reached twice keeps its first place" {
  repeated = SearchPath(["app", "lib", "./app/"], suffixes: [".js", ".js"])
  expect repeated.candidates("a") == ["app/a.js", "lib/a.js"]

  nested = SearchPath([".", "a"], entries: ["a"])
  expect nested.candidates("a") == ["a", "a/a", "a/a/a"]
}

test "with no roots there are no candidates" { expect SearchPath([]).candidates("a").is_empty() }

test "a name that could leave the roots is refused" {
  expect SearchPath(["app"]).candidates("../key") fails BadName {
    name: "../key",
    flaw: :parent_part,
  }
}

test "a declaration that could lead somewhere unintended is refused" {
  root = each("", "a\0")
  expect SearchPath(["app", root]) fails :root(root)

  suffix = each("/../..", "\\..", "\0")
  expect SearchPath(["app"], suffixes: [suffix]) fails :suffix(suffix)
  expect SearchPath(["app"], entries: ["../index"]) fails :entry("../index", :parent_part)
}
