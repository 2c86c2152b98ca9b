import url

import /tests/helpers { Unreadable, each_text, recorded }

test "each root is searched in full before the next: suffixes first, and then entries" {
  path = SearchPath(["theme", "app"], suffixes: [".html", ".txt"], entries: ["index", "main"])
  expect path.candidates("blog") == [
    "theme/blog.html", "theme/blog.txt",
    "theme/blog/index.html", "theme/blog/index.txt",
    "theme/blog/main.html", "theme/blog/main.txt",
    "app/blog.html", "app/blog.txt",
    "app/blog/index.html", "app/blog/index.txt",
    "app/blog/main.html", "app/blog/main.txt",
  ]
}

test "a name is tried as it's written only with no suffixes, or with an empty one" {
  expect SearchPath(["app"]).candidates("a.js") == ["app/a.js"]
  expect SearchPath(["app"], suffixes: [".js"]).candidates("a.js") == ["app/a.js.js"]
  expect SearchPath(["app"], suffixes: [".js", ""]).candidates("a") == ["app/a.js", "app/a"]
}

test "a location that's reached twice keeps its first place" {
  repeated = SearchPath(["app", "lib", "./app/"], suffixes: [".js", ".js"])
  expect repeated.candidates("a") == ["app/a.js", "lib/a.js"]

  nested = SearchPath([".", "a"], entries: ["a"])
  expect nested.candidates("a") == ["a", "a/a", "a/a/a"]
}

test "with no roots there are no candidates" { expect SearchPath([]).candidates("a").is_empty() }

test "a name that could leave the roots is refused" {
  expect SearchPath(["app"]).candidates("../key") fails :bad_name("../key", :parent_part)
}

test "a declaration that could lead somewhere unintended is refused" {
  root = each("", "a\0")
  expect SearchPath(["app", root]) fails :root(root)

  suffix = each("/../..", "\\..", "\0")
  expect SearchPath(["app"], suffixes: [suffix]) fails :suffix(suffix)
  expect SearchPath(["app"], entries: ["../index"]) fails :entry("../index", :parent_part)
}

test "every alias that matches replaces the name, in order, within each root" {
  path = SearchPath(["theme", "app"], aliases: [
    Alias { pattern: "@ui/*", target: "widgets/*" },
    Alias { pattern: "@mail/*", target: "mail/*" },
    Alias { pattern: "@ui/button", target: "old_button" },
  ])

  expect path.candidates("./@ui//button")
    == ["theme/widgets/button", "theme/old_button", "app/widgets/button", "app/old_button"]
  expect path.candidates("plain") == ["theme/plain", "app/plain"]
}

test "an alias isn't applied to another's target, so a cycle is harmless" {
  cycle = [Alias { pattern: "a", target: "b" }, Alias { pattern: "b", target: "a" }]
  expect SearchPath(["app"], aliases: cycle).candidates("a") == ["app/b"]
}

test "an alias can't be used to leave the roots" {
  path = SearchPath(["."], aliases: [Alias { pattern: "x*", target: "*" }])
  expect path.candidates("x../key") fails :bad_name("../key", :parent_part)
  expect path.candidates("x/etc/key") fails :bad_name("/etc/key", :absolute)

  outward = Alias { pattern: "up/*", target: "../*" }
  expect SearchPath(["app"], aliases: [outward]) fails :alias(outward)
}

test "no name, alias, suffix or entry leads outside the root" {
  pieces: List<Text> = ["/", ".", "..", `\`, "*", "x"]
  piece = each(pieces)
  path = SearchPath(
    ["app"],
    aliases: [Alias { pattern: "x*", target: each("*", ".*", "*.", "x/**") }],
    suffixes: ["", piece],
    entries: ["x{piece}"],
  ) catch _ {
    return
  }

  candidates = path.candidates(each_text(4, pieces)) catch _ { return }
  for candidate in candidates {
    expect candidate.starts_with("app/") and not candidate.contains("\\")
    expect candidate.split('/').all(part => part != ".." and part != "." and part != "")
  }
}

test "a suffix can't make a drive of a name" {
  expect SearchPath(["."], suffixes: [":key"]).candidates("c") fails :bad_name("c:key", :absolute)
  expect SearchPath(["app"], suffixes: [":key"]).candidates("c") == ["app/c:key"]
}

test "under a URL, a name is refused if a client or a server could read a .. part in it" {
  root =
    each("https://h/site/views", "//h/views", "file:/srv", "s3:/views", "file:///", "m://", "//")
  name = each(
    "%2e%2e/%2e%2e/secret",
    "a/.%2E",
    "%2e./a",
    ".\t./a",
    ".\n.",
    "%2\re.",
    "..%2fa",
    "a%5C..%5ca",
    "..?",
    "..#",
    "..;/a",
    ".. ",
    "..{Char(u8(1))}",
    "..%00",
  )

  expect SearchPath(["app", root]).candidates(name) fails :bad_name(name, :parent_part)
  expect SearchPath(["app", "/srv", "C:/srv", "/", "."]).candidates(name).size == 5
}

test "under a URL, an alias, a suffix or an entry name can't finish a .. part" {
  roots: List<Text> = ["https://h/views"]
  expect SearchPath(roots, suffixes: ["e."]).candidates("%2") fails :bad_name("%2e.", :parent_part)
  expect SearchPath(roots, entries: [".%2e"]).candidates("a") fails :bad_name(
    "a/.%2e",
    :parent_part,
  )
  expect SearchPath(roots, aliases: [Alias { pattern: "x*", target: "*" }])
    .candidates("x.%2e") fails :bad_name(".%2e", :parent_part)
}

test "under a URL, escapes and dots that lead nowhere are kept" {
  name = each("a%20b", "100%", "@scope%2fpackage", "..a", "a..", "[...slug]", "c#", "%2e%2ea")
  expect SearchPath(["https://h/views"]).candidates(name) == ["https://h/views/{name}"]
}

test "no name leads outside a URL, once it's decoded and resolved" {
  name = each_text(4, ["", ".", "%2e", "%2E", "/", "%2f", "?", "x"])
  candidates = SearchPath(["https://h/views"]).candidates(name) catch _ { return }
  parts = url.parse(candidates[0]) else panic("the pieces make a URL")
  decoded = parts.path.percent_decode() else panic("the escapes are whole")
  expect url.remove_dot_segments(decoded).starts_with("/views/")
}

test "beside a URL, the working folder's candidate can't be a URL of the name's choosing" {
  name = each("file:/etc/passwd", "https:/evil.test/x", "https:evil.test", " data:text/html,x")
  expect SearchPath([".", "https://h/views"]).candidates(name) fails :bad_name(name, :absolute)
  expect SearchPath(["app", each(".", "https://h/views")]).candidates(name).size == 2
}

test "under a URL, a name can't hide a first slash behind what a client drops" {
  name = "{each("\t", "\n", "\r\t")}/evil.test/x"
  expect SearchPath([each("file:/", "file:///")]).candidates(name) fails :bad_name(name, :absolute)
}

// Returns the scheme and the host that a client would go to, or none if it reads no URL here.
fn site_of(location: Str) -> (Text, Text?)? {
  kept = location.trim().replace("\t", "")
  parts = try url.parse(kept)
  (try parts.normalized_scheme(), parts.normalized_host())
}

test "every candidate that reads as a URL has the scheme and the host of a root" {
  root = each("https://h", "file:/", "file:///", "s3:/views")
  name = each_text(4, ["", "ab", ":", "/", "\t", " ", "@"])
  candidates = SearchPath([".", "app", root]).candidates(name) catch _ { return }
  for site in candidates.filter_map(candidate => site_of(candidate)) {
    expect site == site_of(root)
  }
}

test "resolve asks about each location once, even if roots repeat" {
  var asked = List<Text>()
  resolution = SearchPath(["theme", "app", "theme/"])
    .resolve(Query { name: "a" }, location => recorded(edit asked, location, true))

  expect asked == ["theme/a", "app/a"]
  expect resolution.winner() == "theme/a" and resolution.shadowed() == ["app/a"]
}

test "a check that fails isn't taken for an absence" {
  path = SearchPath(["theme", "app"])
  expect path.resolve(Query { name: "a" }, location => if location == "theme/a" {
    fail Unreadable {}
  } else {
    true
  }) fails Unreadable {}
}

test "each override reaches the next copy below itself, until there are none" {
  path = SearchPath(["theme", "plugin", "app", "theme"], suffixes: [".html", ".txt"])
  files = Set<Text>.of(["app/base.html", "theme/base.txt", "theme/base.html"])
  var chain = List<Text>(), query = Query { name: "base" }
  while path.resolve(query, location => files.has(location)).winner() is some(winner) {
    chain.push(winner)
    query.below = winner
  }

  expect chain == ["theme/base.html", "theme/base.txt", "app/base.html"]
}

test "a lookup below an override asks about nothing at or above it" {
  var lookup = SearchPath(["a", "b", "c"]).start(Query { name: "x", below: "./b//x" })
  expect lookup.take_requests() == ["c/x"]
}

test "looking below a place that the name can't refer to is refused" {
  expect SearchPath(["a", "b"]).start(Query { name: "x", below: "a/y" }) fails :not_a_candidate(
    "a/y"
  )
}

test "a drive that's followed by a backslash isn't a URL" {
  expect SearchPath([`C:\site`]).candidates("%2e%2e") == [`C:\site/%2e%2e`]
  expect SearchPath([".", `C:\site`]).candidates("admin::users").size == 2
}

test "a file path accepts the same names whichever slashes it's written with" {
  root = each("C:/", "C:/site/views", "/?/C:/site", "../a:b", "/srv/12:30", "app/views")
  name = each("page", "%2e%2e", "..;", "\t/a", "admin::users", "c#", "a?b", "../a")
  counts = [root, root.replace("/", `\`)].map(spelling => {
    SearchPath([".", spelling], suffixes: [".html"]).candidates(name).size catch _ { 0 }
  })

  expect counts[0] == counts[1]
}

test "under a URL, a name can't end the path before its suffix" {
  path =
    SearchPath(["https://h/views"], [Alias { pattern: "#ui/*", target: "widgets/*" }], [".html"])
  expect path.candidates("#ui/menu") == ["https://h/views/widgets/menu.html"]
  expect path.candidates("a%23b") == ["https://h/views/a%23b.html"]
  (name, spelling) =
    each(("secret.env#", "secret.env#"), ("secret.env?x", "secret.env?x"), ("#ui/a#", "widgets/a#"))
  expect path.candidates(name) fails :bad_name(spelling, :query_or_fragment)
}

test "a ? or a # is allowed where it gets past no suffix that's required" {
  lib: List<Text> = ["https://h/lib"]
  expect SearchPath(lib, suffixes: ["", ".js"]).candidates("mod.js?v=2")
    == ["https://h/lib/mod.js?v=2", "https://h/lib/mod.js?v=2.js"]
  expect SearchPath(lib, suffixes: [".js?v=2"]).candidates("mod") == ["https://h/lib/mod.js?v=2"]
  expect SearchPath(["app"], suffixes: [".html"]).candidates("c#") == ["app/c#.html"]
  expect SearchPath([`C:\app`], suffixes: [".html"]).candidates("c#") == [`C:\app/c#.html`]
  expect SearchPath(["https://h/get?f=c#"], suffixes: [".js"], entries: ["i?#"]).candidates("a")
    == ["https://h/get?f=c#/a.js", "https://h/get?f=c#/a/i?#.js"]
}

fn fetches_html(location: Str) -> Bool {
  parts = url.parse(location) else panic("the pieces make a URL")
  parts.path.ends_with(".html")
}

test "a name is accepted just if each URL that it leads to fetches a file with the suffix" {
  roots: List<Text> = ["app", each("https://h/views", "//h", "file:/srv")]
  aliases = [
    Alias { pattern: "#*", target: "x*" },
    Alias { pattern: "#*x", target: each("y", "y?*") },
    Alias { pattern: "x*?", target: "z*" },
  ]

  name = each("x", "?", "#") + each_text(3, ["", "x", "/", "?", "#", "%23"])

  // With no suffixes any name is allowed, which shows where this one would lead.
  would_be = SearchPath(roots, aliases).candidates(name).map(location => location + ".html")
  path = SearchPath(roots, aliases, [".html"])
  if would_be.all(location => location.starts_with("app/") or fetches_html(location)) {
    expect path.candidates(name) == would_be
  } else {
    expect path.start(Query { name }) fails :bad_name(_, :query_or_fragment)
  }
}

const with_query = "https://h/get?path=/views"

test "under a URL with a query, a name can't add a parameter" {
  suffixes: List<Text> = if each(false, true) { [".html&raw=1"] } else { [] }
  path = SearchPath([with_query], suffixes: suffixes)
  expect path.candidates("x&path=/private/key") fails :bad_name("x&path=/private/key", :ampersand)
}

test "an & is allowed if it's encoded, an alias takes it out, or no root is a URL with a query" {
  path = SearchPath([with_query], [Alias { pattern: "q&a", target: "faq" }], [".html&raw=1"])
  expect path.candidates("a%26b") == ["https://h/get?path=/views/a%26b.html&raw=1"]
  expect path.candidates("q&a") == ["https://h/get?path=/views/faq.html&raw=1"]
  expect SearchPath(["https://h/v", "what?"], suffixes: [".html"]).candidates("q&a")
    == ["https://h/v/q&a.html", "what?/q&a.html"]
  expect SearchPath(["https://h/get?raw=1&path=/v"], entries: ["a&b"]).candidates("x")
    == ["https://h/get?raw=1&path=/v/x", "https://h/get?raw=1&path=/v/x/a&b"]
}

test "a server reads only the declared parameters, and a path that's inside the root" {
  name = each_text(3, ["", "x", "/", "&", "path=", "%26", "%2e%2e", "#"])

  (suffix, declared) = each(("", "path"), (".html", "path"), ("&raw=1", "path raw"))
  target = each("*", "*&*")
  path = SearchPath(["app", with_query], [Alias { pattern: "x*", target }], [suffix])
  candidates = if each(false, true) {
    path.candidates(name) catch _ { return }
  } else {
    path.candidates(".", "app/{name}/list") catch _ { return }
  }

  parts = url.parse(candidates[1]) else panic("the pieces make a URL")
  params = url.parse_query(parts.query else panic("the root has a query"))
  read_names = params.map(param => param.name).join(" ")

  // A client doesn't send what follows a "#".
  expect read_names == if candidates[1].has('#') { "path" } else { declared }
  expect url.remove_dot_segments(params[0].value).starts_with("/views/")
}

test "under a URL with a query, a suffix that starts with & can't finish a .. part" {
  expect SearchPath([with_query], suffixes: ["&raw=1"]).candidates("%2e%2e") fails :bad_name(
    "%2e%2e&raw=1",
    :parent_part,
  )
  expect SearchPath(["https://h/v"]).candidates("%2e%2e&raw=1") == ["https://h/v/%2e%2e&raw=1"]
}

test "a root of nothing but backslashes and slashes is refused" {
  root = each(`\`, `\\`, `./\`, `\/`, `/\`)
  expect SearchPath(["app", root]) fails :root(root)
}

test "the top folder, and a root with more than backslashes, are accepted" {
  expect SearchPath(["/", `C:\`, `\site`], suffixes: [".html"]).candidates("page")
    == ["/page.html", `C:\/page.html`, `\site/page.html`]
}

fn with_tilde(target: Str) -> SearchPath {
  SearchPath(["app"], [Alias { pattern: "~*", target }], [".html"])
}

test "a target that starts with ./ never gives a spelling that starts with a slash" {
  expect with_tilde("./*").candidates(each("~/page", "~page")) == ["app/page.html"]
  expect with_tilde("./*/x").candidates("~") == ["app/x.html"]
}

test "every other reason to refuse an alias's spelling still applies" {
  (name, flaw) = each(
    ("~/../key", Flaw.parent_part),
    ("~..", :parent_part),
    ("~/c:/key", :absolute),
    ("~", :empty),
  )
  expect with_tilde("./*").candidates(name) fails :bad_name(_, flaw)
  expect with_tilde("*").candidates("~/page") fails :bad_name("/page", :absolute)
}

fn candidates_if_accepted(path: SearchPath, name: Str) -> List<Text>? {
  path.candidates(name) catch _ { none }
}

test "an alias gives the candidates of its target as it's written, with the star's text put in" {
  target = each_text(4, ["", ".", "/", "*", "x"])
  star = each_text(2, ["", ".", "/", "c:", "x"])
  path = with_tilde(target) catch :alias(_) { return }

  // A name is tidied before it's matched, which would change the star's text.
  name = "~{star}"
  if locations.tidy(name) != name { return }
  expect candidates_if_accepted(path, name)
    == candidates_if_accepted(SearchPath(["app"], suffixes: [".html"]), target.replace("*", star))
}
