// Names under a root that's a URL. tests/relatives.tests has those that are relative to one.

import url

import /tests/helpers { each_text, html_path }
import ./aliases { Alias }
import ./paths { Query, SearchPath }

// Which roots are URLs.

test "a drive that's followed by a backslash isn't a URL" {
  expect SearchPath([`C:\site`]).candidates("%2e%2e") == [`C:\site/%2e%2e`]
  expect SearchPath([".", `C:\site`]).candidates("admin::users").size == 2
}

test "a file path accepts the same names whichever slashes it's written with" {
  root = each("C:/", "C:/site/views", "/?/C:/site", "../a:b", "/srv/12:30", "app/views")
  name = each("page", "%2e%2e", "..;", "\t/a", "admin::users", "c#", "a?b", "../a")
  counts = [root, root.replace("/", `\`)].map(spelling => {
    SearchPath([".", spelling], suffixes: [".html"]).candidates(name).size catch _ { 0 }
  })

  expect counts[0] == counts[1]
}

// Parts that may be read as "..".

test "under a URL, a name is refused if a client or a server could read a .. part in it" {
  root =
    each("https://h/site/views", "//h/views", "file:/srv", "s3:/views", "file:///", "m://", "//")
  name = each(
    "%2e%2e/%2e%2e/secret",
    "a/.%2E",
    "%2e./a",
    ".\t./a",
    ".\n.",
    "%2\re.",
    "..%2fa",
    "a%5C..%5ca",
    "..?",
    "..#",
    "..;/a",
    ".. ",
    "..{Char(u8(1))}",
    "..%00",
  )

  expect SearchPath(["app", root]).candidates(name) fails :bad_name(name, :parent_part)
  expect SearchPath(["app", "/srv", "C:/srv", "/", "."]).candidates(name).size == 5
}

test "under a URL, an alias, a suffix or an entry name can't finish a .. part" {
  roots: List<Text> = ["https://h/views"]
  expect SearchPath(roots, suffixes: ["e."]).candidates("%2") fails :bad_name("%2e.", :parent_part)
  expect SearchPath(roots, entries: [".%2e"]).candidates("a") fails :bad_name(
    "a/.%2e",
    :parent_part,
  )
  expect SearchPath(roots, aliases: [Alias { pattern: "x*", target: "*" }])
    .candidates("x.%2e") fails :bad_name(".%2e", :parent_part)
}

test "under a URL, escapes and dots that lead nowhere are kept" {
  name = each("a%20b", "100%", "@scope%2fpackage", "..a", "a..", "[...slug]", "c#", "%2e%2ea")
  expect SearchPath(["https://h/views"]).candidates(name) == ["https://h/views/{name}"]
}

test "no name leads outside a URL, once it's decoded and resolved" {
  name = each_text(4, ["", ".", "%2e", "%2E", "/", "%2f", "?", "x"])
  candidates = SearchPath(["https://h/views"]).candidates(name) catch _ { return }
  parts = url.parse(candidates[0]) else panic("the pieces make a URL")
  decoded = parts.path.percent_decode() else panic("the escapes are whole")
  expect url.remove_dot_segments(decoded).starts_with("/views/")
}

// Other schemes and hosts.

test "beside a URL, the working folder's candidate can't be a URL of the name's choosing" {
  name = each("file:/etc/passwd", "https:/evil.test/x", "https:evil.test", " data:text/html,x")
  expect SearchPath([".", "https://h/views"]).candidates(name) fails :bad_name(name, :absolute)
  expect SearchPath(["app", each(".", "https://h/views")]).candidates(name).size == 2
}

test "under a URL, a name can't hide a first slash behind what a client drops" {
  name = "{each("\t", "\n", "\r\t")}/evil.test/x"
  expect SearchPath([each("file:/", "file:///")]).candidates(name) fails :bad_name(name, :absolute)
}

// Returns the scheme and the host that a client would go to, or none if it reads no URL here.
fn site_of(location: Str) -> (Text, Text?)? {
  kept = location.trim().replace("\t", "")
  parts = try url.parse(kept)
  (try parts.normalized_scheme(), parts.normalized_host())
}

test "every candidate that reads as a URL has the scheme and the host of a root" {
  root = each("https://h", "file:/", "file:///", "s3:/views")
  name = each_text(4, ["", "ab", ":", "/", "\t", " ", "@"])
  candidates = SearchPath([".", "app", root]).candidates(name) catch _ { return }
  for site in candidates.filter_map(candidate => site_of(candidate)) {
    expect site == site_of(root)
  }
}

// A "?" or a "#" before the suffix.

test "under a URL, a name can't end the path before its suffix" {
  path =
    SearchPath(["https://h/views"], [Alias { pattern: "#ui/*", target: "widgets/*" }], [".html"])
  expect path.candidates("#ui/menu") == ["https://h/views/widgets/menu.html"]
  expect path.candidates("a%23b") == ["https://h/views/a%23b.html"]
  (name, spelling) =
    each(("secret.env#", "secret.env#"), ("secret.env?x", "secret.env?x"), ("#ui/a#", "widgets/a#"))
  expect path.candidates(name) fails :bad_name(spelling, :query_or_fragment)
}

test "a ? or a # is allowed where it gets past no suffix that's required" {
  lib: List<Text> = ["https://h/lib"]
  expect SearchPath(lib, suffixes: ["", ".js"]).candidates("mod.js?v=2")
    == ["https://h/lib/mod.js?v=2", "https://h/lib/mod.js?v=2.js"]
  expect SearchPath(lib, suffixes: [".js?v=2"]).candidates("mod") == ["https://h/lib/mod.js?v=2"]
  expect SearchPath(["app"], suffixes: [".html"]).candidates("c#") == ["app/c#.html"]
  expect SearchPath([`C:\app`], suffixes: [".html"]).candidates("c#") == [`C:\app/c#.html`]
  expect SearchPath(["https://h/get?f=c#"], suffixes: [".js"], entries: ["i?#"]).candidates("a")
    == ["https://h/get?f=c#/a.js", "https://h/get?f=c#/a/i?#.js"]
}

fn fetches_html(location: Str) -> Bool {
  parts = url.parse(location) else panic("the pieces make a URL")
  parts.path.ends_with(".html")
}

test "a name is accepted just if each URL that it leads to fetches a file with the suffix" {
  roots: List<Text> = ["app", each("https://h/views", "//h", "file:/srv")]
  aliases = [
    Alias { pattern: "#*", target: "x*" },
    Alias { pattern: "#*x", target: each("y", "y?*") },
    Alias { pattern: "x*?", target: "z*" },
  ]

  name = each("x", "?", "#") + each_text(3, ["", "x", "/", "?", "#", "%23"])

  // With no suffixes any name is allowed, which shows where this one would lead.
  would_be = SearchPath(roots, aliases).candidates(name).map(location => location + ".html")
  path = SearchPath(roots, aliases, [".html"])
  if would_be.all(location => location.starts_with("app/") or fetches_html(location)) {
    expect path.candidates(name) == would_be
  } else {
    expect path.start(Query { name }) fails :bad_name(_, :query_or_fragment)
  }
}

// An "&" in a query.

const with_query = "https://h/get?path=/views"

test "under a URL with a query, a name can't add a parameter" {
  suffixes: List<Text> = if each(false, true) { [".html&raw=1"] } else { [] }
  path = SearchPath([with_query], suffixes: suffixes)
  expect path.candidates("x&path=/private/key") fails :bad_name("x&path=/private/key", :ampersand)
}

test "an & is allowed if it's encoded, an alias takes it out, or no root is a URL with a query" {
  path = SearchPath([with_query], [Alias { pattern: "q&a", target: "faq" }], [".html&raw=1"])
  expect path.candidates("a%26b") == ["https://h/get?path=/views/a%26b.html&raw=1"]
  expect path.candidates("q&a") == ["https://h/get?path=/views/faq.html&raw=1"]
  expect SearchPath(["https://h/v", "what?"], suffixes: [".html"]).candidates("q&a")
    == ["https://h/v/q&a.html", "what?/q&a.html"]
  expect SearchPath(["https://h/get?raw=1&path=/v"], entries: ["a&b"]).candidates("x")
    == ["https://h/get?raw=1&path=/v/x", "https://h/get?raw=1&path=/v/x/a&b"]
}

test "a server reads only the declared parameters, and a path that's inside the root" {
  name = each_text(3, ["", "x", "/", "&", "path=", "%26", "%2e%2e", "#"])

  (suffix, declared) = each(("", "path"), (".html", "path"), ("&raw=1", "path raw"))
  target = each("*", "*&*")
  path = SearchPath(["app", with_query], [Alias { pattern: "x*", target }], [suffix])
  candidates = if each(false, true) {
    path.candidates(name) catch _ { return }
  } else {
    path.candidates(".", "app/{name}/list") catch _ { return }
  }

  parts = url.parse(candidates[1]) else panic("the pieces make a URL")
  params = url.parse_query(parts.query else panic("the root has a query"))
  read_names = params.map(param => param.name).join(" ")

  // A client doesn't send what follows a "#".
  expect read_names == if candidates[1].has('#') { "path" } else { declared }
  expect url.remove_dot_segments(params[0].value).starts_with("/views/")
}

test "under a URL with a query, a suffix that starts with & can't finish a .. part" {
  expect SearchPath([with_query], suffixes: ["&raw=1"]).candidates("%2e%2e") fails :bad_name(
    "%2e%2e&raw=1",
    :parent_part,
  )
  expect SearchPath(["https://h/v"]).candidates("%2e%2e&raw=1") == ["https://h/v/%2e%2e&raw=1"]
}

// Names with several flaws.

test "a refusal gives a .. part before a ? or a #, and those before an &" {
  path = html_path([with_query])
  expect path.candidates("%2e%2e/a&b#") fails :bad_name("%2e%2e/a&b#.html", :parent_part)
  expect path.candidates("a&b#") fails :bad_name("a&b#", :query_or_fragment)
  expect SearchPath([with_query]).candidates("a&b#") fails :bad_name("a&b#", :ampersand)
}

test "that order holds whichever spelling has each flaw" {
  aliases = [Alias { pattern: "*", target: "a&*" }, Alias { pattern: "*", target: "b#*" }]
  path = SearchPath([with_query], aliases, [".html"])
  expect path.candidates("x") fails :bad_name("b#x", :query_or_fragment)
}
