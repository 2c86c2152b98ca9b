// Looks up names relative to the file that asks.

import url

import searchpath { Affected, Alias, Cache, Query, Resolution, SearchPath }

import ./helpers { each_text, html_path }

// Runs a lookup in each way: at once or in two halves, and with a cache or without.
fn look_up(query: Query, files: [Text], path: SearchPath = html_path()) -> Resolution {
  var cache = Cache(path)
  (is_cached, is_at_once) = (each(false, true), each(false, true))
  if is_at_once and is_cached { return cache.resolve(query, location => files.has(location)) }
  if is_at_once { return path.resolve(query, location => files.has(location)) }

  var lookup = path.start(query), pending = cache.start(query)
  edit started = if is_cached { pending.lookup } else { lookup }
  for location in started.take_requests().reversed() {
    started.answer(location, files.has(location))
  }

  (if is_cached { cache.remember(pending) } else { lookup.resolution() }) else panic("it's done")
}

// Returns a name's candidates, or else the refusal.
fn outcome(path: SearchPath, name: Str, from: Str? = none) -> Text {
  path.candidates(name, from).join(" ") catch refusal { "{refusal}" }
}

fn short_name(pieces: [Text]) -> Text { List.filled_by(each(1..=3), _ => each(pieces)).join("/") }

const rewrite_all = [Alias { pattern: "*", target: "v2/*" }]

// What a relative name stands for.

test "a name beside the file is found, and a theme may override it" {
  query = Query { name: "./row", from: "app/admin/users/list.html" }
  (theme, app) = ("theme/admin/users/row.html", "app/admin/users/row.html")
  plain = look_up(query, [app])
  expect plain.winner() == app and plain.absences() == [theme]

  themed = look_up(query, [app, theme])
  expect themed.winner() == theme and themed.shadowed() == [app]
  expect look_up(Query { ..query, extent: :winner_only }, [app, theme]).tried.size == 1
}

const layouts: List<Text> = ["app/admin/layout.html", "app/layout.html"]

test "only a first part of . or .. makes a name relative, and only with an asking file" {
  from = "theme/admin/users/list.html"
  (query, winner) = each(
    (Query { name: "../layout", from }, layouts[0]),
    (Query { name: "./../layout", from }, layouts[0]),
    (Query { name: "layout", from }, layouts[1]),
    (Query { name: "./layout" }, layouts[1]),
  )

  expect look_up(query, layouts).winner() == winner
}

test "the asking file makes no difference to a name that isn't relative" {
  name = each("", "a", "..a", ".a") + each("", "/" + short_name(["", ".", "..", "a"]))
  path = SearchPath(["theme", "app"], rewrite_all.filter(_ => each(false, true)))
  expect outcome(path, name, each("app/a/list", "lib/list", "", "app/..\0")) == outcome(path, name)
}

test ". stands for the folder's name, to which no alias applies" {
  aliases = [Alias { pattern: "widgets/*", target: "v2/*" }]
  path = SearchPath(["theme", "app"], aliases, [".html"], ["index"])
  from = "app/widgets/menu/item.html"
  expect look_up(Query { name: ".", from }, [], path).absences() == [
    "theme/widgets/menu.html", "theme/widgets/menu/index.html",
    "app/widgets/menu.html", "app/widgets/menu/index.html",
  ]

  expect path.candidates("widgets/menu", from)[0] == "theme/v2/menu.html"
}

test "an override finds the copy below itself" {
  (theme, app) = ("theme/admin/layout.html", "app/admin/layout.html")
  resolution = look_up(Query { name: "./layout", from: theme, below: theme }, [theme, app])
  expect resolution.winner() == app and resolution.absences().is_empty()
}

test "from any candidate, the name beside it gets what its full name would with no aliases" {
  root = each(".", "app", "..", "/", "C:/", `C:\site`, "//h", "file:///", "https://h/views")
  folder = short_name(["a", "c:", "ab:", "#", "%2e.", "é"])
  file = SearchPath([root]).candidates("{folder}/list")[0] catch _ { return }

  // A "#" ends a URL's path, and so its folder.
  written = "{folder}/"
  steps: Text = if root.contains("//") { written.cut('#').0 } else { written }
  (name, full) = each(("./row", "{steps}row"), (".", "{steps.trim_suffix("/")}"))
  expect outcome(SearchPath(["theme", root], rewrite_all, [".html"], ["index"]), name, file)
    == outcome(SearchPath(["theme", root], [], [".html"], ["index"]), full)
}

// The asking file's root.

test "the folder is taken from the innermost root" {
  query = Query { name: "./footer", from: "app/theme/mail/hello.html" }
  expect look_up(query, [], html_path(["app", "app/theme"])).absences()
    == ["app/mail/footer.html", "app/theme/mail/footer.html"]
}

test "a file outside the roots can only ask for a name that isn't relative" {
  (row, from) = ("app/row.html", "apps/list.html")
  expect look_up(Query { name: "./row", from: "app/list.html" }, [row]).winner() == row
  expect look_up(Query { name: "./row", from }, [row]) fails :outside_roots("apps/list.html")
  expect look_up(Query { name: "row", from }, [row]).winner() == row
}

test "the asking file is tidied as an override's location is" {
  from = each("./app//a/list.html", "app/./a/list.html/")
  expect html_path(["app/"]).candidates("./row", from) == ["app/a/row.html"]
  expect html_path([`C:\site`]).candidates("./row", `C:\site/a/list.html`) == [`C:\site/a/row.html`]
  expect html_path([`C:\site`]).candidates("./row", `C:\site\a\list.html`) fails :outside_roots(_)
}

test "a root may hold a file that no name leads to" {
  path = html_path(["app"])
  expect path.candidates("../x", "app/c:/f") == ["app/x.html"]
  expect path.candidates("./x", "app/c:/f") fails :bad_name("c:/x", :absolute)
}

// Refusals.

test "a .. is refused after an ordinary part, or with no asking file" {
  query = Query { name: "./x/../layout", from: "theme/admin/users/list.html" }
  expect look_up(query, layouts) fails :bad_name("admin/users/x/../layout", :parent_part)
  expect look_up(Query { name: "../layout" }, layouts) fails :bad_name("../layout", :parent_part)
}

test "a name can't stand for its root's own folder, or go up past it" {
  path = SearchPath(["app", "app/theme"], suffixes: [".html"], entries: ["index"])
  from = each("app/list.html", "app/theme/list.html")
  expect path.candidates(".", from) fails :bad_name("", :empty)
  name = each("..", "../row", "../theme/row")
  expect path.candidates(name, from) fails :bad_name(name, :above_root)
}

test "a full name is checked like any other, wherever its flaw comes from" {
  url = html_path(["app", "https://h/views"])
  expect url.candidates("./secret.env#", "app/list") fails :bad_name(_, :query_or_fragment)
  expect url.candidates("./row", "app/secret.env#/list") fails :bad_name(_, :query_or_fragment)
  expect url.candidates("./%2e%2e/key", "app/list") fails :bad_name(_, :parent_part)
  expect url.candidates("./key", "app/%2e%2e/list") fails :bad_name(_, :parent_part)
  expect url.candidates(`./..\key`, "app/list") fails :bad_name(_, :forbidden_character)
  expect url.candidates("../c:key", "app/a/list") fails :bad_name("c:key", :absolute)
  expect url.candidates("./c:key", "app/a/list")[0] == "app/a/c:key.html"
  expect url.candidates("../row", "app/c#/list")[0] == "app/row.html"
}

test "no name leads outside the roots, whatever file asks for it" {
  pieces: List<Text> = ["", ".", "..", "app", `..\a`]
  path = SearchPath(["app", "app/app"], suffixes: ["", "."])
  candidates = path.candidates(short_name(pieces), "app/{short_name(pieces)}") catch _ { return }
  for candidate in candidates {
    expect candidate.starts_with("app/") and not candidate.has('\\')
    expect candidate.split('/').all(part => part != ".." and part != "." and part != "")
  }
}

// An asking file that's a URL.

test "a slash in the asking URL's query or fragment isn't a folder's" {
  path = SearchPath(["https://h/lib"])
  from = "https://h/lib/a/list.js{each("?alias=preact/compat", "#/tab", "?v=2", "?p=/../x")}"
  expect path.candidates("./row.js", from) == ["https://h/lib/a/row.js"]
  expect path.candidates("../row.js", from) == ["https://h/lib/row.js"]
  expect path.candidates("../../row.js", from) fails :bad_name(_, :above_root)
  expect path.candidates("./row.js", "https://h/lib/a/?x=/y") == ["https://h/lib/a/row.js"]
}

test "what ends the asking file's path depends on its root" {
  (root, file, folder) = each(
    ("https://h/v", "a/list.html?next=/x/y", "a"),
    ("https://h/v", "q&a/list.html", "q&a"),
    ("https://h/get?path=/views", "a/list.html&next=/x/y", "a"),
    ("app", "c#/list.html", "c#"),
    ("what?", "q&a?/list.html", "q&a?"),
  )

  expect html_path([root]).candidates("./row", "{root}/{file}") == ["{root}/{folder}/row.html"]
}

test "the asking file's final slash counts under a URL, and not under a file path" {
  lib = html_path(["https://h/lib"])
  expect lib.candidates("./row", "https://h/lib/a/") == ["https://h/lib/a/row.html"]
  expect lib.candidates("./row", "https://h/lib/") == ["https://h/lib/row.html"]
  expect lib.candidates("./row", "https://h/lib") fails :outside_roots("https://h/lib")
  expect html_path(["app"]).candidates("./row", "app/a/") == ["app/row.html"]
}

test "what follows the path of the asking file's URL never alters a relative name's result" {
  (root, mark) = each(
    ("https://h/lib", each("?", "#")),
    ("file:///", each("?", "#")),
    ("https://h/get?path=/lib", each("?", "#", "&")),
  )

  path = SearchPath([".", root, "{root}/a/b"], suffixes: [each("", ".js")])
  file =
    root + each("", "/", "/list", "/a/", "/a/.", "/a/..", "/a/list", "/a/b", "/a/b/", "/a/b/c/list")
  after = mark + each("", "x", "/", "/x/y", "/../x", "/%2e%2e/", `x\y`, "\0", "//./", "#/&/?/")
  for name in ["./row", "../row", "../../row", ".", ".."] {
    // A refusal may quote the file.
    expect outcome(path, name, file + after).replace(file + after, file)
      == outcome(path, name, file)
  }
}

test "a relative name leads where a client would take it, from any URL in the root" {
  from = "https://h/lib/" + each_text(4, ["", "a", "/", "a/", "?", "#", "&"])
  if from.trim_prefix("https://").contains("//") { return }
  name = each("./row", "../row")
  expected = url.resolve(from, name) else return
  path = SearchPath(["https://h/lib"])
  if expected.starts_with("https://h/lib/") {
    expect path.candidates(name, from) == [expected]
  } else {
    expect path.candidates(name, from) fails :bad_name(name, :above_root)
  }
}

// In a cache.

test "one name from two files is two lookups" {
  files: List<Text> = ["app/a/row.html", "app/b/row.html"]
  first = Query { name: "./row", from: "app/a/list.html" }
  second = Query { name: "./row", from: "app/b/list.html" }
  var cache = Cache(html_path())
  expect cache.resolve(first, location => files.has(location)).winner() == files[0]
  expect cache.resolve(second, location => files.has(location)).winner() == files[1]
  expect cache.appeared("theme/a/row.html") == [Affected { query: first, effect: :stale }]
  expect cache.stale() == [first] and cache.get(second)?.winner() == files[1]
}

test "a switch refuses a lookup whose file is no longer in a root" {
  first = Query { name: "./row", from: "theme/a/list.html" }
  second = Query { name: "./row", from: "app/a/list.html" }
  var cache = Cache(html_path())
  for query in [first, second] { _ = cache.resolve(query, place => place == "app/a/row.html") }
  affected = if each(false, true) {
    cache.switch(html_path(["app"]))
  } else {
    cache.switch_asking(html_path(["app"]), _ => panic("nothing is lacking"))
  }

  expect affected == [Affected { query: first, effect: :stale }]
  expect cache.resolve(first, _ => true) fails :outside_roots("theme/a/list.html")
  expect cache.status(second) == :fresh and cache.get(second)?.absences().size == 0
}

test "after a switch, the full name comes from the new innermost root" {
  query = Query { name: "./footer", from: "app/theme/mail/hello.html" }
  var cache = Cache(html_path(["app"]))
  _ = cache.resolve(query, _ => true)
  expect cache.switch(html_path(["app", "app/theme"])) == [Affected { query, effect: :stale }]

  var pending = cache.start(query)
  expect pending.lookup.take_requests() == ["app/mail/footer.html"]
}
