// Runs sizes at which any step that scanned every candidate, or every lookup, would take minutes.

import searchpath { Alias, Cache, Query, SearchPath }

import ./support/checks { check, quickly }

fn one_long_lookup() {
  path = SearchPath(List.filled_by(100_000, n => "root{n}"), suffixes: [".a", ".b"])
  var lookup = path.start(Query { name: "x" })
  for location in lookup.take_requests().reversed() {
    check(lookup.verdict() == :undecided, "the verdict waits for the top candidate")
    lookup.answer(location, location.starts_with("root9999"))
  }

  check(lookup.verdict() == :found("root9999/x.a"), "the first copy wins")
  check(lookup.resolution()?.shadowed().size == 21, "the other copies are shadowed")
}

fn many_remembered_lookups() {
  count = 20_000
  var cache = Cache(
    SearchPath(
      roots: ["site/theme", "site/plugins", "site/app"],
      aliases: [Alias { pattern: "@/*", target: "pages/*" }],
      suffixes: [".html", ".txt"],
      entries: ["index"],
    )
  )

  for n in 0..count {
    _ = cache.resolve(Query { name: "@/{n}" }, location => location == "site/app/pages/{n}.html")
  }

  for n in 0..count by 2 {
    check(cache.appeared("site/theme/pages/{n}.txt").size == 1, "a file affects one lookup")
  }

  check(cache.vanished("site/app").size == count / 2, "a root affects all the others")
  for query in cache.stale() { cache.forget(query) }
  check(cache.changed(".").is_empty(), "nothing is left")
}

// Memory by the square of the name's size would be about 1 GB for each of these lookups.
fn long_names() {
  var cache = Cache(
    SearchPath(roots: ["theme", "plugins", "app"], suffixes: [".html", ".txt"], entries: ["index"])
  )

  folder = "a/".repeat(8_000)
  for n in 0..100 {
    query = Query { name: "{folder}{n}" }
    check(cache.resolve(query, _ => false).absences().size == 12, "a long name is looked up")
    check(cache.appeared("app/{folder}{n}.txt").size == 1, "its file affects it")
    cache.forget(query)
  }

  _ = cache.resolve(Query { name: "a" }, _ => false)
  check(cache.appeared("app/a.txt" + "/a".repeat(500_000)).size == 1, "a long location is followed")
}

// This takes a hundredth of a second, and a minute if the time goes by the square of the size.
fn a_change_at_a_huge_name() {
  name = "a/".repeat(500_000) + "x"
  quickly("a change at a huge name", 5s, () => {
    var cache = Cache(SearchPath(["theme", "app"], suffixes: ["", ".txt"]))
    _ = cache.resolve(Query { name }, _ => false)
    check(cache.appeared("app/{name}").size == 1, "its file affects it")
  })
}

// Takes a name through every call, with changes at it, above it, inside it and just beside it.
fn use_in_every_way(name: Text) {
  path =
    SearchPath(["/theme", "https://h/app"], [Alias { pattern: "*", target: "*" }], ["", ".txt"])
  strict = SearchPath(["https://h/app"], suffixes: [".txt"])
  check((strict.candidates("{name}#").size catch _ { 0 }) == 0, "a # ends no huge name")

  var cache = Cache(path)
  [top, next, ..] = path.candidates(name) else panic("there are four candidates")
  query = Query { name, below: top }
  for location in [next, "{next.cut_last('/').0}", "{next}/{name}"] {
    _ = cache.start(query)
    check(cache.vanished(location).size == 1, "a change overtakes a huge name")
    _ = cache.resolve(query, _ => false)
    check(cache.appeared("{next}x/{name}").is_empty(), "a change beside it affects nothing")
    check(cache.changed(location).size == 1, "a change makes it stale")
    cache.forget(query)
  }

  _ = cache.resolve(query, _ => false)
  wider = SearchPath(["/theme", "https://h/app", "lib"], suffixes: ["", ".txt"])
  check(cache.switch(wider).size == 1, "a switch makes it stale")
  check(cache.resolve(query, _ => false).absences().size == 5, "it's run with what it kept")
  check(cache.switch_asking(path, _ => false).is_empty(), "a switch back leaves it fresh")
}

fn huge_names_of_every_shape() {
  for piece in ["a", "a/", "é/", "a//", "./", "%2f", "..a/"] {
    name = piece.repeat(300_000) + "x"
    quickly("a huge name of {piece}", 15s, () => use_in_every_way(name))
  }
}

fn backslashes_at_every_size() {
  var many = Cache(SearchPath([`C:\site\theme`, `C:\site\app`], suffixes: [".html", ".txt"]))
  for n in 0..20_000 { _ = many.resolve(Query { name: "{n}" }, _ => false) }
  for n in 0..20_000 {
    check(many.appeared("C:\\site\\app\\{n}.txt").size == 1, "a guess affects one lookup")
  }

  _ = many.resolve(Query { name: "a/".repeat(500_000) + "x" }, _ => false)
  check(many.appeared(`C:\site\app\` + `a\`.repeat(500_000)).size == 1, "a huge guess is followed")

  var wide = Cache(SearchPath(List.filled_by(100_000, n => "site\\root{n}")))
  _ = wide.resolve(Query { name: "x" }, _ => false)
  check(wide.appeared("site/root99999/x").size == 1, "a guess reaches the last of many roots")
  wide.forget(Query { name: "x" })
}

// A large site gains a plugin: 5,000 names with 4 endings each, over 40 roots and then one more.
fn one_more_root(asks: Bool) {
  roots = List.filled_by(40, n => "site/root{n}")
  suffixes: List<Text> = [".html", ".txt"]
  files = Set<Text>.of(
    List.filled_by(5_000, n => "site/root{n % 40}/{n}.html")
      + List.filled_by(12, n => "plugin/{n}.txt")
  )

  var cache = Cache(SearchPath(roots, suffixes: suffixes, entries: ["index"]))
  for n in 0..5_000 {
    _ = cache.resolve(Query { name: "{n}" }, location => files.has(location))
  }

  wider = SearchPath(["plugin"] + roots, suffixes: suffixes, entries: ["index"])
  var asked = 0
  affected = if asks {
    cache.switch_asking(wider, location => {
      asked += 1
      files.has(location)
    })
  } else {
    cache.switch(wider)
  }

  check(affected.size == (if asks { 12 } else { 5_000 }), "asking spares the winners that hold")
  for one in affected {
    _ = cache.resolve(one.query, location => {
      asked += 1
      files.has(location)
    })
  }

  check(asked == 20_000, "only the new root's places are asked about")
  check(cache.get(Query { name: "11" })?.winner() == "plugin/11.txt", "a winner has moved")
}

fn a_switch_of_one_long_lookup() {
  roots = List.filled_by(100_000, n => "root{n}")
  suffixes: List<Text> = [".a", ".b"]
  query = Query { name: "x" }
  var cache = Cache(SearchPath(roots, suffixes: suffixes))
  _ = cache.resolve(query, location => location.starts_with("root9999"))
  check(
    cache.switch(SearchPath(roots.reversed(), suffixes: suffixes)).size == 1,
    "its winner moves",
  )
  check(cache.switch(SearchPath(roots + ["new"], suffixes: suffixes)).is_empty(), "it stays stale")

  var pending = cache.start(query)
  requests = pending.lookup.take_requests()
  check(requests == ["new/x.a", "new/x.b"], "it has kept all its answers")
  for location in requests { pending.lookup.answer(location, false) }
  check(cache.remember(pending)?.winner() == "root9999/x.a", "they give its winner")

  affected = cache.switch_asking(SearchPath(roots, suffixes: [".a", ".c"]), _ => false)
  check(affected.map(one => one.effect) == [:shadows_changed], "it loses half of its copies")
}

fn relative_names_at_every_size() {
  path = SearchPath(["theme", "app"], suffixes: [".html"])
  var many = Cache(path)
  for n in 0..20_000 {
    _ = many.resolve(Query { name: "./row", from: "app/{n}/list.html" }, _ => false)
  }

  for n in 0..20_000 by 2 {
    check(many.appeared("theme/{n}/row.html").size == 1, "a file affects only the lookup beside it")
  }

  check(many.switch(SearchPath(["theme"])).size == 10_000, "a switch refuses all the others")

  var deep = Cache(path)
  query = Query { name: "../".repeat(250_000) + "x", from: "app/{"a/".repeat(500_000)}list.html" }
  place = "app/{"a/".repeat(250_000)}x.html"
  check(deep.resolve(query, found => found == place).winner() == place, "a huge name goes far up")
  check(deep.vanished(place).size == 1, "its file affects it")

  wide = SearchPath(List.filled_by(100_000, n => "root{n}"))
  far_up = wide.candidates("../".repeat(500_000) + "x", "root99999/{"a/".repeat(500_000)}list.html")
  check(
    far_up.size == 100_000 and far_up[0] == "root0/x",
    "a huge file is in the last of many roots",
  )

  urls = SearchPath(List.filled_by(100_000, n => "https://h/{n}?path=/v"))
  beside = urls.candidates("./x", "https://h/99999?path=/v/a/list&next={"/../a".repeat(500_000)}")
  check(beside[0] == "https://h/0?path=/v/a/x", "a huge query is no part of the folder")
}

fn main() {
  one_long_lookup()
  many_remembered_lookups()
  long_names()
  huge_names_of_every_shape()
  a_change_at_a_huge_name()
  quickly("backslashes", 15s, () => backslashes_at_every_size())
  for asks in [false, true] { one_more_root(asks) }
  quickly("a switch of one long lookup", 30s, () => a_switch_of_one_long_lookup())
  quickly("relative names", 15s, () => relative_names_at_every_size())
}
