// Runs sizes at which any step that scanned every candidate, or every lookup, would take minutes.

import tasks

import searchpath { Alias, Cache, Query, SearchPath }

fn check(holds: Bool, what: Str) {
  if not holds { panic("expected that {what}") }
}

fn one_long_lookup() {
  path = SearchPath(List.filled_by(100_000, n => "root{n}"), suffixes: [".a", ".b"])
  var lookup = path.start(Query { name: "x" })
  for location in lookup.take_requests().reversed() {
    check(lookup.verdict() == :undecided, "the verdict waits for the top candidate")
    lookup.answer(location, location.starts_with("root9999"))
  }

  check(lookup.verdict() == :found("root9999/x.a"), "the first copy wins")
  check(lookup.resolution()?.shadowed().size == 21, "the other copies are shadowed")
}

fn many_remembered_lookups() {
  count = 20_000
  var cache = Cache(
    SearchPath(
      roots: ["site/theme", "site/plugins", "site/app"],
      aliases: [Alias { pattern: "@/*", target: "pages/*" }],
      suffixes: [".html", ".txt"],
      entries: ["index"],
    )
  )

  for n in 0..count {
    _ = cache.resolve(Query { name: "@/{n}" }, location => location == "site/app/pages/{n}.html")
  }

  for n in 0..count by 2 {
    check(cache.appeared("site/theme/pages/{n}.txt").size == 1, "a file affects one lookup")
  }

  check(cache.vanished("site/app").size == count / 2, "a root affects all the others")
  for query in cache.stale() { cache.forget(query) }
  check(cache.changed(".").is_empty(), "nothing is left")
}

// Memory by the square of the name's size would be about 1 GB for each of these lookups.
fn long_names() {
  var cache = Cache(
    SearchPath(roots: ["theme", "plugins", "app"], suffixes: [".html", ".txt"], entries: ["index"])
  )

  folder = "a/".repeat(8_000)
  for n in 0..100 {
    query = Query { name: "{folder}{n}" }
    check(cache.resolve(query, _ => false).absences().size == 12, "a long name is looked up")
    check(cache.appeared("app/{folder}{n}.txt").size == 1, "its file affects it")
    cache.forget(query)
  }

  _ = cache.resolve(Query { name: "a" }, _ => false)
  check(cache.appeared("app/a.txt" + "/a".repeat(500_000)).size == 1, "a long location is followed")
}

// This takes a hundredth of a second, and a minute if the time goes by the square of the size.
fn a_change_at_a_huge_name() {
  name = "a/".repeat(500_000) + "x"
  tasks.isolated(limits: tasks.Limits { cpu: :total(5s) }, () => {
    var cache = Cache(SearchPath(["theme", "app"], suffixes: ["", ".txt"]))
    _ = cache.resolve(Query { name }, _ => false)
    check(cache.appeared("app/{name}").size == 1, "its file affects it")
  })
}

// Takes a name through every call, with changes at it, above it, inside it and just beside it.
fn use_in_every_way(name: Text) {
  path =
    SearchPath(["/theme", "https://h/app"], [Alias { pattern: "*", target: "*" }], ["", ".txt"])
  strict = SearchPath(["https://h/app"], suffixes: [".txt"])
  check((strict.candidates("{name}#").size catch _ { 0 }) == 0, "a # ends no huge name")

  var cache = Cache(path)
  [top, next, ..] = path.candidates(name) else panic("there are four candidates")
  query = Query { name, below: top }
  for location in [next, "{next.cut_last('/').0}", "{next}/{name}"] {
    _ = cache.start(query)
    check(cache.vanished(location).size == 1, "a change overtakes a huge name")
    _ = cache.resolve(query, _ => false)
    check(cache.appeared("{next}x/{name}").is_empty(), "a change beside it affects nothing")
    check(cache.changed(location).size == 1, "a change makes it stale")
    cache.forget(query)
  }
}

fn huge_names_of_every_shape() {
  for piece in ["a", "a/", "é/", "a//", "./", "%2f", "..a/"] {
    name = piece.repeat(300_000) + "x"
    tasks.isolated(limits: tasks.Limits { cpu: :total(15s) }, () => use_in_every_way(name))
  }
}

fn backslashes_at_every_size() {
  var many = Cache(SearchPath([`C:\site\theme`, `C:\site\app`], suffixes: [".html", ".txt"]))
  for n in 0..20_000 { _ = many.resolve(Query { name: "{n}" }, _ => false) }
  for n in 0..20_000 {
    check(many.appeared("C:\\site\\app\\{n}.txt").size == 1, "a guess affects one lookup")
  }

  _ = many.resolve(Query { name: "a/".repeat(500_000) + "x" }, _ => false)
  check(many.appeared(`C:\site\app\` + `a\`.repeat(500_000)).size == 1, "a huge guess is followed")

  var wide = Cache(SearchPath(List.filled_by(100_000, n => "site\\root{n}")))
  _ = wide.resolve(Query { name: "x" }, _ => false)
  check(wide.appeared("site/root99999/x").size == 1, "a guess reaches the last of many roots")
  wide.forget(Query { name: "x" })
}

fn main() {
  one_long_lookup()
  many_remembered_lookups()
  long_names()
  huge_names_of_every_shape()
  a_change_at_a_huge_name()
  tasks.isolated(limits: tasks.Limits { cpu: :total(15s) }, () => backslashes_at_every_size())
}
