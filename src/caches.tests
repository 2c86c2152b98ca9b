import /tests/helpers { Unreadable, answered, html_path, menu, page, recorded }
import ./reports { Change }

const page_is_stale: List<Affected> = [Affected { query: page, effect: :stale }]

// "page" is absent from the theme and from vendor, wins in app, and is shadowed in base.
fn cache_with_page() -> Cache {
  var cache = Cache(SearchPath(["theme", "app", "vendor", "base"]))
  _ = cache.resolve(page, location => location == "app/page" or location == "base/page")
  cache
}

// Resolving and forgetting.

test "a remembered lookup asks nothing" {
  var cache = cache_with_page()
  expect cache.resolve(page, _ => panic("it asked")).winner() == "app/page"
  expect cache.status(page) == :fresh and cache.status(Query { name: "other" }) == :unknown
}

test "a lookup that isn't remembered asks about each location once" {
  var cache = Cache(SearchPath(["theme", "app", "theme/"])), asked = List<Text>()
  _ = cache.resolve(page, location => recorded(edit asked, location, false))
  expect asked == ["theme/page", "app/page"]
}

test "a lookup that fails is still stale" {
  var cache = cache_with_page()
  _ = cache.vanished("app/page")
  expect cache.resolve(page, _ => fail Unreadable {}) fails Unreadable {}
  expect cache.stale() == [page]
}

test "a lookup that's forgotten leaves nothing behind" {
  var cache = cache_with_page()
  cache.forget(page)
  cache.forget(page)
  expect cache.vanished("app/page").is_empty() and cache.status(page) == :unknown
  everywhere = Report(".", :unknown, cache.path.backslashes)
  expect cache.entries.is_empty() and cache.watchers.reached_by(everywhere).is_empty()
}

// Reports of files.

test "a copy that appears above the winner makes the lookup stale, until it's run again" {
  var cache = cache_with_page()
  expect cache.appeared(each("theme/page", "./theme//page")) == page_is_stale
  expect cache.get(page) is none and cache.stale() == [page]
  expect cache.vanished("app/page").is_empty() and cache.status(page) == :stale

  expect cache.resolve(page, location => location == "theme/page").winner() == "theme/page"
  expect cache.stale().is_empty()
}

test "a winner that vanishes makes the lookup stale" {
  var cache = cache_with_page()
  expect cache.vanished("app/page") == page_is_stale
}

test "a name that was missing goes stale when any candidate appears" {
  var cache = Cache(SearchPath(["theme", "app"]))
  expect cache.resolve(page, _ => false).winner() is none
  expect cache.appeared(each("theme/page", "app/page")) == page_is_stale
}

test "a change is noticed however the entry name was spelled" {
  var cache = Cache(SearchPath(["app"], entries: [each("./index", "index/", ".//index/.")]))
  expect cache.resolve(page, _ => false).absences() == ["app/page", "app/page/index"]
  expect cache.appeared("app/page/index") == page_is_stale
}

test "a change below the winner only updates the shadowed copies" {
  var cache = cache_with_page()
  expect cache.appeared("vendor/page") == [Affected { query: page, effect: :shadows_changed }]
  expect cache.vanished("base/page") == [Affected { query: page, effect: :shadows_changed }]
  expect cache.get(page)?.winner() == "app/page" and cache.get(page)?.shadowed() == ["vendor/page"]
}

test "a shadowed copy is still watched after it comes or goes" {
  var cache = cache_with_page()
  for _ in 0..2 {
    expect cache.appeared("vendor/page") == [Affected { query: page, effect: :shadows_changed }]
    expect cache.vanished("vendor/page") == [Affected { query: page, effect: :shadows_changed }]
  }
}

test "a change elsewhere, or an absence that's already known, affects nothing" {
  var cache = cache_with_page()
  expect cache.appeared(each("theme/other", "theme/pages")).is_empty()
  expect cache.vanished("theme/page").is_empty() and cache.status(page) == :fresh
}

test "one change can affect several lookups, each in its own way" {
  var cache = cache_with_page()
  parent = Query { name: "page", below: "app/page" }
  _ = cache.resolve(parent, location => location == "base/page")
  _ = cache.resolve(
    Query { name: "page", extent: :winner_only },
    location => location == "app/page",
  )
  expect cache.appeared("vendor/page") == [
    Affected { query: page, effect: :shadows_changed },
    Affected { query: parent, effect: :stale },
  ]
}

// Reports of folders.

test "a folder that vanishes takes the copies inside it along" {
  var cache = cache_with_page()
  expect cache.vanished(each("theme", "ap", "theme/page/x")).is_empty()
  expect cache.vanished(each("app", "app/", "base", ".")) == page_is_stale
}

test "a folder that appears may bring copies, or replace one that had them" {
  var cache = cache_with_page()
  expect cache.appeared("themes").is_empty()
  expect cache.appeared(each("theme", "app")) == page_is_stale
}

test "a folder that takes a copy's place may not count as one" {
  var cache = cache_with_page()
  expect cache.appeared(each("app/page", "base/page")) == page_is_stale
  expect cache.resolve(page, location => location == "base/page").winner() == "base/page"
}

test "a change of an unknown kind makes each lookup that tried there stale" {
  var cache = cache_with_page()
  expect cache.changed("app/other").is_empty()
  expect cache.changed(each("app/page", "vendor/page", "theme", ".")) == page_is_stale
}

test "a folder's change reaches absolute roots, and a lookup that's under way" {
  var cache = Cache(SearchPath(["/srv/app"]))
  pending = answered(edit cache, page, ["/srv/app/page"])
  if each(false, true) { _ = cache.remember(pending) }
  expect cache.vanished(each("/srv/app", "/srv", "/", ".")) == page_is_stale
  expect cache.remember(pending) is none
}

test "a file that appears may bring the folder that a name refers to" {
  var cache = Cache(SearchPath(["theme", "app"], suffixes: ["", ".py"]))
  expect cache.resolve(page, location => location == "app/page.py").winner() == "app/page.py"
  expect cache.appeared(each("theme/pages/x.py", "theme/page.d/x.py")).is_empty()
  expect cache.appeared(each("theme/page/x.py", "theme/page/deep/x.py")) == page_is_stale
}

test "a folder that won stays when a file appears in it, but may go with one that vanishes" {
  var cache = cache_with_page()
  expect cache.appeared("app/page/x").is_empty()
  expect cache.vanished("app/page/x") == page_is_stale
}

test "a change inside a candidate reaches a lookup that's under way, or may be of any kind" {
  var cache = Cache(SearchPath(["theme", "app"]))
  pending = answered(edit cache, page, ["app/page"])
  if each(false, true) { _ = cache.remember(pending) }
  expect cache.changed(each("theme/page/x", "app/page/x")) == page_is_stale
  expect cache.remember(pending) is none
}

// Reports that aren't spelled as the candidates are. tests/spellings.tests tries many more.

test "a change is noticed though a slash was doubled at the top of its location" {
  (root, location) = each(
    ("/", "//page"),
    ("C:/", "C://page"),
    ("C://srv", "C:/srv/page"),
    ("//srv/app", "/srv/app/page"),
    ("memory://", "memory:///page"),
    ("file:///srv", "file:/srv/page"),
  )

  var cache = Cache(SearchPath([root]))
  _ = cache.resolve(page, _ => true)
  expect cache.vanished(location) == page_is_stale
}

test "a change to a folder that the working folder is in reaches relative roots" {
  var cache = cache_with_page()
  expect cache.changed(each("..", "./../../", "/")) == page_is_stale
}

test "a change that's written with backslashes makes its own lookup stale, and no other" {
  var cache = Cache(html_path())
  for query in [page, menu] {
    _ = cache.resolve(query, location => location == "app/page.html")
  }

  expect cache.appeared(`theme\page.html`) == page_is_stale
  expect cache.get(page) is none and cache.status(menu) == :fresh
}

test "a root that's written with backslashes keeps its spelling, and hears of changes in either" {
  var cache = Cache(html_path([`C:\site\views`]))
  expect cache.resolve(page, _ => true).winner() == `C:\site\views/page.html`
  expect cache.vanished(`C:\site\views2\page.html`).is_empty()
  location = each(`C:\site\views\page.html`, "C:/site/views/page.html", `C:\site`)
  expect cache.vanished(location) == page_is_stale
}

test "shadowed copies aren't updated on the guess that a backslash is a slash" {
  var cache = Cache(html_path())
  _ = cache.resolve(page, location => location == "theme/page.html")
  if each(false, true) {
    expect cache.appeared(`app\page.html`) == page_is_stale
  } else {
    expect cache.appeared("app/page.html") == [Affected { query: page, effect: :shadows_changed }]
  }
}

test "a change that's written with backslashes overtakes a lookup" {
  var cache = Cache(html_path([`.\app`]))
  pending = answered(edit cache, page, [`.\app/page.html`])
  expect cache.changed(`app\page.html`) == page_is_stale
  expect cache.remember(pending) is none
}

// Lookups in two halves.

test "a lookup whose answers come later is remembered once it's finished" {
  var cache = Cache(SearchPath(["theme", "app"]))
  expect cache.remember(cache.start(page)) fails :unfinished
  pending = answered(edit cache, page, ["app/page"])
  expect cache.status(page) == :pending and cache.get(page) is none
  expect cache.remember(pending)?.winner() == "app/page"
  expect cache.vanished("app/page") == page_is_stale
}

test "a lookup that a change overtook isn't remembered, even once it's been started again" {
  var cache = Cache(SearchPath(["theme", "app"]))
  overtaken = answered(edit cache, page, ["app/page"])
  expect cache.appeared("theme/page") == page_is_stale
  expect cache.remember(overtaken) is none and cache.status(page) == :stale

  if each(false, true) { cache.forget(page) }
  second = answered(edit cache, page, ["theme/page", "app/page"])
  expect cache.remember(overtaken) is none
  expect cache.remember(second)?.winner() == "theme/page"
  expect cache.remember(overtaken)?.winner() == "theme/page"
}

test "a lookup under way is still kept after a change elsewhere" {
  var cache = Cache(SearchPath(["theme", "app"]))
  pending = answered(edit cache, page, ["app/page"])
  expect cache.appeared(each("theme/other", "theme/pages", "lib")).is_empty()
  expect cache.remember(pending)?.winner() == "app/page"
}

test "a lookup under way is still kept after others are started, finished and forgotten" {
  var cache = Cache(SearchPath(["theme", "app"]))
  pending = answered(edit cache, page, ["app/page"])
  other = each(Query { name: "other" }, Query { ..page, extent: :winner_only })
  _ = cache.start(other)
  _ = cache.resolve(other, location => location == "app/page")
  cache.forget(other)
  expect cache.remember(pending)?.winner() == "app/page"
  expect cache.vanished("app/page") == page_is_stale
}

test "two callers who start the same lookup both get a result" {
  var cache = Cache(SearchPath(["theme", "app"]))
  first = answered(edit cache, page, ["theme/page"])
  second = answered(edit cache, page, ["theme/page"])
  expect cache.remember(first)?.winner() == "theme/page"
  _ = cache.appeared("app/page")
  expect cache.remember(second)?.shadowed() == ["app/page"]
}

test "a caller who starts a finished lookup again overtakes one who hasn't remembered it yet" {
  var cache = Cache(html_path())
  first = answered(edit cache, page)
  second = answered(edit cache, page)
  expect cache.remember(first)?.winner() == "app/page.html"
  third = answered(edit cache, page)
  expect cache.remember(second) is none and cache.stale().is_empty()
  expect cache.remember(third)?.winner() == "app/page.html"
}

test "an overtaken lookup can't be passed off as a newer one" {
  var cache = Cache(SearchPath(["theme", "app"]))
  overtaken = answered(edit cache, page, ["app/page"])
  if each(false, true) { _ = cache.appeared("theme/page") } else { cache.forget(page) }
  var newer = cache.start(page)
  newer.lookup = overtaken.lookup
  expect cache.remember(newer) is none and cache.status(page) == :pending
}

// Retries.

test "a lookup is still listed as stale once it's started again" {
  var cache = cache_with_page()
  _ = cache.start(Query { name: "other" })
  expect cache.stale().is_empty()
  expect cache.vanished("app/page") == page_is_stale and cache.stale() == [page]
  _ = cache.start(page)
  expect cache.stale() == [page]
}

fn cache_with_abandoned_retry() -> Cache {
  var cache = Cache(html_path())
  _ = cache.resolve(page, location => location == "app/page.html")
  _ = cache.appeared("theme/page.html")
  _ = cache.start(page)
  cache
}

test "a retry is pending, and is listed until its result is remembered" {
  var cache = cache_with_abandoned_retry()
  _ = cache.start(menu)
  expect cache.status(page) == :pending and cache.status(menu) == :pending
  expect cache.stale() == [page]

  pending = answered(edit cache, page, ["theme/page.html", "app/page.html"])
  expect cache.remember(pending)?.winner() == "theme/page.html"
  expect cache.stale().is_empty()
}

test "a retry that's overtaken is named again, and is listed once until it's forgotten" {
  var cache = cache_with_abandoned_retry()
  expect cache.vanished("theme/page.html") == page_is_stale and cache.stale() == [page]
  _ = cache.start(page)
  expect cache.stale() == [page]
  cache.forget(page)
  _ = cache.start(page)
  expect cache.stale().is_empty()
}

test "starting a fresh lookup doesn't list it, even if it was once stale" {
  var cache = cache_with_abandoned_retry()
  _ = cache.resolve(page, _ => true)
  _ = cache.start(page)
  expect cache.status(page) == :pending and cache.stale().is_empty()
}

// Lookups that this cache didn't start.

test "a lookup over another search path is refused" {
  var cache = Cache(SearchPath(["theme"])), other = Cache(SearchPath(["app"]))
  _ = cache.start(page)
  expect cache.remember(answered(edit other, page, [])) fails :other_candidates
}

test "a lookup that no cache was watching, or that goes less far, is refused" {
  var cache = Cache(SearchPath(["theme", "app"])), other = copy cache
  var pending = cache.start(page)
  pending.lookup = if each(false, true) {
    cache.path.start(page)
  } else {
    other.start(Query { ..page, extent: :winner_only }).lookup
  }

  _ = pending.lookup.run(_ => true)
  expect cache.remember(pending) fails :other_candidates
  expect cache.status(page) == :pending
}

test "a lookup from another cache isn't kept if this one was told of other changes" {
  var other = Cache(SearchPath(["theme", "app"]))
  var cache = if each(false, true) { copy other } else { Cache(other.path) }
  if each(false, true) { _ = other.vanished(each("theme/page", "theme/other")) }
  if each(false, true) { _ = other.appeared("theme/other") }
  early = answered(edit other, page, ["app/page"])

  _ = cache.appeared("theme/page")
  if each(false, true) { _ = cache.appeared("theme/other") }
  own = answered(edit cache, page, ["theme/page", "app/page"])
  expect cache.remember(early) is none and cache.status(page) == :pending
  expect cache.remember(own)?.winner() == "theme/page"
}

test "a lookup from another cache isn't kept if their changes differ only once they're slashed" {
  var other = Cache(html_path()), cache = Cache(html_path())
  _ = other.appeared(`\theme\page.html`)
  early = answered(edit other, page, ["app/page.html"])
  _ = cache.appeared(`./\theme\page.html`)
  _ = cache.start(page)
  expect cache.remember(early) is none
}

// The index of watchers, against visiting every lookup.

// The roots are one folder in three spellings, and one beside it.
table Root    | text: Str {
  plain       | "/s/a"
  backslashed | `/s\a`
  doubled     | "//s/a"
  beside      | "/s/b"
}

table Place   | text: Str {
  root        | ""
  folder      | "/page"
  file        | "/page.t"
  entry       | "/page/index"
  inside      | "/page/x"
  backslashed | `/page\x`
}

type Step =
  | resolve(Asker, u8)
  | start(Asker)
  | finish(u8)
  | forget(Asker)
  | switch([Root; 2])
  | report(Root, Place, Change)

type Asker = first | second | winner_only

fn Asker.query(self) -> Query {
  Query {
    ..page,
    from: @name,
    extent: if self == :winner_only { :winner_only } else { :all_copies },
  }
}

fn path_under(roots: [Root]) -> SearchPath {
  SearchPath(roots.map(root => "{root.text}"), suffixes: [".t", ""], entries: ["index"])
}

// Each bit of `copies` is an answer.
fn next_answer(edit copies: u8) -> Bool {
  exists = copies % 2 == 1
  copies /= 2
  exists
}

fn expect_as_if_all_were_visited(edit cache: Cache, location: Str, change: Change) {
  report = Report(location, change, cache.path.backslashes)
  var entries = copy cache.entries, named = Set<Affected>()
  for query, edit entry in entries {
    if entry.apply(report) is some(effect) { named.add(Affected { query, effect }) }
  }

  affected = cache.apply(report)
  expect cache.entries == entries and Set.of(affected) == named and affected.size == named.size
}

test "a report does just what it would if it visited every lookup" (
  roots: [Root; 2],
  steps: [Step; 40],
) {
  var cache = Cache(path_under(roots)), started = List<Pending>()
  for step in steps {
    match step {
      :resolve(asker, bits) => {
        var copies = bits
        _ = cache.resolve(asker.query(), _ => next_answer(edit copies))
      }
      :start(asker) => started.push(cache.start(asker.query()))
      :finish(bits) => {
        var pending = started.pop() else continue
        var copies = bits
        _ = pending.lookup.run(_ => next_answer(edit copies))
        _ = cache.remember(pending)
      }
      :forget(asker) => cache.forget(asker.query())
      :switch(others) => _ = cache.switch(path_under(others))
      :report(root, place, change) =>
        expect_as_if_all_were_visited(edit cache, root.text + place.text, change)
    }
  }
}
