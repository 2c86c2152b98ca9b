// Switches a cache to another search path.

import searchpath { Affected, Alias, Cache, Query, Resolution, SearchPath }

import ./helpers { Unreadable, answered, html_path, menu, page, recorded, stale }

const page_winner = Query { name: "page", extent: :winner_only }

// Returns a cache over theme and app that has resolved some queries.
fn cache_with(queries: [Query], files: [Text] = ["app/page.html"]) -> Cache {
  var cache = Cache(html_path(["theme", "app"]))
  for query in queries { _ = cache.resolve(query, location => files.has(location)) }
  cache
}

// Resolves a query, and expects to be asked about just these locations.
fn resolve_asking(
  edit cache: Cache,
  query: Query,
  expected: [Text],
  files: [Text] = ["app/page.html"],
) -> Resolution {
  var asked = List<Text>()
  resolution = cache.resolve(query, location => recorded(edit asked, location, files.has(location)))
  expect asked == expected
  resolution
}

// Fresh lookups.

test "dropping a root names only the lookup that won there" {
  var cache = cache_with([page, menu], ["app/page.html", "theme/menu.html"])
  expect cache.switch(html_path(["app"])) == stale([menu])
  expect cache.status(page) == :fresh and cache.get(page)?.absences().size == 0
  expect resolve_asking(edit cache, menu, []).winner() is none
  expect cache.appeared("theme/page.html").is_empty()
}

test "dropping a shadowed copy's root changes the shadows" {
  var cache = cache_with([page], ["theme/page.html", "app/page.html"])
  expect cache.switch(html_path(["theme"])) == [Affected { query: page, effect: :shadows_changed }]
  expect cache.status(page) == :fresh and cache.get(page)?.shadowed().size == 0
}

test "swapping two roots moves the winner, and nothing has to be asked" {
  var cache = cache_with([page], ["theme/page.html", "app/page.html"])
  expect cache.switch(html_path(["app", "theme"])) == stale([page]) and cache.get(page) is none
  resolution = resolve_asking(edit cache, page, [])
  expect resolution.winner() == "app/page.html" and resolution.shadowed() == ["theme/page.html"]
}

test "shadowed copies that only change their order have changed" {
  var cache = Cache(html_path(["theme", "app", "lib"]))
  _ = cache.resolve(page, _ => true)
  expect cache.switch(html_path(["theme", "lib", "app"]))
    == [Affected { query: page, effect: :shadows_changed }]
  expect cache.get(page)?.shadowed() == ["lib/page.html", "app/page.html"]
}

test "with no roots, a name that was missing is still fresh" {
  var cache = cache_with([page, menu])
  expect cache.switch(html_path([])) == stale([page]) and cache.get(menu)?.tried.size == 0
}

test "a report is read by the new roots' backslashes" {
  var cache = cache_with([page_winner])
  _ = cache.switch(html_path([`site\app`]))
  _ = cache.resolve(page_winner, _ => true)
  expect cache.vanished("site/app/page.html") == stale([page_winner])
}

// Lookups that the new search path refuses.

test "a lookup that's refused is listed until it's forgotten or has a result" {
  sharp = Query { name: "c#" }
  below = Query { name: "page", below: "theme/page.html" }
  var cache = cache_with([sharp, below])
  expect cache.switch(html_path(["https://h/views", "app"])) == stale([sharp, below])
  expect cache.resolve(sharp, _ => true) fails :bad_name("c#", :query_or_fragment)
  expect cache.resolve(below, _ => true) fails :not_a_candidate("theme/page.html")
  expect cache.start(below) fails :not_a_candidate("theme/page.html")
  expect cache.stale() == [sharp, below]

  cache.forget(sharp)
  expect cache.switch(html_path(["theme", "app"])).is_empty() and cache.stale() == [below]
  expect resolve_asking(edit cache, below, ["app/page.html"]).winner() == "app/page.html"
  expect cache.stale().is_empty()
}

test "a lookup with no candidates goes stale if it's refused" {
  last = Query { name: "page", below: "app/page.html" }
  var cache = cache_with([last])
  expect cache.switch(html_path(["app"])).is_empty() and cache.status(last) == :fresh
  expect cache.switch(html_path(["theme"])) == stale([last])
}

// Lookups under way.

test "a switch overtakes a lookup, even if it's undone" {
  var cache = cache_with([])
  pending = answered(edit cache, page)
  expect cache.switch(html_path(["app"])) == stale([page])
  expect cache.remember(pending) is none
  expect cache.switch(html_path(["theme", "app"])).is_empty()
  expect cache.remember(pending) is none and cache.stale() == [page]
}

fn path_with_alias(target: Text) -> SearchPath {
  SearchPath(["theme", "app"], [Alias { pattern: "@ui/*", target }], [".html"])
}

test "a lookup under way is still kept if its candidates are the same" {
  var cache = Cache(path_with_alias("widgets/*"))
  aliased = Query { name: "@ui/menu" }
  pending = answered(edit cache, page)
  _ = answered(edit cache, aliased)
  expect cache.switch(path_with_alias("parts/*")) == stale([aliased])
  expect cache.remember(pending)?.winner() == "app/page.html"
}

test "a lookup that a switch overtook doesn't fail, whatever has happened since" {
  var cache = cache_with([])
  overtaken = answered(edit cache, page)
  if each(false, true) { cache.forget(page) }
  _ = cache.switch(html_path(each(["app"], ["lib", "app"])))
  if each(false, true) { cache.forget(page) }
  newer = answered(edit cache, page)
  expect cache.remember(overtaken) is none
  result = cache.remember(newer)
  expect result?.winner() == "app/page.html" and cache.remember(overtaken) == result
}

test "a lookup of another query, or from another cache, is still refused after a switch" {
  var cache = cache_with([]), other = Cache(html_path(["lib"]))
  var pending = answered(edit cache, page)
  pending.lookup = answered(edit cache, menu).lookup
  _ = cache.switch(html_path(["theme", "app"]))
  expect cache.remember(pending) fails :other_candidates
  expect cache.remember(answered(edit other, page)) fails :other_candidates
}

test "a report from before a switch still tells one cache's lookup from another's" {
  var other = Cache(html_path(["app"])), cache = Cache(html_path(["app"]))
  _ = cache.appeared("theme/page.html")
  _ = other.switch(html_path())
  _ = cache.switch(html_path())
  outdated = answered(edit other, page, ["app/page.html"])
  own = answered(edit cache, page, ["theme/page.html", "app/page.html"])
  expect cache.remember(outdated) is none and cache.status(page) == :pending
  expect cache.remember(own)?.winner() == "theme/page.html"
}

// Kept answers.

// "page" is stale, and has kept the answers for theme and app.
fn cache_keeping_page() -> Cache {
  var cache = cache_with([page])
  _ = cache.switch(html_path(["theme", "app", "lib"]))
  cache
}

fn requests_of(edit cache: Cache, query: Query) -> List<Text> {
  var pending = cache.start(query)
  pending.lookup.take_requests()
}

test "a root below the winner is asked about alone, unless a report came first" {
  var cache = cache_with([page, page_winner])
  expect cache.switch(html_path(["theme", "app", "lib"])) == stale([page])
  if each(false, true) {
    expect resolve_asking(edit cache, page, ["lib/page.html"]).winner() == "app/page.html"
  } else {
    expect cache.appeared("theme/page.html") == stale([page_winner])
    all: List<Text> = ["theme/page.html", "app/page.html", "lib/page.html"]
    expect resolve_asking(edit cache, page, all, all[..2]).winner() == "theme/page.html"
  }
}

test "kept answers outlast an abandoned retry" {
  var cache = cache_with([page_winner])
  expect cache.switch(html_path(["plugin", "theme", "app", "lib"])) == stale([page_winner])
  _ = cache.start(page_winner)
  var pending = cache.start(page_winner)
  expect pending.lookup.take_requests() == ["plugin/page.html"]
  expect pending.lookup.verdict() == :undecided
  pending.lookup.answer("plugin/page.html", false)
  resolution = cache.remember(pending) else panic("nothing overtook it")
  expect resolution.winner() == "app/page.html" and resolution.absences().size == 2
}

test "a later switch drops just the kept answers that are no longer candidates" {
  var cache = cache_keeping_page()
  is_retried = each(false, true)
  if is_retried { _ = answered(edit cache, page) }
  expect cache.switch(html_path(["app"])) == stale([page].filter(_ => is_retried))
  expect cache.status(page) == :stale
  expect cache.switch(html_path(["theme", "app", "lib"])).is_empty()
  expect requests_of(edit cache, page) == ["theme/page.html", "lib/page.html"]
}

test "kept answers go with any report that would overtake the lookup, and with no other" {
  var cache = cache_keeping_page()
  if each(false, true) { _ = cache.start(page) }
  _ = cache.changed(each("app/menu.html", "plugin"))
  var unreported = copy cache
  expect requests_of(edit unreported, page) == ["lib/page.html"]

  _ = cache.vanished(each("lib/page.html", "theme", "app/page.html/x", `lib\page.html`, ".."))
  expect requests_of(edit cache, page).size == 3
}

test "kept answers go when the lookup has a result or is forgotten" {
  var cache = cache_keeping_page()
  match each(0..3) {
    0 => _ = cache.resolve(page, _ => false)
    1 => _ = cache.remember(answered(edit cache, page))
    else => cache.forget(page)
  }

  expect requests_of(edit cache, page).size == 3
}

test "kept answers outlast a resolve that fails, and aren't lent to another lookup" {
  var cache = cache_keeping_page()
  expect cache.resolve(page, _ => fail Unreadable {}) fails Unreadable {}
  expect requests_of(edit cache, Query { name: "./page" }).size == 3
  expect requests_of(edit cache, page) == ["lib/page.html"]
}

// Switches that ask.

// Switches to other roots, and expects to be asked about just these locations.
fn switch_asking(
  edit cache: Cache,
  roots: [Text],
  expected: [Text],
  files: [Text],
) -> List<Affected> {
  var asked = List<Text>()
  affected = cache.switch_asking(
    html_path(roots),
    location => recorded(edit asked, location, files.has(location)),
  )

  expect asked == expected
  affected
}

const plugin_files: List<Text> = ["app/page.html", "app/menu.html", "plugin/menu.html"]
const plugin_queries: List<Query> = [page, Query { name: "./page" }, menu]

test "a switch that asks names only the lookup whose winner moved" {
  var cache = cache_with(plugin_queries, plugin_files)
  new_places: List<Text> = ["plugin/page.html", "plugin/menu.html"]
  expect switch_asking(edit cache, ["plugin", "theme", "app"], new_places, plugin_files)
    == stale([menu])
  expect cache.status(page) == :fresh and cache.get(page)?.absences().size == 2
  expect resolve_asking(edit cache, menu, []).winner() == "plugin/menu.html"
}

test "a switch asks as far as each extent needs, even once the winner has moved" {
  query = each(page, page_winner)
  var cache = cache_with([query])
  lacking: List<Text> = ["a/page.html", "b/page.html", "c/page.html"]
  needed = if query == page { lacking[..] } else { lacking[..2] }
  expect switch_asking(edit cache, ["a", "b", "c", "app"], needed, ["b/page.html"])
    == stale([query])

  // It has kept the old winner too, though that's below the new one.
  expect cache.switch(html_path(["a", "app", "b"])).is_empty()
  expect resolve_asking(edit cache, query, []).winner() == "app/page.html"
}

test "a switch that finds a copy below the winner only changes the shadows" {
  var cache = cache_with([page, page_winner])
  expect switch_asking(edit cache, ["theme", "app", "lib"], ["lib/page.html"], ["lib/page.html"])
    == [Affected { query: page, effect: :shadows_changed }]
  expect cache.get(page)?.shadowed() == ["lib/page.html"]
}

test "a switch asks nothing for a lookup that's pending, stale or refused" {
  var cache = cache_keeping_page()
  below = Query { name: "page", below: "theme/page.html" }
  _ = cache.resolve(below, _ => false)
  _ = cache.start(menu)
  expect switch_asking(edit cache, ["plugin", "app"], [], []) == stale([below, menu])
}

test "a switch whose check fails changes nothing" {
  var cache = cache_with(plugin_queries, plugin_files)
  before = plugin_queries.map(query => copy (cache.get(query) else panic("it's fresh")))
  pending = answered(edit cache, page_winner)
  expect cache.switch_asking(html_path(["plugin", "theme", "app"]), location => {
    if location == "plugin/menu.html" { fail Unreadable {} }
    false
  }) fails Unreadable {}

  for at, query in plugin_queries { expect cache.get(query) == before[at] }
  expect cache.path.candidates("page") == ["theme/page.html", "app/page.html"]
  expect cache.changed("plugin").is_empty() and cache.remember(pending) is not none
}

test "a check that fails with a refusal of its own isn't taken for the lookup's" {
  var cache = cache_with([page])
  expect cache.switch_asking(
    html_path(["lib"]),
    _ => cache_with([]).path.candidates("..").is_empty(),
  ) fails :bad_name("..", :parent_part)
  expect cache.status(page) == :fresh
}
