const page = Query { name: "page" }
const page_is_stale: List<Affected> = [Affected { query: page, effect: :stale }]

// "page" is absent from the theme and from vendor, wins in app, and is shadowed in base.
fn cache_with_page() -> Cache {
  var cache = Cache(SearchPath(["theme", "app", "vendor", "base"]))
  _ = cache.resolve(page, location => location == "app/page" or location == "base/page")
  cache
}

test "a remembered lookup asks nothing" {
  var cache = cache_with_page()
  expect cache.resolve(page, _ => panic("it asked")).winner() == "app/page"
  expect cache.status(page) == :fresh and cache.status(Query { name: "other" }) == :unknown
}

test "a copy that appears above the winner makes the lookup stale, until it's run again" {
  var cache = cache_with_page()
  expect cache.appeared(each("theme/page", "./theme//page")) == page_is_stale
  expect cache.get(page) is none and cache.stale() == [page]
  expect cache.vanished("app/page").is_empty() and cache.status(page) == :stale

  expect cache.resolve(page, location => location == "theme/page").winner() == "theme/page"
  expect cache.stale().is_empty()
}

test "a winner that vanishes makes the lookup stale" {
  var cache = cache_with_page()
  expect cache.vanished("app/page") == page_is_stale
}

test "a name that was missing goes stale when any candidate appears" {
  var cache = Cache(SearchPath(["theme", "app"]))
  expect cache.resolve(page, _ => false).winner() is none
  expect cache.appeared(each("theme/page", "app/page")) == page_is_stale
}

test "a change below the winner only updates the shadowed copies" {
  var cache = cache_with_page()
  expect cache.appeared("vendor/page") == [Affected { query: page, effect: :shadows_changed }]
  expect cache.vanished("base/page") == [Affected { query: page, effect: :shadows_changed }]
  expect cache.get(page)?.winner() == "app/page" and cache.get(page)?.shadowed() == ["vendor/page"]
}

test "a change elsewhere, or one that's already known, affects nothing" {
  var cache = cache_with_page()
  expect cache.appeared(each("theme/other", "theme/pages", "app/page", "base/page")).is_empty()
  expect cache.vanished("theme/page").is_empty() and cache.status(page) == :fresh
}

test "one change can affect several lookups, each in its own way" {
  var cache = cache_with_page()
  parent = Query { name: "page", below: "app/page" }
  _ = cache.resolve(parent, location => location == "base/page")
  _ = cache.resolve(
    Query { name: "page", extent: :winner_only },
    location => location == "app/page",
  )
  expect cache.appeared("vendor/page") == [
    Affected { query: page, effect: :shadows_changed },
    Affected { query: parent, effect: :stale },
  ]
}

data Unreadable {}

test "a lookup that fails is still stale" {
  var cache = cache_with_page()
  _ = cache.vanished("app/page")
  expect cache.resolve(page, _ => fail Unreadable {}) fails Unreadable {}
  expect cache.stale() == [page]
}

test "a lookup that's forgotten leaves nothing behind" {
  var cache = cache_with_page()
  cache.forget(page)
  cache.forget(page)
  expect cache.vanished("app/page").is_empty() and cache.status(page) == :unknown
  expect cache.entries.is_empty() and cache.watchers.is_empty()
}
