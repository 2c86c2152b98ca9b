// The proofs start from tidy locations. These tests start from what a caller may write.

import searchpath { Affected, Cache, Query, SearchPath }

const page = Query { name: "page" }

// Reports a change that may alter the winner of a remembered lookup, or of one that's under way.
fn expect_noticed(root: Text, location: Str) {
  var cache = Cache(SearchPath([root]))
  existed = each(false, true)
  if each(false, true) { _ = cache.start(page) } else { _ = cache.resolve(page, _ => existed) }
  affected = if each(false, true) {
    cache.changed(location)
  } else if existed {
    cache.vanished(location)
  } else {
    cache.appeared(location)
  }

  expect affected == [Affected { query: page, effect: :stale }]
}

fn slashes() -> Str { each("/", "//", "///", "/./") }

test "a change is noticed however its slashes and its root's are written" {
  top = each("", ".", "srv", "C:", "file:")
  expect_noticed("{top}{slashes()}app", "{top}{slashes()}{each("", "app", "app//page")}")
}

test "a change is noticed at every folder above a relative root" {
  depth = each(0..3)
  expect_noticed(
    "./{"../".repeat(depth)}{each("", "app")}",
    if each(false, true) { slashes() } else { "./{"../".repeat(depth + each(0..3))}" },
  )
}

test "under any kind of root, a change elsewhere or below the winner leaves a lookup fresh" {
  top = each("", "../", "/", "//host/", "C:/", "file:///", "https://host/")
  var cache = Cache(SearchPath(["{top}theme", "{top}app"]))
  _ = cache.resolve(page, _ => true)
  expect cache.changed(each("{top}lib", "{top}app/other", "../../app", "D:/app", "//other/app"))
    .is_empty()
  expect cache.vanished("{top}app/page") == [Affected { query: page, effect: :shadows_changed }]
}
