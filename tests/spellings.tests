// The proofs start from tidy locations. These tests start from what a caller may write.

import searchpath { Affected, Cache, Effect, Query, SearchPath }

import ./helpers { page }

// Reports a change that may alter the winner of a remembered lookup, or of one that's under way.
fn expect_noticed(root: Text, location: Str) {
  var cache = Cache(SearchPath([root]))
  existed = each(false, true)
  if each(false, true) { _ = cache.start(page) } else { _ = cache.resolve(page, _ => existed) }
  affected = if each(false, true) {
    cache.changed(location)
  } else if existed {
    cache.vanished(location)
  } else {
    cache.appeared(location)
  }

  expect affected == [Affected { query: page, effect: :stale }]
}

fn slashes() -> Str { each("/", "//", "///", "/./", `\`, `\\`, `\.\`, `/\`, `\/`) }

test "a change is noticed however its slashes and its root's are written" {
  top = each("", ".", "srv", "C:", "file:")
  expect_noticed("{top}{slashes()}app", "{top}{slashes()}{each("", "app", "app//page")}")
}

test "a change is noticed at every folder above a relative root" {
  depth = each(0..3)
  expect_noticed(
    "./{"../".repeat(depth)}{each("", "app")}",
    if each(false, true) { slashes() } else { "./{"../".repeat(depth + each(0..3))}" },
  )
}

test "under any kind of root, a change elsewhere or below the winner leaves a lookup fresh" {
  top = each("", "../", "/", "//host/", "C:/", "file:///", "https://host/")
  var cache = Cache(SearchPath(["{top}theme", "{top}app"]))
  _ = cache.resolve(page, _ => true)
  expect cache.changed(each("{top}lib", "{top}app/other", "../../app", "D:/app", "//other/app"))
    .is_empty()
  expect cache.vanished("{top}app/page") == [Affected { query: page, effect: :shadows_changed }]
}

// Returns every text of up to three pieces.
fn short_locations() -> List<Text> {
  pieces: List<Text> = ["", "/", `\`, ".", "./", "..", "C:", "page"]
  Set.of(pieces.flat_map(a => pieces.flat_map(b => pieces.map(c => a + b + c)))).keys()
}

fn is_overtaken(root: Text, location: Str) -> Bool {
  var cache = Cache(SearchPath([root]))
  _ = cache.start(page)
  not cache.changed(location).is_empty()
}

test "a change reaches just the lookups that it would if backslashes were plain text, or slashes" {
  root = each(short_locations())
  path = SearchPath([root]) catch :root(_) { return }

  // A caller opens the candidate, so the root counts as it's spelled there too.
  folder = "{path.candidates("page")[0].trim_suffix("page")}."
  for location in short_locations() {
    as_text = is_overtaken(root.replace(`\`, "_"), location.replace(`\`, "_"))
    as_slashes = [root, folder].any(
      spelling => is_overtaken(spelling.replace(`\`, "/"), location.replace(`\`, "/"))
    )

    expect is_overtaken(root, location) == (as_text or as_slashes)
  }
}

test "a result is only updated by a change that's written as each candidate that it reaches is" {
  folders: List<Text> = ["s/a", `s\a`, "s/b", `s\b`]
  roots = List.filled_by(3, _ => each(folders))
  location = "{each(folders)}{each("/", `\`)}page"
  var cache = Cache(SearchPath(roots))
  _ = cache.resolve(page, _ => true)
  candidates = cache.path.candidates("page")
  gone = candidates.filter(candidate => candidate.replace(`\`, "/") == location.replace(`\`, "/"))

  effects = cache.vanished(location).map(one => one.effect)
  if gone.has(candidates[0]) or gone.any(candidate => candidate != location) {
    expect effects == [:stale]
  } else {
    expect effects == gone.map(_ => Effect.shadows_changed)
    expect cache.get(page)?.shadowed() == candidates[1..].filter(other => not gone.has(other))
  }

  cache.forget(page)
  expect cache.changed(".").is_empty()
}

test "a folder that takes the winner's place is noticed however its location ends" {
  var cache = Cache(SearchPath(["app"]))
  _ = cache.resolve(page, _ => true)
  expect cache.appeared("app/page{slashes()}") == [Affected { query: page, effect: :stale }]
}

// Returns the machine that Windows would go to for a location, or none if it's this one.
fn windows_host(location: Str) -> Text? {
  rest = try location.replace(`\`, "/").strip_prefix("//").map(rest => "{rest}")
  rest.trim_chars("/").cut('/').0
}

test "no name picks the host that Windows goes to, under a root with a backslash" {
  root = each(short_locations().filter(location => location.has('\\')))
  path = SearchPath([root]) catch _ { return }
  expect windows_host(path.candidates("evil/share/x")[0]) != "evil"
}
