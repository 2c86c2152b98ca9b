// Runs bursts of reports inside a folder that many lookups have as a candidate. Each burst would
// take minutes if a report visited the lookups that it leaves as they are.

import tasks

import searchpath { Affected, Cache, Query, SearchPath }

const count = 20_000

fn check(holds: Bool, what: Str) {
  if not holds { panic("expected that {what}") }
}

fn quickly<E: Copy>(what: Str, run: fn() fails E) {
  tasks.isolated(
    limits: tasks.Limits { cpu: :total(10s) },
    () => run(),
  ) catch tasks.StopReport(stop) {
    panic("{what}: {stop}")
  }
}

fn are_all_stale(affected: [Affected]) -> Bool {
  affected.size == count and affected.all(one => one.effect == :stale)
}

// Each file in app/icons imports that folder's index.
fn icons(existing: [Text]) -> Cache {
  var cache =
    Cache(SearchPath(roots: ["theme", "app"], suffixes: ["", ".js", ".json"], entries: ["index"]))

  for n in 0..count {
    query = Query { name: ".", from: "app/icons/i{n}.js" }
    _ = cache.resolve(query, location => existing.has(location))
  }

  cache
}

fn each_file_changes() {
  var cache = icons(["app/icons/index.js"])
  check(are_all_stale(cache.changed("app/icons/i0.js")), "the first report names them all")
  for n in 1..count {
    check(cache.changed("app/icons/i{n}.js").is_empty(), "the rest name none")
  }
}

fn each_file_vanishes() {
  var cache = icons(["app/icons/index.js"])
  for n in 0..count {
    check(cache.vanished("app/icons/i{n}.js").is_empty(), "none is named")
  }

  check(cache.stale().is_empty(), "they're all fresh")
  check(are_all_stale(cache.appeared("theme/icons/x")), "they're all still watched")
}

fn new_files_appear() {
  var cache = icons(["app/icons", "app/icons/index.js"])
  for n in 0..count {
    check(cache.appeared("app/icons/j{n}.js").is_empty(), "none is named")
  }

  check(cache.stale().is_empty(), "they're all fresh")
  check(are_all_stale(cache.appeared("theme/icons/x")), "they're all still watched")
}

fn main() {
  quickly("each file changes", () => each_file_changes())
  quickly("each file vanishes", () => each_file_vanishes())
  quickly("new files appear", () => new_files_appear())
}
