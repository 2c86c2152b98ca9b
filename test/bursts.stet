// Runs bursts of reports inside a folder that many lookups have as a candidate. Each burst would
// take minutes if a report visited the lookups that it leaves as they are.

import searchpath { Affected, Cache, Extent, Query, SearchPath }

import ./support/checks { check, quickly }

const count = 20_000

fn are_all_stale(affected: [Affected]) -> Bool {
  affected.size == count and affected.all(one => one.effect == :stale)
}

// Each file in app/icons imports that folder's index.
fn icons(existing: [Text]) -> Cache {
  var cache =
    Cache(SearchPath(roots: ["theme", "app"], suffixes: ["", ".js", ".json"], entries: ["index"]))

  for n in 0..count {
    query = Query { name: ".", from: "app/icons/i{n}.js" }
    _ = cache.resolve(query, location => existing.has(location))
  }

  cache
}

fn each_file_changes() {
  var cache = icons(["app/icons/index.js"])
  check(are_all_stale(cache.changed("app/icons/i0.js")), "the first report names them all")
  for n in 1..count {
    check(cache.changed("app/icons/i{n}.js").is_empty(), "the rest name none")
  }
}

fn each_file_vanishes() {
  var cache = icons(["app/icons/index.js"])
  for n in 0..count {
    check(cache.vanished("app/icons/i{n}.js").is_empty(), "none is named")
  }

  check(cache.stale().is_empty(), "they're all fresh")
  check(are_all_stale(cache.appeared("theme/icons/x")), "they're all still watched")
}

fn new_files_appear() {
  var cache = icons(["app/icons", "app/icons/index.js"])
  for n in 0..count {
    check(cache.appeared("app/icons/j{n}.js").is_empty(), "none is named")
  }

  check(cache.stale().is_empty(), "they're all fresh")
  check(are_all_stale(cache.appeared("theme/icons/x")), "they're all still watched")
}

// What the lookups have come to when a burst begins.
type History =
  | folder_absent
  | folder_exists
  | folder_not_tried
  | remembered_later
  | pending
  | stale
  | kept_answers

type Report = appeared | vanished | changed

// Some are also read another way, with slashes for backslashes or with more slashes at the top.
table Spelling | root: Str       | inside: Str {
  relative     | "app"           | "app/icons/"
  absolute     | "/srv/app"      | "/srv/app/icons/"
  url          | "https://h/app" | "https://h/app/icons/"
  in_root      | `C:\app`        | `C:\app/icons/`
  in_report    | "app"           | `app/icons/a\`
  in_both      | `C:\app`        | `C:\app\icons\`
}

fn run_lookup(edit cache: Cache, n: Int, history: History) {
  extent: Extent = if history == :folder_not_tried { :winner_only } else { :all_copies }
  query = Query { name: "icons", from: "{n}", extent }
  if history is not :pending | :remembered_later {
    _ = cache.resolve(query, location => location.ends_with(".js") or history == :folder_exists)
    return
  }

  var pending = cache.start(query)
  for location in pending.lookup.take_requests() { pending.lookup.answer(location, false) }
  if history == :remembered_later { _ = cache.remember(pending) }
}

fn tell(edit cache: Cache, report: Report, location: Str) -> List<Affected> {
  match report {
    :appeared => cache.appeared(location)
    :vanished => cache.vanished(location)
    :changed => cache.changed(location)
  }
}

// Whatever its first reports do, the rest of a burst alters only the lookup that's run in between.
fn any_burst(history: History, report: Report, spelling: Spelling) {
  suffixes: List<Text> = [".js", ""]
  var cache = Cache(SearchPath([spelling.root], suffixes: suffixes, entries: ["index"]))
  for n in 0..4_000 { run_lookup(edit cache, n, history) }
  if history == :stale { _ = cache.changed(".") }
  if history == :kept_answers {
    _ = cache.switch(SearchPath(["new", spelling.root], suffixes: suffixes, entries: ["index"]))
  }

  for n in 0..4_000 {
    for file in ["i{n}.js", "index.js"] {
      affected = tell(edit cache, report, spelling.inside + file)
      check(n == 0 or affected.size <= 1, "only the lookup that was run again is named")
    }

    run_lookup(edit cache, 0, history)
  }
}

fn main() {
  quickly("each file changes", 10s, () => each_file_changes())
  quickly("each file vanishes", 10s, () => each_file_vanishes())
  quickly("new files appear", 10s, () => new_files_appear())
  for history in History.all {
    for report in Report.all {
      for spelling in Spelling.all {
        quickly("{history} {report} {spelling}", 2s, () => any_burst(history, report, spelling))
      }
    }
  }
}
