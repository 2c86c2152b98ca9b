// What the tests here and in src/ share.

import searchpath { Affected, Cache, Pending, Query, SearchPath }

pub const page = Query { name: "page" }
pub const menu = Query { name: "menu" }

// A failure of the caller's own check.
pub data Unreadable {}

pub fn html_path(roots: [Text] = ["theme", "app"]) -> SearchPath {
  SearchPath(roots, suffixes: [".html"])
}

pub fn stale(queries: [Query]) -> List<Affected> {
  queries.map(query => Affected { query, effect: :stale })
}

// Starts a lookup and answers all its requests, but doesn't remember it.
pub fn answered(edit cache: Cache, query: Query, files: [Text] = ["app/page.html"]) -> Pending {
  var pending = cache.start(query)
  for location in pending.lookup.take_requests() {
    pending.lookup.answer(location, files.has(location))
  }

  pending
}

// Passes an answer on, and adds its location to those that were asked about.
pub fn recorded(edit asked: List<Text>, location: Str, exists: Bool) -> Bool {
  asked.push(location)
  exists
}

// Runs the rest of a test with every text of so many pieces.
pub fn each_text(count: Size, pieces: [Text]) -> Text {
  List.filled_by(count, _ => each(pieces)).join("")
}
