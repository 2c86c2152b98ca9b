// A template engine's use of the package. Its files are kept in a set, so that it runs anywhere.

import searchpath { Affected, Alias, Cache, Query, SearchPath }

fn show(edit cache: Cache, files: Set<Text>, query: Query) {
  resolution = cache.resolve(query, location => files.has(location))
  Console.print("{describe(query)} -> {resolution.winner() else "not found"}")
  for location in resolution.absences() { Console.print("  not at  {location}") }
  for location in resolution.shadowed() { Console.print("  shadows {location}") }
}

// Here the checks could all run at once, and their answers come back in any order.
fn show_with_late_answers(edit cache: Cache, files: Set<Text>, query: Query) {
  var pending = cache.start(query)
  for location in pending.lookup.take_requests().reversed() {
    pending.lookup.answer(location, files.has(location))
  }

  if cache.remember(pending) is some(resolution) {
    Console.print("{describe(query)} -> {resolution.winner() else "not found"}")
  } else {
    Console.print("{describe(query)} was overtaken by a change, and has to be started again")
  }
}

fn show_change(change: Str, affected: [Affected]) {
  Console.print(change)
  for one in affected { Console.print("  {describe(one.query)}: {one.effect.name}") }
}

fn describe(query: Query) -> Text {
  if query.below is some(location) { "{query.name} below {location}" } else { query.name }
}

fn main() {
  var files = Set<Text>.of(["theme/layout.html", "app/layout.html", "app/widgets/menu/index.html"])
  var cache = Cache(
    SearchPath(
      roots: ["theme", "app"],
      aliases: [Alias { pattern: "@ui/*", target: "widgets/*" }],
      suffixes: [".html"],
      entries: ["index"],
    )
  )

  show(edit cache, files, Query { name: "layout" })
  show(edit cache, files, Query { name: "@ui/menu" })

  // The theme's layout extends the one that it overrides.
  show_with_late_answers(edit cache, files, Query { name: "layout", below: "theme/layout.html" })

  files.add("theme/widgets/menu.html")
  show_change("The theme gains a menu", cache.appeared("theme/widgets/menu.html"))
  files.swap_remove("app/layout.html")
  show_change("The app loses its layout", cache.vanished("app/layout.html"))

  for query in cache.stale() { show(edit cache, files, query) }
}
