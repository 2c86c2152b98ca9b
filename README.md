# searchpath
Finds which location a short name refers to, across ordered roots, aliases and suffixes, as a template engine or a plugin loader has to. It also lists the copies that the winner shadows and the absences that it depends on, and says which remembered lookups a change affects. It reads no files itself: it asks you which locations exist, so they can be on a disk, in an archive or behind a network.

Add it with `stet add PATH/TO/THIS/FOLDER local/searchpath`. demo/main.stet is a whole program that uses it.

```stet
import local/searchpath { Alias, Cache, Query, SearchPath }

fn main() {
  files = Set<Text>.of(["theme/layout.html", "app/layout.html", "app/widgets/menu/index.html"])
  path = SearchPath(
    roots: ["theme", "app"],
    aliases: [Alias { pattern: "@ui/*", target: "widgets/*" }],
    suffixes: [".html"],
    entries: ["index"],
  )

  layout = path.resolve(Query { name: "layout" }, location => files.has(location))
  Console.print("{layout.winner() else "none"} shadows {layout.shadowed().join(", ")}")

  // An override asks for the next copy below itself.
  below = Query { name: "layout", below: "theme/layout.html" }
  Console.print(path.resolve(below, location => files.has(location)).winner() else "none")

  // A cache remembers lookups, and is told of changes.
  var cache = Cache(path)
  menu = cache.resolve(Query { name: "@ui/menu" }, location => files.has(location))
  Console.print("{menu.winner() else "none"} wins after {menu.absences().size} absences")
  for affected in cache.appeared("theme/widgets/menu.html") {
    Console.print("{affected.query.name} is {affected.effect.name}")
  }
}
```
```text
theme/layout.html shadows app/layout.html
app/layout.html
app/widgets/menu/index.html wins after 3 absences
@ui/menu is stale
```

## The order of candidates
Each root is searched in full before the next. Within a root, each spelling of the name is tried with each suffix, and then as a folder, with each entry name and each suffix. `path.candidates(name)` lists the result, in which no location comes twice.

- **Suffixes.** With none, a name is tried as it's written. To try that among others, list `""`.
- **Aliases.** A pattern matches the whole name, and may have one `*`, whose text replaces each `*` in the target. Every alias that matches gives a spelling, in order. The name stands for itself only if none matches, and a target isn't rewritten again.
- **Names** are separated by `/`. One is refused if it's empty or absolute, or has a `..` part, a backslash or a NUL, before or after an alias. So a name from outside can't spell its way out of the roots, though a link inside them can still lead anywhere, and so can a device name such as Windows' `NUL`.
- **URLs.** If a root starts like one, as `https://host`, `file:/srv` and `//host` do, a name is also refused if a client or a server could read a `..` part in it, as in `%2e%2e` or `..%2f`. That doesn't cover a server that decodes twice. If `.` is a root too, a name that starts like a URL is refused, since you couldn't tell that candidate from one. Any other root is taken to be a file path, so don't use its candidates as URLs.
- **`?` and `#`** end a URL's path. So if any root is a URL, a name is refused when one of its spellings has either, after aliases. They're allowed if you have no suffixes, or `""` among them, since any file can be named then. They're always allowed in a root, a suffix or an entry name.
- **Encoding.** Under a URL, a name is taken as already encoded, so percent-encode each part of one that comes from outside. Otherwise it can still get past your suffixes on a server that ends a path at `;` or `%00`, or that decodes `%3F` or `%23` before it looks for the end, and by `&` if your root has a query. A suffix that starts with `?` or `#` doesn't limit the files at all. Nor are escapes decoded to compare locations, so a change to `page` doesn't reach a lookup of `%70age`.
- **Locations** are compared as text, once `.` parts and spare slashes are dropped. So report a change in the terms of your roots: absolute if they are, in the same case, and with the same `..` parts and escapes.
- **Backslashes** stay as they're written in a root, so `C:\site` has the candidate `C:\site/page`, and that's how `below` has to spell it. A report is also read as if each backslash, in it and in the roots, were a slash. If it's at, inside or around some candidate only on that reading, the lookup goes stale, and no result is updated.

## Lookups
A `Query` has a `name`, and may have `below` and `extent`. With `extent: :winner_only`, the lookup stops at its winner, which saves requests but finds no shadowed copies. You decide what counts as existing, so if only files will do, answer false for a folder.

`path.resolve(query, exists)` runs a whole lookup, and passes on any failure of `exists`. If your answers come later, use `path.start(query)`, which returns a `Lookup`:

| Call | What it does |
|-|-|
| `next_request()`, `take_requests()` | Hands out the next location to check, or all that are left. |
| `answer(location, exists)` | Takes an answer, in any order. It fails if that wasn't asked, or contradicts an earlier one. |
| `verdict()` | Is `:found(location)` or `:missing` as soon as that's certain, and `:undecided` until then. |
| `resolution()` | Returns the result, or none while it needs more answers. |

A `Resolution` has `winner()`, `absences()` (the places above the winner), `shadowed()` and `tried` (each place with its answer).

## The cache
| Call | What it does |
|-|-|
| `resolve(query, exists)` | Returns the remembered result, or else runs the lookup and remembers it. |
| `start(query)`, `remember(pending)` | The same in two halves. Answer `pending.lookup` in between. If a change overtook it, `remember` returns none, and you start again. Give it to the cache that started it. |
| `appeared(location)`, `vanished(location)` | Reports a change to a file or a whole folder, and returns the lookups affected. |
| `changed(location)` | The same, if you can't say what happened there. `changed(".")` covers everything. |
| `get(query)`, `status(query)`, `stale()` | Reads what's remembered. A stale result is never returned. |
| `forget(query)` | Drops a lookup. |

An affected lookup's effect is `:stale` if its winner may have changed. It's `:shadows_changed` if one copy came or went below the winner, and then the remembered result is updated for you. A change visits only the lookups with a candidate at, inside or around that location. A candidate may be a folder, so a file that appears inside an absent one, or vanishes from one that exists, makes the lookup stale. So does anything that appears in a copy's place.

`stale()` lists a lookup, once, from when it goes stale until a result is remembered for it or you forget it. So a retry that you give up on isn't lost. Its status is `:pending` from when you start it again, which lets you skip those under way, but the cache can't tell those from one that was abandoned.

At an absent candidate below the winner, `appeared` is taken as your word that it now exists. So if you answer false for folders, report a new one with `changed`, or it may be listed as a shadowed copy.

The cache keeps every lookup until you forget it. One with a dozen candidates takes about 4 KB, plus 50 times the size of its name, and up to twice that under roots with backslashes. So if names come from outside, limit their size and forget the misses.

A search path never changes: for new roots, make a new cache, and drop the old one's pending lookups. A cache doesn't keep another's `Pending` if the two had been told of different changes when they started it. If they'd been told of just the same ones, or of none, it can't tell that one from its own, and may keep an outdated winner. So to start over with the same search path, call `changed(".")`, and don't make a new cache.

## What's proved
The laws about several calls are in proved.stet. Where one takes an `exists`, it's proved for a function that gives the same answer each time.

**Candidates**
- A name's candidates are in the order given above, with each at its first place only. That covers tidying names, aliases, suffixes and entry names.
- Every candidate is one of your tidied roots followed by parts that aren't empty, `.` or `..`, and have no backslash or NUL. Under the root `.`, it doesn't start like a drive. This is about file paths: what a URL makes of it is only tested.
- If a root counts as a URL and you require a suffix, no spelling of an accepted name has a `?` or a `#`. Which file a URL then fetches is only tested.
- A declaration, a name or a `below` is refused only by the rules here and in NOTES.md. The proof takes the check of URLs and drives under a root as given.

**Lookups**
- If your answers are true, the winner is the first of a lookup's candidates that exists, in whatever order they arrive. Once every request is made and answered, there is a result.
- `verdict()` is undecided only while an answer that could change it is missing.
- A `Lookup` never hands out the same request twice. With `:winner_only`, it hands out none once it knows of a copy.
- A result has each candidate in order with its answer, up to the last or, with `:winner_only`, at least up to the winner. Its absences are exactly those above the winner, and its shadowed copies exactly the others that it found.
- A lookup below an override covers exactly the candidates after it, and never the override itself.
- `path.resolve` returns such a result for its query, with the answers that `exists` gave.

**The cache**
- If all that it remembers is true, `cache.resolve` returns a true result with the right winner for its query, whether or not it has to ask.
- A new cache is empty, and all that it remembers stays true through any run of `resolve`, `start`, `remember`, `forget` and reported changes. That supposes that a lookup's answers are true when you give it to `remember`, and that you report every change. A report covers its location, what's inside it, and the folders around it, which may come with what appears or go with what vanishes. It also supposes that an absent candidate counts as existing once you say that it `appeared`.
- No such call drops a lookup from the cache, but `forget` of that lookup.
- After you report a change, a remembered result that was true is either named as stale and no longer returned, or else is still true and has the same winner.
- `stale()` lists exactly the lookups that have gone stale, and have neither had a result nor been forgotten since. That it lists each just once is only tested.
- A lookup is stale after a report that's near one of its candidates only when backslashes are read as slashes. Working out those readings is only tested.
- A started lookup isn't remembered after a change at, inside or around one of its candidates, even if it has been started once more, or is put in the newer `Pending`. One that's answered in order, with no other call on the cache in between, is kept.

Nothing indexes out of range, and no arithmetic overflows but for a 64-bit count of started lookups.

## What's only tested
- Tidying a root, a `below` or a reported location, and that a candidate is already tidy. The proofs take the tidied text as given.
- That a change is noticed with other slashes at the top of its location, or at `..` or `/` under a relative root.
- What a report and a candidate read as when backslashes are slashes. tests/spellings.tests tries every short root with every short location.
- Which roots count as URLs, and that no name leads outside one, or to another scheme or host. The check runs on every candidate, and the tests compare it with decoding and resolving the URL.
- That the two `resolve` calls ask about each location once, and pass on a failure of `exists`.
- That another cache's `Pending` isn't kept. It's told by a 64-bit checksum of the reported changes.
- That a change to a file leaves other lookups fresh, when `:shadows_changed` is reported, and longer interleavings of pending lookups with changes and `forget`. tests/model.tests compares these with a plain model, with and without folders that count as existing.
- Size: test/large.stet runs a lookup of 200,000 candidates, a cache of 20,000 lookups, 100 names of 8,000 parts and changes at names of about 1 MB, and similar sizes with backslashes, in about four seconds. The memory figures were measured by hand, and a test checks that a long name takes one key for each candidate.

Four checks of the package's own bookkeeping run as it's used, and would panic on a bug.
