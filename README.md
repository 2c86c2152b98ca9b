# searchpath
This package finds which location a short name refers to, as a template engine or a plugin loader has to. You give it roots in order of preference, such as a theme's folder and then an app's, and the suffixes to try. It tells you which copy of the name wins, and which copies that one shadows. It can also remember its results, and say which of them a changed file or a new search path affects.

It reads no files itself, and needs no permissions. It asks you which locations exist, so they can be on a disk, in an archive or behind a network.

## A first program
In your own project, run `stet add PATH/TO/THIS/FOLDER local/searchpath`. Then save this as main.stet, and run it with `stet run main.stet`. It keeps its files in a set, where a real program would ask the disk.

```stet
import local/searchpath { Alias, Cache, Query, SearchPath }

fn main() {
  files = Set<Text>.of(["theme/layout.html", "app/layout.html", "app/widgets/menu/index.html"])
  path = SearchPath(
    roots: ["theme", "app"],
    aliases: [Alias { pattern: "@ui/*", target: "widgets/*" }],
    suffixes: [".html"],
    entries: ["index"],
  )

  layout = path.resolve(Query { name: "layout" }, location => files.has(location))
  Console.print("{layout.winner() else "none"} shadows {layout.shadowed().join(", ")}")

  // An override asks for the next copy below itself.
  below = Query { name: "layout", below: "theme/layout.html" }
  Console.print(path.resolve(below, location => files.has(location)).winner() else "none")

  // A cache remembers lookups, and is told of changes.
  var cache = Cache(path)
  menu = cache.resolve(Query { name: "@ui/menu" }, location => files.has(location))
  Console.print("{menu.winner() else "none"} wins after {menu.absences().size} absences")
  for affected in cache.appeared("theme/widgets/menu.html") {
    Console.print("{affected.query.name} is {affected.effect.name}")
  }
}
```
It prints:
```text
theme/layout.html shadows app/layout.html
app/layout.html
app/widgets/menu/index.html wins after 3 absences
@ui/menu is stale
```

demo/main.stet is a longer program, which you can run from this folder with `stet run demo/main.stet`.

## Lookups
A *lookup* is one search for a name. The places where the name may be are its *candidates*. The first candidate that exists is the *winner*, and any others that exist are *shadowed*.

You describe a lookup with a `Query`, which needs only a `name`:

| Field | What it says |
|-|-|
| `name` | This is what to look for. Its parts are separated by `/`. |
| `below` | An override gives its own location here, to search only the candidates that come after it. |
| `extent` | With `:winner_only`, the lookup stops at its winner, which saves requests but finds no shadowed copies. |
| `from` | This is the location of the file that asks, for a relative name. |

`path.resolve(query, exists)` runs a whole lookup, and passes on any failure of `exists`. You decide what counts as existing, so if only files will do, answer false for a folder. The result is a `Resolution`, which has `winner()`, `absences()` (the places above the winner), `shadowed()` and `tried` (each place with its answer).

If your answers come later, use `path.start(query)`, which returns a `Lookup`:

| Call | What it does |
|-|-|
| `next_request()`, `take_requests()` | Hands out the next location to check, or all that are left. |
| `answer(location, exists)` | Takes an answer, in any order. It fails if that wasn't asked, or contradicts an earlier one. |
| `verdict()` | Is `:found(location)` or `:missing` as soon as that's certain, and `:undecided` until then. |
| `resolution()` | Returns the result, or none while it needs more answers. |

## The order of candidates
Each root is searched in full before the next. Within a root, each spelling of the name is tried with each suffix, and then as a folder, with each entry name and each suffix. `path.candidates(name)` lists the result, in which no location comes twice.

- **Suffixes.** With none, a name is tried as it's written. To try that among others, list `""`.
- **Entry names** are what to look for when a name is a folder's, as `index` is in the program above.
- **Aliases.** A pattern matches the whole name, and may have one `*`, whose text replaces each `*` in the target. Every alias that matches gives a spelling, in order. The name stands for itself only if none matches, and a target isn't rewritten again.
- **Refusals.** A name is refused if it's empty or absolute, or has a `..` part, a backslash or a NUL, before or after an alias. So a name from outside can't spell its way out of the roots. For a relative name, that's asked of the full name that it stands for.

## Relative names
Give a query the location of the file that asks, as `from`, and a name whose first part is `.` or `..` is relative to that file's folder. Spell it as you would `below`. It needn't exist, and the lookup doesn't depend on whether it does. Any other name ignores `from`, and without `from` no name is relative, so `./a` finds what `a` does, and `../a` is refused.

```stet
row = Query { name: "./row", from: "app/admin/users/list.html" }
```

That stands for the full name `admin/users/row`, which is looked for under every root, so `theme/admin/users/row.html` overrides the row beside the file. Suffixes and entry names apply as usual, and aliases don't. `path.candidates(name, from)` lists the places.

- **The folder** is the file's, without the innermost root that holds it. If none does, the lookup fails with `:outside_roots`.
- **Each `..` at the start** goes up one folder. One that goes past the root is refused, and so is one after an ordinary part.
- **`.` or `..` by itself** stands for that folder's name. A root's own folder has none, so it's refused there, even if you have entry names. Write `./index` or `../index` for a root's own index.
- **In a cache,** the same name from two files is two lookups, even if it isn't relative. So leave `from` out of such a query if you want them to share one. After a switch, the full name is worked out from the new roots.

## The cache
A `Cache` remembers the results of lookups under one search path. You report each change to your files, and it names the lookups that may now have another result.

| Call | What it does |
|-|-|
| `resolve(query, exists)` | Returns the remembered result, or else runs the lookup and remembers it. |
| `start(query)`, `remember(pending)` | The same in two halves. Answer `pending.lookup` in between. If a change or a switch overtook it, `remember` returns none, and you start again. Give it to the cache that started it. |
| `appeared(location)`, `vanished(location)` | Reports a change to a file or a whole folder, and returns the lookups affected. |
| `changed(location)` | The same, if you can't say what happened there. `changed(".")` covers everything. |
| `switch(path)`, `switch_asking(path, exists)` | Uses another search path from now on, and returns the lookups affected. |
| `get(query)`, `status(query)`, `stale()` | Reads what's remembered. A stale result is never returned. |
| `forget(query)` | Drops a lookup. |

An affected lookup's effect is `:stale` if its winner may have changed. It's `:shadows_changed` if one copy came or went below the winner, and then the remembered result is updated for you. A candidate may be a folder, so a file that appears inside an absent one, or vanishes from one that exists, makes the lookup stale. So does anything that appears in a copy's place.

`stale()` lists a lookup, once, from when it goes stale until a result is remembered for it or you forget it. So a retry that you give up on isn't lost. Its status is `:pending` from when you start it again, which lets you skip those under way, but the cache can't tell those from one that was abandoned.

## Switching to another search path
`cache.switch(path)` takes any other roots, aliases, suffixes or entry names. It asks nothing, drops no lookup, and names each affected one once. Later reports are judged against the new candidates alone.

| The lookup | What a switch does |
|-|-|
| Is refused by the new search path | It goes stale, and is listed until you forget it or it has a result under a later one. |
| Has the same candidates, in the same order | Nothing. If it's under way, it can still be remembered. |
| Is fresh | It stays fresh if its own answers give a whole result with the same winner, or still with none. It's then named as `:shadows_changed` if its list of shadowed copies differs. Otherwise it goes stale. |
| Is pending | It goes stale, and what was started is overtaken, even if you switch back. |
| Is stale | It stays stale, and isn't named again. |

A fresh lookup that goes stale **keeps its answers** for the locations that are still its candidates, so `resolve` and `start` ask only about the rest. They count toward its verdict from the start, and outlast a retry that you give up on. A later switch drops those that are no longer candidates. They all go when the lookup has a result or is forgotten, or with any report that would overtake it if it were pending. No lookup borrows another's.

`cache.switch_asking(path, exists)` first asks for what each fresh lookup lacks, in order and as far as its extent needs. So a result goes stale only if its winner has really moved, or it's refused. It asks about no location twice, and nothing for a lookup that's pending, stale or refused. If `exists` fails, that's passed on, and the cache is left as it was, with its old search path.

## Limits
### Names and aliases
- A link inside a root can lead anywhere, and so can a device name such as Windows' `NUL`.
- An alias is no guard, since a relative name goes around it. With `*` to `public/*`, `../private/key` from `app/public/list.html` is still looked for as `private/key`. To keep files out of reach, leave them outside the roots.
- A pattern is tidied, so `./*` is `*`, and matches every name that isn't relative.
- A target that starts with `./` never gives a spelling that starts with a slash, so with `~*` to `./*`, `~/page` is spelled `.//page`, which is `page`.
- A root holds a file that's reached from it by going down through ordinary folders, so `.` doesn't hold `/srv/list`, and `app` doesn't hold `app/../list` or `app/a\list`. It may still hold one that no name leads to: from `app/c:/f`, `../x` is `x`, though `./x` is refused because `c:/x` is absolute.

### One file with several spellings
Locations are compared as text, once `.` parts and spare slashes are dropped. So report a change in the terms of your roots: absolute if they are, in the same case, and with the same `..` parts and escapes.

- A report in other terms is silently missed, and many watchers give absolute paths.
- A report at a file's plain spelling misses a winner that has a query, such as `mod.js?v=2`, or whose name was written in another case, such as `Page` on a disk that ignores case.
- An override can get its own file again under another spelling. That happens if two roots are one folder, as `app` and its absolute path are, or if its name has a query, so that `mod.js?v=2` is followed by `mod.js?v=2.js`.

### Windows
- Backslashes stay as they're written in a root, so `C:\site` has the candidate `C:\site/page`, and that's how `below` has to spell it.
- A report is also read as if each backslash, in it and in the roots, were a slash. If it's at, inside or around some candidate only on that reading, the lookup goes stale, and no result is updated.
- The top folder is written `/`. A root is refused if, once tidied, it has a backslash and nothing but backslashes and slashes, as `\` does, since Windows would read a name's first part as a network host.
- `from` isn't read with slashes, so `C:\site` doesn't hold `C:\site\list`. Write nested roots with slashes, since `C:\site\theme` isn't seen to be inside `C:\site`: from `C:\site/theme/mail/hello`, `./footer` stands for `theme/mail/footer`, and not `mail/footer`.
- The root `file:////server/share` is tidied to the local `file:///server/share`. A root that starts with `\\?\` gets slashes in its candidates, which Windows doesn't read as separators there.

### URLs
A root is a URL if it starts like one, as `https://host`, `file:/srv` and `//host` do. Any other root is taken to be a file path, so don't use its candidates as URLs.

- **Ways out.** Under a URL, a name is also refused if a client or a server could read a `..` part in it, as in `%2e%2e` or `..%2f`. That doesn't cover a server that decodes twice. If `.` is a root too, a name that starts like a URL is refused, since you couldn't tell that candidate from one.
- **`?` and `#`** end a URL's path. So if any root is a URL, a name is refused when one of its spellings has either, after aliases. They're allowed if you have no suffixes, or `""` among them, since any file can be named then. They're always allowed in a root, a suffix or an entry name.
- **`&`** starts another parameter in a URL's query, so under `https://h/get?path=/views`, the name `x&path=/key` would lead outside the root. If any root is a URL with a `?` in it, a name is refused when one of its spellings has `&`, after aliases, whatever your suffixes are. Write `%26` for it. It's always allowed in a root, a suffix or an entry name.
- **Encoding.** Under a URL, a name is taken as already encoded, so percent-encode each part of one that comes from outside. Otherwise it can still get past your suffixes on a server that ends a path at `;` or `%00`, or that decodes `%3F` or `%23` before it looks for the end. A suffix that starts with `?` or `#` doesn't limit the files at all. Nor are escapes decoded to compare locations, so a change to `page` doesn't reach a lookup of `%70age`.
- **The asking file's path** ends at the first `?` or `#` after the root, or at an `&` before those if the root has a `?`. Its folder ends at the last slash before that, so it's `a` for each of `a/list.js?alias=x/y`, `a/?x` and `a/`. What follows plays no part, even in whether that root holds the file. Under a file path, all three are ordinary characters.
- **An alias that adds a suffix** doesn't count as requiring one. With no suffixes and `*` to `*.html`, `secret.env#` is accepted.
- **A query is tidied as a path,** in a root or a name. So `row.js?u=https://x/y` becomes `row.js?u=https:/x/y`, and the root `https://h/a//b` loses a slash too.

### The cache
- At an absent candidate below the winner, `appeared` is taken as your word that it now exists. So if you answer false for folders, report a new one with `changed`, or it may be listed as a shadowed copy, and win after a switch.
- A cache doesn't keep another's `Pending` if the two had been told of different changes when they started it. If they'd been told of just the same ones, or of none, it can't tell that one from its own, and may keep an outdated winner. So don't make a new cache: for new roots, switch it, and to start over, call `changed(".")`.
- If a folder takes a winning file's place, report that place too. A report that something appeared inside it leaves the winner as it was.
- A busy folder can keep overtaking a lookup that's run in two halves. With `""` among the suffixes, each write to `app/mail/debug.log` overtakes `mail`, even if you answer false for folders. `resolve` can't be overtaken.
- So can a restart. If two callers have started a query, one remembers it and a third starts it again, the other's `remember` returns none, though nothing has changed. So try `get` before `start`.

### Time and memory
The cache keeps every lookup until you forget it. One with a dozen candidates takes about 5 KB, plus 50 times the size of its name, and up to twice that under roots with backslashes. A `from` adds 13 times its size, or up to 50 times if the name is relative. So if names come from outside, limit their size and forget the misses.

A report visits only lookups with a candidate at, inside or around its location. Once it has found that one is left as it is, later reports that would also leave it so pass over it. So a burst inside a folder stays quick, however many lookups have that folder as a candidate.

A switch visits every lookup, so it takes about as long as working out their candidates did at first. While it runs, the cache takes twice its memory. With 5,000 names of 164 candidates each, that's under two seconds, and 650 MB in place of 320.

## What's proved
`stet prove` proves the rules in this section, and the next one lists those that are only tested. The laws about several calls are in proved.stet. The proofs share three limits:
- They compare locations as text, once `.` parts and spare slashes are dropped. Spellings of one file that differ in any other way count as two places, so a report has to be in the terms of your roots.
- They suppose that your `exists` gives the same answer each time. For the two `resolve` calls, they also suppose that it never fails.
- Under a URL or the root `.`, an extra check refuses some names and asking files. That it refuses the right ones is only tested.

**Candidates**
- A name's candidates are in the order given above, with each at its first place only. That covers tidying names, aliases, suffixes and entry names.
- Every candidate is one of your tidied roots followed by parts that aren't empty, `.` or `..`, and have no backslash or NUL. Under the root `.`, it doesn't start like a drive. So no name spells its way out of a root that's a file path. For a URL, that's only tested.
- If a root counts as a URL and you require a suffix, no spelling of an accepted name has a `?` or a `#`. Which file a URL then fetches is only tested.
- If a root counts as a URL and has a `?`, no spelling of an accepted name has an `&`. Which parameters a server then reads is only tested.
- A declaration, a name or a `below` is refused only by the rules here and in NOTES.md.

**Relative names**
- A relative name stands for the full name that's described above, taken from the innermost root that holds the file. Under a URL, the folder is taken from the tidied path alone. That its final slash counts, and that what follows the path can't alter how it's tidied, are only tested.
- It has the candidates that its full name would have with no aliases, in the same order. It's refused just if that name would be, or if it has no full name.
- Any other name is refused or has its candidates just as if the query had no `from`.
- The other proofs cover relative names too, including the one about staying inside the roots.

**Lookups**
- If your answers are true, the winner is the first of a lookup's candidates that exists, in whatever order they arrive. Once every request is made and answered, there is a result.
- `verdict()` is undecided only while an answer that could change it is missing.
- A `Lookup` never hands out the same request twice.
- With `:winner_only`, it hands out no request below a copy that it knows of. That's proved for `next_request`, and only tested for `take_requests`.
- A result has each candidate in order with its answer, up to the last or, with `:winner_only`, at least up to the winner. Its absences are exactly those above the winner, and its shadowed copies exactly the others that it found.
- A lookup below an override covers exactly the candidates after it, and never the override's own location. It can still find the same file under a root that's spelled another way.
- `path.resolve` returns such a result for its query, with the answers that `exists` gave.

**The cache**
- If all that it remembers and keeps is true, `cache.resolve` returns a true result with the right winner for its query under the current search path, whether or not it has to ask. It's refused just if that search path refuses it.
- A new cache is empty, and all that it remembers and keeps stays true through any run of calls, as long as:
  - You report every change. A report covers its location and what's inside it. It also covers a folder around it that came with what appeared, or went with what vanished.
  - You say that an absent candidate `appeared` only if you'd now answer that it exists.
  - A lookup's answers are true when you give it to `remember`.
- A lookup stays in the cache until you `forget` it.
- After you report a change, a remembered result that was true is either named as stale and no longer returned, or else is still true and has the same winner.
- `stale()` lists exactly the lookups that have gone stale, and have neither had a result nor been forgotten since. That it lists each just once is only tested.
- If a report reaches a candidate only by reading backslashes as slashes, that lookup goes stale. Working out those readings is only tested.
- A started lookup isn't remembered after you report a change at, inside or around one of its candidates, even if it has been started once more, or is put in the newer `Pending`.
- A started lookup is remembered if you answer it in order, with no other call on the cache in between, and its kept answers are true.

**Switches**
- If all that a cache remembers and keeps is true, then after a switch each result is either named as stale and no longer returned, or else has the same winner and is right for the new search path. After one that asks, it's stale only if it's refused or its winner has moved.
- A switch names as stale exactly the lookups that it makes stale. It leaves one with the same candidates untouched, unless it's refused, which makes it stale. If its check fails, the cache is as it was.
- A started lookup isn't remembered once a switch has changed its candidates, even after another switch or a retry. Remembering it doesn't fail, if it has all its answers.
- A lookup that a switch leaves stale keeps an answer for each of its candidates that it had remembered or kept one for. Each answer is its own, or else came from the switch's check.
- A lookup never asks for an answer that it has kept. That's proved for `start`, and only tested for `resolve`.

Nothing indexes out of range, and no arithmetic overflows but for a 64-bit count of started lookups.

## What's only tested
Tests cover the following, and no proof does:
- Tidying a root, a `below`, a `from` or a reported location, and that a candidate is already tidy. The proofs take the tidied text as given.
- That a change is noticed with other slashes at the top of its location, or at `..` or `/` under a relative root.
- What a report and a candidate read as when backslashes are slashes. tests/spellings.tests tries every short root that's accepted with every short location.
- Which roots count as URLs, and that no name leads outside one, or to another scheme or host. The check runs on every candidate, and the tests compare it with decoding and resolving the URL.
- That no name picks the host that Windows goes to, under a root with a backslash. The test has its own model of how Windows reads a path.
- That an alias gives what its target would as it's written, with the star's text put in. The proofs start from the tidied target.
- Which refusal a relative name gets, or a name that has several flaws.
- That the two `resolve` calls ask about each location once, and what they do when `exists` fails: they pass the failure on, and leave the cache as it was.
- That another cache's `Pending` isn't kept. It's told by a 64-bit checksum of the reported changes.
- That a change to a file leaves other lookups fresh, when `:shadows_changed` is reported, and longer interleavings of pending lookups with changes and `forget`. tests/model.tests compares these with a plain model, with and without folders that count as existing.
- That a switch names each lookup once, when it says `:shadows_changed`, that one which asks nothing leaves a result fresh whenever it can, and just what one that asks is asked. Also that kept answers outlast a report elsewhere, and that a winner-only result is no longer than a new cache's. tests/model.tests compares these with the plain model too.
- That reports aren't slowed by the lookups that they leave as they are. test/bursts.stet times bursts inside a folder, with its lookups in every state, and src/caches.tests checks that a report does just what it would if it visited them all.
- Size: test/large.stet runs a lookup of 200,000 candidates, a cache of 20,000 lookups, 100 names of 8,000 parts and changes at names of about 1 MB, and similar sizes with backslashes. It switches the longest lookup, the huge names, and 5,000 names over 40 roots. It runs one relative name from 20,000 files, and names that go up 500,000 folders. All of that takes about 20 seconds. The memory figures were measured by hand, and a test checks that a long name takes one key for each candidate.

Four checks of the package's own bookkeeping run as it's used, and would panic on a bug.

## Working on the package
searchpath.stet lists what callers can use, and the code is in src/. paths.stet turns a name into candidates, lookups.stet asks about them, and caches.stet remembers the results. NOTES.md has the rules that aren't given here.

A module's tests are beside it. tests/ has those that span several modules, and the helpers that they all share. test/ has the scripts that run large sizes. To check a change, run `stet prove --thorough`, and then `stet test --thorough --scripts`.
