# Reviews

## 2027-01-07, at 373d69c
One small bug, in relative names under a URL.

**Tried,** from a separate program that adds the package:
- About 9,000 random runs of 70 steps against real folders, checked by a model that was written for this review. They mixed nested roots, aliases, relative names, overrides, late and shuffled answers, files and folders that come and go, reports with backslashes, and switches whose check fails. There was no wrong result, missed change or repeated request.
- By hand: Windows and URL roots, the edges of `.` and `..`, several callers of one query, and the gaps below.
- 40,000 lookups that share their candidates, and 4,000 roots, aliases or nested names. No call took as much as a second.

### Bug: a slash after `?` or `#` in the asking file's URL is taken for a folder
The root is `https://h/lib`, and the suffixes are `""` and `.js`. `exists` answers by a URL's path, as a server does, and `/lib/a/list.js`, `/lib/a/row.js` and `/lib/row.js` exist. The name `a/list.js?alias=preact/compat` is accepted, and its winner is `https://h/lib/a/list.js?alias=preact/compat`. Give that winner as `from`:

| Name | The right winner | What it gave |
|-|-|-|
| `./row.js` | `https://h/lib/a/row.js` | `https://h/lib/a/list.js?alias=preact/row.js`, which fetches the asking file itself |
| `../row.js` | `https://h/lib/row.js` | `https://h/lib/a/row.js`, which is another file |

A relative name starts from the file's folder, and README.md says that `?` and `#` end a URL's path, so that folder is `a`. There's no warning. `list.js#/tab` goes wrong in the same way, while `list.js?v=2` gives both right winners. With `.html` as the only suffix, `./row` from `https://h/v/a/list.html?next=/x/y` is refused under the root `https://h/v`, and `../row` from `https://h/v/a/list.html?next=/x` looks in `a`.

### Gaps for the owner to decide
These follow from the rules as they're written, but could hurt a user.
- **Nested Windows roots.** Under `C:\site` and `C:\site\theme`, the name `theme/mail/hello` has the candidate `C:\site/theme/mail/hello.html`. From there, `./footer` stands for `theme/mail/footer`. With the same roots in slashes, it stands for `mail/footer`. Reports are also read with slashes, but `from` isn't, so the file's usual Windows spelling is refused too.
- **One folder under two spellings.** With the roots `C:\site` and `C:/site`, or `app` and its absolute path, an override that asks for the copy below itself gets its own file again, despite rule 4.
- **A report in other terms is silently missed.** Under the root `app`, the winner `app/page.html` stays fresh after its absolute path, `App/page.html` or `app/x/../page.html` vanishes. Many watchers give absolute paths.
- **A folder can win where only files count.** `theme/page` wins, and a new folder `app/page` is reported with `appeared`. After a switch to `app` alone, even one that asks, `resolve` returns that folder without asking, despite rule 9. README.md says to use `changed` there.
- **A suffix can be dodged on some servers.** Under a URL with `.html` required, `secret.env;`, `secret.env%00` and `secret.env%23` are accepted, as README.md warns. So is `%252e%252e/x`.
- **A URL's query is tidied as a path.** The name `row.js?u=https://x/y` has the candidate `…/row.js?u=https:/x/y`. A root with a URL inside it loses a slash too.
- **The alias pattern `./*` matches every name but a relative one.** It's tidied to `*`, so with the target `local/*`, `page` is only looked for as `local/page`.
- **`remember` can return none with no change or switch.** Two callers start one query, the first remembers it, and a third starts it, which drops that result. The second then has to start again, so a slow caller may never finish unless the others try `get` first.

### What's called proved
Two slips, planted in a copy, passed `stet prove`. README.md now calls both rules tested.
- `Cache.resolve` ignores its kept answers. Its claims are proved only for an `exists` that can't fail, so their parts about a failure say nothing. The tests catch this.
- With `:winner_only`, `take_requests` hands out a location below a known copy, when there's nothing else to hand out. Only `next_request` has that claim. The tests miss this one too.

## 2027-01-07, at 44695f6
Three bugs: a run of reports that takes minutes, and two small ones. This review looked where the one above didn't, and left out the check of what's called proved.

**Tried,** from separate programs that add the package:
- Long runs of calls, where the first review timed single ones: bursts of reports, and two million lookups that are resolved and forgotten, in a steady 14 MB.
- 2,500 short Windows roots, with their candidates and reports compared with Python's `ntpath`.
- 147,000 small aliases and names against plain substitution, and 23,000 relative names with odd text under five kinds of root.
- Checks that fail part of the way, a copied cache, a release of a caller, and the gaps below.

### Bug 1: reports inside one folder take minutes, though they affect nothing
The roots are `theme` and `app`, the suffixes are `""`, `.js` and `.json`, and the entry name is `index`. Each of 20,000 files `app/icons/iN.js` imports its folder's index, so resolve `.` from each. Then report each file as `changed`, as a watcher does when the folder is generated again.

The first report names all 20,000 lookups as stale, in 0.04 s. The others have nothing left to do, so the whole run should take about a second. **It took 267 s.** It takes 1.6 s for 2,000 files and 12 s for 5,000. With the names `icons/iN` in place of `.`, the same 20,000 reports take 0.07 s.

Likewise, after `icons` is resolved from 5,000 pages, 30,000 reports inside `app/icons` took 64 s, or 0.03 s without `from`. README.md suggests leaving `from` out there, but `.` needs it.

### Bug 2: under the root `\`, a name picks a network host
The root is `\`, which on Windows is the top of the current drive, and the suffix is `.html`.

| Name | The right candidate | What it gave | Which Windows reads as |
|-|-|-|-|
| `page` | one that means `\page.html` | `\/page.html` | the host `page.html` |
| `evil/share/x` | one that means `\evil\share\x.html` | `\/evil/share/x.html` | `x.html` on the share `\\evil\share` |

So no file in the root is found, and a name leads outside it, against rule 6. Nothing is refused. The roots `/` and `C:\` are right. The last column is `ntpath`'s reading, since there's no Windows here.

### Bug 3: an alias whose target starts with `./*` refuses a good name
The root is `app`, the suffix is `.html`, and there's an alias from `~*` to `./*`, as JavaScript projects write it. By README.md, the star's text replaces the target's star, so `~/page` is spelled `.//page`. Asked for directly, that has the candidate `app/page.html`. Through the alias, it's refused with `the name "/page" is absolute`. With the target `./src/*`, `~/page` gives `app/src/page.html`, as it should.

### More gaps for the owner to decide
- **`&` leads outside a root that has a query.** Under `https://h/get?path=/views`, the name `x&path=/private/key` is accepted, and a test server that takes the last `path` read it as `/private/key.html`, despite rule 6. README.md says to encode such a name, but warns of `&` only as a way past the suffixes.
- **A winner with a query outlives its file.** With the suffix `.js?v=2`, the winner `https://h/lib/mod.js?v=2` stays fresh after `https://h/lib/mod.js` vanishes.
- **An override with a query gets itself.** With the suffixes `""` and `.js`, `mod.js?v=2` below `https://h/lib/mod.js?v=2` gives `…/mod.js?v=2.js`, which fetches the same file, despite rule 4.
- **A name in another case is never told of a change.** If the disk ignores case, `Page` wins as `app/Page.html`, and stays fresh after `app/page.html` vanishes. That report is in the terms of the roots, and the watcher can't know how the name was spelled.
- **A rule that's written as an alias can be dodged.** With `*` to `public/*`, `../private/key` from `app/public/list.html` gives `app/private/key.html`. Under a URL with no suffixes and `*` to `*.html`, `secret.env#` is accepted.
- **A busy folder starves a lookup in two halves.** With `""` among the suffixes, `mail` is overtaken by each write to `app/mail/debug.log`, even if folders don't count and `app/mail.py` wins. With one write during each try, none of 1,000 was remembered.
- **A folder that takes the winner's place can be missed.** If the only report is that `theme/page/x` appeared, the file `theme/page` still wins. NOTES.md says to report that place too.
- **A new cache keeps an old one's `Pending`,** as README.md warns. It returned `app/mail.py` as fresh, after the old cache had been told that `theme/mail.py` appeared.
- **A root's own index has no relative name but `./index` or `../index`.** From `app/a/list.js`, `..` is refused with `the name "" is empty`, though it works one folder deeper.
- **Some roots silently become other places.** `file:////server/share` has the local candidate `file:///server/share/a.html`. `\\?\C:\site` gets slashes in its candidates, which Windows doesn't read as separators after `\\?\`.
