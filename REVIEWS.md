# Reviews

## 2027-01-07, at 373d69c
One small bug, in relative names under a URL.

**Tried,** from a separate program that adds the package:
- About 9,000 random runs of 70 steps against real folders, checked by a model that was written for this review. They mixed nested roots, aliases, relative names, overrides, late and shuffled answers, files and folders that come and go, reports with backslashes, and switches whose check fails. There was no wrong result, missed change or repeated request.
- By hand: Windows and URL roots, the edges of `.` and `..`, several callers of one query, and the gaps below.
- 40,000 lookups that share their candidates, and 4,000 roots, aliases or nested names. No call took as much as a second.

### Bug: a slash after `?` or `#` in the asking file's URL is taken for a folder
The root is `https://h/lib`, and the suffixes are `""` and `.js`. `exists` answers by a URL's path, as a server does, and `/lib/a/list.js`, `/lib/a/row.js` and `/lib/row.js` exist. The name `a/list.js?alias=preact/compat` is accepted, and its winner is `https://h/lib/a/list.js?alias=preact/compat`. Give that winner as `from`:

| Name | The right winner | What it gave |
|-|-|-|
| `./row.js` | `https://h/lib/a/row.js` | `https://h/lib/a/list.js?alias=preact/row.js`, which fetches the asking file itself |
| `../row.js` | `https://h/lib/row.js` | `https://h/lib/a/row.js`, which is another file |

A relative name starts from the file's folder, and README.md says that `?` and `#` end a URL's path, so that folder is `a`. There's no warning. `list.js#/tab` goes wrong in the same way, while `list.js?v=2` gives both right winners. With `.html` as the only suffix, `./row` from `https://h/v/a/list.html?next=/x/y` is refused under the root `https://h/v`, and `../row` from `https://h/v/a/list.html?next=/x` looks in `a`.

### Gaps for the owner to decide
These follow from the rules as they're written, but could hurt a user.
- **Nested Windows roots.** Under `C:\site` and `C:\site\theme`, the name `theme/mail/hello` has the candidate `C:\site/theme/mail/hello.html`. From there, `./footer` stands for `theme/mail/footer`. With the same roots in slashes, it stands for `mail/footer`. Reports are also read with slashes, but `from` isn't, so the file's usual Windows spelling is refused too.
- **One folder under two spellings.** With the roots `C:\site` and `C:/site`, or `app` and its absolute path, an override that asks for the copy below itself gets its own file again, despite rule 4.
- **A report in other terms is silently missed.** Under the root `app`, the winner `app/page.html` stays fresh after its absolute path, `App/page.html` or `app/x/../page.html` vanishes. Many watchers give absolute paths.
- **A folder can win where only files count.** `theme/page` wins, and a new folder `app/page` is reported with `appeared`. After a switch to `app` alone, even one that asks, `resolve` returns that folder without asking, despite rule 9. README.md says to use `changed` there.
- **A suffix can be dodged on some servers.** Under a URL with `.html` required, `secret.env;`, `secret.env%00` and `secret.env%23` are accepted, as README.md warns. So is `%252e%252e/x`.
- **A URL's query is tidied as a path.** The name `row.js?u=https://x/y` has the candidate `…/row.js?u=https:/x/y`. A root with a URL inside it loses a slash too.
- **The alias pattern `./*` matches every name but a relative one.** It's tidied to `*`, so with the target `local/*`, `page` is only looked for as `local/page`.
- **`remember` can return none with no change or switch.** Two callers start one query, the first remembers it, and a third starts it, which drops that result. The second then has to start again, so a slow caller may never finish unless the others try `get` first.

### What's called proved
Two slips, planted in a copy, passed `stet prove`. README.md now calls both rules tested.
- `Cache.resolve` ignores its kept answers. Its claims are proved only for an `exists` that can't fail, so their parts about a failure say nothing. The tests catch this.
- With `:winner_only`, `take_requests` hands out a location below a known copy, when there's nothing else to hand out. Only `next_request` has that claim. The tests miss this one too.
