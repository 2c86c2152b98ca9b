# Notes

## Open questions about the spec
- **What is "the declared order" across roots, aliases and suffixes?** Roots come first here, so any spelling in an earlier root beats every spelling in a later one. That lets a theme override `page.html` with `page.txt` or `page/index.html`.
- **Does an alias replace a name, or add to it?** It replaces it. Every alias that matches gives a spelling, and the name stands for itself only if none matches.
- **Is a lookup "affected" when only a shadowed copy comes or goes?** It's named, but with another effect than stale, since its winner still holds.

## Rules that must always hold
1. I get the first candidate that exists, in the order that I declared, however my answers arrive.
2. I'm never asked about the same location twice in one lookup.
3. The result tells me the truth: each absence was absent, each shadowed copy exists, and none is left out.
4. An override that asks for the copy below itself never gets itself, or anything above it.
5. I'm never handed a remembered winner that a change I reported has altered, even if the change came while the lookup was under way.
6. No name, however it's written, leads outside my roots.

## Other rules
- An empty root is refused, since it's usually a variable that wasn't set. Write "." for the working folder. Having no roots is allowed, and finds nothing.
- A root may have ".." parts, which are kept as they are, and may start like a URL or with "//host".
- A name that starts with one letter and a colon counts as absolute, since Windows reads it as a drive.
- A suffix can't have a slash. An entry name and both sides of an alias follow the rules for names.
- If any alias that matches gives a spelling that's refused, the whole lookup is refused.
- `below` has to be one of the name's candidates, though it needn't exist.
- Giving the same answer twice is accepted.
- Queries are remembered as they're written, so "a" and "./a" are two lookups.
- A stale lookup is named once, and stays stale until it's run again, even if the change is undone.
- Where the cache can't know, it says stale: after any change at a candidate of a pending lookup, after a folder appears around a place that was tried, and after a folder vanishes with any copy in it, even a shadowed one.
- `Cache.start` drops the result that was remembered for its query. Until it's remembered, the lookup is pending, and `stale()` doesn't list it.
- The order of the lookups that a change or `stale()` names isn't promised.
