# Notes

## Open questions about the spec
- Under a URL, is the folder of the asking file `https://h/lib/a/` its `a`? I took it to be, since that of `https://h/lib/a/?x=/y` is, and rule 14 says that they can't differ. So a final "/" or "/." counts there, though it's tidied away under a file path and in `below`.

## Rules that must always hold
1. I get the first candidate that exists, in the order that I declared, however my answers arrive.
2. I'm never asked about the same location twice in one lookup.
3. The result tells me the truth: each absence was absent, each shadowed copy exists, and none is left out.
4. An override that asks for the copy below itself never gets itself, or anything above it.
5. I'm never handed a remembered winner or a kept answer that a change I reported has altered, even if the change came while the lookup was under way, and whether the report and my roots use slashes or backslashes.
6. No name, however it's written, leads outside my roots.
7. A lookup that went stale is listed until it has a new result or I forget it.
8. No `?` or `#` in a name gets it past the suffixes that I require.
9. After any run of switches and reported changes, each result that I'm handed is the one that a new cache with the current search path would give.
10. A switch that alters a remembered winner names that lookup as stale.
11. I'm never asked for an answer that the lookup has kept.
12. A relative name gets the result that its full name would get with no aliases.
13. A query that gives no asking file has no relative name, so "./a" finds what "a" does, and "../a" is refused.
14. What follows the path of the asking file's URL never alters a relative name's result.

## Other rules
- Roots outrank aliases and suffixes: any spelling in an earlier root beats every spelling in a later one.
- An alias replaces a name, which stands for itself only if no alias matches.
- A copy that comes or goes below the winner is `shadows_changed`, and `appeared` is believed at an absent candidate there.
- The package asks for no permission, and a cache takes no id. So a `Pending` has to go back to the cache that started it.
- An empty root is refused, since it's usually a variable that wasn't set. Write "." for the working folder. Having no roots is allowed, and finds nothing.
- A root may have ".." parts, which are kept as they are, and may start like a URL or with "//host". If it stops before the host, as "https://" does, the name's first part is the host.
- Every root is tidied as a path, so "https://h/a//b" loses a slash, and "./c:/x" becomes "c:/x".
- A name that starts with one letter and a colon counts as absolute, since Windows reads it as a drive.
- Under the root ".", a name is also refused if a suffix makes it start like a drive. If another root is a URL, the same goes for a colon in its first part, as in "admin::users", unless an alias takes it out.
- Under a URL, a name counts as absolute if only tabs and line breaks come before its first slash.
- A `?`, a `#` or an `&` that an alias's target puts in a spelling is refused like one from the name. If the name has another flaw too, the refusal gives that one, and `&` comes last.
- Under a URL with a `?`, an `&` ends a part. So with the suffix "&raw=1", the name "%2e%2e" is refused as a ".." part.
- `C:\site` and `\\host\share` are file paths, but "//host/share" and "C:site" count as URLs.
- A suffix can't have a slash. An entry name and both sides of an alias follow the rules for names.
- If any alias that matches gives a spelling that's refused, or any one root refuses a candidate, the whole lookup is refused.
- `below` has to be one of the name's candidates, though it needn't exist.
- A relative name is refused if it goes up past its root, even if it comes back down, or another root is around that one.
- A root's own folder has the empty name. So `.` or `..` by itself is refused if it ends there, even with entry names.
- A root holds the asking file only if a name could lead there from it. So "." holds nothing absolute, and no root holds itself, or a location that has a ".." part, a backslash or a NUL after that root. Under a URL, the same goes for what may be read as "..", but only the path is judged, and a root does hold itself with a final slash.
- Where the asking file's path ends is judged for each root. So "https://h" holds "https://h/get?path=/views/../x", even beside the root "https://h/get?path=/views", which doesn't.
- The asking file isn't checked unless the name is relative, and a report about it affects only lookups that have a candidate near it.
- If a full name is refused, the refusal gives that, and not the relative name.
- Giving the same answer twice is accepted.
- Queries are remembered as they're written, so "a" and "./a" are two lookups. So is one name from two files, or from two spellings of one file, even if it isn't relative.
- A stale lookup is named once, and stays stale until it's run again, even if the change is undone. A change or a switch that overtakes its retry names it again.
- Where the cache can't know, it says stale: after any change at, inside or around a candidate of a pending lookup, after a folder appears around a place that was tried, and after a folder vanishes with any copy in it, even a shadowed one. The same goes for a file that appears inside a place that was absent, or vanishes from inside a copy, even below the winner.
- A change also makes a lookup stale if it would be near a candidate with more or fewer slashes at the top, as "//page" is to "/page", or "C://a" to "C:/a". One at "/", "..", "../.." and so on makes every lookup with a candidate stale, since the working folder is in there.
- Reading backslashes as slashes is judged for each candidate, tried or not. If a report reaches any one only that way, the lookup goes stale, even if it also matches another as written, or only says that an absent place vanished. A report at `page/\` counts as such a guess, since as written it's inside `page` and not at it.
- The root `./\app` is tidied to `\app`, so a change under either "app" or "/app" reaches it.
- A file that appears inside a copy leaves that copy as it was. If a folder has taken a file's place, report that place too.
- `remember` fails for a lookup that no cache started, or that has other candidates or another extent than its query. One that was started for that query before a switch may have other candidates, and is just overtaken. Another cache's lookup can be taken for such a one.
- `Cache.start` drops the result that was remembered for its query. Until it's remembered, the lookup is pending, and `stale()` lists it only if it did before.
- The order of the lookups that a change, a switch or `stale()` names isn't promised, nor the order in which a switch asks for different lookups.
- A switch judges a fresh lookup only by the answers that its result lists as tried, and any that the switch asks for. Shadowed copies that only change their order are `shadows_changed`.
- A lookup that the search path refuses has no candidates. So it keeps no answers, and no report reaches it. It goes stale even if it had no candidates before.
- Only a fresh lookup's answers are kept. Those given to a `Pending` that's abandoned or overtaken are lost, and so are those given to a `resolve` or a switch that fails.
- A report that would overtake a lookup if it were pending drops all of its kept answers, even if it agrees with them.
- A kept answer isn't a request, so `answer` refuses its location as one that wasn't asked.
- A switch that asks finishes each fresh lookup, even once it's clear that the winner has moved. It may ask about a location that another lookup has kept or remembered.
