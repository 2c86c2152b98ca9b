# Notes

## Open questions about the spec
There are none.

## Rules that must always hold
1. I get the first candidate that exists, in the order that I declared, however my answers arrive.
2. I'm never asked about the same location twice in one lookup, or for an answer that it has kept.
3. The result tells me the truth: each absence was absent, each shadowed copy exists, and none is left out.
4. An override that asks for the copy below itself never gets itself, or anything above it.
5. After any run of switches and reported changes, each result that I'm handed is the one that a new cache with the current search path would give, and no kept answer that a change has altered is used. That holds even if a change came while the lookup was under way, and whether the report and my roots use slashes or backslashes.
6. A switch or a reported change that alters a remembered winner names that lookup as stale, and it's listed until it has a new result or I forget it.
7. No name, however it's written, leads outside my roots.
8. No `?` or `#` in a name gets it past the suffixes that I require.
9. A relative name gets the result that its full name would get with no aliases.
10. What follows the path of the asking file's URL never alters a relative name's result.

## Other rules
These are the ones that neither SPEC.md nor README.md gives.

### Declarations
- A root is refused if it has a NUL or is empty, since that's usually a variable that wasn't set. Write "." for the working folder. Having no roots is allowed, and finds nothing.
- Every root is tidied as a path, so "./c:/x" becomes "c:/x", but its ".." parts are kept.
- `C:\site` and `\\host\share` are file paths, but "//host/share" and "C:site" count as URLs. If a root stops before the host, as "https://" does, the name's first part is the host.
- A suffix can't have a slash, a backslash or a NUL. An entry name and both sides of an alias follow the rules for names.

### Names and queries
- A name counts as absolute if it starts with one letter and a colon, since Windows reads that as a drive. Under a URL, it also does if only tabs and line breaks come before its first slash.
- Under the root ".", a name is also refused if a suffix makes it start like a drive. If another root is a URL, the same goes for a colon in its first part, as in "admin::users", unless an alias takes it out.
- Under a URL with a `?`, an `&` ends a part. So with the suffix "&raw=1", the name "%2e%2e" is refused as a ".." part.
- If any alias that matches gives a spelling that's refused, or any one root refuses a candidate, the whole lookup is refused.
- If a name has several flaws, the refusal gives any other before a `?` or a `#`, and an `&` last. If a relative name's full name is refused, the refusal gives the full name.
- `below` has to be one of the name's candidates, though it needn't exist.
- Giving the same answer twice is accepted. A kept answer isn't a request, so `answer` refuses its location as one that wasn't asked.

### Relative names
- A root holds the asking file if the file is inside it, and has no ".." part, backslash or NUL after it. "." holds nothing absolute. No root holds itself. That's less than a name has to meet, so "app" holds "app/c:/f", though the name "c:/f" is refused.
- Under a URL, only the file's path is judged, and what may be read as ".." counts as that. Where the path ends is judged for each root. So "https://h" holds "https://h/get?path=/views/../x", even beside the root "https://h/get?path=/views", which doesn't.
- A final "/" or "/." of the asking file counts under a URL, though it's tidied away under a file path and in `below`. So "https://h/lib" holds "https://h/lib/", and the folder of "https://h/lib/a/" is "a", while that of "app/a/" is the root "app" itself.
- A relative name is refused if it goes up past its root, even if it comes back down, or another root is around that one.

### The cache
- Queries are remembered as they're written, so "a" and "./a" are two lookups. So is one name from two spellings of one file.
- A stale lookup is named once, and stays stale until it's run again, even if the change is undone. A change or a switch that overtakes its retry names it again.
- `Cache.start` drops the result that was remembered for its query. Until it's remembered, the lookup is pending, and `stale()` lists it only if it did before.
- `remember` fails for a lookup that no cache started, or that has other candidates or another extent than its query. One that was started for that query before a switch may have other candidates, and is just overtaken. Another cache's lookup can be taken for such a one.
- The order of the lookups that a change, a switch or `stale()` names isn't promised, nor the order in which a switch asks for different lookups.

### Reports
- Where the cache can't know, it says stale: after any change at, inside or around a candidate of a pending lookup, after a folder appears around a place that was tried, and after a folder vanishes with any copy in it, even a shadowed one. The same goes for a file that appears inside a place that was absent, or vanishes from inside a copy, even below the winner. One that appears inside a copy leaves that copy as it was.
- A change also makes a lookup stale if it would be near a candidate with more or fewer slashes at the top, as "//page" is to "/page", or "C://a" to "C:/a". One at "/", "..", "../.." and so on makes every lookup with a candidate stale, since the working folder is in there.
- Reading backslashes as slashes is judged for each candidate, tried or not. If a report reaches any one only that way, the lookup goes stale, even if it also matches another as written, or only says that an absent place vanished. A report at `page/\` counts as such a one, since as written it's inside `page` and not at it.
- The root `./\app` is tidied to `\app`, so a change under either "app" or "/app" reaches it.

### Switches
- A switch judges a fresh lookup only by the answers that its result lists as tried, and any that the switch asks for. Shadowed copies that only change their order are `shadows_changed`.
- A switch that asks finishes each fresh lookup, even once it's clear that the winner has moved. It may ask about a location that another lookup has kept or remembered.
- A lookup that the search path refuses has no candidates. So it keeps no answers, and no report reaches it. It goes stale even if it had no candidates before.
- Only a fresh lookup's answers are kept, and a report that would overtake it drops them all, even if it agrees with them. Those given to a `Pending` that's abandoned or overtaken are lost, and so are those given to a `resolve` or a switch that fails.
