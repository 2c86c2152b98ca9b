# Notes

## Open questions about the spec
- **What is "the declared order" across roots, aliases and suffixes?** Roots come first here, so any spelling in an earlier root beats every spelling in a later one. That lets a theme override `page.html` with `page.txt` or `page/index.html`.
- **Does an alias replace a name, or add to it?** It replaces it. Every alias that matches gives a spelling, and the name stands for itself only if none matches.
- **Is a lookup "affected" when only a shadowed copy comes or goes?** It's named, but with another effect than stale, since its winner still holds.

## Rules that must always hold
1. I get the first candidate that exists, in the order that I declared, however my answers arrive.
2. I'm never asked about the same location twice in one lookup.
3. The result tells me the truth: each absence was absent, each shadowed copy exists, and none is left out.
4. An override that asks for the copy below itself never gets itself, or anything above it.
5. I'm never handed a remembered winner that a change I reported has altered, even if the change came while the lookup was under way.
6. No name, however it's written, leads outside my roots.
