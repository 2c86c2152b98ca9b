// Turns a name into the locations that it may refer to, in order. Nothing here knows what exists.

must only panic explicitly

import ./aliases { Alias, Rule }
import ./locations { Flaw, is_ending, is_ordinary, is_name, is_under, leads_down, tidied }
import ./lookups { Extent, Lookup }
import ./relatives { followed, has_relative_start, is_relative }
import ./reports { Backslashes }
import ./resolutions { Resolution }
import ./urls { PathEnd, is_url }

// Each case holds what was declared.
pub type BadDeclaration = root(Text) | alias(Alias) | suffix(Text) | entry(Text, Flaw)

const alias_advice = "needs two relative names, and one * in the pattern if there's any in either"

const top_folder_advice =
  `would let a name pick a network host on Windows, so write "/" for the top folder`

BadDeclaration is Shown {
  fn text(self) -> Text {
    match self {
      :root(root) if is_only_backslashes(root) => "the root \"{root}\" {top_folder_advice}"
      :root(root) => "the root \"{root}\" is empty or has a NUL"
      :alias(alias) => "the alias from \"{alias.pattern}\" to \"{alias.target}\" {alias_advice}"
      :suffix(suffix) => "the suffix \"{suffix}\" has a slash, a backslash or a NUL"
      :entry(entry, flaw) => "the entry name \"{entry}\" {flaw}"
    }
  }
}

pub data Query {
  name: Text,
  // An override gives its own location here, to search only the candidates that come after it.
  below: Text? = none,
  extent: Extent = :all_copies,
  // The location of the file that asks. With one, a name that starts with a "." or ".." part is
  // relative to that file's folder.
  from: Text? = none,
}

// If an alias or an ending may have brought a name's flaw about, `bad_name` holds what they made of
// it. For a relative name it holds the full name, if there is one.
pub type BadQuery = bad_name(Text, Flaw) | not_a_candidate(Text) | outside_roots(Text)

BadQuery is Shown {
  fn text(self) -> Text {
    match self {
      :bad_name(name, flaw) => "the name \"{name}\" {flaw}"
      :not_a_candidate(location) =>
        "can't look below \"{location}\", which isn't a place for this name"
      :outside_roots(file) => "can't look for a relative name from \"{file}\", which no root holds"
    }
  }
}

// Where to look for a name, and under which spellings. It never changes once it's made.
pub type SearchPath {
  roots: List<Text>,
  internal readonly backslashes: Backslashes,
  rules: List<Rule>,
  // What follows a name: each suffix, and then each entry name with each suffix.
  endings: List<Text>,
}
  claim every ending in @endings { is_ending(ending) }

// Every list is in order of preference. With no suffixes, a name is tried as it's written, and the
// suffix "" does that among others. Entries are what to look for when a name is a folder's.
pub fn SearchPath.new(
  roots: [Text],
  aliases: [Alias] = [],
  suffixes: [Text] = [],
  entries: [Text] = [],
) -> SearchPath fails BadDeclaration {
  claim if succeeds { result.roots == roots.map(root => locations.tidy(root)) }
  claim if succeeds {
    result.rules.size == aliases.size
      and every at, rule in result.rules { rule.stands_for(aliases[at]) }
  }

  claim if succeeds { result.endings == declared_endings(suffixes, entries) }
  claim if succeeds {
    result.endings.has("") == (suffixes.is_empty() or suffixes.has(""))
  }

  claim succeeds
    == ((every root in roots { is_root(root) })
      and (every alias in aliases { alias.is_valid() })
      and (every suffix in suffixes { is_ordinary(suffix) })
      and every entry in entries { is_name(entry) })

  SearchPath {
    roots: roots.map(tidy_root),
    backslashes: Backslashes.of(roots),
    rules: aliases.map(alias => Rule.of(alias) else fail BadDeclaration.alias(alias)),
    endings: endings_of(suffixes, entries),
  }
}

// Returns every location that a name may refer to, with the most preferred first. One that can be
// reached in several ways, as when roots overlap, is listed at its first place only. `from` is
// as in a Query.
pub fn SearchPath.candidates(self, name: Str, from: Str? = none) -> List<Text> fails BadQuery {
  claim succeeds == (@candidate_set(name, from) succeeds)
  claim if succeeds { result == first_of_each(@declared_order(name, from)) }

  // No name leads outside the roots.
  claim if succeeds {
    every location in result { @encloses(location) }
  }

  claim if succeeds {
    not @escapes_suffixes(@spellings_of(name, from))
      and not @adds_a_parameter(@spellings_of(name, from))
  }

  @candidate_set(name, from).into_list()
}

// Starts a lookup, whose requests the caller then answers.
pub fn SearchPath.start(self, query: Query) -> Lookup fails BadQuery {
  claim succeeds
    == (@candidates(query.name, query.from) succeeds
      and if query.below is some(below) {
        @candidates(query.name, query.from).has(locations.tidy(below))
      })

  claim if succeeds {
    result.has_no_requests() and result.has_no_answers() and result.extent == query.extent
  }

  claim if succeeds { @is_order_for(query, result.order()) }
  claim if succeeds and query.below is none {
    result.order() == @candidates(query.name, query.from)
  }

  // An override searches all that's below it, and so never finds itself.
  claim if succeeds and query.below is some(below) {
    @candidates(query.name, query.from).find(locations.tidy(below)) is some(at)
      and result.order() == @candidates(query.name, query.from)[at + 1..]
  }

  claim if succeeds and query.below is some(below) { not result.order().has(locations.tidy(below)) }
  claim if succeeds {
    every location in result.order() { @encloses(location) }
  }

  var candidates = @candidate_set(query.name, query.from)
  if query.below is some(below) {
    candidates =
      candidates_after(candidates, locations.tidy(below)) else fail :not_a_candidate(below)
  }

  Lookup(candidates, query.extent)
}

// Runs a whole lookup, for a caller that can say at once whether a location exists.
pub fn SearchPath.resolve<E>(self, query: Query, exists: fn(Str) -> Bool fails E) -> Resolution
    fails BadQuery | E {
  claim if succeeds {
    @start(query) returns lookup
      and result.covers(lookup.order())
      and if query.extent == :all_copies { result.tried.size == lookup.order().size }
  }

  claim if succeeds {
    every probe in result.tried {
      if exists(probe.location) returns answer { probe.exists == answer }
    }
  }

  var lookup = @start(query)
  lookup.run(exists)
}

fn SearchPath.candidate_set(self, name: Str, from: Str?) -> Set<Text> {
  claim if succeeds {
    every location in result { @encloses(location) }
  }

  claim if succeeds { result.keys() == first_of_each(@declared_order(name, from)) }
  claim if succeeds {
    @accepts(name, from) and not @escapes_suffixes(@spellings_of(name, from))
  }

  claim if succeeds { not @adds_a_parameter(@spellings_of(name, from)) }
  claim if @accepts(name, from) {
    @spellings(name, from) returns spellings and @tails(spellings) returns _
  }

  claim if @spellings(name, from) returns spellings
      and @tails(spellings) returns tails
      and not @escapes_suffixes(@spellings_of(name, from))
      and not @adds_a_parameter(@spellings_of(name, from)) {
    succeeds == every root in @roots {
      every tail in tails { locations.flaw_under(root, @roots, tail) is none }
    }
  }

  // A name may have several flaws, and its refusal gives the first that's found. So the order of
  // these four steps, each of which may refuse it, is one that callers see.
  spellings = @spellings(name, from)
  found = @under_each_root(@tails(spellings))
  @check_path_end(:query_or_fragment, spellings)
  @check_path_end(:ampersand, spellings)
  found
}

fn SearchPath.under_each_root(self, tails: [Text]) -> Set<Text> {
  proved require every tail in tails { leads_down(tail) }

  claim if succeeds {
    every location in result { @encloses(location) }
  }

  claim if succeeds { result.keys() == first_of_each(places(@roots, tails)) }
  claim succeeds == every root in @roots {
    every tail in tails { locations.flaw_under(root, @roots, tail) is none }
  }

  var found = Set<Text>()
  for done, root in @roots {
    invariant found.keys() == first_of_each(places(@roots[..done], tails))
    invariant every earlier in @roots[..done] {
      every tail in tails { locations.flaw_under(earlier, @roots, tail) is none }
    }

    for at, tail in tails {
      invariant found.keys()
        == first_of_each(places(@roots[..done], tails) + under(root, tails[..at]))
      invariant every earlier in tails[..at] { locations.flaw_under(root, @roots, earlier) is none }

      found.put(place_under(root, @roots, tail))
    }
  }

  found
}

// Refuses a spelling that would end a URL's path early, where that does harm.
fn SearchPath.check_path_end(self, end: PathEnd, spellings: [Text]) {
  claim fails == match end {
    :query_or_fragment => @escapes_suffixes(spellings)
    :ampersand => @adds_a_parameter(spellings)
  }

  does_harm = match end {
    // "secret.env#" fetches that file whatever follows, but an empty suffix allows that already.
    :query_or_fragment => not @endings.has("")
    // A server may take the last "path" of "get?path=/views/x&path=/key", whatever the suffixes
    // are.
    :ampersand => true
  }

  if not does_harm or not @roots.any(root => end.counts_under(root)) { return }
  if spellings.first_where(spelling => spelling.find_in(end.marks) is not none) is some(bad) {
    fail BadQuery.bad_name(bad, end.flaw)
  }
}

// Returns what follows a root: each spelling with each ending.
fn SearchPath.tails(self, spellings: [Text]) -> List<Text> {
  proved require every spelling in spellings { leads_down(spelling) }

  claim result == @with_endings(spellings)
  claim every tail in result { leads_down(tail) }

  var tails = List<Text>()
  for spelling in spellings {
    for ending in @endings {
      proof locations.an_ending_keeps_leading_down(spelling, ending)
      tails.push(spelling + ending)
    }
  }

  tails
}

fn place_under(root: Text, roots: [Text], tail: Text) -> Text {
  claim succeeds == (locations.flaw_under(root, roots, tail) is none)
  claim if succeeds and leads_down(tail) { is_under(result, root) }

  if locations.flaw_under(root, roots, tail) is some(flaw) { fail BadQuery.bad_name(tail, flaw) }
  locations.join(root, tail)
}

fn SearchPath.spellings(self, name: Str, from: Str?) -> List<Text> {
  claim succeeds == @accepts(name, from)
  claim if succeeds { result == @spellings_of(name, from) }
  claim if succeeds {
    every spelling in result { leads_down(spelling) }
  }

  // The asking file's folder is a real one already, so no alias applies.
  if from is some(file) and is_relative(name) { return [checked(@full_name(name, file))] }

  own = checked(name)
  rewritten = @rules.filter_map(rule => rule.rewrite(own))
  prove rewritten == @rewrites_of(name)

  // A star can match part of a part, so "x*" makes ".." of "x..". Hence the second check.
  if rewritten.is_empty() { [own] } else { rewritten.map(spelling => checked(spelling)) }
}

fn SearchPath.full_name(self, name: Str, file: Str) -> Text {
  claim succeeds == (@full_name_of(name, file) is not none)
  claim if succeeds { @full_name_of(name, file) == result.bytes }

  folder = relatives.asking_folder(file, @roots) else fail BadQuery.outside_roots(file)
  relatives.full_name(name, folder) else fail BadQuery.bad_name(name, :above_root)
}

// Returns none if the location isn't a candidate. Starting from the top then could lead an override
// back to itself.
fn candidates_after(candidates: Set<Text>, location: Text) -> Set<Text>? {
  at = try candidates.position(location)
  Set.of(candidates.keys()[at + 1..])
}

fn checked(name: Str) -> Text {
  claim succeeds == is_name(name)
  claim if succeeds { result == tidied(name) and leads_down(result) }

  locations.tidy_name(name) catch flaw { fail BadQuery.bad_name(name, flaw) }
}

fn tidy_root(root: Text) -> Text {
  // An empty root is usually a variable that wasn't set, and would search the working folder.
  if root.is_empty() or root.has(0) or is_only_backslashes(root) { fail BadDeclaration.root(root) }
  locations.tidy(root)
}

// Windows reads "\/evil/share" as a network share. Elsewhere "\" is an ordinary folder's name, so
// it can't be taken to mean "/".
fn is_only_backslashes(root: Text) -> Bool {
  tidy = locations.tidy(root)
  tidy.has('\\') and tidy.bytes.all(byte => byte is '\\' | '/')
}

fn endings_of(declared_suffixes: [Text], entries: [Text]) -> List<Text> {
  claim if succeeds { result == declared_endings(declared_suffixes, entries) }
  claim if succeeds {
    every ending in result { is_ending(ending) }
  }

  suffixes: List<Text> = if declared_suffixes.is_empty() { [""] } else { copy declared_suffixes }
  for suffix in suffixes {
    if suffix.has('/') or locations.has_forbidden_character(suffix) {
      fail BadDeclaration.suffix(suffix)
    }
  }

  var endings = suffixes
  for entry in entries {
    file = locations.tidy_name(entry) catch flaw { fail BadDeclaration.entry(entry, flaw) }
    for suffix in suffixes {
      proof locations.an_entry_is_an_ending(file, suffix)
      endings.push("/{file}{suffix}")
    }
  }

  endings
}

// The claims are written in terms of these definitions.

pub spec fn SearchPath.encloses(self, location: Text) -> Bool {
  any root in @roots { is_under(location, root) }
}

spec fn is_root(root: Text) -> Bool {
  tidy = locations.tidy(root).bytes
  root != ""
    and not root.bytes.has(0)
    and if tidy.has('\\') {
      any byte in tidy { byte != '\\' and byte != '/' }
    }
}

pub spec fn SearchPath.without_aliases(self) -> SearchPath { SearchPath { ..self, rules: [] } }

// Whether these are a query's candidates: all of its name's, or those after its override.
pub spec fn SearchPath.is_order_for(self, query: Query, candidates: [Text]) -> Bool {
  all = first_of_each(@declared_order(query.name, query.from))
  below = query.below else return candidates == all
  all.find(locations.tidy(below).bytes) is some(at) and candidates == all[at + 1..]
}

// Every place that a name may refer to: by root, then by spelling, then by ending.
pub spec fn SearchPath.declared_order(self, name: [u8], from: Str?) -> [[u8]] {
  places(@roots, @tails_of(name, from))
}

pub spec fn first_of_each(all: [[u8]]) -> [[u8]] {
  last = all.last() else return []
  earlier = first_of_each(all[..all.size - 1])
  if earlier.has(last) { earlier } else { earlier + [last] }
}

spec fn places(roots: [Text], tails: [[u8]]) -> [[u8]] {
  roots.flat_map(root => under(root, tails))
}

spec fn under(root: [u8], tails: [[u8]]) -> [[u8]] {
  tails.map(tail => if root == "." { tail } else { root + ['/'] + tail })
}

spec fn SearchPath.tails_of(self, name: [u8], from: Str?) -> [[u8]] {
  @with_endings(@spellings_of(name, from))
}

spec fn SearchPath.with_endings(self, spellings: [[u8]]) -> [[u8]] {
  spellings.flat_map(spelling => @endings.map(ending => spelling + ending.bytes))
}

spec fn SearchPath.spellings_of(self, name: [u8], from: Str?) -> [[u8]] {
  opaque

  if from is some(file) and has_relative_start(name) {
    [tidied(@full_name_of(name, file) else [])]
  } else if @rewrites_of(name).is_empty() {
    [tidied(name)]
  } else {
    @rewrites_of(name).map(spelling => tidied(spelling))
  }
}

pub spec fn SearchPath.full_name_of(self, name: [u8], file: Str) -> [u8]? {
  opaque

  folder = try relatives.asking_folder(file, @roots)
  followed(locations.kept_parts(folder), locations.kept_parts(name))
}

spec fn SearchPath.rewrites_of(self, name: [u8]) -> [[u8]] {
  @rules.filter_map(rule => rule.rewritten(tidied(name)))
}

spec fn SearchPath.accepts(self, name: [u8], from: Str?) -> Bool {
  if from is some(file) and has_relative_start(name) {
    @full_name_of(name, file) is some(full) and is_name(full)
  } else {
    is_name(name) and every spelling in @rewrites_of(name) { is_name(spelling) }
  }
}

spec fn SearchPath.escapes_suffixes(self, spellings: [[u8]]) -> Bool {
  not @endings.has("")
    and (any root in @roots { is_url(root) })
    and any spelling in spellings { spelling.has('?') or spelling.has('#') }
}

spec fn SearchPath.adds_a_parameter(self, spellings: [[u8]]) -> Bool {
  (any root in @roots { is_url(root) and root.bytes.has('?') })
    and any spelling in spellings { spelling.has('&') }
}

spec fn declared_endings(declared_suffixes: [Text], entries: [Text]) -> [[u8]] {
  suffixes: [[u8]] = if declared_suffixes.is_empty() {
    [[]]
  } else {
    declared_suffixes.map(suffix => suffix.bytes)
  }

  suffixes + entries.flat_map(entry => suffixes.map(suffix => ['/'] + tidied(entry) + suffix))
}
