// Turns a name into the locations that it may refer to, in order. Nothing here knows what exists.

must only panic explicitly

import ./aliases { Alias, Rule }
import ./locations { Flaw }
import ./lookups { Lookup }
import ./resolutions { Resolution }

// Each case holds what was declared.
pub type BadDeclaration = root(Text) | alias(Alias) | suffix(Text) | entry(Text, Flaw)

const alias_advice = "needs two relative names, and one * in the pattern if there's any in either"

BadDeclaration is Shown {
  fn text(self) -> Text {
    match self {
      :root(root) => "the root \"{root}\" is empty or has a NUL"
      :alias(alias) => "the alias from \"{alias.pattern}\" to \"{alias.target}\" {alias_advice}"
      :suffix(suffix) => "the suffix \"{suffix}\" has a slash, a backslash or a NUL"
      :entry(entry, flaw) => "the entry name \"{entry}\" {flaw}"
    }
  }
}

// If an alias brought the flaw about, `name` is the spelling that the alias gave.
pub data BadName { name: Text, flaw: Flaw }

BadName is Shown {
  fn text(self) -> Text { "the name \"{@name}\" {@flaw}" }
}

// Where to look for a name, and under which spellings. It never changes once it's made.
pub type SearchPath {
  roots: List<Text>,
  rules: List<Rule>,
  // What follows a name: each suffix, and then each entry name with each suffix.
  endings: List<Text>,
}

// Every list is in order of preference. With no suffixes, a name is tried as it's written, and the
// suffix "" does that among others. Entries are what to look for when a name is a folder's.
pub fn SearchPath.new(
  roots: [Text],
  aliases: [Alias] = [],
  suffixes: [Text] = [],
  entries: [Text] = [],
) -> SearchPath fails BadDeclaration {
  SearchPath {
    roots: roots.map(tidy_root),
    rules: aliases.map(alias => Rule.of(alias) else fail BadDeclaration.alias(alias)),
    endings: endings_of(suffixes, entries),
  }
}

// Returns every location that a name may refer to, with the most preferred first. One that can be
// reached in several ways, as when roots overlap, is listed at its first place only.
pub fn SearchPath.candidates(self, name: Str) -> List<Text> fails BadName {
  @candidate_set(name).into_list()
}

// Starts a lookup, whose requests the caller then answers.
pub fn SearchPath.start(self, name: Str) -> Lookup fails BadName { Lookup(@candidate_set(name)) }

// Runs a whole lookup, for a caller that can say at once whether a location exists.
pub fn SearchPath.resolve<E>(self, name: Str, exists: fn(Str) -> Bool fails E) -> Resolution
    fails BadName | E {
  var lookup = @start(name)
  lookup.run(exists)
}

fn SearchPath.candidate_set(self, name: Str) -> Set<Text> {
  spellings = @spellings(name)
  var found = Set<Text>()
  for root in @roots {
    for spelling in spellings {
      base = locations.join(root, spelling)
      for ending in @endings { found.put(base + ending) }
    }
  }

  found
}

fn SearchPath.spellings(self, name: Str) -> List<Text> {
  tidied = checked(name)

  // A star can match part of a part, so "x*" makes ".." of "x..". Hence the second check.
  rewritten = @rules.filter_map(rule => rule.rewrite(tidied)).map(spelling => checked(spelling))
  if rewritten.is_empty() { [tidied] } else { rewritten }
}

fn checked(name: Str) -> Text {
  locations.tidy_name(name) catch flaw { fail BadName { name, flaw } }
}

fn tidy_root(root: Text) -> Text {
  // An empty root is usually a variable that wasn't set, and would search the working folder.
  if root.is_empty() or root.has(0) { fail BadDeclaration.root(root) }
  locations.tidy(root)
}

fn endings_of(declared_suffixes: [Text], entries: [Text]) -> List<Text> {
  suffixes: List<Text> = if declared_suffixes.is_empty() { [""] } else { declared_suffixes }
  for suffix in suffixes {
    if suffix.has('/') or locations.has_forbidden_character(suffix) {
      fail BadDeclaration.suffix(suffix)
    }
  }

  var endings = suffixes
  for entry in entries {
    tidied = locations.tidy_name(entry) catch flaw { fail BadDeclaration.entry(entry, flaw) }
    for suffix in suffixes { endings.push("/{tidied}{suffix}") }
  }

  endings
}
