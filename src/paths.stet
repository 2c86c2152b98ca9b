// Turns a name into the locations that it may refer to, in order. Nothing here knows what exists.

must only panic explicitly

import ./locations { Flaw }

// Each case holds the text that was declared.
pub type BadDeclaration = root(Text) | suffix(Text) | entry(Text, Flaw)

BadDeclaration is Shown {
  fn text(self) -> Text {
    match self {
      :root(root) => "the root \"{root}\" is empty or has a NUL"
      :suffix(suffix) => "the suffix \"{suffix}\" has a slash, a backslash or a NUL"
      :entry(entry, flaw) => "the entry name \"{entry}\" {flaw}"
    }
  }
}

pub data BadName { name: Text, flaw: Flaw }

BadName is Shown {
  fn text(self) -> Text { "the name \"{@name}\" {@flaw}" }
}

// Where to look for a name, and under which spellings. It never changes once it's made.
pub type SearchPath {
  roots: List<Text>,
  // What follows a name: each suffix, and then each entry name with each suffix.
  endings: List<Text>,
}

// Every list is in order of preference. With no suffixes, a name is tried as it's written, and the
// suffix "" does that among others. Entries are what to look for when a name is a folder's.
pub fn SearchPath.new(roots: [Text], suffixes: [Text] = [], entries: [Text] = []) -> SearchPath
    fails BadDeclaration {
  SearchPath { roots: roots.map(tidy_root), endings: endings_of(suffixes, entries) }
}

// Returns every location that a name may refer to, with the most preferred first. One that can be
// reached in several ways, as when roots overlap, is listed at its first place only.
pub fn SearchPath.candidates(self, name: Str) -> List<Text> fails BadName {
  spelling = locations.tidy_name(name) catch flaw { fail BadName { name, flaw } }
  var found = Set<Text>()
  for root in @roots {
    base = locations.join(root, spelling)
    for ending in @endings { found.put(base + ending) }
  }

  found.into_list()
}

fn tidy_root(root: Text) -> Text {
  // An empty root is usually a variable that wasn't set, and would search the working folder.
  if root.is_empty() or root.has(0) { fail BadDeclaration.root(root) }
  locations.tidy(root)
}

fn endings_of(declared_suffixes: [Text], entries: [Text]) -> List<Text> {
  suffixes: List<Text> = if declared_suffixes.is_empty() { [""] } else { declared_suffixes }
  for suffix in suffixes {
    if suffix.has('/') or locations.has_forbidden_character(suffix) {
      fail BadDeclaration.suffix(suffix)
    }
  }

  var endings = suffixes
  for entry in entries {
    tidied = locations.tidy_name(entry) catch flaw { fail BadDeclaration.entry(entry, flaw) }
    for suffix in suffixes { endings.push("/{tidied}{suffix}") }
  }

  endings
}
