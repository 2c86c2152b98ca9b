// Gives each name and location one spelling, so that they can be compared as text. Parts are
// separated by "/" on every system.

must only panic explicitly

part proofs/locations

import ./urls { is_url }

// Why some text can't be a name inside a root.
pub type Flaw =
  | empty
  | absolute
  | parent_part
  | above_root
  | forbidden_character
  | query_or_fragment
  | ampersand

Flaw is Shown {
  fn text(self) -> Text {
    match self {
      :empty => "is empty"
      :absolute => "is absolute"
      :parent_part => "has a .. part"
      :above_root => "goes up past the root of the file that asks"
      :forbidden_character => "has a backslash or a NUL"
      :query_or_fragment => "has a ? or a #, which would end a URL's path before the suffix"
      :ampersand => "has an &, which would start another parameter in a root's query"
    }
  }
}

// Returns a name without its empty and "." parts, or fails if it could lead outside a root.
pub fn tidy_name(name: Str) -> Text fails Flaw {
  claim succeeds == is_name(name)
  claim if succeeds { result == tidied(name) and leads_down(result) }

  if has_forbidden_character(name) { fail :forbidden_character }
  parts = parts_of(name)
  if parts.has("..") { fail :parent_part }
  joined = parts.join("/")
  if name.starts_with("/") or starts_with_drive(joined) { fail :absolute }
  if joined.is_empty() { fail :empty }
  proof kept_parts_lead_down(name)
  joined
}

// Returns a location without its empty and "." parts, or a final slash. So the top folder "/"
// becomes "", to which `join` adds the slash again. A ".." stays, since it may follow a link.
pub fn tidy(location: Str) -> Text {
  claim never panics

  anchor = anchor_of(location)
  rest = parts_of(location.trim_prefix(anchor)).join("/")
  if not rest.is_empty() { return anchor + rest }
  if anchor.is_empty() { "." } else { anchor.trim_suffix("/") }
}

// Returns the tidy location that this would be if its backslashes were slashes, or none if it has
// no backslash. That's only a guess, since outside Windows a file can have one in its name.
pub fn slashed(location: Str) -> Text? {
  claim never panics

  if location.has('\\') { tidy(location.replace("\\", "/")) } else { none }
}

// Takes a tidy folder and a tidy name, and returns a tidy location.
pub fn join(folder: Str, name: Str) -> Text {
  if folder == "." { name } else { "{folder}/{name}" }
}

// Returns why a tidy name with its ending can't go under one of some tidy roots. The ending has to
// be on, since it may finish what the name began, as ":x" does "c", or "e%2e" does "%2".
pub fn flaw_under(root: Str, roots: [Text], tail: Str) -> Flaw? {
  if is_url(root) { return urls.flaw_in(tail, root) }
  if root != "." { return none }

  // The tail is the whole candidate, and a caller with a URL for a root fetches any that's a URL.
  would_be_fetched = is_url(tail) and roots.any(other => is_url(other))
  if would_be_fetched or starts_with_drive(tail) { :absolute } else { none }
}

// Whether a tidy location is at some depth in a tidy folder. Everything counts as being in ".",
// since the working folder could be anywhere.
pub fn is_inside(location: Text, folder: Text) -> Bool {
  claim result == (folder == "." or location.bytes.starts_with(folder.bytes + ['/']))

  folder == "." or (location.starts_with(folder) and location.get(folder.size) == '/')
}

// Whether two tidy locations are the same, or one is inside the other.
pub fn overlap(a: Text, b: Text) -> Bool { a == b or is_inside(a, b) or is_inside(b, a) }

// Windows reads a backslash as a separator, and C reads a NUL as the end of a path.
pub fn has_forbidden_character(text: Str) -> Bool { text.has('\\') or text.has(0) }

fn starts_with_drive(name: Str) -> Bool { name.bytes is [letter, ':', ..] and letter.is_letter() }

pub fn parts_of(text: Str) -> List<Str> {
  claim result == kept_parts(text)

  text.split('/').filter(part => part != "" and part != ".")
}

// Returns the start of a location whose slashes all matter: that of "/srv", "//host/share",
// "https://host" or "file:///srv".
fn anchor_of(location: Str) -> Text {
  (first, rest) = location.cut('/')
  after = rest else return ""
  if first.is_empty() {
    return if after.starts_with("/") and not after.starts_with("//") { "//" } else { "/" }
  }

  if not first.ends_with(":") or not after.starts_with("/") { return "" }
  if after.starts_with("//") { "{first}///" } else { "{first}//" }
}

// The claims are written in terms of these definitions.

pub spec fn kept_parts(text: [u8]) -> [[u8]] {
  text.parts('/').filter(part => part != "" and part != ".")
}

pub spec fn tidied(name: [u8]) -> [u8] { kept_parts(name).join("/") }

// Whether some text is accepted as a name.
pub spec fn is_name(text: [u8]) -> Bool {
  not text.has('\\')
    and not text.has(0)
    and not text.starts_with("/")
    and not kept_parts(text).has("..")
    and tidied(text) != ""
    and not has_drive(tidied(text))
}

pub spec fn has_drive(path: [u8]) -> Bool { path is ['a'..='z' | 'A'..='Z', ':', ..] }

// Whether a location is a tidy root followed by steps down. Under ".", the steps come first, so
// they mustn't start like a drive.
pub spec fn is_under(location: [u8], root: [u8]) -> Bool {
  if root == "." {
    leads_down(location) and not has_drive(location)
  } else {
    location.starts_with(root + ['/']) and leads_down(location[root.size + 1..])
  }
}

// Whether some text may follow a name: a suffix, and perhaps steps down after that.
pub spec fn is_ending(ending: [u8]) -> Bool {
  (suffix, rest) = ending.cut('/')
  is_ordinary(suffix) and if rest is some(steps) { leads_down(steps) }
}

// Whether each part of a path is a step down into a folder, on any system.
pub spec fn leads_down(path: [u8]) -> Bool {
  every part in path.parts('/') { is_step(part) }
}

pub spec fn is_step(part: [u8]) -> Bool {
  part != "" and part != "." and part != ".." and is_ordinary(part)
}

// Whether some text has nothing that separates parts, or ends a path.
pub spec fn is_ordinary(text: [u8]) -> Bool {
  not text.has('/') and not text.has('\\') and not text.has(0)
}
