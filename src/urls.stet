// What a client or a server may read in a location that's a URL.

must only panic explicitly

import ./locations { Flaw }

// The characters that end a URL's path.
pub table PathEnd   | marks: AsciiSet | flaw: Flaw {
  query_or_fragment | ascii_set("?#") | :query_or_fragment
  ampersand         | ascii_set("&")  | :ampersand
}

// An "&" ends only a path that's in a query, as that of the root "https://h/get?path=/views" is.
pub fn PathEnd.counts_under(self, root: Str) -> Bool {
  (self == :query_or_fragment or root.has('?')) and is_url(root)
}

// Whether tidy text starts like "https://host", "file:/srv" or "//host", and not like "C:/srv" or
// "C:\srv".
pub fn is_url(location: Str) -> Bool {
  (first, _) = location.cut('/').0.cut('\\')

  // Tidying makes "/" of the root "//", and "m:/" of "m://". No other tidy text ends in a slash,
  // and `join` puts the second one back, so each of their candidates starts like a URL.
  stops_before_host = location.ends_with("/")
  (first.size > 2 and first.has(':')) or location.contains("//") or stops_before_host
}

// Returns the flaw that a client or a server may read in what follows a URL's root. A client drops
// tabs and line breaks, and reads "%2e" as a dot. A server may decode slashes too.
pub fn flaw_in(tail: Str, root: Str) -> Flaw? {
  kept = tail.lower_ascii().replace("\t", "").replace("\n", "").replace("\r", "")
  if kept.starts_with("/") { return :absolute }
  decoded = kept.replace("%2e", ".").replace("%2f", "/").replace("%5c", "/")
  climbs =
    decoded.split('/').any(part => part.starts_with("..") and may_end_part(part.get(2), root))
  if climbs { :parent_part } else { none }
}

// A client drops final spaces and controls, and some servers end a part at a ";" or a "%00".
fn may_end_part(next: u8?, root: Str) -> Bool {
  byte = next else return true
  byte is 0..=32 | ';' | '%'
    or PathEnd.all.any(end => end.marks.has(byte) and end.counts_under(root))
}

// Takes what follows a URL's root, and returns it up to where the path ends.
pub fn path_in(rest: Str, root: Str) -> Str {
  from rest

  claim never panics
  claim if is_url(root) { is_path_of(result, rest, root) }

  var path = rest
  for end in PathEnd.all {
    if end.counts_under(root) and path.find_in(end.marks) is some(at) { path = path[..at] }
  }

  path
}

// The claims are written in terms of these definitions.

pub spec fn is_path_of(path: [u8], rest: [u8], root: [u8]) -> Bool {
  rest.starts_with(path)
    and (path.size == rest.size or ends_path(rest[path.size], root))
    and every byte in path { not ends_path(byte, root) }
}

spec fn ends_path(byte: u8, root: [u8]) -> Bool {
  byte == '?' or byte == '#' or (byte == '&' and root.has('?'))
}
