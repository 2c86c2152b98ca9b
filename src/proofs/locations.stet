part of locations

proof fn parts_are_within(text: [u8], byte: u8) {
  claim every part in text.parts('/') {
    not part.has('/') and if part.has(byte) { text.has(byte) }
  }

  end = text.find_or_end('/')
  if end < text.size { parts_are_within(text[end + 1..], byte) }
}

proof fn kept_parts_lead_down(name: [u8]) {
  require not name.has('\\'),
    not name.has(0),
    not kept_parts(name).has(".."),
    kept_parts(name).size > 0

  claim leads_down(kept_parts(name).join("/"))

  parts_are_within(name, '\\')
  parts_are_within(name, 0)
}

// A suffix only lengthens the last part, which can't make ".." of it, since it wasn't "" or ".".
proof fn a_suffix_keeps_leading_down(path: [u8], suffix: [u8]) {
  require leads_down(path), is_ordinary(suffix)

  claim leads_down(path + suffix)

  end = path.find_or_end('/')
  if end < path.size {
    prove path == path[..end] + ['/'] + path[end + 1..]
    a_suffix_keeps_leading_down(path[end + 1..], suffix)
  }
}

pub proof fn an_entry_is_an_ending(entry: [u8], suffix: [u8]) {
  require leads_down(entry), is_ordinary(suffix)

  claim is_ending(['/'] + entry + suffix)

  a_suffix_keeps_leading_down(entry, suffix)
}

pub proof fn an_ending_keeps_leading_down(path: [u8], ending: [u8]) {
  require leads_down(path), is_ending(ending)

  claim leads_down(path + ending)

  (suffix, rest) = ending.cut('/')
  a_suffix_keeps_leading_down(path, suffix)
  if rest is some(steps) { parts_join(path + suffix, '/', steps) }
}
