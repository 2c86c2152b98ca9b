// Works out the full name that a relative one, such as "./row" or "../layout", stands for.

must only panic explicitly

import ./locations { is_inside, kept_parts, leads_down, parts_of }

pub fn is_relative(name: Str) -> Bool {
  claim result == has_relative_start(name)

  name.cut('/').0 is "." | ".."
}

// Returns a tidy location without the innermost of some tidy roots, or none if no root holds it.
pub fn without_root(file: Text, roots: [Text]) -> Str? {
  claim never panics
  claim if result is some(steps) {
    any root in roots {
      is_innermost(root, file, roots) and is_joined(file, root, steps)
    }
  }

  claim if result is some(steps) { leads_down(steps) }
  claim every root in roots {
    every steps: Text {
      if is_innermost(root, file, roots) and is_joined(file, root, steps) and leads_down(steps) {
        (result == steps) == (locations.flaw_under(root, roots, steps) is none)
      }
    }
  }

  around = roots.filter(root => is_inside(file, root))
  root = try around.max_by(root => prefix_size(root))
  steps = file[prefix_size(root)..]
  prove every other in roots {
    if is_innermost(other, file, roots) { other == root }
  }

  // `is_inside` also accepts "app/../key" for "app", and "/etc/key" for ".".
  if not steps.split('/').all(part => goes_down(part)) { return none }
  if locations.flaw_under(root, roots, steps) is none { steps } else { none }
}

// Takes the asking file without its root, and returns none if the name goes up past that root. The
// result still has to be checked as a name, since it may be empty or have a later "..".
pub fn full_name(name: Str, file: Str) -> Text? {
  claim result == followed(folder_of(file), kept_parts(name))

  steps = file.split('/').list()
  parts = parts_of(name)
  ups = parts.find_where(part => part != "..") else parts.size
  proof followed_at_once(folder_of(file), parts, ups)
  if ups >= steps.size { return none }
  (steps[..steps.size - 1 - ups] + parts[ups..]).join("/")
}

fn goes_down(part: Str) -> Bool {
  part is not "" | "." | ".." and not locations.has_forbidden_character(part)
}

// Returns how much of a location a root takes up, with its slash.
fn prefix_size(root: Text) -> Int {
  if root == "." { 0 } else { root.size + 1 }
}

proof fn followed_at_once(folder: [[u8]], parts: [[u8]], ups: Int) {
  require 0 <= ups <= parts.size, every at in 0..ups { parts[at] == ".." }
  require ups == parts.size or parts[ups] != ".."

  claim followed(folder, parts)
    == if ups > folder.size { none } else { (folder[..folder.size - ups] + parts[ups..]).join("/") }

  if ups > 0 and folder.size > 0 {
    followed_at_once(folder[..folder.size - 1], parts[1..], ups - 1)
  }
}

// The claims are written in terms of these definitions.

pub spec fn has_relative_start(name: [u8]) -> Bool {
  name == "." or name == ".." or name.starts_with("./") or name.starts_with("../")
}

spec fn is_joined(file: [u8], root: [u8], steps: [u8]) -> Bool {
  file == if root == "." { steps } else { root + ['/'] + steps }
}

// Whether a root is around a file, and is inside every other one that is.
spec fn is_innermost(root: Text, file: Text, roots: [Text]) -> Bool {
  is_inside(file, root) and every other in roots {
    if is_inside(file, other) { other == root or is_inside(root, other) }
  }
}

pub spec fn folder_of(file: [u8]) -> [[u8]] { file.parts('/')[..file.parts('/').size - 1] }

// The name that some parts lead to from a folder, or none if they go up from the top.
pub spec fn followed(folder: [[u8]], parts: [[u8]]) -> [u8]? {
  if parts.is_empty() or parts[0] != ".." { return (folder + parts).join("/") }
  if folder.is_empty() { none } else { followed(folder[..folder.size - 1], parts[1..]) }
}
