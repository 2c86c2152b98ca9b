// Works out the full name that a relative one, such as "./row" or "../layout", stands for.

must only panic explicitly

import ./locations { is_inside, kept_parts, leads_down, parts_of }
import ./urls { is_url }

pub fn is_relative(name: Str) -> Bool {
  claim result == has_relative_start(name)

  name.cut('/').0 is "." | ".."
}

// Returns a location without the innermost of some tidy roots that holds it, or none if none does.
// Under a URL, it ends with an empty query.
pub fn without_root(file: Str, roots: [Text]) -> Text? {
  claim never panics
  claim if result is some(steps) { leads_down(steps) }
  claim (result is none) == every root in roots { held_by(root, roots, file) is none }
  claim if result is some(steps) {
    any root in roots {
      held_by(root, roots, file) == steps and is_innermost(root, roots, file)
    }
  }

  (as_path, as_url) = (locations.tidy(file), tidy_url(file))
  around = roots
    .filter(root => is_inside(if is_url(root) { as_url } else { as_path }, root))
    .sorted_by(root => -prefix_size(root))

  // An outer root may hold what an inner one doesn't, if the path ends sooner under it.
  for at, root in around {
    invariant every inner in around[..at] { held_by(inner, roots, file) is none }

    if steps_from(root, roots, if is_url(root) { as_url } else { as_path }) is some(steps) {
      prove roots.has(root) and held_by(root, roots, file) == steps
      prove every other in roots {
        if held_by(other, roots, file) is not none { prefix_size(other) <= prefix_size(root) }
      }

      prove every other in roots {
        if held_by(other, roots, file) is not none {
          other == "." or (as_path.bytes + ['/']).starts_with(other.bytes + ['/'])
        }
      }

      prove is_innermost(root, roots, file)
      return steps
    }
  }

  none
}

// Keeps a final slash, since "a/" has to have the same folder as "a/?x".
fn tidy_url(file: Str) -> Text {
  place = locations.tidy(file)
  if file.ends_with("/") or file.ends_with("/.") { "{place}/" } else { place }
}

// Returns what leads from a root to a place, or none if no name could lead there.
fn steps_from(root: Text, roots: [Text], place: Text) -> Text? {
  claim never panics
  claim if result is some(steps) { leads_down(steps) }
  claim if not is_inside(place, root) { result is none }
  claim every rest: Text {
    if is_joined(place, root, rest) {
      steps = if is_url(root) { with_empty_query(rest, root) } else { rest }
      if leads_down(steps) and locations.flaw_under(root, roots, steps) is none {
        result == steps
      } else {
        result is none
      }
    }
  }

  if not is_inside(place, root) { return none }
  rest = place[prefix_size(root)..]
  steps: Text = if is_url(root) { with_empty_query(rest, root) } else { rest }

  // `is_inside` also accepts "app/../key" for "app", and "/etc/key" for ".".
  if not steps.split('/').all(part => goes_down(part)) { return none }
  if locations.flaw_under(root, roots, steps) is none { steps } else { none }
}

// Takes what follows a URL's root, and puts a "?" in place of whatever follows its path. That
// gives even "a/" a last part, which stands for the file.
fn with_empty_query(rest: Str, root: Text) -> Text {
  claim never panics
  claim result == urls.path_in(rest, root).bytes + ['?']

  "{urls.path_in(rest, root)}?"
}

// Takes the asking file without its root, and returns none if the name goes up past that root. The
// result still has to be checked as a name, since it may be empty or have a later "..".
pub fn full_name(name: Str, file: Str) -> Text? {
  claim result == followed(folder_of(file), kept_parts(name))

  steps = file.split('/').list()
  parts = parts_of(name)
  ups = parts.find_where(part => part != "..") else parts.size
  proof followed_at_once(folder_of(file), parts, ups)
  if ups >= steps.size { return none }
  (steps[..steps.size - 1 - ups] + parts[ups..]).join("/")
}

fn goes_down(part: Str) -> Bool {
  part is not "" | "." | ".." and not locations.has_forbidden_character(part)
}

// Returns how much of a location a root takes up, with its slash.
fn prefix_size(root: Text) -> Int {
  if root == "." { 0 } else { root.size + 1 }
}

proof fn followed_at_once(folder: [[u8]], parts: [[u8]], ups: Int) {
  require 0 <= ups <= parts.size, every at in 0..ups { parts[at] == ".." }
  require ups == parts.size or parts[ups] != ".."

  claim followed(folder, parts)
    == if ups > folder.size { none } else { (folder[..folder.size - ups] + parts[ups..]).join("/") }

  if ups > 0 and folder.size > 0 {
    followed_at_once(folder[..folder.size - 1], parts[1..], ups - 1)
  }
}

// The claims are written in terms of these definitions.

pub spec fn has_relative_start(name: [u8]) -> Bool {
  name == "." or name == ".." or name.starts_with("./") or name.starts_with("../")
}

spec fn is_joined(file: [u8], root: [u8], steps: [u8]) -> Bool {
  file == if root == "." { steps } else { root + ['/'] + steps }
}

spec fn held_by(root: Text, roots: [Text], file: Str) -> Text? {
  steps_from(root, roots, if is_url(root) { tidy_url(file) } else { locations.tidy(file) })
}

// Whether a root is inside every other one that holds a file.
spec fn is_innermost(root: Text, roots: [Text], file: Str) -> Bool {
  every other in roots {
    if held_by(other, roots, file) is not none { other == root or is_inside(root, other) }
  }
}

pub spec fn folder_of(file: [u8]) -> [[u8]] { file.parts('/')[..file.parts('/').size - 1] }

// The name that some parts lead to from a folder, or none if they go up from the top.
pub spec fn followed(folder: [[u8]], parts: [[u8]]) -> [u8]? {
  if parts.is_empty() or parts[0] != ".." { return (folder + parts).join("/") }
  if folder.is_empty() { none } else { followed(folder[..folder.size - 1], parts[1..]) }
}
