// Works out the full name that a relative one, such as "./row" or "../layout", stands for.

must only panic explicitly

import ./locations { is_inside, parts_of }

pub fn is_relative(name: Str) -> Bool { name.cut('/').0 is "." | ".." }

// Returns a tidy location without the innermost of some tidy roots, or none if no root holds it.
pub fn without_root(file: Text, roots: [Text]) -> Str? {
  around = roots.filter(root => is_inside(file, root))
  root = try around.max_by(root => prefix_size(root))
  steps = file[prefix_size(root)..]

  // `is_inside` also accepts "app/../key" for "app", and "/etc/key" for ".".
  goes_down = steps.split('/').all(part => part != "" and part != "." and part != "..")
  if not goes_down or locations.has_forbidden_character(steps) { return none }
  if locations.flaw_under(root, roots, steps) is none { steps } else { none }
}

// Takes the asking file without its root, and returns none if the name goes up past that root. The
// result still has to be checked as a name, since it may be empty or have a later "..".
pub fn full_name(name: Str, file: Str) -> Text? {
  steps = file.split('/').list()
  parts = parts_of(name)
  ups = parts.find_where(part => part != "..") else parts.size
  if ups >= steps.size { return none }
  (steps[..steps.size - 1 - ups] + parts[ups..]).join("/")
}

// Returns how much of a location a root takes up, with its slash.
fn prefix_size(root: Text) -> Int {
  if root == "." { 0 } else { root.size + 1 }
}

// The claims are written in terms of these definitions.

pub spec fn has_relative_start(name: [u8]) -> Bool {
  name == "." or name == ".." or name.starts_with("./") or name.starts_with("../")
}

// The name that some parts lead to from a folder, or none if they go up from the top.
pub spec fn followed(folder: [[u8]], parts: [[u8]]) -> [u8]? {
  if parts.is_empty() or parts[0] != ".." { return (folder + parts).join("/") }
  if folder.is_empty() { none } else { followed(folder[..folder.size - 1], parts[1..]) }
}
