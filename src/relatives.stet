// Works out the full name that a relative one, such as "./row" or "../layout", stands for.

must only panic explicitly

import ./locations { is_inside, parts_of }

pub fn is_relative(name: Str) -> Bool { name.cut('/').0 is "." | ".." }

// Returns a tidy location without the innermost of some tidy roots, or none if no root holds it.
pub fn without_root(file: Text, roots: [Text]) -> Str? {
  around = roots.filter(root => is_inside(file, root))
  root = try around.max_by(root => prefix_size(root))
  steps = file[prefix_size(root)..]

  // `is_inside` also accepts "app/../key" for "app", and "/etc/key" for ".".
  goes_down = steps.split('/').all(part => part != "" and part != "." and part != "..")
  if not goes_down or locations.has_forbidden_character(steps) { return none }
  if locations.flaw_under(root, roots, steps) is none { steps } else { none }
}

// Takes the asking file without its root, and returns none if the name goes up past that root. The
// result still has to be checked as a name, since it may be empty or have a later "..".
pub fn full_name(name: Str, file: Str) -> Text? {
  steps = file.split('/').list()
  parts = parts_of(name)
  ups = parts.find_where(part => part != "..") else parts.size
  if ups >= steps.size { return none }
  (steps[..steps.size - 1 - ups] + parts[ups..]).join("/")
}

// Returns how much of a location a root takes up, with its slash.
fn prefix_size(root: Text) -> Int {
  if root == "." { 0 } else { root.size + 1 }
}
