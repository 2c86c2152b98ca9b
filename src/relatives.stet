// Works out the full name that a relative one, such as "./row" or "../layout", stands for.

must only panic explicitly

import ./locations { is_inside, is_step, kept_parts, leads_down, parts_of }
import ./urls { is_url }

// The tidy location of the file that asks, as each kind of root reads it.
type AskingFile { as_path: Text, as_url: Text }
  claim @as_url == @as_path or @as_url == @as_path.bytes + ['/']

pub fn is_relative(name: Str) -> Bool {
  claim result == has_relative_start(name)

  name.cut('/').0 is "." | ".."
}

// Returns a file's folder, without the innermost of some tidy roots that holds the file, or none if
// none does. That root's own folder is "".
pub fn asking_folder(location: Str, roots: [Text]) -> Text? {
  claim never panics
  claim if result is some(folder) { folder == "" or leads_down(folder) }
  claim (result is none) == every root in roots { held_by(root, roots, location) is none }
  claim if result is some(folder) {
    any root in roots {
      held_by(root, roots, location) == folder and is_innermost(root, roots, location)
    }
  }

  // `as_url` is the longer, so this misses no root of either kind.
  file = AskingFile(location)
  around = roots.filter(root => is_inside(file.as_url, root)).sorted_by(root => -prefix_size(root))

  // An outer root may hold what an inner one doesn't, if the path ends sooner under it.
  for at, root in around {
    invariant every inner in around[..at] { held_by(inner, roots, location) is none }

    if file.folder_under(root, roots) is some(folder) {
      prove roots.has(root) and held_by(root, roots, location) == folder
      prove every other in roots {
        if held_by(other, roots, location) is not none {
          is_inside(file.as_url, other) and prefix_size(other) <= prefix_size(root)
        }
      }

      prove is_innermost(root, roots, location)
      return folder
    }
  }

  none
}

fn AskingFile.new(location: Str) -> AskingFile {
  claim never panics
  claim result.as_path == locations.tidy(location)

  // A URL keeps its final slash, since "a/" has to have the same folder as "a/?x".
  as_path = locations.tidy(location)
  has_final_slash = location.ends_with("/") or location.ends_with("/.")
  as_url: Text = if has_final_slash { "{as_path}/" } else { as_path }
  AskingFile { as_path, as_url }
}

// Returns its folder without a root, or none if that root doesn't hold it.
fn AskingFile.folder_under(self, root: Text, roots: [Text]) -> Text? {
  claim never panics
  claim if result is some(folder) {
    is_inside(@as_url, root) and (folder == "" or leads_down(folder))
  }

  claim if @path_from(root) is some(path)
      and (every part in folder_of(path) { is_step(part) })
      and not locations.has_forbidden_character(path)
      and locations.flaw_under(root, roots, path) is none {
    result is some(folder) and kept_parts(folder) == folder_of(path)
  } else {
    result is none
  }

  path = try @path_from(root)
  folder = try folder_in(path)
  if locations.has_forbidden_character(path) { return none }
  if locations.flaw_under(root, roots, path) is none { folder } else { none }
}

// Returns the path from a root to it. Under a URL, that leaves out a query or a fragment, and may
// end at a folder, as "a/" does. Under a file path, it has to end with a file's name.
fn AskingFile.path_from(self, root: Text) -> Str? {
  from self

  spec place = if is_url(root) { @as_url } else { @as_path }
  claim never panics
  claim if not is_inside(place, root) { result is none }
  claim every rest: Text {
    if is_joined(place, root, rest) {
      if is_url(root) {
        result is some(path) and urls.is_path_of(path, rest, root)
      } else if rest.bytes.parts('/').last() is some(name) and is_step(name) {
        result == rest
      } else {
        result is none
      }
    }
  }

  if is_url(root) { return urls.path_in(try after_root(@as_url, root), root) }
  path = try after_root(@as_path, root)
  if goes_down(path.cut_last('/').1 else path) { path } else { none }
}

fn after_root(place: Text, root: Text) -> Str? {
  from place

  if is_inside(place, root) { place[prefix_size(root)..] } else { none }
}

// Returns a path without its last part, or none if that doesn't lead down. `is_inside` can't tell,
// since it accepts "app/../key" for "app", and "/etc/key" for ".".
fn folder_in(path: Str) -> Str? {
  claim never panics
  claim (result is not none) == every part in folder_of(path) { is_step(part) }
  claim if result is some(folder) {
    kept_parts(folder) == folder_of(path) and (folder == "" or leads_down(folder))
  }

  (folder, last) = path.cut_last('/')
  if last is none { return "" }
  proof parts_join(folder, '/', last else "")
  prove folder_of(path) == folder.bytes.parts('/')
  if folder.split('/').all(part => goes_down(part)) { folder } else { none }
}

// Takes the asking file's folder, and returns none if the name goes up past its root. The result
// still has to be checked as a name, since it may be empty or have a later "..".
pub fn full_name(name: Str, folder: Str) -> Text? {
  claim result == followed(kept_parts(folder), kept_parts(name))

  steps = parts_of(folder)
  parts = parts_of(name)
  ups = parts.find_where(part => part != "..") else parts.size
  proof followed_at_once(kept_parts(folder), parts, ups)
  if ups > steps.size { return none }
  (steps[..steps.size - ups] + parts[ups..]).join("/")
}

fn goes_down(part: Str) -> Bool {
  part is not "" | "." | ".." and not locations.has_forbidden_character(part)
}

// Returns how much of a location a root takes up, with its slash.
fn prefix_size(root: Text) -> Int {
  if root == "." { 0 } else { root.size + 1 }
}

proof fn followed_at_once(folder: [[u8]], parts: [[u8]], ups: Int) {
  require 0 <= ups <= parts.size, every at in 0..ups { parts[at] == ".." }
  require ups == parts.size or parts[ups] != ".."

  claim followed(folder, parts)
    == if ups > folder.size { none } else { (folder[..folder.size - ups] + parts[ups..]).join("/") }

  if ups > 0 and folder.size > 0 {
    followed_at_once(folder[..folder.size - 1], parts[1..], ups - 1)
  }
}

// The claims are written in terms of these definitions.

pub spec fn has_relative_start(name: [u8]) -> Bool {
  name == "." or name == ".." or name.starts_with("./") or name.starts_with("../")
}

spec fn is_joined(file: [u8], root: [u8], steps: [u8]) -> Bool {
  file == if root == "." { steps } else { root + ['/'] + steps }
}

spec fn held_by(root: Text, roots: [Text], file: Str) -> Text? {
  AskingFile(file).folder_under(root, roots)
}

// Whether a root is inside every other one that holds a file.
spec fn is_innermost(root: Text, roots: [Text], file: Str) -> Bool {
  every other in roots {
    if held_by(other, roots, file) is not none { other == root or is_inside(root, other) }
  }
}

spec fn folder_of(path: [u8]) -> [[u8]] { path.parts('/')[..path.parts('/').size - 1] }

// The name that some parts lead to from a folder, or none if they go up from the top.
pub spec fn followed(folder: [[u8]], parts: [[u8]]) -> [u8]? {
  if parts.is_empty() or parts[0] != ".." { return (folder + parts).join("/") }
  if folder.is_empty() { none } else { followed(folder[..folder.size - 1], parts[1..]) }
}
