// Rewrites a name by a pattern, as "@ui/*" to "widgets/*" does.

must only panic explicitly

import ./locations { is_name, tidied }

// A pattern matches a whole name. It may have one "*", which matches any text, even none or some
// with slashes. That text replaces each "*" in the target.
pub data Alias { pattern: Text, target: Text }

// An alias that has been checked. If `after_star` is none, the pattern is just `before_star`.
pub type Rule {
  before_star: Text,
  after_star: Text?,
  target: Text,
  // Whether the target started with "./" before it was tidied.
  had_dot: Bool,
}

// Returns none if either side isn't a name, or if the stars have no clear meaning.
pub fn Rule.of(alias: Alias) -> Rule? {
  claim (result is not none) == alias.is_valid()
  claim if result is some(rule) { rule.stands_for(alias) }

  pattern = locations.tidy_name(alias.pattern) catch _ { return none }
  target = locations.tidy_name(alias.target) catch _ { return none }
  (before_star, rest) = pattern.cut('*')
  has_stray_star = if rest is some(after) { after.has('*') } else { target.has('*') }
  if has_stray_star { return none }
  Rule { before_star, after_star: rest, target, had_dot: alias.target.starts_with("./") }
}

// Returns the name's new spelling, or none if the pattern doesn't match it.
pub fn Rule.rewrite(self, name: Str) -> Text? {
  claim result == @rewritten(name)

  rest = try name.strip_prefix(@before_star)
  after = @after_star else return if rest.is_empty() { @target } else { none }
  spelling = @target.replace("*", try rest.strip_suffix(after))

  // The "./" of "./*" is all that keeps the star's text from starting the spelling.
  if @had_dot and spelling.starts_with("/") { "./{spelling}" } else { spelling }
}

// The claims are written in terms of these definitions.

pub spec fn Alias.is_valid(self) -> Bool {
  is_name(@pattern) and is_name(@target) and match tidied(@pattern).cut('*').1 {
    some(after_star) => not after_star.has('*')
    none => not tidied(@target).has('*')
  }
}

pub spec fn Rule.stands_for(self, alias: Alias) -> Bool {
  @target == tidied(alias.target)
    and @had_dot == alias.target.bytes.starts_with("./")
    and not @before_star.bytes.has('*')
    and tidied(alias.pattern)
      == @before_star.bytes + if @after_star is some(after) { ['*'] + after.bytes } else { [] }
}

pub spec fn Rule.rewritten(self, name: [u8]) -> [u8]? {
  opaque

  after = @after_star else return if name == @before_star { @target.bytes } else { none }
  (from, to) = (@before_star.size, name.size - after.size)
  if from > to or name[..from] != @before_star or name[to..] != after { return none }
  spelling = @target.bytes.replace("*", name[from..to])
  if @had_dot and spelling.starts_with("/") { ['.', '/'] + spelling } else { spelling }
}
