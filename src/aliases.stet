// Rewrites a name by a pattern, as "@ui/*" to "widgets/*" does.

must only panic explicitly

import ./locations

// A pattern matches a whole name. It may have one "*", which matches any text, even none or some
// with slashes. That text replaces each "*" in the target.
pub data Alias { pattern: Text, target: Text }

// An alias that has been checked. If `after_star` is none, the pattern is just `before_star`.
pub type Rule { before_star: Text, after_star: Text?, target: Text }

// Returns none if either side isn't a name, or if the stars have no clear meaning.
pub fn Rule.of(alias: Alias) -> Rule? {
  pattern = locations.tidy_name(alias.pattern) catch _ { return none }
  target = locations.tidy_name(alias.target) catch _ { return none }
  (before_star, rest) = pattern.cut('*')
  has_stray_star = if rest is some(after) { after.has('*') } else { target.has('*') }
  if has_stray_star { return none }
  Rule { before_star, after_star: rest, target }
}

// Returns the name's new spelling, or none if the pattern doesn't match it.
pub fn Rule.rewrite(self, name: Str) -> Text? {
  rest = try name.strip_prefix(@before_star)
  if @after_star is some(after) { return @target.replace("*", try rest.strip_suffix(after)) }
  if rest.is_empty() { @target } else { none }
}
