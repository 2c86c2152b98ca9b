// Finds which location a short name refers to, across ordered roots, aliases and suffixes. The
// package reads no files: it asks its caller which locations exist.

pub module

must only panic explicitly

import ./src/aliases
import ./src/locations
import ./src/paths

// Where to look, and under which spellings.
pub type SearchPath = paths.SearchPath
pub type Alias = aliases.Alias

// What can be refused.
pub type BadDeclaration = paths.BadDeclaration
pub type BadName = paths.BadName
pub type Flaw = locations.Flaw
