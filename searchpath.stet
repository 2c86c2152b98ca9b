// Finds which location a short name refers to, across ordered roots, aliases and suffixes. The
// package reads no files: it asks its caller which locations exist.

pub module

must only panic explicitly

import ./src/aliases
import ./src/caches
import ./src/entries
import ./src/locations
import ./src/lookups
import ./src/paths
import ./src/resolutions

// Where to look, and under which spellings.
pub type SearchPath = paths.SearchPath
pub type Alias = aliases.Alias

// One search, and its result.
pub type Query = paths.Query
pub type Extent = lookups.Extent
pub type Lookup = lookups.Lookup
pub type Verdict = lookups.Verdict
pub type Resolution = resolutions.Resolution
pub type Probe = resolutions.Probe

// Remembered lookups, and what a change does to them.
pub type Cache = caches.Cache
pub type Pending = caches.Pending
pub type Status = caches.Status
pub type Affected = caches.Affected
pub type Effect = entries.Effect

// What can be refused.
pub type BadAnswer = lookups.BadAnswer
pub type BadDeclaration = paths.BadDeclaration
pub type BadLookup = caches.BadLookup
pub type BadQuery = paths.BadQuery
pub type Flaw = locations.Flaw
