// Finds the lookups that a change may affect, so that it needn't visit the rest.

must only panic explicitly

import sorted

import ./locations { overlap }
import ./paths { Query }

// The candidates are kept in order, so those in a folder are side by side. A key for each folder
// would do too, but a name of many parts would then take memory by the square of its size.
pub type Watchers { by_candidate: sorted.SortedMap<Text, Set<Query>> }
  claim @by_candidate.is_valid()

pub fn Watchers.new() -> Watchers { Watchers { by_candidate: sorted.SortedMap.new() } }

pub fn Watchers.add(edit self, query: Query, candidate: Text) {
  claim @has(query, candidate)
  claim every other: Query {
    every location: Text {
      if (old self).has(other, location) { @has(other, location) }
    }
  }

  @by_candidate.get_or_insert(candidate, Set()).add(query)
}

pub fn Watchers.remove(edit self, query: Query, candidate: Text) {
  claim every other: Query {
    every location: Text {
      if other != query and (old self).has(other, location) { @has(other, location) }
    }
  }

  edit watching = @by_candidate.get(candidate) else panic("each candidate of an entry is watched")
  watching.swap_remove(query)
  if watching.is_empty() { _ = @by_candidate.remove(candidate) }
}

// Returns the lookups with a candidate at, inside or around a tidy location.
pub fn Watchers.near(self, place: Text) -> Set<Query> {
  claim every query: Query {
    every location: Text {
      if @has(query, location) and overlap(location, place) { result.has(query) }
    }
  }

  var found = @starting_with(if place == "." { "" } else { "{place}/" })
  found.add_all(@around(place))

  // Every place counts as being in ".".
  for whole in [place, "."] {
    if @by_candidate.get(whole) is some(watching) { found.add_all(watching) }
  }

  found
}

pub fn Watchers.near_any(self, places: Set<Text>) -> Set<Query> {
  claim every query: Query {
    every location: Text {
      every place in places {
        if @has(query, location) and overlap(location, place) { result.has(query) }
      }
    }
  }

  var found = Set<Query>()
  for place in places {
    invariant every query: Query {
      every location: Text {
        every done in places {
          if not _rest.has(done) and @has(query, location) and overlap(location, done) {
            found.has(query)
          }
        }
      }
    }

    found.add_all(@near(place))
  }

  found
}

fn Watchers.around(self, place: Text) -> Set<Query> {
  claim every query: Query {
    every location: Text {
      if @has(query, location) and place.bytes.starts_with(location.bytes + ['/']) {
        result.has(query)
      }
    }
  }

  // Looking up every folder would take time by the square of the size. So this goes upward, and
  // skips the folders that sort between one and the candidate before it.
  var found = Set<Query>(), limit = place.size
  while place.bytes[..limit].find_last('/') is some(end) {
    invariant every query: Query {
      every location: Text {
        if @has(query, location)
            and location.size >= limit
            and place.bytes.starts_with(location.bytes + ['/']) {
          found.has(query)
        }
      }
    }

    decreases limit

    folder: Text = place[..end]
    if @by_candidate.get(folder) is some(watching) { found.add_all(watching) }
    limit = min(end, @longest_start_of(folder) + 1)
  }

  found
}

// Returns a size that's at least that of any shorter candidate with which a folder starts.
fn Watchers.longest_start_of(self, folder: Text) -> Size {
  claim every location: Text {
    if @by_candidate.has(location) and location != folder and folder.bytes.starts_with(location) {
      location.size <= result
    }
  }

  var earlier = @by_candidate.iter().less_than(folder).descending()
  nearest = earlier.next() else return 0
  nearest.key.bytes.common_prefix(folder.bytes).size
}

fn Watchers.starting_with(self, prefix: Text) -> Set<Query> {
  claim every query: Query {
    every location: Text {
      if @has(query, location) and location.bytes.starts_with(prefix) { result.has(query) }
    }
  }

  spec all = sorted.entries_with_prefix(@by_candidate.entries(), prefix)
  proof prefix_keeps_each_match(@by_candidate.entries(), prefix)

  var found = Set<Query>()
  spec var done = 0
  for entry in sorted.with_prefix(@by_candidate.iter(), prefix) {
    invariant 0 <= done <= all.size and identical(_rest.entries(), all[done..])
    invariant every at in 0..done {
      every query: Query {
        if all[at].value.has(query) { found.has(query) }
      }
    }

    found.add_all(entry.value)
    spec done += 1
  }

  found
}

proof fn prefix_keeps_each_match(entries: [sorted.Entry<Text, Set<Query>>], prefix: Text) {
  claim every entry in entries {
    if entry.key.bytes.starts_with(prefix) {
      any kept in sorted.entries_with_prefix(entries, prefix) { identical(kept, entry) }
    }
  }

  if entries.size > 0 { prefix_keeps_each_match(entries[1..], prefix) }
}

// The claims are written in terms of this definition.

pub spec fn Watchers.has(self, query: Query, candidate: Text) -> Bool {
  @by_candidate.get(candidate) is some(watching) and watching.has(query)
}
