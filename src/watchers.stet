// Finds the lookups that a change may alter, so that it needn't visit the rest.

must only panic explicitly

import sorted

import ./entries { Entry, Stake }
import ./locations { overlap, slashed }
import ./paths { Query }
import ./places { lists }
import ./reports { Report }

// The lookups that have one candidate, in a set for each Stake. Most candidates need only one set,
// and without the boxes a cache would take 60% more memory.
type Watching { sets: [Box<Set<Query>>?; 4] = [none, none, none, none] }

pub type Watchers {
  by_candidate: sorted.SortedMap<Text, Watching>,
  // The candidates that have backslashes, by what they read as with slashes.
  by_slashed: sorted.SortedMap<Text, Set<Text>>,
}
  claim @by_candidate.is_valid() and @by_slashed.is_valid()
  claim every candidate: Text {
    if @by_candidate.has(candidate) and slashed(candidate) is some(location) {
      @by_slashed.get(location) is some(candidates) and candidates.has(candidate)
    }
  }

pub fn Watchers.new() -> Watchers {
  Watchers { by_candidate: sorted.SortedMap.new(), by_slashed: sorted.SortedMap.new() }
}

// Lists a lookup under just the stakes that it has now.
pub fn Watchers.watch(edit self, query: Query, entry: Entry) {
  proved require entry.is_sound()

  claim @covers(query, entry) and @keeps_all_but(query, old self)

  for at, candidate in entry.candidates {
    invariant @keeps_all_but(query, old self)
    invariant every done in 0..at {
      if entry.stake_at(done) is some(stake) { @has(query, entry.candidates[done], stake) }
    }

    match entry.stake_at(at) {
      some(stake) => @put(query, candidate, stake)
      none => @remove(query, candidate)
    }
  }
}

// Lists a lookup under one stake in a candidate, in place of any other.
pub fn Watchers.put(edit self, query: Query, candidate: Text, stake: Stake) {
  claim @has(query, candidate, stake) and @keeps_all_but_at(query, candidate, old self)

  if slashed(candidate) is some(location) { add_at(edit @by_slashed, location, candidate) }
  @by_candidate.get_or_insert(candidate, Watching {}).put(query, stake)
}

pub fn Watchers.remove(edit self, query: Query, candidate: Text) {
  claim @keeps_all_but_at(query, candidate, old self)

  edit watching = @by_candidate.get(candidate) else return
  watching.remove(query)
  if watching.sets.any(set => set is not none) { return }

  _ = @by_candidate.remove(candidate)
  location = slashed(candidate) else return
  edit candidates = @by_slashed.get(location) else panic("each candidate is listed with slashes")
  candidates.swap_remove(candidate)
  if candidates.is_empty() { _ = @by_slashed.remove(location) }
}

// Returns the lookups under a stake that a report alters.
pub fn Watchers.reached_by(self, report: Report) -> Set<Query> {
  claim every query: Query {
    every candidate: Text {
      every stake: Stake {
        if @has(query, candidate, stake)
            and (stake.is_altered(candidate, report)
              or report.is_near_only_with_slashes(candidate)) {
          result.has(query)
        }
      }
    }
  }

  near = places.near_any(@by_candidate, report.all_readings())
    + @near_with_slashes(report.slashed_readings)
  prove every candidate: Text {
    if @by_candidate.has(candidate)
        and (overlap(candidate, report.place) or report.is_near_only_with_slashes(candidate)) {
      lists(near, @by_candidate, candidate)
    }
  }

  var found = Set<Query>()
  for at, entry in near {
    invariant every done in near[..at] {
      every query: Query {
        if done.value.is_reached(query, done.key, report) { found.has(query) }
      }
    }

    entry.value.add_reached(edit found, entry.key, report)
  }

  found
}

// Returns the candidates with backslashes that are near a reading once those are slashes.
fn Watchers.near_with_slashes(self, readings: [Text]) -> List<read sorted.Entry<Text, Watching>> {
  from self

  claim every candidate: Text {
    every reading in readings {
      if @by_candidate.has(candidate)
          and slashed(candidate) is some(location)
          and overlap(location, reading) {
        lists(result, @by_candidate, candidate)
      }
    }
  }

  near = places.near_any(@by_slashed, readings)
  var found = List<read sorted.Entry<Text, Watching>>()
  for at, entry in near {
    invariant every done in near[..at] {
      every candidate in done.value {
        if @by_candidate.has(candidate) { lists(found, @by_candidate, candidate) }
      }
    }

    found.append(places.entries_at(@by_candidate, entry.value.keys()))
  }

  found
}

fn add_at(edit map: sorted.SortedMap<Text, Set<Text>>, location: Text, candidate: Text) {
  proved require map.is_valid()

  claim map.is_valid() and map.get(location) is some(now) and now.has(candidate)
  claim every other: Text {
    if (old map).get(other) is some(before) { map.get(other) is some(now) and now.has_all(before) }
  }

  map.get_or_insert(location, Set()).add(candidate)
}

fn Watching.add_reached(self, edit found: Set<Query>, candidate: Text, report: Report) {
  claim found.has_all(old found)
  claim every query: Query {
    if @is_reached(query, candidate, report) { found.has(query) }
  }

  for stake in Stake.all {
    set = @sets[Int(stake)] else continue
    if stake.is_altered(candidate, report) or report.may_also_reach(candidate) {
      found.add_all(set.value)
    }
  }
}

fn Watching.has(self, query: Query, stake: Stake) -> Bool {
  @sets[Int(stake)] is some(set) and set.value.has(query)
}

fn Watching.put(edit self, query: Query, stake: Stake) {
  claim @has(query, stake) and @keeps_all_but(query, old self)

  if @has(query, stake) { return }
  @remove(query)
  if edit @sets[Int(stake)] is some(set) {
    set.value.add(query)
  } else {
    @sets[Int(stake)] = Box.of(Set.of([query]))
  }
}

fn Watching.remove(edit self, query: Query) {
  claim @keeps_all_but(query, old self)

  for edit slot in @sets {
    edit set = slot else continue
    set.value.swap_remove(query)
    if set.value.is_empty() { slot = none }
  }
}

// The claims are written in terms of these definitions.

pub spec fn Watchers.has(self, query: Query, candidate: Text, stake: Stake) -> Bool {
  @by_candidate.get(candidate) is some(watching) and watching.has(query, stake)
}

// Whether a lookup is listed at each candidate under its stake there, or else under `:anything`.
pub spec fn Watchers.covers(self, query: Query, entry: Entry) -> Bool {
  opaque

  every at, candidate in entry.candidates {
    if entry.stake_at(at) is some(stake) {
      @has(query, candidate, stake) or @has(query, candidate, :anything)
    }
  }
}

pub spec fn Watchers.keeps_all_but(self, query: Query, earlier: Watchers) -> Bool {
  every other: Query {
    every location: Text {
      every stake: Stake {
        if other != query and earlier.has(other, location, stake) { @has(other, location, stake) }
      }
    }
  }
}

pub spec fn Watchers.keeps_all_but_at(
  self,
  query: Query,
  candidate: Text,
  earlier: Watchers,
) -> Bool {
  every other: Query {
    every location: Text {
      every stake: Stake {
        if (other != query or location != candidate) and earlier.has(other, location, stake) {
          @has(other, location, stake)
        }
      }
    }
  }
}

spec fn Watching.keeps_all_but(self, query: Query, earlier: Watching) -> Bool {
  every other: Query {
    every stake: Stake {
      if other != query and earlier.has(other, stake) { @has(other, stake) }
    }
  }
}

spec fn Watching.is_reached(self, query: Query, candidate: Text, report: Report) -> Bool {
  opaque

  any stake: Stake {
    @has(query, stake)
      and (stake.is_altered(candidate, report) or report.is_near_only_with_slashes(candidate))
  }
}
