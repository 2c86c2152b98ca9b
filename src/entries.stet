// What's remembered of one lookup, and how a change or a switch affects it.

must only panic explicitly

import ./locations { is_inside, overlap, slashed }
import ./lookups { Lookup }
import ./resolutions { Probe, Resolution }
import ./rounds { Round }

// Each may be a folder's. After `unknown`, anything may be there or not.
pub type Change = appeared | vanished | unknown

// After `shadows_changed` the winner still holds, and the remembered result is up to date.
pub type Effect = stale | shadows_changed

// A pending entry holds its round. Only a lookup of that round has seen no change since it began.
pub type State = pending(Round) | fresh(Resolution) | stale

// What a lookup depends on at one of its candidates, which decides the changes that can alter it.
// One that's pending, or has kept answers, depends on anything that happens there.
pub type Stake = anything | present | absent | untried

pub data Entry {
  candidates: List<Text>,
  state: State,
  // Whether it was stale when its latest round began.
  is_retry: Bool = false,
  // Answers from before a switch made it stale, which needn't be asked for again.
  kept: List<Probe> = [],
}

// Whether it has gone stale, and has had no result since.
pub fn Entry.is_owed_a_result(self) -> Bool {
  @state is :stale or (@state is :pending(_) and @is_retry)
}

// Returns none if no change can alter it, since it's stale and has no answers to lose.
pub fn Entry.stake_at(self, at: Size) -> Stake? {
  match @state {
    :stale if @kept.is_empty() => none
    :stale | :pending(_) => :anything
    :fresh(resolution) => {
      probe = resolution.tried.get(at) else return :untried
      if probe.exists { :present } else { :absent }
    }
  }
}

// Whether a change at a tidy location alters the lookups that have this stake in a candidate.
pub fn Stake.is_altered(self, candidate: Text, place: Text, change: Change) -> Bool {
  match (self, change) {
    (:untried, _) | (:absent, :vanished) => false
    (:present, :appeared) => candidate == place or is_inside(candidate, place)
    else => overlap(candidate, place)
  }
}

// Whether a change reaches a candidate in a spelling that may not be its own. That alters any
// lookup with a stake in it.
pub fn may_be_reached(candidate: Text, place: Text, others: [Text], guesses: [Text]) -> Bool {
  claim never panics
  claim if is_near_only_by_guess(candidate, place, guesses) { result }

  others.any(other => overlap(candidate, other))
    or is_reached_only_by_guess(candidate, place, guesses)
}

// Applies a change at a tidy location, which may also have reached some others, or else the guesses
// if backslashes are slashes. Returns none if it makes no difference.
pub fn Entry.apply(
  edit self,
  place: Text,
  change: Change,
  others: [Text],
  guesses: [Text],
) -> Effect? {
  claim @candidates == old @candidates
  claim if (old self).is_sound() { @is_sound() }
  claim if (old self).is_sound() { @follows(old self, place, change) }
  claim if @is_near_only_by_guess(place, guesses) { @is_discarded() }
  claim (result is none) == (@state == old @state)
  claim if result == :stale and (old self).is_sound() {
    every at in 0..@candidates.size { @stake_at(at) is none }
  }

  claim if result == :shadows_changed and (old self).is_sound() {
    every at, candidate in @candidates {
      candidate == place or @stake_at(at) == (old self).stake_at(at)
    }
  }

  claim (result == :stale) == (@state is :stale and old @state is not :stale)

  is_unsure = @candidates.any(candidate => may_be_reached(candidate, place, others, guesses))
  effect: Effect? = match edit @state {
    :stale => none
    _ if is_unsure => :stale
    // There's no telling whether an answer that's on its way is older or newer than the change.
    :pending(_) => if @overlaps(place) { :stale } else { none }
    :fresh(resolution) => update(edit resolution, place, change)
  }

  if effect == :stale { @state = :stale }
  if not @kept.is_empty() and (is_unsure or @overlaps(place)) { @kept = [] }
  effect
}

// Returns what it becomes under another search path, given a new lookup of its query there. If
// it's fresh, `check` is asked for the answers that it lacks.
pub fn Entry.switched<E>(
  self,
  take lookup: Lookup,
  edit asked: Map<Text, Bool>,
  check: fn(Str) -> Bool? fails E,
) -> Entry fails E {
  proved require @is_sound() and lookup.has_no_requests() and lookup.has_no_answers()

  claim every location, is_there in asked {
    (old asked).get(location) == is_there or if check(location) returns given { given == is_there }
  }

  claim if succeeds {
    result.is_sound() and result.candidates == (old lookup).order()
  }

  claim if succeeds { result.is_switched_from(self) }
  claim if succeeds and result.state is :stale and @state is :fresh(before) {
    result.has_another_winner(before)
      or any location in result.candidates { check(location) returns none }
  }

  claim if succeeds and result.candidates != @candidates and result.state is :fresh(after) {
    (old lookup).extent == :winner_only or after.tried.size == result.candidates.size
  }

  claim if succeeds {
    every probe: Probe {
      if result.has_answer(probe) {
        @has_answer(probe) or asked.get(probe.location) == probe.exists
      }
    }
  }

  candidates = lookup.candidate_list()
  if candidates == @candidates { return self }

  lookup.keep(@kept)
  if @state is :fresh(before) {
    lookup.keep(before.tried)
    lookup.fill(edit asked, check)
    if lookup.resolution() is some(after) and after.winner() == before.winner() {
      return Entry { candidates, state: :fresh(after) }
    }
  }

  Entry { candidates, state: :stale, kept: lookup.known() }
}

// Returns the entry of a lookup that the search path refuses.
pub fn Entry.refused() -> Entry { Entry { candidates: [], state: :stale } }

// Returns how a switch affected it, or none if the caller needn't be told.
pub fn Entry.effect_since(self, earlier: Entry) -> Effect? {
  claim (result == :stale) == (@state is :stale and earlier.state is not :stale)

  match (earlier.state, @state) {
    (:stale, _) => none
    (_, :stale) => :stale
    (:fresh(before), :fresh(after)) if after.shadowed() != before.shadowed() => :shadows_changed
    else => none
  }
}

fn Entry.overlaps(self, place: Text) -> Bool {
  @candidates.any(location => overlap(location, place))
}

fn is_reached_only_by_guess(candidate: Text, place: Text, guesses: [Text]) -> Bool {
  location = slashed(candidate) else candidate

  // Being at a candidate counts by itself, since "page/\" is inside "page" as it's written.
  (guesses.has(location) and candidate != place)
    or (guesses.any(guess => overlap(location, guess)) and not overlap(candidate, place))
}

fn update(edit resolution: Resolution, place: Text, change: Change) -> Effect? {
  if resolution.tried.any(probe => is_in_doubt(probe, place, change)) { return :stale }
  if change == :unknown { return none }

  exists = change == :appeared
  at = try resolution.tried.find_where(probe => probe.location == place and probe.exists != exists)
  if at <= resolution.absence_count() { return :stale }
  resolution.correct(at, exists)
  :shadows_changed
}

// Whether a change leaves a probe's answer to be asked for again.
fn is_in_doubt(probe: Probe, place: Text, change: Change) -> Bool {
  // A candidate may be a folder, which comes with the first thing in it, and in an archive goes
  // with the last. Only the caller knows whether a folder counts.
  holds_place = is_inside(place, probe.location)
  is_in_place = is_inside(probe.location, place)
  match change {
    // A folder may take a file's place or another's, so it can remove copies as well as bring them.
    :appeared => is_in_place or if probe.exists { probe.location == place } else { holds_place }
    :vanished => probe.exists and (is_in_place or holds_place)
    :unknown => overlap(probe.location, place)
  }
}

// A change may pass over a lookup if it alters none of its stakes.
pub proof fn an_unaltered_entry_follows(entry: Entry, place: Text, change: Change) {
  require entry.is_sound()
  require every at, candidate in entry.candidates {
    if entry.stake_at(at) is some(stake) { not stake.is_altered(candidate, place, change) }
  }

  claim entry.follows(entry, place, change)
}

// The claims are written in terms of these definitions.

pub spec fn Entry.is_sound(self) -> Bool {
  @candidates.all_distinct(location => location)
    and (every probe in @kept { @candidates.has(probe.location) })
    and if @state is :fresh(resolution) { resolution.covers(@candidates) and @kept.is_empty() }
}

// Whether it has an answer, either in its result or kept.
pub spec fn Entry.has_answer(self, probe: Probe) -> Bool {
  @kept.has(probe) or (@state is :fresh(resolution) and resolution.tried.has(probe))
}

pub spec fn Entry.keeps(self, location: Text) -> Bool {
  any probe in @kept { probe.location == location }
}

// Whether its kept answers give a whole result, with another winner.
pub spec fn Entry.has_another_winner(self, before: Resolution) -> Bool {
  opaque

  any after: Resolution {
    after.covers(@candidates)
      and after.winner() != before.winner()
      and every probe in after.tried { @kept.has(probe) }
  }
}

// Whether an entry is as it may be after a switch. With the same candidates, it's untouched. With
// others, it's fresh with the same winner, or else is stale and keeps all that's still of use.
pub spec fn Entry.is_switched_from(self, earlier: Entry) -> Bool {
  if @candidates == earlier.candidates { return self == earlier }
  match @state {
    :pending(_) => false
    :fresh(after) => earlier.state is :fresh(before) and after.winner() == before.winner()
    :stale => every probe: Probe {
      if earlier.has_answer(probe) and @candidates.has(probe.location) { @keeps(probe.location) }
    }
  }
}

// Whether it's stale, with no answers left to use.
pub spec fn Entry.is_discarded(self) -> Bool { @state is :stale and @kept.is_empty() }

// Whether a place is a candidate, a folder that one is in, or something inside one.
pub spec fn Entry.is_near(self, place: Text) -> Bool {
  any location in @candidates {
    location == place or is_inside(location, place) or is_inside(place, location)
  }
}

// Whether some candidate isn't near a place, but is near a guess once its backslashes are slashes.
pub spec fn Entry.is_near_only_by_guess(self, place: Text, guesses: [Text]) -> Bool {
  opaque

  any candidate in @candidates { is_near_only_by_guess(candidate, place, guesses) }
}

pub spec fn is_near_only_by_guess(candidate: Text, place: Text, guesses: [Text]) -> Bool {
  not overlap(candidate, place)
    and any guess in guesses { overlap(slashed(candidate) else candidate, guess) }
}

// Whether an entry is still as it may be after a change: stale, or with the same winner and with no
// answer that the change could have made false. Kept answers outlast only a change elsewhere.
pub spec fn Entry.follows(self, earlier: Entry, place: Text, change: Change) -> Bool {
  may_keep = @kept.is_empty() or (@kept == earlier.kept and not @is_near(place))
  @candidates == earlier.candidates and may_keep and match @state {
    :stale => true
    :pending(_) => @state == earlier.state and @is_retry == earlier.is_retry and not @is_near(place)
    :fresh(now) => earlier.state is :fresh(before)
      and now.tried.size == before.tried.size
      and (every at in 0..now.tried.size { now.wins_at(at) == before.wins_at(at) })
      and every at, probe in now.tried {
        every exists: Bool {
          if may_become(probe.location, before.tried[at].exists, exists, place, change) {
            probe.exists == exists
          }
        }
      }
  }
}

// What a change means: whether it may take a location from one state of existence to another.
pub spec fn may_become(
  location: Text,
  existed: Bool,
  exists: Bool,
  place: Text,
  change: Change,
) -> Bool {
  if location == place {
    // What appears in a copy's place may be a folder, which the caller needn't count.
    change == :unknown or exists == (change == :appeared) or (change == :appeared and existed)
  } else if is_inside(location, place) {
    change != :vanished or existed or not exists
  } else if is_inside(place, location) {
    // A folder may come or go along with something inside it.
    change == :unknown or exists == existed or exists == (change == :appeared)
  } else {
    exists == existed
  }
}
