// What's remembered of one lookup, and how a change or a switch affects it.

must only panic explicitly

import ./locations { is_inside, overlap }
import ./lookups { Lookup }
import ./reports { Change, Report }
import ./resolutions { Probe, Resolution }
import ./rounds { Round }

// After `shadows_changed` the winner still holds, and the remembered result is up to date.
pub type Effect = stale | shadows_changed

// A pending entry holds its round. Only a lookup of that round has seen no change since it began.
pub type State = pending(Round) | fresh(Resolution) | stale

// What a lookup depends on at one of its candidates, which decides the changes that can alter it.
// One that's pending, or has kept answers, depends on anything that happens there.
pub type Stake = anything | present | absent | untried

pub data Entry {
  candidates: List<Text>,
  state: State,
  // Whether it was stale when its latest round began.
  is_retry: Bool = false,
  // Answers from before a switch made it stale, which needn't be asked for again.
  kept: List<Probe> = [],
}

// Whether it has gone stale, and has had no result since.
pub fn Entry.is_owed_a_result(self) -> Bool {
  @state is :stale or (@state is :pending(_) and @is_retry)
}

// Returns none if no change can alter it, since it's stale and has no answers to lose.
pub fn Entry.stake_at(self, at: Size) -> Stake? {
  match @state {
    :stale if @kept.is_empty() => none
    :stale | :pending(_) => :anything
    :fresh(resolution) => {
      probe = resolution.tried.get(at) else return :untried
      if probe.exists { :present } else { :absent }
    }
  }
}

// Whether a report's place alters the lookups that have this stake in a candidate. For an answer,
// it asks the same two questions as `update`, so that a lookup is visited whenever that would act.
pub fn Stake.is_altered(self, candidate: Text, report: Report) -> Bool {
  match self {
    :untried => false
    :anything => overlap(candidate, report.place)
    :present | :absent => {
      exists = self == :present
      report.leaves_in_doubt(candidate, exists) or report.contradicts(candidate, exists)
    }
  }
}

// Returns none if the report makes no difference.
pub fn Entry.apply(edit self, report: Report) -> Effect? {
  claim @candidates == old @candidates
  claim if (old self).is_sound() { @is_sound() }
  claim if (old self).is_sound() { @follows(old self, report.place, report.change) }
  claim if @is_near_only_with_slashes(report) { @is_discarded() }
  claim (result is none) == (@state == old @state)
  claim if result == :stale and (old self).is_sound() {
    every at in 0..@candidates.size { @stake_at(at) is none }
  }

  claim if result == :shadows_changed and (old self).is_sound() {
    every at, candidate in @candidates {
      candidate == report.place or @stake_at(at) == (old self).stake_at(at)
    }
  }

  claim (result == :stale) == (@state is :stale and old @state is not :stale)

  is_unsure = @candidates.any(candidate => report.may_also_reach(candidate))
  effect: Effect? = match edit @state {
    :stale => none
    _ if is_unsure => :stale
    // There's no telling whether an answer that's on its way is older or newer than the change.
    :pending(_) => if @overlaps(report.place) { :stale } else { none }
    :fresh(resolution) => update(edit resolution, report)
  }

  if effect == :stale { @state = :stale }
  if not @kept.is_empty() and (is_unsure or @overlaps(report.place)) { @kept = [] }
  effect
}

// Returns what it becomes under another search path, given a new lookup of its query there. If
// it's fresh, `check` is asked for the answers that it lacks. `asked` has those that `check` has
// given so far, so that a switch asks about no location twice.
pub fn Entry.switched<E>(
  self,
  take lookup: Lookup,
  edit asked: Map<Text, Bool>,
  check: fn(Str) -> Bool? fails E,
) -> Entry fails E {
  proved require @is_sound() and lookup.has_no_requests() and lookup.has_no_answers()

  claim every location, is_there in asked {
    (old asked).get(location) == is_there or if check(location) returns given { given == is_there }
  }

  claim if succeeds {
    result.is_sound() and result.candidates == (old lookup).order()
  }

  claim if succeeds { result.is_switched_from(self) }
  claim if succeeds { result.is_stale_only_with_cause(self, check) }

  claim if succeeds and result.candidates != @candidates and result.state is :fresh(after) {
    (old lookup).extent == :winner_only or after.tried.size == result.candidates.size
  }

  claim if succeeds {
    every probe: Probe {
      if result.has_answer(probe) {
        @has_answer(probe) or asked.get(probe.location) == probe.exists
      }
    }
  }

  candidates = lookup.candidate_list()
  if candidates == @candidates { return self }

  lookup.keep(@kept)
  if @state is :fresh(before) {
    lookup.keep(before.tried)
    lookup.fill(location => asked.get(location) else check(location))
    lookup.add_replies(edit asked)
    if lookup.resolution() is some(after) and after.winner() == before.winner() {
      return Entry { candidates, state: :fresh(after) }
    }
  }

  Entry { candidates, state: :stale, kept: lookup.known() }
}

// Returns the entry of a lookup that the search path refuses.
pub fn Entry.refused() -> Entry { Entry { candidates: [], state: :stale } }

// Returns how a switch affected it, or none if the caller needn't be told.
pub fn Entry.effect_since(self, earlier: Entry) -> Effect? {
  claim (result == :stale) == (@state is :stale and earlier.state is not :stale)

  match (earlier.state, @state) {
    (:stale, _) => none
    (_, :stale) => :stale
    (:fresh(before), :fresh(after)) if after.shadowed() != before.shadowed() => :shadows_changed
    else => none
  }
}

fn Entry.overlaps(self, place: Text) -> Bool {
  @candidates.any(location => overlap(location, place))
}

fn update(edit resolution: Resolution, report: Report) -> Effect? {
  if resolution.tried.any(probe => report.leaves_in_doubt(probe.location, probe.exists)) {
    return :stale
  }

  at = try resolution.tried.find_where(probe => report.contradicts(probe.location, probe.exists))
  if at <= resolution.absence_count() { return :stale }
  resolution.correct(at, report.change == :appeared)
  :shadows_changed
}

// A change may pass over a lookup if it alters none of its stakes.
pub proof fn an_unaltered_entry_follows(entry: Entry, report: Report) {
  require entry.is_sound()
  require every at, candidate in entry.candidates {
    if entry.stake_at(at) is some(stake) { not stake.is_altered(candidate, report) }
  }

  claim entry.follows(entry, report.place, report.change)
}

// The claims are written in terms of these definitions.

pub spec fn Entry.is_sound(self) -> Bool {
  @candidates.all_distinct(location => location)
    and (every probe in @kept { @candidates.has(probe.location) })
    and if @state is :fresh(resolution) { resolution.covers(@candidates) and @kept.is_empty() }
}

// Whether it has an answer, either in its result or kept.
pub spec fn Entry.has_answer(self, probe: Probe) -> Bool {
  @kept.has(probe) or (@state is :fresh(resolution) and resolution.tried.has(probe))
}

pub spec fn Entry.keeps(self, location: Text) -> Bool {
  any probe in @kept { probe.location == location }
}

// Whether its kept answers give a whole result, with another winner.
pub spec fn Entry.has_another_winner(self, before: Resolution) -> Bool {
  opaque

  any after: Resolution {
    after.covers(@candidates)
      and after.winner() != before.winner()
      and every probe in after.tried { @kept.has(probe) }
  }
}

// Whether an entry is as it may be after a switch. With the same candidates, it's untouched. With
// others, it's fresh with the same winner, or else is stale and keeps all that's still of use.
pub spec fn Entry.is_switched_from(self, earlier: Entry) -> Bool {
  if @candidates == earlier.candidates { return self == earlier }
  match @state {
    :pending(_) => false
    :fresh(after) => earlier.state is :fresh(before) and after.winner() == before.winner()
    :stale => every probe: Probe {
      if earlier.has_answer(probe) and @candidates.has(probe.location) { @keeps(probe.location) }
    }
  }
}

// Whether a result that a switch made stale has another winner, or lacks an answer that `check`
// didn't give.
pub spec fn Entry.is_stale_only_with_cause<E>(
  self,
  earlier: Entry,
  check: fn(Str) -> Bool? fails E,
) -> Bool {
  if @state is :stale and earlier.state is :fresh(before) {
    @has_another_winner(before) or any location in @candidates { check(location) returns none }
  }
}

// Whether each of its answers is one that it had before a switch, or else came from `check`.
pub spec fn Entry.borrows_no_answer<E>(
  self,
  earlier: Entry,
  check: fn(Str) -> Bool? fails E,
) -> Bool {
  every probe: Probe {
    if @has_answer(probe) {
      earlier.has_answer(probe) or if check(probe.location) returns given { given == probe.exists }
    }
  }
}

// Whether it's stale, with no answers left to use.
pub spec fn Entry.is_discarded(self) -> Bool { @state is :stale and @kept.is_empty() }

// Whether a place is a candidate, a folder that one is in, or something inside one.
pub spec fn Entry.is_near(self, place: Text) -> Bool {
  any location in @candidates {
    location == place or is_inside(location, place) or is_inside(place, location)
  }
}

pub spec fn Entry.is_near_only_with_slashes(self, report: Report) -> Bool {
  opaque

  any candidate in @candidates { report.is_near_only_with_slashes(candidate) }
}

// Whether an entry is as it may be after a report, however its location is read.
pub spec fn Entry.has_heard(self, earlier: Entry, report: Report) -> Bool {
  @follows(earlier, report.place, report.change)
    and if @is_near_only_with_slashes(report) { @is_discarded() }
}

// Whether an entry is still as it may be after a change: stale, or with the same winner and with no
// answer that the change could have made false. Kept answers outlast only a change elsewhere.
pub spec fn Entry.follows(self, earlier: Entry, place: Text, change: Change) -> Bool {
  may_keep = @kept.is_empty() or (@kept == earlier.kept and not @is_near(place))
  @candidates == earlier.candidates and may_keep and match @state {
    :stale => true
    :pending(_) => @state == earlier.state and @is_retry == earlier.is_retry and not @is_near(place)
    :fresh(now) => earlier.state is :fresh(before)
      and now.tried.size == before.tried.size
      and (every at in 0..now.tried.size { now.wins_at(at) == before.wins_at(at) })
      and every at, probe in now.tried {
        every exists: Bool {
          if may_become(probe.location, before.tried[at].exists, exists, place, change) {
            probe.exists == exists
          }
        }
      }
  }
}

// What a change means: whether it may take a location from one state of existence to another.
pub spec fn may_become(
  location: Text,
  existed: Bool,
  exists: Bool,
  place: Text,
  change: Change,
) -> Bool {
  if location == place {
    // What appears in a copy's place may be a folder, which the caller needn't count.
    change == :unknown or exists == (change == :appeared) or (change == :appeared and existed)
  } else if is_inside(location, place) {
    change != :vanished or existed or not exists
  } else if is_inside(place, location) {
    // A folder may come or go along with something inside it.
    change == :unknown or exists == existed or exists == (change == :appeared)
  } else {
    exists == existed
  }
}
