// Remembers lookups, and names those that a change or a switch affects.

must only panic explicitly

import ./entries { Effect, Entry }
import ./lookups { Lookup }
import ./paths { BadQuery, Query, SearchPath }
import ./reports { Report }
import ./resolutions { Probe, Resolution }
import ./rounds { Round }
import ./watchers { Watchers }

pub type Status = unknown | pending | fresh | stale

pub data Affected { query: Query, effect: Effect }

// A lookup that a cache has started, and is watching for changes. Answer its requests, and then
// give it to the same cache's `remember`.
pub type Pending { pub lookup: Lookup, pub readonly query: Query }

pub type BadLookup = unfinished | other_candidates

BadLookup is Shown {
  fn text(self) -> Text {
    match self {
      :unfinished => "the lookup still needs answers"
      :other_candidates => "the lookup isn't the one that this cache started"
    }
  }
}

pub type Cache {
  pub readonly path: SearchPath,
  entries: Map<Query, Entry> = Map(),
  watchers: Watchers,
  last_round: Int = 0,
  // Rounds up to this one began under an earlier search path.
  last_round_before_switch: Int = 0,
  history: u64 = 0,
}
  claim @last_round_before_switch <= @last_round
  claim every _, entry in @entries { entry.is_sound() }
  claim every query, entry in @entries { is_entry_for(entry, query, @path) }
  claim every query, entry in @entries { entry.state is :stale or is_accepted(query, @path) }
  claim every query, entry in @entries {
    if entry.state is :pending(round) { round.number <= @last_round and round.query == query }
  }
  claim every query, entry in @entries { @watchers.covers(query, entry) }

pub fn Cache.new(take path: SearchPath) -> Cache {
  claim every query: Query { result.status(query) == :unknown }

  Cache { path, watchers: Watchers() }
}

// Returns the remembered result, or none if it's stale, pending or unknown.
pub fn Cache.get(self, query: Query) -> read Resolution? {
  claim (result is not none) == (@status(query) == :fresh)

  entry = try @entries.get(query)
  if entry.state is :fresh(resolution) { resolution } else { none }
}

pub fn Cache.status(self, query: Query) -> Status {
  entry = @entries.get(query) else return :unknown
  match entry.state {
    :pending(_) => :pending
    :fresh(_) => :fresh
    :stale => :stale
  }
}

// Returns the lookups that have gone stale, and have had no result since. That includes any that
// were started again, which are pending, since their callers may have given up.
pub fn Cache.stale(self) -> List<Query> {
  claim every query: Query {
    result.has(query) == (@entries.get(query) is some(entry) and entry.is_owed_a_result())
  }

  @entries.filter_map((query, entry) => if entry.is_owed_a_result() { query } else { none })
}

// Returns the remembered result, or else runs the lookup and remembers that. If `exists` fails, the
// cache is left as it was.
pub fn Cache.resolve<E>(edit self, query: Query, exists: fn(Str) -> Bool fails E) -> Resolution
    fails BadQuery | E {
  claim if succeeds { @get(query) == result } else { identical(self, old self) }
  claim if succeeds and (old self).get(query) is some(remembered) { result == remembered }

  // Each answer was kept or comes from `exists`, which may as well fail wherever one was kept.
  claim if succeeds and (old self).get(query) is none {
    every probe in result.tried {
      entry_of(old self, query).kept.has(probe)
        or if exists(probe.location) returns answer { probe.exists == answer }
    }
  } else if fails and is_accepted(query, @path) {
    any location: Text {
      exists(location) fails and not entry_of(self, query).keeps(location)
    }
  }

  claim @differs_only_at(query, old self)

  if @get(query) is some(remembered) { return remembered }
  var lookup = @path.start(query)
  lookup.keep(@kept_for(query))
  resolution = lookup.run(exists)
  @store(query, Entry { candidates: lookup.candidate_list(), state: :fresh(resolution) })
  resolution
}

// Starts a lookup whose answers will come later, and drops any result that was remembered for it.
pub fn Cache.start(edit self, query: Query) -> Pending fails BadQuery {
  claim succeeds == (@path.start(query) succeeds)
  claim if succeeds {
    result.query == query
      and result.lookup.round is some(round)
      and @entries.get(query)?.state == :pending(round)
      and round.number <= @last_round
      and if (old self).status(query) != :pending { round.number > old @last_round }
  }

  claim if succeeds {
    result.lookup.extent == query.extent
      and result.lookup.order() == entry_of(self, query).candidates
  }

  claim @last_round_before_switch == old @last_round_before_switch

  // It begins with all the answers that were kept for it, and no others.
  claim if succeeds {
    every probe in entry_of(old self, query).kept {
      result.lookup.answer_for(probe.location) is not none
    }
  }

  claim if succeeds {
    every probe: Probe {
      if result.lookup.answer_for(probe.location) == probe.exists {
        entry_of(old self, query).kept.has(probe)
      }
    }
  }

  claim entry_of(self, query).kept == entry_of(old self, query).kept
  claim @stale().has(query) == (old self).stale().has(query)
  claim if fails or (old self).status(query) == :pending { identical(self, old self) }
  claim @differs_only_at(query, old self)

  var lookup = @path.start(query)
  kept = @kept_for(query)
  lookup.keep(kept)

  // Callers who start the same lookup share a round, or each retry would cancel the others.
  if @entries.get(query) is some(entry) and entry.state is :pending(round) {
    lookup.round = round
    return Pending { lookup, query }
  }

  @last_round += 1
  round = Round { number: @last_round, history: @history, query }
  is_retry = @status(query) == :stale
  candidates = lookup.candidate_list()
  @store(query, Entry { candidates, state: :pending(round), is_retry, kept })
  lookup.round = round
  Pending { lookup, query }
}

// Remembers a finished lookup, unless a change, a switch, a `forget` or another result overtook it.
// Returns what `get` now does, so none means that the lookup has to be started again.
pub fn Cache.remember(edit self, pending: Pending) -> Resolution? fails BadLookup {
  claim if succeeds { identical(result, @get(pending.query)) }
  claim if pending.lookup.resolution() is not none and (old self).has_switched_since(pending) {
    succeeds
  }

  claim identical(@entries, old @entries) or is_awaited(pending, old self)
  claim @entries.has(pending.query) == (old @entries).has(pending.query)
  claim @differs_only_at(pending.query, old self)

  resolution = pending.lookup.resolution() else fail :unfinished
  round = pending.lookup.round else fail :other_candidates
  edit entry = try @entries.get(pending.query)
  if pending.lookup.extent != pending.query.extent { fail :other_candidates }

  // Other candidates usually mean that the caller has mixed up two lookups. But one that a switch
  // overtook rightly has those of the old search path, which are no longer here to compare with.
  is_current = entry.state == :pending(round)
  began_before_switch = round.query == pending.query and round.number <= @last_round_before_switch
  may_have_old_candidates = began_before_switch and not is_current
  if not may_have_old_candidates and pending.lookup.candidate_list() != entry.candidates {
    fail :other_candidates
  }

  if is_current {
    entry.state = :fresh(resolution)
    entry.kept = []
  }

  @get(pending.query)
}

// Reports that a location now exists, and returns the lookups that this affects. One that's
// stale already isn't named again. The location may be a folder that candidates are in, but if
// folders don't count as existing, report one with `changed`.
pub fn Cache.appeared(edit self, location: Str) -> List<Affected> {
  @apply(Report(location, :appeared, @path.backslashes))
}

// Reports that a location no longer exists, and nor does anything inside it.
pub fn Cache.vanished(edit self, location: Str) -> List<Affected> {
  @apply(Report(location, :vanished, @path.backslashes))
}

// Reports that anything may have happened at or inside a location, for a watcher that can't say
// what. If it has lost events, report ".", which covers everything.
pub fn Cache.changed(edit self, location: Str) -> List<Affected> {
  @apply(Report(location, :unknown, @path.backslashes))
}

// Uses another search path from now on, and returns the lookups that this affects. It asks nothing,
// so a result stays fresh only if its own answers still give a whole one, with the same winner.
// One that goes stale keeps the answers that it can still use.
pub fn Cache.switch(edit self, take path: SearchPath) -> List<Affected> {
  @switch_with(path, _ => none)
}

// The same, but first asks for what each fresh lookup lacks, so that it goes stale only if its
// winner has moved or it's refused. If `exists` fails, the cache is left as it was.
pub fn Cache.switch_asking<E>(
  edit self,
  take path: SearchPath,
  exists: fn(Str) -> Bool fails E,
) -> List<Affected> fails E {
  @switch_with(path, location => some(exists(location)))
}

// Drops all that's kept for a lookup. Nothing else does, not even its going stale.
pub fn Cache.forget(edit self, query: Query) {
  claim @status(query) == :unknown
  claim @differs_only_at(query, old self)

  entry = @entries.swap_remove(query) else return
  for candidate in entry.candidates { @watchers.remove(query, candidate) }
}

fn Cache.kept_for(self, query: Query) -> List<Probe> {
  if @entries.get(query) is some(entry) { entry.kept } else { [] }
}

fn Cache.store(edit self, query: Query, take entry: Entry) {
  proved require entry.is_sound() and is_entry_for(entry, query, @path)
  proved require entry.state is :stale or is_accepted(query, @path)
  proved require if entry.state is :pending(round) {
    round.number <= @last_round and round.query == query
  }

  claim identical(@entries.get(query), some(old entry)) and @last_round == old @last_round
  claim @differs_only_at(query, old self)

  @watchers.watch(query, entry)
  @entries[query] = entry
}

// Builds the new cache beside this one, so that a failure of `check` changes nothing.
fn Cache.switch_with<E>(
  edit self,
  take path: SearchPath,
  check: fn(Str) -> Bool? fails E,
) -> List<Affected> fails E {
  claim every query: Query { @entries.has(query) == (old @entries).has(query) }
  claim if succeeds {
    identical(@path, old path)
      and @is_switched_from(old self)
      and @names_the_newly_stale(result, old self)
  } else {
    identical(self, old self)
  }

  claim if succeeds { @has_used_check(old self, check) }

  var next = Cache {
    path,
    watchers: Watchers(),
    last_round: @last_round,
    last_round_before_switch: @last_round,
    history: @history,
  }

  var affected = List<Affected>(), asked = Map<Text, Bool>()
  for query, earlier in @entries {
    invariant identical(next.path, old path)
    invariant next.is_switched_from(self) and next.names_the_newly_stale(affected, self)
    invariant next.has_used_check(self, check)
    invariant every other: Query {
      next.entries.has(other) == (@entries.has(other) and not _rest.has(other))
    }

    invariant every location, is_there in asked {
      if check(location) returns given { given == is_there }
    }

    started: Lookup? = next.path.start(query) catch _ { none }
    entry = if take started is some(lookup) {
      earlier.switched(lookup, edit asked, check)
    } else {
      Entry.refused()
    }

    if entry.effect_since(earlier) is some(effect) { affected.push(Affected { query, effect }) }
    next.store(query, entry)
  }

  self = next
  affected
}

fn Cache.apply(edit self, report: Report) -> List<Affected> {
  claim every query: Query { @entries.has(query) == (old @entries).has(query) }
  claim @last_round == old @last_round
  claim every query, entry in @entries {
    (old @entries).get(query) is some(earlier) and entry.has_heard(earlier, report)
  }

  claim @names_the_newly_stale(result, old self)

  @history = report.checksum(@history)
  watching = @watchers.reached_by(report)
  prove every query, entry in @entries {
    watching.has(query) or entry.has_heard(entry, report)
  } by {
    entries.an_unaltered_entry_follows(entry, report)
  }

  var affected = List<Affected>()
  for query in watching {
    invariant @last_round == old @last_round
    invariant every other: Query { @entries.has(other) == (old @entries).has(other) }
    invariant every other, now in @entries {
      (old @entries).get(other) is some(earlier)
        and now.is_sound()
        and if watching.has(other) and not _rest.has(other) {
          now.has_heard(earlier, report)
        } else {
          identical(now, earlier)
        }
    }

    invariant @names_the_newly_stale(affected, old self)

    spec before = self
    spec named = affected
    prove identical(@entries.get(query), (old @entries).get(query))
    prove before.status(query) == (old self).status(query)
    outcome = @visit(query, report)
    prove (outcome == :stale) == (@status(query) == :stale and before.status(query) != :stale)
    if outcome is some(effect) { affected.push(Affected { query, effect }) }

    prove every other: Query { other == query or @status(other) == before.status(other) }
    prove every other: Query {
      affected.has(Affected { query: other, effect: :stale })
        == (named.has(Affected { query: other, effect: :stale })
          or (other == query and outcome == :stale))
    }
  }

  affected
}

fn Cache.visit(edit self, query: Query, report: Report) -> Effect? {
  claim @last_round == old @last_round
  claim @entries.get(query) is some(now)
    and (old @entries).get(query) is some(earlier)
    and now.has_heard(earlier, report)
    and (result == :stale) == (now.state is :stale and earlier.state is not :stale)

  claim @differs_only_at(query, old self)

  edit entry = @entries.get(query) else panic("each watcher has an entry")
  outcome = entry.apply(report)

  // A lookup stays listed as it was when it goes stale or is remembered, since moving it would slow
  // those calls. The first report that visits it in vain moves it, so that no other has to.
  match outcome {
    none => @watchers.watch(query, entry)
    some(:shadows_changed) => @watchers.put(query, report.place, :anything)
    some(:stale) => {}
  }

  outcome
}

// The claims are written in terms of these definitions.

// This isn't a method, since the package would then have to export Entry.
pub spec fn entry_of(cache: Cache, query: Query) -> Entry {
  cache.entries.get(query) else Entry { candidates: [], state: :stale }
}

// Whether every other query's entry is untouched.
pub spec fn Cache.differs_only_at(self, query: Query, earlier: Cache) -> Bool {
  every other: Query {
    other == query or identical(@entries.get(other), earlier.entries.get(other))
  }
}

// Whether the lookups that are named as stale are just those that have become so.
spec fn Cache.names_the_newly_stale(self, affected: [Affected], earlier: Cache) -> Bool {
  every query: Query {
    affected.has(Affected { query, effect: :stale })
      == (@status(query) == :stale and earlier.status(query) != :stale)
  }
}

// Whether its rounds and its entries are as a switch should leave them.
spec fn Cache.is_switched_from(self, earlier: Cache) -> Bool {
  @last_round == earlier.last_round
    and @last_round_before_switch == @last_round
    and every query, entry in @entries {
      if is_accepted(query, @path) {
        @path.is_order_for(query, entry.candidates)
          and entry.is_switched_from(entry_of(earlier, query))
      } else {
        entry == Entry.refused()
      }
    }
}

// Whether a switch got all the answers that it could from `check`, and none from another lookup.
// This is kept apart from the above, since a claim that calls `check` says nothing if that edits.
spec fn Cache.has_used_check<E>(self, earlier: Cache, check: fn(Str) -> Bool? fails E) -> Bool {
  every query, entry in @entries {
    entry.borrows_no_answer(entry_of(earlier, query), check)
      and if is_accepted(query, @path) {
        entry.is_stale_only_with_cause(entry_of(earlier, query), check)
      }
  }
}

// Whether a lookup was started for its query before a switch, and is either overtaken or still has
// its candidates.
pub spec fn Cache.has_switched_since(self, pending: Pending) -> Bool {
  entry = entry_of(self, pending.query)
  pending.lookup.round is some(round)
    and round.query == pending.query
    and round.number <= @last_round_before_switch
    and pending.lookup.extent == pending.query.extent
    and (entry.state != :pending(round) or entry.candidates == pending.lookup.order())
}

pub spec fn is_awaited(pending: Pending, cache: Cache) -> Bool {
  pending.lookup.round is some(round) and entry_of(cache, pending.query).state == :pending(round)
}

pub spec fn is_accepted(query: Query, path: SearchPath) -> Bool {
  opaque

  path.start(query) succeeds
}

// Whether an entry has its own query's candidates, and a result that goes as far as was asked. One
// that's refused is stale, and has none.
spec fn is_entry_for(entry: Entry, query: Query, path: SearchPath) -> Bool {
  (path.is_order_for(query, entry.candidates)
      or (entry.state is :stale and entry.candidates.is_empty()))
    and if entry.state is :fresh(resolution) and query.extent == :all_copies {
      resolution.tried.size == entry.candidates.size
    }
}
