// Laws about several calls, which are only here to be proved. In each, `existing` has all the
// locations that exist.

import ./src/caches { Affected, Cache, Pending, entry_of, is_accepted, is_awaited }
import ./src/entries { Entry, may_become }
import ./src/locations { tidy }
import ./src/lookups { Lookup }
import ./src/paths { Query, SearchPath }
import ./src/relatives { has_relative_start }
import ./src/reports { Change }
import ./src/resolutions { Probe, Resolution }

pub type Step = request | request_all | deliver(Text)

// Makes requests and delivers true answers in any order, even answers that are repeated or weren't
// asked for. Returns the requests.
pub fn any_order_of_answers(edit lookup: Lookup, existing: Set<Text>, steps: [Step]) -> List<Text> {
  claim result.all_distinct(location => location)
  claim every location in result { (old lookup).answer_for(location) is none }
  claim lookup.order() == (old lookup).order()
  claim if (old lookup).is_true_of(existing) { lookup.is_true_of(existing) }

  var requests = List<Text>()
  for step in steps {
    invariant every location in requests { lookup.has_requested(location) }
    invariant every location: Text {
      if (old lookup).answer_for(location) is not none {
        lookup.answer_for(location) is not none and not requests.has(location)
      }
    }

    match step {
      :request => if lookup.next_request() is some(location) { requests.push(location) }
      :request_all => requests.append(lookup.take_requests())
      :deliver(location) => lookup.answer(location, existing.has(location)) catch _ {}
    }
  }

  requests
}

pub proof fn the_first_that_exists_wins(lookup: Lookup, existing: Set<Text>) {
  require lookup.is_true_of(existing)

  spec first = lookup.order().first_where(location => existing.has(location))
  claim if lookup.verdict() is :found(winner) { first == winner }
  claim if lookup.verdict() == :missing { first is none }
  claim if lookup.resolution() is some(resolution) {
    resolution.winner() == first and resolution.is_true_of(existing)
  }
}

// A caller who answers every request is never left waiting.
pub fn answering_everything_finishes(edit lookup: Lookup) -> Bool {
  proved require lookup.has_all_answers()

  claim result

  lookup.next_request() is not none
    or (lookup.resolution() is not none and lookup.verdict() != :undecided)
}

// Whether a result is all that a caller should get for a query: it tried that query's candidates as
// far as was asked, it tells the truth, and its winner is the first that exists.
spec fn is_right(
  resolution: Resolution,
  path: SearchPath,
  query: Query,
  existing: Set<Text>,
) -> Bool {
  resolution.is_true_of(existing) and any order: List<Text> {
    path.is_order_for(query, order)
      and resolution.covers(order)
      and (query.extent == :winner_only or resolution.tried.size == order.size)
      and resolution.winner() == order.first_where(location => existing.has(location))
  }
}

pub fn resolve_is_right(path: SearchPath, query: Query, existing: Set<Text>) -> Resolution {
  claim succeeds == path.start(query) succeeds
  claim if succeeds { is_right(result, path, query, existing) }

  path.resolve(query, location => existing.has(location))
}

// A relative name is refused just if its full name would be with no aliases, and otherwise has the
// same candidates in the same order. So the same result is right for both.
pub proof fn a_relative_name_is_its_full_name(path: SearchPath, query: Query, full: Text) {
  require query.from is some(file) and path.full_name_of(query.name, file) == full.bytes
  require has_relative_start(query.name)

  spec plain = path.without_aliases()
  spec spelled_out = Query { ..query, name: full, from: none }
  claim (path.start(query) succeeds) == (plain.start(spelled_out) succeeds)
  claim every order: List<Text> {
    path.is_order_for(query, order) == plain.is_order_for(spelled_out, order)
  }
}

pub proof fn any_other_name_ignores_its_file(path: SearchPath, query: Query) {
  require not has_relative_start(query.name)

  spec without_file = Query { ..query, from: none }
  claim (path.start(query) succeeds) == (path.start(without_file) succeeds)
  claim every order: List<Text> {
    path.is_order_for(query, order) == path.is_order_for(without_file, order)
  }
}

// If all that a cache remembers is true, it gives the right result, whether or not it has to ask.
pub fn a_cached_resolve_is_right(
  edit cache: Cache,
  query: Query,
  existing: Set<Text>,
) -> Resolution {
  proved require is_true_of(cache, existing)

  claim is_true_of(cache, existing) and identical(cache.path, old cache.path)
  claim succeeds == cache.path.start(query) succeeds
  claim if succeeds { is_right(result, cache.path, query, existing) }

  resolution = cache.resolve(query, location => existing.has(location))
  spec order = entry_of(cache, query).candidates
  prove cache.path.is_order_for(query, order) and resolution.covers(order)
  prove resolution.is_true_of(existing)
  prove resolution.winner() == order.first_where(location => existing.has(location))
  resolution
}

spec fn is_true_of(cache: Cache, existing: Set<Text>) -> Bool {
  every query: Query {
    (if cache.get(query) is some(remembered) { remembered.is_true_of(existing) })
      and are_true(entry_of(cache, query).kept, existing)
  }
}

spec fn are_true(answers: [Probe], existing: Set<Text>) -> Bool {
  every probe in answers { probe.exists == existing.has(probe.location) }
}

fn report(edit cache: Cache, location: Str, change: Change) -> List<Affected> {
  match change {
    :appeared => cache.appeared(location)
    :vanished => cache.vanished(location)
    :unknown => cache.changed(location)
  }
}

// What exists goes from `before` to `after`, and the cache is told. Then a result that was true is
// either named as stale, or else is still true, and its winner is still the first that exists.
pub fn no_wrong_winner_is_kept(
  edit cache: Cache,
  query: Query,
  location: Str,
  change: Change,
  before: Set<Text>,
  after: Set<Text>,
) -> List<Affected> {
  proved require every other: Text {
    may_become(other, before.has(other), after.has(other), tidy(location), change)
  }

  proved require cache.get(query) is some(remembered) and remembered.is_true_of(before)

  claim if cache.get(query) is some(kept) {
    kept.is_true_of(after)
      and kept.winner() == (old cache).get(query)?.winner()
      and kept.winner()
        == entry_of(old cache, query).candidates.first_where(candidate => after.has(candidate))
  } else {
    cache.status(query) == :stale and result.has(Affected { query, effect: :stale })
  }

  spec earlier = entry_of(cache, query)
  affected = report(edit cache, location, change)
  proof still_right(earlier, entry_of(cache, query), tidy(location), change, before, after)
  affected
}

proof fn still_right(
  earlier: Entry,
  entry: Entry,
  place: Text,
  change: Change,
  before: Set<Text>,
  after: Set<Text>,
) {
  require earlier.is_sound(), entry.is_sound(), entry.follows(earlier, place, change)
  require every other: Text {
    may_become(other, before.has(other), after.has(other), place, change)
  }

  require earlier.state is :fresh(remembered) and remembered.is_true_of(before)

  claim if entry.state is :fresh(kept) { kept.is_true_of(after) }
  claim if entry.state is :fresh(kept) and earlier.state is :fresh(remembered) {
    kept.winner() == remembered.winner()
  }

  claim if entry.state is :fresh(kept) {
    kept.winner() == entry.candidates.first_where(candidate => after.has(candidate))
  }
}

pub type Retry = not_made | made | given_the_old_lookup

// A lookup isn't remembered if there was a change at, around or inside one of its candidates while
// it was under way. That holds whatever answers it got, even if someone has started it again, and
// even if it's passed off as that newer one.
pub fn an_overtaken_lookup_is_dropped(
  edit cache: Cache,
  query: Query,
  location: Str,
  change: Change,
  existing: Set<Text>,
  steps: [Step],
  retry: Retry,
) -> ProofOnly<Bool> {
  claim if succeeds { result }

  var pending = cache.start(query)
  _ = any_order_of_answers(edit pending.lookup, existing, steps)
  place = tidy(location)
  spec is_candidate = entry_of(cache, query).is_near(place)
  _ = report(edit cache, location, change)
  prove if is_candidate { cache.status(query) == :stale }
  if retry != :not_made {
    var newer = cache.start(query)
    newer.lookup = pending.lookup
    if retry == :given_the_old_lookup { pending = newer }
  }

  remembered = cache.remember(pending)
  proof_only(if is_candidate { remembered is none })
}

// A lookup is kept if nothing has overtaken it, so the law above isn't met by dropping them all.
pub fn a_finished_lookup_is_kept(
  edit cache: Cache,
  query: Query,
  existing: Set<Text>,
) -> Resolution? {
  proved require are_true(entry_of(cache, query).kept, existing)

  claim if (old cache).path.start(query) succeeds { succeeds }
  claim if succeeds {
    result is some(kept)
      and cache.get(query) == kept
      and is_right(kept, cache.path, query, existing)
  }

  var pending = cache.start(query)
  answer_all(edit pending.lookup, existing)
  proof the_first_that_exists_wins(pending.lookup, existing)
  prove cache.path.is_order_for(query, pending.lookup.order())
  prove pending.lookup.resolution() is some(finished)
    and is_right(finished, cache.path, query, existing)
  cache.remember(pending)
}

fn answer_all(edit lookup: Lookup, existing: Set<Text>) {
  proved require lookup.has_all_answers() and lookup.is_true_of(existing)

  claim succeeds and lookup.is_true_of(existing) and lookup.resolution() is not none
  claim lookup.order() == (old lookup).order()

  while lookup.next_request() is some(location) {
    invariant lookup.is_true_of(existing) and lookup.has_all_answers()
    invariant lookup.order() == (old lookup).order()

    lookup.answer(location, existing.has(location))
  }
}

fn switch(edit cache: Cache, path: SearchPath, asks: Bool, existing: Set<Text>) -> List<Affected> {
  claim if is_true_of(old cache, existing) { is_true_of(cache, existing) }

  affected = if asks {
    cache.switch_asking(path, location => existing.has(location))
  } else {
    cache.switch(path)
  }

  // Without this step, the proof needs a long search.
  prove every query: Query {
    every probe: Probe {
      if entry_of(cache, query).has_answer(probe) {
        entry_of(old cache, query).has_answer(probe) or probe.exists == existing.has(probe.location)
      }
    }
  }

  affected
}

// After a switch, a result is either right for the new search path and has the same winner, or else
// is named as stale. If the switch asks, it's stale only if it's refused or its winner has moved.
pub fn a_switch_keeps_no_wrong_winner(
  edit cache: Cache,
  query: Query,
  path: SearchPath,
  asks: Bool,
  existing: Set<Text>,
) -> List<Affected> {
  proved require is_true_of(cache, existing) and cache.get(query) is not none

  spec winner = (old cache).get(query)?.winner()
  claim identical(cache.path, path)
  claim result.has(Affected { query, effect: :stale }) == (cache.get(query) is none)
  claim if cache.get(query) is some(kept) {
    is_right(kept, path, query, existing) and kept.winner() == winner
  }

  claim if asks and cache.get(query) is none and is_accepted(query, path) {
    path.is_order_for(query, entry_of(cache, query).candidates)
      and entry_of(cache, query).candidates.first_where(location => existing.has(location))
        != winner
  }

  affected = switch(edit cache, path, asks, existing)
  prove is_true_of(cache, existing)
  spec entry = entry_of(cache, query)
  prove if asks and cache.get(query) is none and is_accepted(query, path) {
    (old cache).get(query) is some(before) and entry.has_another_winner(before)
  }

  prove are_true(entry.kept, existing)
  prove every resolution: Resolution {
    if resolution.covers(entry.candidates) and resolution.is_true_of(existing) {
      resolution.winner() == entry.candidates.first_where(location => existing.has(location))
    }
  }

  affected
}

// A lookup under way isn't remembered once a switch has changed its candidates, even if another
// switch brings them back. Nor does remembering it fail, once it has all its answers.
pub fn a_switch_overtakes_a_lookup(
  edit cache: Cache,
  query: Query,
  first: SearchPath,
  second: SearchPath,
  asks: Bool,
  existing: Set<Text>,
  steps: [Step],
  is_retried: Bool,
) -> ProofOnly<Bool> {
  claim if succeeds { result }

  var pending = cache.start(query)
  _ = any_order_of_answers(edit pending.lookup, existing, steps)
  spec before = entry_of(cache, query)
  prove before.state is :pending(_) and is_awaited(pending, cache)
  _ = switch(edit cache, first, asks, existing)
  spec is_changed = entry_of(cache, query).candidates != before.candidates
  prove if is_changed { cache.status(query) == :stale }
  _ = switch(edit cache, second, asks, existing)
  prove if is_changed { cache.status(query) == :stale }
  prove pending.query == query and before.candidates == pending.lookup.order()
  prove cache.has_switched_since(pending)
  if is_retried { start_again(edit cache, pending) }
  remembered = cache.remember(pending) catch _ {
    prove pending.lookup.resolution() is none
    return proof_only(pending.lookup.resolution() is none)
  }

  prove if is_changed { remembered is none }
  proof_only(if is_changed { remembered is none })
}

// Starting a query again never makes the cache wait for a lookup from before a switch.
fn start_again(edit cache: Cache, pending: Pending) {
  proved require cache.has_switched_since(pending)

  claim cache.has_switched_since(pending)
  claim if succeeds { cache.status(pending.query) == :pending }
  claim if succeeds and (old cache).status(pending.query) == :stale {
    not is_awaited(pending, cache)
  }

  _ = cache.start(pending.query)
}

// A lookup that's run in two halves never asks for an answer that it has kept.
pub fn a_kept_answer_is_not_requested(
  edit cache: Cache,
  query: Query,
  existing: Set<Text>,
  steps: [Step],
) -> List<Text> {
  claim if succeeds {
    every location in result { not entry_of(old cache, query).keeps(location) }
  }

  var pending = cache.start(query)
  any_order_of_answers(edit pending.lookup, existing, steps)
}

pub type Event =
  | resolve(Query)
  | start(Query)
  | remember(Pending)
  | forget(Query)
  | change(Text, Change, Set<Text>)
  | switch(SearchPath, Bool)

// All that a cache remembers stays true through any event, so it does through any run of them. A
// change holds its location and kind, and what exists afterward. A switch holds whether it asks.
pub fn the_cache_stays_true(edit cache: Cache, existing: Set<Text>, event: Event) {
  proved require is_true_of(cache, existing)
  proved require if event is :remember(pending) { pending.lookup.is_true_of(existing) }
  proved require if event is :change(location, change, after) {
    every other: Text {
      may_become(other, existing.has(other), after.has(other), tidy(location), change)
    }
  }

  claim is_true_of(cache, if event is :change(_, _, after) { after } else { existing })

  // A caller who holds a winner hears of changes only while the cache knows of its lookup.
  claim every query: Query {
    if (old cache).status(query) != :unknown and cache.status(query) == :unknown {
      event is :forget(forgotten) and forgotten == query
    }
  }

  match event {
    :resolve(query) => _ = a_cached_resolve_is_right(edit cache, query, existing)
    :start(query) => _ = cache.start(query)
    :remember(pending) => _ = cache.remember(pending)
    :forget(query) => cache.forget(query)
    :switch(path, asks) => _ = switch(edit cache, path, asks, existing)
    :change(location, change, after) => {
      spec earlier = cache
      _ = report(edit cache, location, change)

      // Without this step, the proof needs a long search.
      prove every query: Query { are_true(entry_of(cache, query).kept, after) }
      prove every query: Query {
        if cache.get(query) is some(kept) { kept.is_true_of(after) }
      } by {
        still_right(
          entry_of(earlier, query),
          entry_of(cache, query),
          tidy(location),
          change,
          existing,
          after,
        )
      }
    }
  }
}

// A lookup is listed from when it goes stale until it has a result or is forgotten, whatever else
// happens, and whether or not the answers are true.
pub fn a_stale_lookup_stays_listed(
  edit cache: Cache,
  query: Query,
  existing: Set<Text>,
  event: Event,
) {
  spec was_listed = (old cache).stale().has(query)
  claim cache.stale().has(query)
    == (cache.status(query) == :stale or (was_listed and cache.status(query) == :pending))

  claim if was_listed and not cache.stale().has(query) {
    match event {
      :resolve(resolved) => resolved == query and cache.get(query) is not none
      :remember(pending) => pending.query == query and cache.get(query) is not none
      :forget(forgotten) => forgotten == query
      :start(_) | :change(_, _, _) | :switch(_, _) => false
    }
  }

  match event {
    :resolve(other) => _ = cache.resolve(other, location => existing.has(location))
    :start(other) => _ = cache.start(other)
    :remember(pending) => _ = cache.remember(pending)
    :forget(other) => cache.forget(other)
    :switch(path, asks) => _ = switch(edit cache, path, asks, existing)
    :change(location, change, _) => _ = report(edit cache, location, change)
  }
}
