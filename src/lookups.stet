// One search in progress. It hands out requests in the declared order, and takes their answers in
// any order, so its caller may check locations one by one, in batches or all at once.

must only panic explicitly

import ./resolutions { Probe, Resolution }
import ./rounds { Round }

// Each case holds the location.
pub type BadAnswer = not_requested(Text) | contradiction(Text)

BadAnswer is Shown {
  fn text(self) -> Text {
    match self {
      :not_requested(location) => "this lookup hasn't asked about \"{location}\""
      :contradiction(location) => "\"{location}\" was already given the opposite answer"
    }
  }
}

// How far a lookup goes. Stopping at the winner saves requests, but finds no shadowed copies.
pub type Extent = all_copies | winner_only

pub type Verdict = undecided | found(Text) | missing

pub type Lookup {
  candidates: Set<Text>,
  internal readonly extent: Extent,
  // These have an item for each candidate. A kept answer is one that's there without a request.
  answers: List<Bool?>,
  is_requested: List<Bool>,
  // How many candidates, from the top, have been handed out or skipped.
  passed: Size = 0,
  // These two spare a scan of the answers: how many are in before the first gap, and where the
  // first "yes" is.
  settled: Size = 0,
  first_copy: Size? = none,
  // It's kept with the answers, so that they can't be passed off as those of a later round.
  internal round: Round? = none,
}
  claim @answers.size == @candidates.size and @is_requested.size == @candidates.size
  claim @settled <= @answers.size and @passed <= @answers.size
  claim every at in 0..@passed { @is_requested[at] or @answers[at] is not none }
  claim every at in @passed..@is_requested.size { not @is_requested[at] }
  claim every at in 0..@settled { @answers[at] is not none }
  claim @settled == @answers.size or @answers[@settled] is none
  claim if @first_copy is some(at) { at < @answers.size and @answers[at] == true }
  claim every at, answer in @answers {
    if answer == true { @first_copy is some(first) and first <= at }
  }

internal fn Lookup.new(take candidates: Set<Text>, extent: Extent) -> Lookup {
  answers: List<Bool?> = List.filled(candidates.size, none)
  is_requested = List.filled(candidates.size, false)
  Lookup { candidates, extent, answers, is_requested }
}

// Takes answers that were given earlier, so that they aren't asked for again. It leaves out any
// that aren't about its candidates.
internal fn Lookup.keep(edit self, kept: [Probe]) {
  claim @order() == (old self).order() and @is_requested == old @is_requested
  claim every probe in kept {
    if @order().has(probe.location) { @answer_for(probe.location) is not none }
  }

  claim every at, answer in @answers {
    answer == (old @answers)[at]
      or ((old @answers)[at] is none
        and answer is some(exists)
        and kept.has(Probe { location: @order()[at], exists }))
  }

  for probe in kept {
    at = @candidates.position(probe.location) else continue
    if @answers[at] is none { @record(at, probe.exists) }
  }
}

// Returns a location whose existence is needed, or none if all of those have been handed out. It
// doesn't wait for earlier requests to be answered.
pub fn Lookup.next_request(edit self) -> Text? {
  claim if result is some(location) {
    not (old self).has_requested(location) and @answer_for(location) is none
  }

  claim every location: Text {
    @has_requested(location) == ((old self).has_requested(location) or result == location)
  }

  claim @order() == (old self).order() and @answers == old @answers

  // It's the first that's lacking, so once a request has found the winner, there are no more.
  claim (result is none) == every at in 0..@order().size { not (old self).lacks(at) }
  claim if result is some(location) {
    @candidates.position(location) is some(at)
      and (old self).lacks(at)
      and every above in 0..at { not (old self).lacks(above) }
  }

  claim if @extent == :winner_only and result is not none {
    every at, answer in @answers { not (answer == true and @is_requested[at]) }
  }

  while @passed < @needed() {
    decreases @candidates.size - @passed

    at = @passed
    @passed += 1
    if @answers[at] is not none { continue }
    @is_requested[at] = true
    return @candidates.key_at(at)
  }

  none
}

// Hands out all the remaining requests at once.
pub fn Lookup.take_requests(edit self) -> List<Text> {
  claim every location: Text {
    @has_requested(location) == ((old self).has_requested(location) or result.has(location))
  }

  claim every location in result {
    not (old self).has_requested(location) and @answer_for(location) is none
  }

  claim result.all_distinct(location => location)
  claim every at in 1..result.size { @rank(result[at - 1]) < @rank(result[at]) }
  claim @order() == (old self).order() and @answers == old @answers
  claim every at in 0..@order().size { not @lacks(at) }

  var requests = List<Text>()
  while @next_request() is some(location) {
    decreases @candidates.size - @passed

    requests.push(location)
  }

  requests
}

// Says whether a requested location exists. Repeating an answer is harmless, and one that's
// refused changes nothing.
pub fn Lookup.answer(edit self, location: Str, exists: Bool) fails BadAnswer {
  claim succeeds
    == ((old self).has_requested(location) and (old self).answer_for(location) != (not exists))
  claim if succeeds { @answer_for(location) == exists } else { identical(self, old self) }
  claim every other: Text {
    other == location or @answer_for(other) == (old self).answer_for(other)
  }

  claim @is_requested == old @is_requested and @order() == (old self).order()

  at = @candidates.position(location) else fail :not_requested(location)
  if not @is_requested[at] { fail :not_requested(location) }
  if @answers[at] == (not exists) { fail :contradiction(location) }
  @record(at, exists)
}

fn Lookup.record(edit self, at: Size, exists: Bool) {
  require at < @answers.size, @answers[at] != (not exists)

  @answers[at] = exists
  if exists { @first_copy = min(at, @first_copy else at) }
  while @settled < @answers.size and @answers[@settled] is not none {
    decreases @answers.size - @settled

    @settled += 1
  }
}

// Returns the winner as soon as no outstanding answer could change it.
pub fn Lookup.verdict(self) -> Verdict {
  // It's undecided just if the first candidate that isn't known to be absent has no answer.
  claim (result == :undecided) == any at in 0..@order().size {
    @answers[at] is none and every above in 0..at { @answers[above] == false }
  }

  if @first_copy is some(at) and at < @settled { return :found(@candidates.key_at(at)) }
  if @settled == @candidates.size { :missing } else { :undecided }
}

// Returns the full result, or none while it still needs an answer. With `:winner_only`, it leaves
// out any answers from below the winner, since whether those are in depends on timing.
pub fn Lookup.resolution(self) -> Resolution? {
  claim if result is some(resolution) { resolution.covers(@order()) }
  claim if result is some(resolution) and @extent == :all_copies {
    resolution.tried.size == @order().size
  }

  if @settled < @needed() { return none }
  Resolution(List.filled_by(@needed(), at => Probe {
    location: @candidates.key_at(at),
    exists: @answers[at] == true,
  }))
}

// Answers the remaining requests one by one with `exists`, whose failure is passed on. Any request
// that was handed out earlier has to have been answered.
internal fn Lookup.run<E>(edit self, exists: fn(Str) -> Bool fails E) -> Resolution fails E {
  claim @order() == (old self).order()
  claim if succeeds { result.covers(@order()) }
  claim if succeeds and @extent == :all_copies { result.tried.size == @order().size }
  claim if fails {
    any location: Text {
      exists(location) fails and (old self).answer_for(location) is none
    }
  } else if (old self).has_all_answers() {
    every probe in result.tried {
      (old self).answer_for(probe.location) == probe.exists
        or if exists(probe.location) returns answer { probe.exists == answer }
    }
  }

  @fill(location => some(exists(location)))
  @resolution() else panic("every request has been answered")
}

// Answers requests one by one, until `check` has no answer to give.
internal fn Lookup.fill<E>(edit self, check: fn(Str) -> Bool? fails E) fails E {
  claim @order() == (old self).order() and @extent == old @extent
  claim @has_only_asked_since(old self)
  claim @has_new_answers_from(check, old self)
  claim if fails {
    any location: Text {
      check(location) fails and (old self).answer_for(location) is none
    }
  } else if (old self).has_all_answers() and @resolution() is none {
    any location in @order() { check(location) returns none }
  }

  while @next_request() is some(location) {
    invariant if (old self).has_all_answers() { @has_all_answers() }
    invariant @has_only_asked_since(old self)
    invariant @has_new_answers_from(check, old self)
    decreases @candidates.size - @passed

    is_there = check(location) else return
    @answer(location, is_there) catch _ { panic("a new request can always be answered") }
  }
}

// Adds the answers to its requests to some others. That leaves out those that it had kept.
internal fn Lookup.add_replies(self, edit replies: Map<Text, Bool>) {
  claim every location: Text {
    reply = if @has_requested(location) { @answer_for(location) } else { none }
    replies.get(location) == (reply else (old replies).get(location))
  }

  for at, answer in @answers {
    invariant every location: Text {
      is_done = @has_requested(location) and @rank(location) < at
      reply = if is_done { @answer_for(location) } else { none }
      replies.get(location) == (reply else (old replies).get(location))
    }

    if @is_requested[at] and answer is some(exists) { replies[@candidates.key_at(at)] = exists }
  }
}

internal fn Lookup.candidate_list(self) -> List<Text> { @candidates.keys() }

// Returns all the answers that it has, even those from below the winner.
internal fn Lookup.known(self) -> List<Probe> {
  claim every probe: Probe {
    result.has(probe) == (@answer_for(probe.location) == probe.exists)
  }

  var known = List<Probe>()
  for at, answer in @answers {
    invariant every probe: Probe {
      known.has(probe)
        == (@candidates.position(probe.location) is some(place)
          and place < at
          and @answers[place] == probe.exists)
    }

    if answer is some(exists) {
      known.push(Probe { location: @candidates.key_at(at), exists })
    }
  }

  known
}

// Returns how many candidates, from the top, the result has to cover.
fn Lookup.needed(self) -> Size {
  if @extent == :winner_only and @first_copy is some(at) { at + 1 } else { @candidates.size }
}

// The claims are written in terms of these definitions.

pub spec fn Lookup.order(self) -> [Text] { @candidates.keys() }

pub spec fn Lookup.rank(self, location: Text) -> Int { @candidates.position(location) else 0 }

pub spec fn Lookup.has_requested(self, location: Text) -> Bool {
  @candidates.position(location) is some(at) and @is_requested[at]
}

pub spec fn Lookup.has_no_requests(self) -> Bool {
  every is_requested in @is_requested { not is_requested }
}

pub spec fn Lookup.has_no_answers(self) -> Bool {
  every answer in @answers { answer is none }
}

// Whether a candidate still has to be asked about. If the winner is all that's wanted, none below a
// known copy does.
pub spec fn Lookup.lacks(self, at: Int) -> Bool {
  0 <= at < @answers.size
    and not @is_requested[at]
    and @answers[at] is none
    and (@extent == :all_copies or every above in 0..at { @answers[above] != true })
}

pub spec fn Lookup.answer_for(self, location: Text) -> Bool? {
  if @candidates.position(location) is some(at) { @answers[at] } else { none }
}

// Whether every answer so far is true, when `existing` has all the locations that exist.
pub spec fn Lookup.is_true_of(self, existing: Set<Text>) -> Bool {
  every at, answer in @answers { answer is none or answer == existing.has(@order()[at]) }
}

pub spec fn Lookup.has_all_answers(self) -> Bool {
  every at, answer in @answers { answer is not none or not @is_requested[at] }
}

// Whether its answers have changed only by new requests, each for one that it lacked.
pub spec fn Lookup.has_only_asked_since(self, earlier: Lookup) -> Bool {
  @answers.size == earlier.answers.size and every at, answer in @answers {
    if @is_requested[at] == earlier.is_requested[at] {
      answer == earlier.answers[at]
    } else {
      @is_requested[at] and earlier.answers[at] is none
    }
  }
}

// Whether each new request has the answer that `check` gives.
pub spec fn Lookup.has_new_answers_from<E>(
  self,
  check: fn(Str) -> Bool? fails E,
  earlier: Lookup,
) -> Bool {
  every at, location in @order() {
    if @is_requested[at] and not earlier.has_requested(location) {
      if check(location) returns given { @answers[at] == given }
    }
  }
}
