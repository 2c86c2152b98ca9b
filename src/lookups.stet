// One search in progress. It hands out requests in the declared order, and takes their answers in
// any order, so its caller may check locations one by one, in batches or all at once.

must only panic explicitly

import ./resolutions { Probe, Resolution }
import ./rounds { Round }

// Each case holds the location.
pub type BadAnswer = not_requested(Text) | contradiction(Text)

BadAnswer is Shown {
  fn text(self) -> Text {
    match self {
      :not_requested(location) => "this lookup hasn't asked about \"{location}\""
      :contradiction(location) => "\"{location}\" was already given the opposite answer"
    }
  }
}

// How far a lookup goes. Stopping at the winner saves requests, but finds no shadowed copies.
pub type Extent = all_copies | winner_only

pub type Verdict = undecided | found(Text) | missing

pub type Lookup {
  candidates: Set<Text>,
  internal readonly extent: Extent,
  // One for each request so far, so the next request is for the candidate at `answers.size`.
  answers: List<Bool?> = [],
  // These two spare a scan of the answers: how many are in before the first gap, and where the
  // first "yes" is.
  settled: Size = 0,
  first_copy: Size? = none,
  // It's kept with the answers, so that they can't be passed off as those of a later round.
  internal round: Round? = none,
}
  claim @settled <= @answers.size <= @candidates.size
  claim every at in 0..@settled { @answers[at] is not none }
  claim @settled == @answers.size or @answers[@settled] is none
  claim if @first_copy is some(at) { at < @answers.size and @answers[at] == true }
  claim every at, answer in @answers {
    if answer == true { @first_copy is some(first) and first <= at }
  }

internal fn Lookup.new(take candidates: Set<Text>, extent: Extent) -> Lookup {
  Lookup { candidates, extent }
}

// Returns a location whose existence is needed, or none if all of those have been handed out. It
// doesn't wait for earlier requests to be answered.
pub fn Lookup.next_request(edit self) -> Text? {
  claim if result is some(location) { not (old self).requested().has(location) }
  claim @requested()
    == (old self).requested() + if result is some(location) { [location] } else { [] }
  claim @order() == (old self).order()

  // A request is held back only once a copy is known and the winner is all that's wanted.
  claim (result is none)
    == ((old self).requested().size == @order().size
      or (@extent == :winner_only and any answer in old @answers { answer == true }))

  at = @answers.size
  if at >= @needed() { return none }
  @answers.push(none)
  @candidates.key_at(at)
}

// Hands out all the remaining requests at once.
pub fn Lookup.take_requests(edit self) -> List<Text> {
  claim @requested() == (old self).requested() + result
  claim every location in result { not (old self).requested().has(location) }
  claim result.all_distinct(location => location)
  claim @answers.size >= @needed()

  var requests = List<Text>()
  while @next_request() is some(location) {
    decreases @candidates.size - @answers.size

    requests.push(location)
  }

  requests
}

// Says whether a requested location exists. Repeating an answer is harmless, and one that's
// refused changes nothing.
pub fn Lookup.answer(edit self, location: Str, exists: Bool) fails BadAnswer {
  claim succeeds
    == ((old self).requested().has(location) and (old self).answer_for(location) != (not exists))
  claim if succeeds { @answer_for(location) == exists } else { identical(self, old self) }
  claim every other: Text {
    other == location or @answer_for(other) == (old self).answer_for(other)
  }

  claim @requested() == (old self).requested() and @order() == (old self).order()

  at = @candidates.position(location) else fail :not_requested(location)
  if at >= @answers.size { fail :not_requested(location) }
  if @answers[at] == (not exists) { fail :contradiction(location) }

  @answers[at] = exists
  if exists { @first_copy = min(at, @first_copy else at) }
  while @settled < @answers.size and @answers[@settled] is not none {
    decreases @answers.size - @settled

    @settled += 1
  }
}

// Returns the winner as soon as no outstanding answer could change it.
pub fn Lookup.verdict(self) -> Verdict {
  // It's undecided just if the first candidate that isn't known to be absent has no answer.
  claim (result == :undecided) == any at in 0..@order().size {
    (at >= @answers.size or @answers[at] is none)
      and every above in 0..at { above < @answers.size and @answers[above] == false }
  }

  if @first_copy is some(at) and at < @settled { return :found(@candidates.key_at(at)) }
  if @settled == @candidates.size { :missing } else { :undecided }
}

// Returns the full result, or none while it still needs an answer. With `:winner_only`, it leaves
// out any answers from below the winner, since whether those are in depends on timing.
pub fn Lookup.resolution(self) -> Resolution? {
  claim if result is some(resolution) { resolution.covers(@order()) }
  claim if result is some(resolution) and @extent == :all_copies {
    resolution.tried.size == @order().size
  }

  if @settled < @needed() { return none }
  Resolution(List.filled_by(@needed(), at => Probe {
    location: @candidates.key_at(at),
    exists: @answers[at] == true,
  }))
}

// Answers the remaining requests one by one with `exists`, whose failure is passed on. Any request
// that was handed out earlier has to have been answered.
internal fn Lookup.run<E>(edit self, exists: fn(Str) -> Bool fails E) -> Resolution fails E {
  claim @order() == (old self).order()
  claim if succeeds { result.covers(@order()) }
  claim if succeeds and @extent == :all_copies { result.tried.size == @order().size }
  claim if succeeds and (old self).requested().is_empty() {
    every probe in result.tried {
      if exists(probe.location) returns answer { probe.exists == answer }
    }
  }

  while @next_request() is some(location) {
    invariant if (old self).requested().is_empty() {
      every at, answer in @answers {
        if exists(@order()[at]) returns given { answer == given }
      }
    }

    decreases @candidates.size - @answers.size

    is_there = exists(location)
    @answer(location, is_there) catch _ { panic("a new request can always be answered") }
  }

  @resolution() else panic("every request has been answered")
}

internal fn Lookup.candidate_list(self) -> List<Text> { @candidates.keys() }

// Returns how many candidates, from the top, the result has to cover.
fn Lookup.needed(self) -> Size {
  if @extent == :winner_only and @first_copy is some(at) { at + 1 } else { @candidates.size }
}

// The claims are written in terms of these definitions.

pub spec fn Lookup.order(self) -> [Text] { @candidates.keys() }

pub spec fn Lookup.requested(self) -> [Text] { @order()[..@answers.size] }

pub spec fn Lookup.answer_for(self, location: Text) -> Bool? {
  if @candidates.position(location) is some(at) and at < @answers.size {
    @answers[at]
  } else {
    none
  }
}

// Whether every answer so far is true, when `existing` has all the locations that exist.
pub spec fn Lookup.is_true_of(self, existing: Set<Text>) -> Bool {
  every at, answer in @answers { answer is none or answer == existing.has(@order()[at]) }
}

pub spec fn Lookup.has_all_answers(self) -> Bool {
  every answer in @answers { answer is not none }
}
