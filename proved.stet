// Laws about several calls, which are only here to be proved. In each, `existing` has all the
// locations that exist.

import ./src/lookups { Lookup }

pub type Step = request | request_all | deliver(Text)

// Makes requests and delivers true answers in any order, even answers that are repeated or weren't
// asked for. Returns the requests.
pub fn any_order_of_answers(edit lookup: Lookup, existing: Set<Text>, steps: [Step]) -> List<Text> {
  proved require lookup.requested().is_empty()

  claim result.all_distinct(location => location)
  claim lookup.order() == (old lookup).order() and lookup.is_true_of(existing)

  var requests = List<Text>()
  for step in steps {
    invariant requests == lookup.requested()
    invariant lookup.order() == (old lookup).order() and lookup.is_true_of(existing)

    match step {
      :request => if lookup.next_request() is some(location) { requests.push(location) }
      :request_all => requests.append(lookup.take_requests())
      :deliver(location) => lookup.answer(location, existing.has(location)) catch _ {}
    }
  }

  requests
}

pub proof fn the_first_that_exists_wins(lookup: Lookup, existing: Set<Text>) {
  require lookup.is_true_of(existing)

  spec first = lookup.order().first_where(location => existing.has(location))
  claim if lookup.verdict() is :found(winner) { first == winner }
  claim if lookup.verdict() == :missing { first is none }
  claim if lookup.resolution() is some(resolution) {
    resolution.winner() == first and resolution.is_true_of(existing)
  }
}

// A caller who answers every request is never left waiting.
pub fn answering_everything_finishes(edit lookup: Lookup) -> Bool {
  proved require lookup.has_all_answers()

  claim result

  lookup.next_request() is not none
    or (lookup.resolution() is not none and lookup.verdict() != :undecided)
}
