import /tests/helpers { html_path, page }
import ./paths { Query }

fn lookup_of(candidates: [Text], extent: Extent = :all_copies) -> Lookup {
  Lookup(Set.of(candidates), extent)
}

test "a copy that's reported first doesn't win until those above it are known to be absent" {
  var lookup = lookup_of(["a", "b", "c", "d"])
  expect lookup.take_requests() == ["a", "b", "c", "d"]
  lookup.answer("d", true)
  lookup.answer("b", true)
  expect lookup.verdict() == :undecided
  lookup.answer("a", false)
  expect lookup.verdict() == :found("b") and lookup.resolution() is none

  lookup.answer("c", false)
  resolution = lookup.resolution() else panic("all four are answered")
  expect resolution.winner() == "b"
  expect resolution.absences() == ["a"] and resolution.shadowed() == ["d"]
  expect resolution.tried.map(probe => (probe.location, probe.exists))
    == [("a", false), ("b", true), ("c", false), ("d", true)]
}

test "a name that's missing depends on every absence" {
  var lookup = lookup_of(["a", "b"])
  resolution = lookup.run(_ => false)
  expect lookup.verdict() == :missing and resolution.winner() is none
  expect resolution.absences() == ["a", "b"] and resolution.shadowed().is_empty()
}

test "a lookup with no candidates is finished at once" {
  var lookup = lookup_of([])
  expect lookup.verdict() == :missing and lookup.resolution() is not none
  expect lookup.next_request() is none
}

test "a request that's outstanding or answered isn't made again" {
  var lookup = lookup_of(["a", "b", "c"])
  expect lookup.next_request() == "a" and lookup.next_request() == "b"
  lookup.answer("b", false)
  expect lookup.take_requests() == ["c"]
  expect lookup.take_requests().is_empty() and lookup.next_request() is none
}

test "an answer may be repeated, but not contradicted or given unasked" {
  var lookup = lookup_of(["a", "b"])
  _ = lookup.next_request()
  lookup.answer("a", true)
  lookup.answer("a", true)
  expect lookup.answer("a", false) fails :contradiction("a")
  expect lookup.answer("b", true) fails :not_requested("b")
  expect lookup.answer("z", true) fails :not_requested("z")
  expect lookup.verdict() == :found("a")
}

test "every order of answers gives the same result, as early as it can be known" {
  places: List<Text> = ["a", "b", "c", "d"]
  present = places.filter(_ => each(false, true))
  var lookup = lookup_of(places)
  var waiting = lookup.take_requests()
  while not waiting.is_empty() {
    location = waiting.remove(each(0..waiting.size))
    lookup.answer(location, present.has(location))

    expected: Verdict = match places.first_where(
      place => waiting.has(place) or present.has(place)
    ) {
      some(place) => if waiting.has(place) { :undecided } else { :found(place) }
      none => :missing
    }

    expect lookup.verdict() == expected
    expect (lookup.resolution() is not none) == waiting.is_empty()
  }

  expect lookup.resolution()?.tried
    == places.map(location => Probe { location, exists: present.has(location) })
}

test "a lookup for the winner alone stops asking at the first copy" {
  var lookup = lookup_of(["a", "b", "c"], :winner_only)
  resolution = lookup.run(location => location != "a")
  expect resolution.tried.map(probe => probe.location) == ["a", "b"]
  expect resolution.winner() == "b" and lookup.next_request() is none
}

test "a lookup for the winner alone has no batch of requests left once it has found a copy" {
  var lookup = html_path().start(Query { ..page, extent: :winner_only })
  expect lookup.next_request() == "theme/page.html"
  lookup.answer("theme/page.html", true)
  expect lookup.take_requests().is_empty()
  expect lookup.answer("app/page.html", each(false, true)) fails :not_requested("app/page.html")
}

test "a lookup for the winner alone gives the same result with or without late answers" {
  var lookup = lookup_of(["a", "b", "c"], :winner_only)
  _ = lookup.take_requests()
  if each(false, true) { lookup.answer("c", true) }
  lookup.answer("b", true)
  expect lookup.resolution() is none
  lookup.answer("a", false)
  expect lookup.resolution()?.tried
    == [Probe { location: "a", exists: false }, Probe { location: "b", exists: true }]
}

fn lookup_keeping(kept: [(Text, Bool)], extent: Extent = :all_copies) -> Lookup {
  var lookup = lookup_of(["a", "b", "c", "d"], extent)
  lookup.keep(kept.map(((location, exists)) => Probe { location, exists }))
  lookup
}

test "a kept answer isn't asked for, and can't be given" {
  var lookup = lookup_keeping([("c", true), ("z", true), ("a", false)])
  expect lookup.take_requests() == ["b", "d"]
  expect lookup.answer("c", each(false, true)) fails :not_requested("c")
  lookup.answer("d", true)
  lookup.answer("b", false)
  expect lookup.resolution()?.absences() == ["a", "b"] and lookup.resolution()?.shadowed() == ["d"]
}

test "kept answers count toward the verdict before any request" {
  expect lookup_keeping([("b", true), ("a", false)]).verdict() == :found("b")
  expect lookup_keeping([("b", true)]).verdict() == :undecided
  expect lookup_keeping([("a", false), ("b", false), ("c", false), ("d", false)]).verdict()
    == :missing
}

test "a lookup for the winner alone asks about the gaps above a kept copy, and nothing below" {
  var lookup = lookup_keeping([("c", true)], :winner_only)
  expect lookup.take_requests() == ["a", "b"]
  lookup.answer("a", false)
  lookup.answer("b", false)
  expect lookup.resolution()?.winner() == "c" and lookup.next_request() is none
}
