const first = Query { name: "first" }
const second = Query { name: "second" }

fn Watchers.add(edit self, query: Query, candidate: Text) { @put(query, candidate, :anything) }

fn Watchers.watching(self, place: Text) -> Set<Query> { @reached_by(place, :unknown, [], []) }

test "a folder finds the candidates inside it, and not those that sort beside them" {
  var watchers = Watchers()
  watchers.add(first, "/srv/app/a")
  for beside in ["/srv/app.a", "/srv/app0", "/srv/ap", "srv/app/a"] { watchers.add(second, beside) }
  expect watchers.watching(each("/srv/app/a", "/srv/app")).keys() == [first]
  expect watchers.watching(each("/srv", "", ".")) == Set.of([first, second])
  expect watchers.watching("/srv/app/b").is_empty()
}

test "a location finds the candidates that it's inside" {
  var watchers = Watchers()
  watchers.add(first, "app/a")
  watchers.add(second, "app/a/b")
  expect watchers.watching("app/a/b/c/d") == Set.of([first, second])
  expect watchers.watching("app/a/bc").keys() == [first]
    and watchers.watching("app/ab/c").is_empty()
}

test "a candidate is dropped with the last lookup that has it" {
  var watchers = Watchers()
  for query in [first, second] { watchers.add(query, "app/a") }
  watchers.remove(first, "app/a")
  expect watchers.watching("app").keys() == [second]
  watchers.remove(second, "app/a")
  expect watchers.by_candidate.is_empty()
}

test "a name of many parts takes one key, and not one for each folder" {
  candidate = "app" + "/a".repeat(8_000)
  var watchers = Watchers()
  watchers.add(first, candidate)
  expect watchers.by_candidate.keys() == [candidate]
  expect watchers.watching("app" + "/a".repeat(each(0, 1, 4_000, 8_000))).keys() == [first]
}

test "a location finds just the candidates that it overlaps, whatever sorts between them" {
  all: List<Text> = ["a", "a.b", "a/a", "a/b", "a/b.c", "a/b/è", "a/b/é", "a/b/é/d"]
  candidates = all.filter(_ => each(false, true))
  var watchers = Watchers()
  for name in candidates { watchers.add(Query { name }, name) }
  for place in all {
    overlapping = candidates.filter(candidate => overlap(candidate, place))
    expect watchers.watching(place) == Set.of(overlapping.map(name => Query { name }))
  }
}

test "a lookup has one stake in a candidate, which is the last that it was given" {
  var watchers = Watchers()
  watchers.put(first, "app/a", each(Stake.all))
  watchers.put(first, "app/a", :absent)
  watchers.put(second, "app/a", :present)
  expect watchers.reached_by("app/a/x", :appeared, [], []).keys() == [first]
  expect watchers.reached_by("app/a/x", :vanished, [], []).keys() == [second]
}

test "a guess finds the spellings of a candidate that the change doesn't reach as it's written" {
  var watchers = Watchers()
  watchers.put(first, `s\a/page`, :untried)
  watchers.put(second, "s/a/page", :untried)
  guesses: List<Text> = ["s/a/page/x"]
  expect watchers.reached_by("s/a/page/x", :unknown, [], guesses).keys() == [first]
  expect watchers.reached_by(`s\a/page/x`, :unknown, [], guesses).keys() == [second]

  watchers.remove(first, `s\a/page`)
  expect watchers.by_slashed.is_empty()
}
