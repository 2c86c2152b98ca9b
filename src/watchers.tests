const first = Query { name: "first" }
const second = Query { name: "second" }

test "a folder finds the candidates inside it, and not those that sort beside them" {
  var watchers = Watchers()
  watchers.add(first, "/srv/app/a")
  for beside in ["/srv/app.a", "/srv/app0", "/srv/ap", "srv/app/a"] { watchers.add(second, beside) }
  expect watchers.near(each("/srv/app/a", "/srv/app")).keys() == [first]
  expect watchers.near(each("/srv", "", ".")) == Set.of([first, second])
  expect watchers.near("/srv/app/b").is_empty()
}

test "a location finds the candidates that it's inside" {
  var watchers = Watchers()
  watchers.add(first, "app/a")
  watchers.add(second, "app/a/b")
  expect watchers.near("app/a/b/c/d") == Set.of([first, second])
  expect watchers.near("app/a/bc").keys() == [first] and watchers.near("app/ab/c").is_empty()
}

test "a candidate is dropped with the last lookup that has it" {
  var watchers = Watchers()
  for query in [first, second] { watchers.add(query, "app/a") }
  watchers.remove(first, "app/a")
  expect watchers.near("app").keys() == [second]
  watchers.remove(second, "app/a")
  expect watchers.by_candidate.is_empty()
}

test "a name of many parts takes one key, and not one for each folder" {
  candidate = "app" + "/a".repeat(8_000)
  var watchers = Watchers()
  watchers.add(first, candidate)
  expect watchers.by_candidate.keys() == [candidate]
  expect watchers.near("app" + "/a".repeat(each(0, 1, 4_000, 8_000))).keys() == [first]
}

test "a location finds just the candidates that it overlaps, whatever sorts between them" {
  all: List<Text> = ["a", "a.b", "a/a", "a/b", "a/b.c", "a/b/è", "a/b/é", "a/b/é/d"]
  candidates = all.filter(_ => each(false, true))
  var watchers = Watchers()
  for name in candidates { watchers.add(Query { name }, name) }
  for place in all {
    overlapping = candidates.filter(candidate => overlap(candidate, place))
    expect watchers.near(place) == Set.of(overlapping.map(name => Query { name }))
  }
}
