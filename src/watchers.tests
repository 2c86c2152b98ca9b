import ./reports { Backslashes, Change }

const first = Query { name: "first" }
const second = Query { name: "second" }

fn Watchers.add(edit self, query: Query, candidate: Text) { @put(query, candidate, :anything) }

fn Watchers.watching(self, location: Text, change: Change = :unknown) -> Set<Query> {
  @reached_by(Report(location, change, Backslashes.of(@by_candidate.keys())))
}

test "a change reaches the lookups of every candidate that it's at, inside or around" {
  var watchers = Watchers()
  watchers.add(first, "app/a")
  for candidate in ["app/a/b", "lib/a"] { watchers.add(second, candidate) }
  expect watchers.watching(each(".", "app", "app/a", "app/a/b/c/d")) == Set.of([first, second])
  expect watchers.watching("app/a/bc").keys() == [first]
  expect watchers.watching("lib").keys() == [second]
  expect watchers.watching("app/ab/c").is_empty()
}

test "a candidate is dropped with the last lookup that has it" {
  var watchers = Watchers()
  for query in [first, second] { watchers.add(query, "app/a") }
  watchers.remove(first, "app/a")
  expect watchers.watching("app").keys() == [second]
  watchers.remove(second, "app/a")
  expect watchers.by_candidate.is_empty()
}

test "a name of many parts takes one key, and not one for each folder" {
  candidate = "app" + "/a".repeat(8_000)
  var watchers = Watchers()
  watchers.add(first, candidate)
  expect watchers.by_candidate.keys() == [candidate]
  expect watchers.watching("app" + "/a".repeat(each(0, 1, 4_000, 8_000))).keys() == [first]
}

test "a lookup has one stake in a candidate, which is the last that it was given" {
  var watchers = Watchers()
  watchers.put(first, "app/a", each(Stake.all))
  watchers.put(first, "app/a", :absent)
  watchers.put(second, "app/a", :present)
  expect watchers.watching("app/a/x", :appeared).keys() == [first]
  expect watchers.watching("app/a/x", :vanished).keys() == [second]
}

test "reading backslashes as slashes finds the spellings that a report doesn't reach as written" {
  var watchers = Watchers()
  watchers.put(first, `s\a/page`, :untried)
  watchers.put(second, "s/a/page", :untried)
  expect watchers.watching("s/a/page/x").keys() == [first]
  expect watchers.watching(`s\a/page/x`).keys() == [second]

  watchers.remove(first, `s\a/page`)
  expect watchers.by_slashed.is_empty()
}
