// Returns those of some locations that are found near a place.
fn found_near(place: Text, locations: [Text]) -> Set<Text> {
  var map = SortedMap<Text, Int>.new()
  for at, location in locations { _ = map.put(location, at) }
  Set.of(near_any(map, [place]).map(entry => entry.key))
}

test "a folder finds the locations inside it, and not those that sort beside them" {
  all: List<Text> = ["/srv/app/a", "/srv/app.a", "/srv/app0", "/srv/ap", "srv/app/a"]
  expect found_near(each("/srv/app/a", "/srv/app"), all).keys() == ["/srv/app/a"]
  expect found_near(each("/srv", ""), all) == Set.of(all[..4])
  expect found_near(".", all) == Set.of(all)
  expect found_near("/srv/app/b", all).is_empty()
}

test "a place finds the locations that it's inside" {
  all: List<Text> = ["app/a", "app/a/b"]
  expect found_near("app/a/b/c/d", all) == Set.of(all)
  expect found_near("app/a/bc", all).keys() == ["app/a"]
  expect found_near("app/ab/c", all).is_empty()
}

test "a place finds just the locations that it overlaps, whatever sorts between them" {
  all: List<Text> = ["a", "a.b", "a/a", "a/b", "a/b.c", "a/b/è", "a/b/é", "a/b/é/d"]
  locations = all.filter(_ => each(false, true))
  for place in all {
    overlapping = locations.filter(location => overlap(location, place))
    expect found_near(place, locations) == Set.of(overlapping)
  }
}
