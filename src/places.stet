// Searches a map whose keys are tidy locations. They're kept in order, so those in a folder are
// side by side. A key for each folder would do too, but a name of many parts would then take memory
// by the square of its size.

must only panic explicitly

import sorted { Entry, SortedMap }

import ./locations { overlap }

// Returns the entries that are at, inside or around any of some tidy locations. Some may come
// twice.
pub fn near_any<V>(map: SortedMap<Text, V>, places: [Text]) -> List<read Entry<Text, V>> {
  from map
  proved require map.is_valid()

  claim every location: Text {
    every place in places {
      if map.has(location) and overlap(location, place) { lists(result, map, location) }
    }
  }

  var found = List<read Entry<Text, V>>()
  for at, place in places {
    invariant every location: Text {
      every done in places[..at] {
        if map.has(location) and overlap(location, done) { lists(found, map, location) }
      }
    }

    found.append(near(map, place))
  }

  found
}

pub fn entries_at<V>(map: SortedMap<Text, V>, locations: [Text]) -> List<read Entry<Text, V>> {
  from map
  proved require map.is_valid()

  claim every location in locations {
    if map.has(location) { lists(result, map, location) }
  }

  var found = List<read Entry<Text, V>>()
  for location in locations {
    if entry_at(map, location) is some(entry) { found.push(entry) }
  }

  found
}

fn near<V>(map: SortedMap<Text, V>, place: Text) -> List<read Entry<Text, V>> {
  from map
  proved require map.is_valid()

  claim every location: Text {
    if map.has(location) and overlap(location, place) { lists(result, map, location) }
  }

  var found = starting_with(map, if place == "." { "" } else { "{place}/" })
  found.append(around(map, place))

  // Every place counts as being in ".".
  for whole in [place, "."] {
    if entry_at(map, whole) is some(entry) { found.push(entry) }
  }

  found
}

fn entry_at<V>(map: SortedMap<Text, V>, location: Text) -> read Entry<Text, V>? {
  from map
  proved require map.is_valid()

  claim (result is not none) == map.has(location)
  claim if result is some(entry) {
    entry.key == location and identical(map.get(location), some(entry.value))
  }

  var later = map.iter().at_least(location)
  entry = try later.next()
  if entry.key == location { entry } else { none }
}

fn around<V>(map: SortedMap<Text, V>, place: Text) -> List<read Entry<Text, V>> {
  from map
  proved require map.is_valid()

  claim every location: Text {
    if map.has(location) and place.bytes.starts_with(location.bytes + ['/']) {
      lists(result, map, location)
    }
  }

  // Looking up every folder would take time by the square of the size. So this goes upward, and
  // skips the folders that sort between one and the key before it.
  var found = List<read Entry<Text, V>>(), limit = place.size
  while place.bytes[..limit].find_last('/') is some(end) {
    invariant every location: Text {
      if map.has(location)
          and location.size >= limit
          and place.bytes.starts_with(location.bytes + ['/']) {
        lists(found, map, location)
      }
    }

    decreases limit

    folder: Text = place[..end]
    if entry_at(map, folder) is some(entry) { found.push(entry) }
    limit = min(end, longest_start_of(map, folder) + 1)
  }

  found
}

// Returns a size that's at least that of any shorter key with which a folder starts.
fn longest_start_of<V>(map: SortedMap<Text, V>, folder: Text) -> Size {
  proved require map.is_valid()

  claim every location: Text {
    if map.has(location) and location != folder and folder.bytes.starts_with(location) {
      location.size <= result
    }
  }

  var earlier = map.iter().less_than(folder).descending()
  nearest = earlier.next() else return 0
  nearest.key.bytes.common_prefix(folder.bytes).size
}

fn starting_with<V>(map: SortedMap<Text, V>, prefix: Text) -> List<read Entry<Text, V>> {
  from map
  proved require map.is_valid()

  claim every location: Text {
    if map.has(location) and location.bytes.starts_with(prefix) { lists(result, map, location) }
  }

  proof prefix_keeps_each_match(map.entries(), prefix)

  var found = List<read Entry<Text, V>>()
  for entry in sorted.with_prefix(map.iter(), prefix) { found.push(entry) }

  found
}

proof fn prefix_keeps_each_match<V>(entries: [Entry<Text, V>], prefix: Text) {
  claim every entry in entries {
    if entry.key.bytes.starts_with(prefix) {
      any kept in sorted.entries_with_prefix(entries, prefix) { identical(kept, entry) }
    }
  }

  if entries.size > 0 { prefix_keeps_each_match(entries[1..], prefix) }
}

// The claims are written in terms of this definition.

// Whether some entries include the one that a map has at a location.
pub spec fn lists<V>(
  found: [read Entry<Text, V>],
  map: SortedMap<Text, V>,
  location: Text,
) -> Bool {
  any entry in found {
    entry.key == location and identical(map.get(location), some(entry.value))
  }
}
