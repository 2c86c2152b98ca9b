// A reported change, with every way to read its location.

must only panic explicitly

import xxh

import ./locations { is_inside, overlap, slashed, tidy }

// Each may be a folder's. After `unknown`, anything may be there or not.
pub type Change = appeared | vanished | unknown

// Only `place` is certain. The readings are other tidy locations that the caller may have meant, so
// they can make a lookup stale, but never update its result.
pub type Report {
  // The location as it's written, once it's tidy.
  pub readonly place: Text,
  pub readonly change: Change,
  // With more or fewer slashes at the top, or "." for a folder that the working folder may be in.
  // These are compared with a candidate as it's written.
  top_readings: List<Text>,
  // With each backslash taken for a slash. These are compared with a candidate that's read so too.
  pub readonly slashed_readings: List<Text>,
}

// What has to be known of the roots to read a report, and is lost once they're tidied.
pub type Backslashes {
  is_in_a_root: Bool,
  // Tidying makes "\app" of "./\app", which then reads as absolute. This has such a root as "app".
  unanchored_roots: List<Text>,
}

pub fn Backslashes.of(declared_roots: [Text]) -> Backslashes {
  Backslashes {
    is_in_a_root: declared_roots.any(root => root.has('\\')),
    unanchored_roots: declared_roots.filter_map(unanchored),
  }
}

pub fn Report.new(location: Str, change: Change, backslashes: Backslashes) -> Report {
  claim result.place == tidy(location) and result.change == change

  place = tidy(location)
  top_readings = top_readings_of(place)
  Report {
    place,
    change,
    top_readings,
    slashed_readings: slashed_readings_of(location, backslashes),
  }
}

// Returns its place and all its readings, once each.
pub fn Report.all_readings(self) -> List<Text> {
  Set.of([@place] + @top_readings + @slashed_readings).into_list()
}

// Adds it to a checksum of earlier reports.
pub fn Report.checksum(self, earlier: u64) -> u64 {
  xxh.xxh64(@slashed_readings.join("/"), xxh.xxh64(@place, xxh.xxh64(@change.name, earlier)))
}

// Whether an answer about a location has to be asked for again.
pub fn Report.leaves_in_doubt(self, location: Text, exists: Bool) -> Bool {
  // A candidate may be a folder, which comes with the first thing in it, and in an archive goes
  // with the last. Only the caller knows whether a folder counts.
  match @change {
    // A folder may take a file's place or another's, so it can remove copies as well as bring them.
    :appeared => is_inside(location, @place)
      or if exists { location == @place } else { is_inside(@place, location) }
    :vanished => exists and (is_inside(location, @place) or is_inside(@place, location))
    :unknown => overlap(location, @place)
  }
}

// Whether it says that an answer about a location is now the opposite.
pub fn Report.contradicts(self, location: Text, exists: Bool) -> Bool {
  @change == (if exists { :vanished } else { :appeared }) and location == @place
}

// Whether a reading other than its place reaches a candidate. That alters any lookup with a stake
// in the candidate.
pub fn Report.may_also_reach(self, candidate: Text) -> Bool {
  claim never panics
  claim if @is_near_only_with_slashes(candidate) { result }

  @top_readings.any(reading => overlap(candidate, reading)) or @is_closer_with_slashes(candidate)
}

// Whether taking backslashes for slashes brings it near a candidate, or else from near it to at it.
// The claims' `is_near_only_with_slashes` is just the first of those. The second matters because
// "page/\" is inside "page" as it's written, and what appears inside a copy leaves it as it was.
fn Report.is_closer_with_slashes(self, candidate: Text) -> Bool {
  location = slashed(candidate) else candidate
  (@slashed_readings.any(reading => overlap(location, reading)) and not overlap(candidate, @place))
    or (@slashed_readings.has(location) and candidate != @place)
}

fn top_readings_of(place: Text) -> List<Text> {
  // The working folder is somewhere in ".." and in "/".
  if place != "." and locations.parts_of(place).all(part => part == "..") { return ["."] }

  // `tidy` has to keep the slashes of "//host" and "file://host", but one may be a spare.
  (top, rest) = place.cut('/')
  if not top.is_empty() and not top.ends_with(":") { return [] }
  steps = (rest else "").trim_chars("/")
  ["/", "//", "///"].map(slashes => tidy("{top}{slashes}{steps}")).filter(other => other != place)
}

fn slashed_readings_of(location: Str, backslashes: Backslashes) -> List<Text> {
  if not backslashes.is_in_a_root and not location.has('\\') { return [] }
  place = slashed(location) else tidy(location)
  var readings = top_readings_of(place)
  readings.push(place)
  relative =
    readings.filter(reading => backslashes.unanchored_roots.any(root => overlap(root, reading)))
  for reading in relative { readings.extend(["/{reading}", "//{reading}"]) }
  readings
}

fn unanchored(root: Text) -> Text? {
  loses_its_dot = root.starts_with("./") and tidy(root).starts_with("\\")
  if loses_its_dot { slashed(root) } else { none }
}

// The claims are written in terms of this definition.

// Whether a candidate isn't near its place, but is near it once backslashes are slashes.
pub spec fn Report.is_near_only_with_slashes(self, candidate: Text) -> Bool {
  not overlap(candidate, @place)
    and any reading in @slashed_readings { overlap(slashed(candidate) else candidate, reading) }
}
