// The result of a lookup. It stores only what was tried, so its parts can't disagree.

must only panic explicitly

pub data Probe { location: Text, exists: Bool }

pub type Resolution {
  // Every place that was tried, in the declared order, whatever order the answers came in.
  pub readonly tried: List<Probe>,
}

internal fn Resolution.new(take tried: List<Probe>) -> Resolution { Resolution { tried } }

// Returns the first location that exists, or none if the name wasn't found.
pub fn Resolution.winner(self) -> Text? {
  claim (result is none) == every probe in @tried { not probe.exists }
  claim every at in 0..@tried.size {
    if @wins_at(at) { result == @tried[at].location }
  }

  @tried.first_where(probe => probe.exists)?.location
}

// Returns the locations above the winner, which wins only while they're all absent. With no winner,
// that's all of them.
pub fn Resolution.absences(self) -> List<Text> {
  claim result.size == @tried.size or @wins_at(result.size)
  claim every at, location in result { @tried[at].location == location and not @tried[at].exists }

  @tried[..@absence_count()].map(probe => probe.location)
}

// Returns the other copies that exist, which the winner hides, in order.
pub fn Resolution.shadowed(self) -> List<Text> {
  claim if @winner() is some(winner) {
    [winner] + result == @tried.filter(probe => probe.exists).map(probe => probe.location)
  } else {
    result.is_empty()
  }

  copies = @tried.filter(probe => probe.exists).map(probe => probe.location)
  if copies.is_empty() { [] } else { copies[1..] }
}

internal fn Resolution.correct(edit self, at: Size, exists: Bool) {
  require at < @tried.size

  @tried[at].exists = exists
}

internal fn Resolution.absence_count(self) -> Size {
  @tried.find_where(probe => probe.exists) else @tried.size
}

// The claims are written in terms of these definitions.

pub spec fn Resolution.wins_at(self, at: Int) -> Bool {
  0 <= at < @tried.size and @tried[at].exists and every above in 0..at { not @tried[above].exists }
}

// Whether it tried the candidates in order, up to the last or else up to its winner.
pub spec fn Resolution.covers(self, candidates: [Text]) -> Bool {
  @tried.size <= candidates.size
    and (every at, probe in @tried { probe.location == candidates[at] })
    and (@tried.size == candidates.size or @wins_at(@tried.size - 1))
}

// Whether it tells the truth, when `existing` has all the locations that exist.
pub spec fn Resolution.is_true_of(self, existing: Set<Text>) -> Bool {
  every probe in @tried { probe.exists == existing.has(probe.location) }
}
