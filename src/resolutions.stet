// The result of a lookup. It stores only what was tried, so its parts can't disagree.

must only panic explicitly

pub data Probe { location: Text, exists: Bool }

pub type Resolution {
  // Every place that was tried, in the declared order, whatever order the answers came in.
  pub readonly tried: List<Probe>,
}

internal fn Resolution.new(take tried: List<Probe>) -> Resolution { Resolution { tried } }

// Returns the first location that exists, or none if the name wasn't found.
pub fn Resolution.winner(self) -> Text? { @tried.first_where(probe => probe.exists)?.location }

// Returns the locations above the winner, which wins only while they're all absent. With no winner,
// that's all of them.
pub fn Resolution.absences(self) -> List<Text> {
  @tried[..@absence_count()].map(probe => probe.location)
}

// Returns the other copies that exist, which the winner hides, in order.
pub fn Resolution.shadowed(self) -> List<Text> {
  copies = @tried.filter(probe => probe.exists).map(probe => probe.location)
  if copies.is_empty() { [] } else { copies[1..] }
}

fn Resolution.absence_count(self) -> Size {
  @tried.find_where(probe => probe.exists) else @tried.size
}
