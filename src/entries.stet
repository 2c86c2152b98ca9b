// What's remembered of one lookup, and how a change affects it.

must only panic explicitly

import ./resolutions { Resolution }

pub type Change = appeared | vanished

// After `shadows_changed` the winner still holds, and the remembered result is up to date.
pub type Effect = stale | shadows_changed

// A pending entry holds its round. Only a lookup of that round has seen no change since it began.
pub type State = pending(Int) | fresh(Resolution) | stale

pub data Entry { candidates: List<Text>, state: State }

// Applies a change at a tidy location. Returns none if it makes no difference.
pub fn Entry.apply(edit self, place: Text, change: Change) -> Effect? {
  effect: Effect? = match edit @state {
    // There's no telling whether an answer that's on its way is older or newer than the change.
    :pending(_) => if @candidates.has(place) { :stale } else { none }
    :fresh(resolution) => update(edit resolution, place, change)
    :stale => none
  }

  if effect == :stale { @state = :stale }
  effect
}

fn update(edit resolution: Resolution, place: Text, change: Change) -> Effect? {
  exists = change == :appeared
  at = try resolution.tried.find_where(probe => probe.location == place and probe.exists != exists)
  if at <= resolution.absence_count() { return :stale }
  resolution.correct(at, exists)
  :shadows_changed
}
