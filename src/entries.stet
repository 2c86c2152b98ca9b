// What's remembered of one lookup, and how a change affects it.

must only panic explicitly

import ./locations { is_inside }
import ./resolutions { Probe, Resolution }

// Each may be a folder's. After `unknown`, anything may be there or not.
pub type Change = appeared | vanished | unknown

// After `shadows_changed` the winner still holds, and the remembered result is up to date.
pub type Effect = stale | shadows_changed

// A pending entry holds its round. Only a lookup of that round has seen no change since it began.
pub type State = pending(Int) | fresh(Resolution) | stale

pub data Entry { candidates: List<Text>, state: State }

// Returns each place where a change may matter: the candidates, and the folders that they're in.
pub fn Entry.places(self) -> Set<Text> {
  Set.of(@candidates.flat_map(location => locations.with_folders(location)))
}

// Applies a change at a tidy location. Returns none if it makes no difference.
pub fn Entry.apply(edit self, place: Text, change: Change) -> Effect? {
  effect: Effect? = match edit @state {
    // There's no telling whether an answer that's on its way is older or newer than the change.
    :pending(_) => if @candidates.any(location => location == place or is_inside(location, place)) {
      :stale
    } else {
      none
    }
    :fresh(resolution) => update(edit resolution, place, change)
    :stale => none
  }

  if effect == :stale { @state = :stale }
  effect
}

fn update(edit resolution: Resolution, place: Text, change: Change) -> Effect? {
  if resolution.tried.any(probe => is_in_doubt(probe, place, change)) { return :stale }
  if change == :unknown { return none }

  exists = change == :appeared
  at = try resolution.tried.find_where(probe => probe.location == place and probe.exists != exists)
  if at <= resolution.absence_count() { return :stale }
  resolution.correct(at, exists)
  :shadows_changed
}

// Whether a change leaves a probe's answer to be asked for again.
fn is_in_doubt(probe: Probe, place: Text, change: Change) -> Bool {
  match change {
    // A folder may take another's place, so it can remove copies as well as bring them.
    :appeared => is_inside(probe.location, place)
    :vanished => probe.exists and is_inside(probe.location, place)
    :unknown => probe.location == place or is_inside(probe.location, place)
  }
}
