// What the scripts in test/ share.

import tasks

pub fn check(holds: Bool, what: Str) {
  if not holds { panic("expected that {what}") }
}

// Panics if some work takes more than a limit of CPU time.
pub fn quickly<E: Copy>(what: Str, limit: Duration, run: fn() fails E) {
  tasks.isolated(
    limits: tasks.Limits { cpu: :total(limit) },
    () => run(),
  ) catch tasks.StopReport(stop) {
    panic("{what}: {stop}")
  }
}
