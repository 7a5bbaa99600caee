// The files that one fetch has had to start again, or has left for another time.
import ./course { FileName }

// A source that named a new revision in every answer would otherwise keep one file going forever.
const max_restarts = 3

pub type Setbacks {
  restarts: Map<Text, Int> = Map(),
  pub readonly left_for_another_time: Set<Text> = Set(),
}

pub fn Setbacks.new() -> Setbacks { Setbacks {} }

// Forgets any other file, so that it has a fresh start if it's needed again.
pub fn Setbacks.keep_to(edit self, needed: Set<FileName>) {
  @restarts.retain((name, _) => needed.has(name))
  @left_for_another_time.retain(name => needed.has(name))
}

pub fn Setbacks.count_restart(edit self, name: Str) { @restarts.increment(name) }

pub fn Setbacks.is_out_of_restarts(self, name: Str) -> Bool { @restarts.get(name) == max_restarts }

pub fn Setbacks.leave_for_another_time(edit self, name: Str, reason: LogLine) {
  Log.line("{name}: left for another time, since {reason}")
  @left_for_another_time.add(name)
}
