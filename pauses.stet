// Which timers are paused, and the cycles that each has left. To the heaps, those are just idle.

import ./delay { Delay }

pub type Pauses {
  // An item for each timer, which is none unless it's paused.
  pub readonly cycles_left: List<Delay?> = [],
  // False until a timer is paused. Testing this spares a program that never pauses a store at each
  // scheduling, which costs up to 6%.
  pub readonly is_used: Bool = false,
}
  claim @is_used or every left in @cycles_left { left is none }

internal fn Pauses.new() -> Pauses { Pauses {} }

// Nothing else here allocates.
internal fn Pauses.add_timer(edit self) { @cycles_left.push(none) }

internal fn Pauses.set(edit self, timer: u32, left: Delay) {
  @is_used = true
  @cycles_left[timer] = left
}

internal inline fn Pauses.remove(edit self, timer: u32) {
  if @is_used { @cycles_left[timer] = none }
}

internal fn Pauses.clear(edit self) {
  if @is_used { @cycles_left.fill(none) }
  @is_used = false
}
