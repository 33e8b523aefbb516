// The spec's own model: a list in the order of scheduling, scanned from the start, with a clock
// that never wraps. It shares no code with the package.

data Pending { event: Int, cycle: i128 }

pub type PlainList { pub readonly now: i128, pending: List<Pending> }

pub fn PlainList.new(start: i128) -> PlainList { PlainList { now: start, pending: [] } }

// Returns false if the deadline is refused.
pub fn PlainList.schedule(edit self, event: Int, cycle: i128) -> Bool {
  if cycle < @now or cycle - @now >= 2_147_483_648 { return false }
  _ = @cancel(event)
  @pending.push(Pending { event, cycle })
  true
}

pub fn PlainList.cancel(edit self, event: Int) -> Bool {
  at = @pending.find_where(entry => entry.event == event) else return false
  _ = @pending.remove(at)
  true
}

// Fires the next event that's due by `end`. If there's none, the clock goes to `end`.
pub fn PlainList.fire_by(edit self, end: i128) -> Int? {
  if @earliest() is some(at) and @pending[at].cycle <= end {
    fired = @pending.remove(at)
    @now = fired.cycle
    return fired.event
  }

  @now = end
  none
}

fn PlainList.earliest(self) -> Int? {
  if @pending.is_empty() { return none }
  var best = 0
  for at, entry in @pending {
    if entry.cycle < @pending[best].cycle { best = at }
  }

  best
}

pub fn PlainList.cycles_until(self, event: Int) -> Int? {
  entry = try @pending.first_where(entry => entry.event == event)
  Int(entry.cycle - @now)
}

pub fn PlainList.cycles_until_next(self) -> Int? { Int(@pending[try @earliest()].cycle - @now) }

pub fn PlainList.pending_count(self) -> Int { @pending.size }
