// How much news one client may be sent, if it's to keep up by reading 1,000 bytes a second.

const time_per_byte = 2ms  // That's twice the time that it takes to read, which leaves a margin.

// This much may go at once, after a quiet spell. It's small since it can tell of some twenty turns,
// and a client that answers them all has a round of moves to read for each.
const max_credit = time_per_byte * 5000

const max_pause = 5s  // It has to outlast the reading of a round of moves at a full table.

pub type Allowance {
  credit: Duration = max_credit,
  refills_from: MonotonicTime = MonotonicTime.distant_past(),
}

pub fn Allowance.new() -> Allowance { Allowance {} }

// When more news may be sent.
pub fn Allowance.next_due(self) -> MonotonicTime {
  if @credit >= 0s { MonotonicTime.distant_past() } else { @refills_from - @credit }
}

// Debts don't add up, so news that has to go early never makes the next wait long.
pub fn Allowance.spend(edit self, bytes: Size, now: MonotonicTime) {
  @refill(now)
  @credit = max(@credit, 0s) - time_per_byte * bytes
}

// These bytes are free, but a client can't catch up on the rest while it's reading them.
pub fn Allowance.pause_for(edit self, bytes: Size, now: MonotonicTime) {
  @refill(now)
  @refills_from = min(@refills_from + time_per_byte * bytes, now + max_pause)
}

fn Allowance.refill(edit self, now: MonotonicTime) {
  if now <= @refills_from { return }
  @credit = min(@credit + (now - @refills_from), max_credit)
  @refills_from = now
}
