// A reading of both clocks, since neither alone can say that a hold is still good: the wall clock
// can be set back, and the monotonic one stops while the machine is asleep.
pub data Instant { wall: Moment, monotonic: MonotonicTime }

pub fn now() -> Instant { Instant { wall: Clock.now(), monotonic: Clock.monotonic() } }

pub fn Instant.plus(self, duration: Duration) -> Instant {
  Instant { wall: @wall + duration, monotonic: @monotonic + duration }
}

// Is true only if both clocks agree.
pub fn Instant.is_before(self, other: Instant) -> Bool {
  @wall < other.wall and @monotonic < other.monotonic
}
