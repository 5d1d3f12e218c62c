// The clock of the night that's being shown.
import ../map/traffic { Traffic }
import ../plan/planner
import ../plan/romantics
import ../rules/clock

const minutes_a_second = 3.0

pub var staged = Traffic(planner.plan(romantics.first_railway()))

// A visitor comes in with the trains already on their way.
pub var minute = F64(clock.at(22, 0))
pub live whole_minute = clock.whole(F32(@minute))

// How long the page has been open, which moves the waves and the clouds.
pub var seconds = 0.0

pub fn advance(elapsed: F64) {
  @seconds += elapsed
  @minute = min(@minute + elapsed * minutes_a_second, F64(clock.morning))
}
