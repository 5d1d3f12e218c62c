// The night is counted in minutes from dusk, which is at seven in the evening.

pub const dusk = 0
pub const morning = 13 * 60

// How long an engine takes to move one cut of cars, however many there are in it.
pub const move_minutes = 8

pub fn at(hour: Int, minute: Int = 0) -> Int { (hour - 19).floor_mod(24) * 60 + minute }

// The minute that's under way at a moment of the picture's smoother clock.
pub fn whole(minute: F32) -> Int { minute.floor().to_int_clamped(dusk, morning) }

pub fn show(minute: Int) -> Text {
  "{((19 + minute / 60) % 24).zero_pad(2)}:{(minute % 60).zero_pad(2)}"
}

expect show(dusk) == "19:00" and show(morning) == "08:00"
expect show(at(23, 59)) == "23:59" and show(at(0, 5)) == "00:05"
