// The night that's being shown, and its clock.
import ../map/traffic { Traffic }
import ../plan/planner { Plan }
import ../rules/clock
import ./desk

// In minutes a second. The clock lingers over shunting, which would otherwise be too quick to
// follow.
const usual_pace = 4.5
const lingering_pace = 2.0

pub const speeds = [1, 3, 10]

pub var staged = opening_night()

// A plan that's waiting for the one on stage to be wound back to dusk.
var waiting: Plan? = none

// No change to the timetable is left off the stage.
tested claim (@waiting?.railway else @staged.plan.railway) == desk.plan.railway

// A visitor comes in with the trains already on their way.
pub var minute = F64(clock.at(22, 48))
pub live whole_minute = clock.whole(F32(@minute))

pub live is_morning = @whole_minute == clock.morning

// How long the page has been open, which moves the waves and the clouds.
pub var seconds = 0.0

pub var is_paused = false
pub var speed = 1
var pace = lingering_pace

pub fn advance(elapsed: F64, lingers: Bool) {
  @seconds += elapsed
  if @waiting is not none { return wind_back(elapsed) }
  if @is_paused { return }
  @pace += ((if lingers { lingering_pace } else { usual_pace }) - @pace) * min(elapsed * 2.0, 1.0)
  @minute = min(@minute + elapsed * @pace * F64(@speed), F64(clock.morning))
}

// This is only for `staged`'s first value, and has a name so that app.stet's claim can allow it.
fn opening_night() -> Traffic { Traffic(desk.plan) }

// Coaches would jump if another plan went on stage in mid-night.
pub fn begin_night(plan: Plan) {
  if @minute > 0.0 and not @is_morning { panic("a night begins only at dusk or after another") }
  (@staged, @waiting, @minute) = (Traffic(plan), none, 0.0)
}

pub fn wind_back_for(plan: Plan) { @waiting = plan }

// This starts quickly and slows down, so it takes about a second from any hour.
fn wind_back(elapsed: F64) {
  @minute = max(@minute - elapsed * (@minute * 3.0 + 60.0), 0.0)
  if @minute == 0.0 and @waiting.take() is some(plan) { begin_night(plan) }
}

pub fn toggle_pause() { @is_paused = not @is_paused }

pub fn set_speed(chosen: Int) { (@speed, @is_paused) = (chosen, false) }

pub fn go_to(chosen: Int) { @minute = F64(chosen.clamp(clock.dusk, clock.morning)) }
