// The night that's being shown, and its clock.
import ../map/traffic { Traffic }
import ../plan/changeover
import ../plan/planner { Plan }
import ../rules/clock
import ./desk

// In minutes a second. The clock lingers over shunting, which would otherwise be too quick to
// follow.
const usual_pace = 4.5
const lingering_pace = 2.0

pub const speeds = [1, 3, 10]

pub var staged = opening_night()

// A plan that's waiting for the one on stage to be wound back to the turning point.
var waiting: Plan? = none
var turning_point = 0.0

// The minute that the viewer was watching, while the clock is away from it.
var place: F64? = none
pub live is_keeping_place = @place is not none

// No change to the timetable is left off the stage.
tested claim (@waiting?.railway else @staged.plan.railway) == desk.plan.railway

// A visitor comes in with the trains already on their way.
pub var minute = F64(clock.at(22, 48))
pub live whole_minute = clock.whole(F32(@minute))

pub live is_morning = @whole_minute == clock.morning

// A change ends a morning at once, though a hidden tab has no frames in which to wind back from it.
pub live is_night_over = @is_morning and @waiting is none

// How long the page has been open, which moves the waves and the clouds.
pub var seconds = 0.0

pub var is_paused = false
pub var speed = 1
var pace = lingering_pace

pub fn advance(elapsed: F64, lingers: Bool) {
  @seconds += elapsed
  if @waiting is not none or @place is not none { return wind(elapsed) }
  if @is_paused { return }
  @pace += ((if lingers { lingering_pace } else { usual_pace }) - @pace) * min(elapsed * 2.0, 1.0)
  @minute = min(@minute + elapsed * @pace * F64(@speed), F64(clock.morning))
}

// This is only for `staged`'s first value, and has a name so that app.stet's claim can allow it.
fn opening_night() -> Traffic { Traffic(desk.plan) }

pub fn begin_night(plan: Plan) {
  if @minute > 0.0 and not @is_morning { panic("a night begins only at dusk or after another") }
  (@minute, @place) = (0.0, none)
  put_on_stage(plan)
}

fn put_on_stage(plan: Plan) {
  if last_chance_for(plan, @minute) != @minute { panic("a coach would jump") }
  (@staged, @waiting) = (Traffic(plan), none)
}

// The last moment, up to this one, at which a plan can go on stage. Moves begin and end on the
// minute, so two nights agree all through one if they do at both of its ends.
fn last_chance_for(plan: Plan, latest: F64) -> F64 {
  whole = latest.floor().to_int() else panic("it's within the night")
  agreed = changeover.last_agreed(@staged.plan, plan, whole)
  if agreed == whole and changeover.agree(@staged.plan, plan, whole + 1) {
    latest
  } else {
    F64(agreed)
  }
}

pub fn wind_back_for(plan: Plan) { (@waiting, @turning_point, @place) = (plan, 0.0, none) }

// A clock that's still winding keeps the place that it was bound for, which may be dusk.
pub fn keep_place_for(plan: Plan) {
  if @is_morning { return wind_back_for(plan) }
  head_for(plan, @place else if @waiting is none { @minute } else { 0.0 })
}

// The clock only leaves its place if a coach would have to jump, and goes no further than it must.
fn head_for(plan: Plan, goal: F64) {
  (@waiting, @turning_point, @place) = (plan, last_chance_for(plan, min(@minute, goal)), goal)
  wind(0.0)
}

// This starts quickly and slows down, so it takes about a second each way from any hour.
fn wind(elapsed: F64) {
  goal = if @waiting is none { @place else return } else { @turning_point }
  step = elapsed * ((goal - @minute).abs() * 3.0 + 60.0)
  @minute = goal.clamp(@minute - step, @minute + step)
  if @minute != goal { return }
  if @waiting.take() is some(plan) { put_on_stage(plan) }
  if @place == @minute { @place = none }
}

pub fn toggle_pause() { @is_paused = not @is_paused }

pub fn set_speed(chosen: Int) { (@speed, @is_paused) = (chosen, false) }

// A chosen minute replaces one that's being kept, but doesn't stop a night from beginning at dusk.
pub fn go_to(chosen: Int) {
  @minute = F64(chosen.clamp(clock.dusk, clock.morning))
  if @place.take() is not none and @waiting.take() is some(plan) { head_for(plan, @minute) }
}
