// The night that's being shown, and its clock.
import ../map/traffic { Traffic }
import ../plan/changeover
import ../plan/planner { Plan }
import ../rules/clock
import ./desk

// In minutes a second. The clock lingers over shunting, which would otherwise be too quick to
// follow.
const usual_pace = 4.5
const lingering_pace = 2.0

const dusk = F64(clock.dusk)

pub const speeds = [1, 3, 10]

pub var staged = opening_night()

// The clock is steady, whether it runs or is paused, until the timetable changes. The `next` plan
// then waits for the night on stage to be wound back: to dusk, where it begins, or to a turning
// point, from which the clock hurries on to the `place` that the viewer was watching.
type Course =
  | steady
  | back_to_dusk(next: Plan)
  | back_to_turn(next: Plan, turning_point: F64, place: F64)
  | on_to_place(place: F64)

var course = Course.steady
pub live is_keeping_place = @course is :back_to_turn(_, _, _) | :on_to_place(_)

// No change to the timetable is left off the stage.
tested claim match @course {
  :back_to_dusk(next) | :back_to_turn(next, _, _) => next.railway == desk.plan.railway
  :steady | :on_to_place(_) => @staged.plan.railway == desk.plan.railway
}

// A visitor comes in with the trains already on their way.
pub var minute = F64(clock.at(22, 48))
pub live whole_minute = clock.whole(F32(@minute))

pub live is_morning = @whole_minute == clock.morning

// A change ends a morning at once, though a hidden tab has no frames in which to wind back from it.
pub live is_night_over = @is_morning and @course is :steady | :on_to_place(_)

// How long the page has been open, which moves the waves and the clouds.
pub var seconds = 0.0

pub var is_paused = false
pub var speed = 1
var pace = lingering_pace

pub fn advance(elapsed: F64, lingers: Bool) {
  @seconds += elapsed
  if @course is not :steady { return wind(elapsed) }
  if @is_paused { return }
  @pace += ((if lingers { lingering_pace } else { usual_pace }) - @pace) * min(elapsed * 2.0, 1.0)
  @minute = min(@minute + elapsed * @pace * F64(@speed), F64(clock.morning))
}

// This is only for `staged`'s first value, and has a name so that app.stet's claim can allow it.
fn opening_night() -> Traffic { Traffic(desk.plan) }

pub fn begin_night(plan: Plan) {
  if @minute > dusk and not @is_morning { panic("a night begins only at dusk or after another") }
  (@minute, @course) = (dusk, :steady)
  put_on_stage(plan)
}

fn put_on_stage(plan: Plan) {
  if last_chance_for(plan, @minute) != @minute { panic("a coach would jump") }
  @staged = Traffic(plan)
}

// The last moment, up to this one, at which a plan can go on stage. Moves begin and end on the
// minute, so two nights agree all through one if they do at both of its ends.
fn last_chance_for(plan: Plan, latest: F64) -> F64 {
  whole = latest.floor().to_int() else panic("it's within the night")
  agreed = changeover.last_agreed(@staged.plan, plan, whole)
  if agreed == whole and changeover.agree(@staged.plan, plan, whole + 1) {
    latest
  } else {
    F64(agreed)
  }
}

pub fn wind_back_for(plan: Plan) { @course = :back_to_dusk(plan) }

// A clock that's still winding keeps the place that it was bound for, which may be dusk.
pub fn keep_place_for(plan: Plan) {
  if @is_morning { return wind_back_for(plan) }
  place = match @course {
    :steady => @minute
    :back_to_dusk(_) => dusk
    :back_to_turn(_, _, kept) | :on_to_place(kept) => kept
  }

  head_for(plan, place)
}

// The clock only leaves its place if a coach would have to jump, and goes no further than it must.
fn head_for(plan: Plan, place: F64) {
  @course = :back_to_turn(plan, last_chance_for(plan, min(@minute, place)), place)
  wind(0.0)
}

// This starts quickly and slows down, so it takes about a second each way from any hour.
fn wind(elapsed: F64) {
  goal = match @course {
    :steady => return
    :back_to_dusk(_) => dusk
    :back_to_turn(_, turning_point, _) => turning_point
    :on_to_place(place) => place
  }

  step = elapsed * ((goal - @minute).abs() * 3.0 + 60.0)
  @minute = goal.clamp(@minute - step, @minute + step)
  if @minute == goal { reach_goal() }
}

fn reach_goal() {
  match replace(edit @course, :steady) {
    :back_to_dusk(next) => put_on_stage(next)
    :back_to_turn(next, _, place) => {
      put_on_stage(next)
      if place != @minute { @course = :on_to_place(place) }
    }
    :steady | :on_to_place(_) => {}
  }
}

pub fn toggle_pause() { @is_paused = not @is_paused }

pub fn set_speed(chosen: Int) { (@speed, @is_paused) = (chosen, false) }

// A chosen minute replaces one that's being kept, but doesn't stop a night from beginning at dusk.
pub fn go_to(chosen: Int) {
  @minute = F64(chosen.clamp(clock.dusk, clock.morning))
  match @course {
    :back_to_turn(next, _, _) => head_for(next, @minute)
    :on_to_place(_) => @course = :steady
    :steady | :back_to_dusk(_) => {}
  }
}
