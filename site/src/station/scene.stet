// Where each car and engine stands in a station, at any moment of a planned night.
import shading { Rgb, Vec2, rgb, vec2 }
import ../art/cast
import ../art/vehicles { Look, Vehicle }
import ../plan/planner { Plan }
import ../rules/clock
import ../rules/night { Move }
import ../rules/tracks
import ../rules/yard { Car, Yard }
import ./layout { Layout, Visit, approach_minutes, car_length }
import ./strokes { Pose, end_of_row }

const up: Vec2 = vec2(0, -20)
const station_engine = Look { kind: :engine, paint: rgb(0.22, 0.24, 0.28) }

// How far away a train is when it comes into sight.
const far_off: F32 = 1300

// `focus` is the x that a narrow window should be looking at.
pub data Scene { cars: List<(Car, Vehicle)> = [], engines: List<Vehicle> = [], focus: F32 = 0 }

// The move that's being made. `side` is 1 at the front, which is on the right, and -1 at the rear.
data Work { move: Move, earlier: read Yard, later: read Yard, pose: Pose, side: F32 }

pub fn Scene.at(plan: Plan, station: Layout, minute: F32) -> Scene {
  work = work_at(plan, station, minute)
  var scene = Scene {}
  for siding in station.sidings { _ = scene.add_row(plan, station, siding, 0, work, minute) }
  for visit in station.visits {
    if not visit.is_in_sight(minute) { continue }
    track = tracks.of_train(visit.train)
    front = scene.add_row(plan, station, track, still_to_go(visit, minute), work, minute)
    if work is some(it) and it.move.train == visit.train and it.side > 0 { continue }
    y = station.track_y(track)
    look = cast.engine(plan, visit.train)
    scene.engines.push(Vehicle {
      rear: vec2(front, y),
      front: vec2(front + car_length, y),
      up,
      look,
      level: i32(station.level_of(track)),
    })
  }

  if work is some(it) { scene.add_work(plan, station, it, minute) }
  if work?.side != -1 {
    scene.engines.push(on_spur_road(station, station.sidings[0], -1, strokes.clear, station_engine))
  }

  scene
}

pub fn Scene.stock(self) -> List<Vehicle> { @cars.map(it => it.1) + @engines }

// Where a car's tag goes. It has none while that would be on a train that's passing over it.
pub fn Scene.tag_place(self, car: Vehicle) -> Vec2? {
  place = car.middle() - vec2(0, 8)
  is_covered = @stock().any(it => {
    gap = (it.middle() - place).abs()
    it.level > car.level and gap.x < 0.75 * car_length and gap.y < 15
  })

  if is_covered { none } else { place }
}

fn work_at(plan: Plan, station: Layout, minute: F32) -> Work? {
  night = plan.night
  k = try night.moves_under_way(clock.whole(minute))
    .first_where(it => night.moves[it].city == station.city)
  (move, earlier, later) = (night.moves[k], night.yards[k], night.yards[k + 1])
  progress = (minute - F32(move.starts)) / F32(clock.move_minutes)
  side: F32 = if move.shunt.end == :front { 1 } else { -1 }
  Work { move, earlier, later, pose: strokes.pose(move, earlier, later, progress), side }
}

// A train slows to a stand as it comes in from the left, and gathers speed as it leaves.
fn still_to_go(visit: Visit, minute: F32) -> F32 {
  early = max(F32(visit.call.arrives) - minute, 0) / F32(approach_minutes)
  late = max(minute - F32(visit.call.departs), 0) / F32(approach_minutes)
  (late * late - early * early) * far_off
}

// Adds the cars that are standing on a track, and returns the x of their front end.
fn Scene.add_row(
  edit self,
  plan: Plan,
  station: Layout,
  track: Int,
  offset: F32,
  work: Work?,
  minute: F32,
) -> F32 {
  (cars, nudge) = if work is some(it)
      and (it.move.shunt.from == track or it.move.shunt.to == track) {
    it.left_standing(track)
  } else {
    (plan.night.yard_at(clock.whole(minute)).tracks[track].cars.list(), F32(0))
  }

  (front, y) = (end_of_row(cars.size) + offset + nudge, station.track_y(track))
  level = i32(station.level_of(track))
  for k, car in cars {
    x = front - F32(k) * car_length
    look = cast.car(plan, car, minute)
    @cars.push((car, Vehicle { rear: vec2(x - car_length, y), front: vec2(x, y), up, look, level }))
  }

  front
}

// The cars on one of the move's tracks that aren't in its cut, and how far they are from the
// middle. An engine draws a row forward before it uncouples, and pushes one back as it adds to it,
// so that each row ends up in the middle again.
fn Work.left_standing(self, track: Int) -> (List<Car>, F32) {
  is_source = track == @move.shunt.from
  has_changed = if is_source { @pose.phase != :fetching } else { @pose.phase == :leaving }
  cars = if has_changed { @later.tracks[track].cars } else { @earlier.tracks[track].cars }
  is_beside_cut = @pose.phase == (if is_source { :drawing_out } else { :pushing_in })
  inner_end = @pose.coupling - F32(@move.shunt.count) * car_length
  (cars, if is_beside_cut { min(inner_end - end_of_row(cars.size), 0) * @side } else { 0 })
}

// Adds the engine that's at work, and the cars that it has hold of.
fn Scene.add_work(edit self, plan: Plan, station: Layout, work: Work, minute: F32) {
  (track, coupling) = (work.pose.track, work.pose.coupling)
  look = if work.side > 0 { cast.engine(plan, work.move.train) } else { station_engine }
  progress = (minute - F32(work.move.starts)) / F32(clock.move_minutes)
  @focus = work.side * 240 * shading.smoothstep(0.5, 0.2, (progress - 0.5).abs())

  // Both of these lists run inward from the engine.
  cut = work.cars_in_hand()
  var coupled: List<Vehicle> = [on_spur_road(station, track, work.side, coupling, look)]
  for k, car in cut {
    inner_end = coupling - F32(k + 1) * car_length
    var vehicle = on_spur_road(station, track, work.side, inner_end, cast.car(plan, car, minute))
    keep_roofs_apart(edit vehicle, edit coupled[k])
    coupled.push(vehicle)
  }

  @engines.push(coupled[0])
  for k, car in cut {
    it = coupled[k + 1]
    @cars.push(
      (car, if work.side > 0 { it } else { Vehicle { ..it, rear: it.front, front: it.rear } })
    )
  }
}

fn Work.cars_in_hand(self) -> List<Car> {
  if @pose.phase is :fetching | :leaving { return [] }
  cut = @earlier.cut(@move.shunt)
  if @side > 0 { cut.list() } else { cut.reversed() }
}

// At the foot of a curve, two coupled vehicles lean toward each other. Each is then drawn back from
// the coupling, until its roof is on its own side of the line between them.
fn keep_roofs_apart(edit inner: Vehicle, edit outer: Vehicle) {
  across = (inner.up + outer.up).perpendicular()
  inner.front = inner.front.mix(inner.rear, max(overhang(inner, across), 0))
  outer.rear = outer.rear.mix(outer.front, max(-overhang(outer, across), 0))
}

// How far a vehicle's roof is ahead of its wheels in this direction, as a share of its length.
fn overhang(it: Vehicle, direction: Vec2) -> F32 {
  it.up.dot(direction) / (it.front - it.rear).dot(direction)
}

// A vehicle that faces outward, on the way between a track and a spur.
fn on_spur_road(station: Layout, track: Int, side: F32, inner_end: F32, look: Look) -> Vehicle {
  y = station.track_y(track)
  rear = station.toward_spur(y, side * inner_end)
  front = station.toward_spur(y, side * (inner_end + car_length))
  tilted = (front - rear).normalize_or_zero().perpendicular() * (up.y * side)
  Vehicle { rear, front, up: up.mix(tilted, 0.8), look, level: i32(station.level_of(track)) }
}
