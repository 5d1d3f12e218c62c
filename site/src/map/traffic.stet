// Where each engine and car is on the map, at any moment of a planned night.
import shading { Vec2, smoothstep, vec2 }
import ../art/cast
import ../art/vehicles { Look, Vehicle }
import ../plan/planner { Plan }
import ../rules/clock
import ../rules/tracks
import ../rules/yard { Car, Yard }
import ./rails
import ./way { Way }

// The cars are drawn many times too large, or they couldn't be seen.
const car_length: F32 = 20
const car_height: F32 = 11

// A train waits just short of its city, so that trains from different lines don't cover each other.
const standoff: F32 = 13

pub type Traffic { pub readonly plan: Plan, pub readonly ways: List<Way> }

pub fn Traffic.new(take plan: Plan) -> Traffic {
  ways = List.filled_by(plan.night.trains.size, train => Way(plan.night.trains, train))
  Traffic { plan, ways }
}

// How far along its way the front of an engine is.
pub fn Traffic.progress(self, train: Int, minute: F32) -> F32 {
  calls = @plan.night.trains[train].calls
  k = calls.find_last_where(call => F32(call.arrives) <= minute) else 0
  if minute <= F32(calls[k].departs) or k == calls.size - 1 { return @stopping_place(train, k) }
  share = (minute - F32(calls[k].departs)) / F32(calls[k + 1].arrives - calls[k].departs)
  eased = shading.mix(share, smoothstep(0, 1, share), 0.75)
  shading.mix(@stopping_place(train, k), @stopping_place(train, k + 1), eased)
}

fn Traffic.stopping_place(self, train: Int, call: Int) -> F32 {
  if call > 0 { return @ways[train].distance_to(call) - standoff }
  leaving = @plan.night.cars_of(train, @plan.night.trains[train].calls[0].departs)
  standoff + F32(leaving.size + 1) * car_length
}

pub fn Traffic.vehicles(self, minute: F32) -> List<Vehicle> {
  engines =
    List.filled_by(@ways.size, train => @in_train(train, 0, minute, cast.engine(@plan, train)))
  @plan.night.yards[0].stock.map(car => @vehicle(car, minute)) + engines
}

// The number of the car that's drawn nearest to a place, if any is within reach.
pub fn Traffic.car_near(self, place: Vec2, reach: F32, minute: F32) -> Car? {
  distances =
    @plan.night.yards[0].stock.map(car => ((@vehicle(car, minute).middle() - place).length(), car))
  distances.filter(it => it.0 <= reach).min_by(it => (it.0 * 10).to_int_clamped())?.1
}

// While a move is being made, each car that it disturbs glides to its new place.
pub fn Traffic.vehicle(self, car: Car, minute: F32) -> Vehicle {
  night = @plan.night
  whole_minute = clock.whole(minute)
  stage = night.yard_at(whole_minute)
  standing = @standing(car, stage, minute)
  track = stage.track_of(car)
  for k in night.moves_under_way(whole_minute) {
    move = night.moves[k]
    if track != move.shunt.from and track != move.shunt.to { continue }
    moved = @standing(car, night.yards[k + 1], minute)
    return glide(standing, moved, smoothstep(1, 7, minute - F32(move.starts)))
  }

  standing
}

fn Traffic.standing(self, car: Car, stage: Yard, minute: F32) -> Vehicle {
  track = stage.track_of(car) else panic("every car is on a track")
  position = stage.tracks[track].cars.find(car) else panic("it was found there")
  look = cast.car(@plan, car, minute)
  if tracks.train_on(track) is some(train) { return @in_train(train, position + 1, minute, look) }

  // The sidings are drawn as rows below their city.
  row = F32(track % tracks.sidings_per_city)
  middle = F32(stage.tracks[track].cars.size - 1) / 2
  offset = vec2((middle - F32(position)) * car_length, 24 + row * car_height)
  upright(rails.place_of(tracks.city_of_siding(track)) + offset, vec2(1, 0), look)
}

// The engine is at position 0.
fn Traffic.in_train(self, train: Int, position: Int, minute: F32, look: Look) -> Vehicle {
  ahead = @progress(train, minute) - F32(position) * car_length
  (front, rear) = (@ways[train].point_at(ahead), @ways[train].point_at(ahead - car_length))
  upright(front.mix(rear, 0.5), (front - rear).normalize_or_zero(), look)
}

// A vehicle keeps its roof to the north, whichever way it's heading.
fn upright(middle: Vec2, heading: Vec2, look: Look) -> Vehicle {
  up = heading.perpendicular() * (if heading.x < 0 { car_height } else { -car_height })
  (base, half) = (middle - up / 2, heading * (car_length / 2))
  Vehicle { rear: base - half, front: base + half, up, look }
}

// A car looks the same from both ends, so it turns whichever way is shorter.
fn glide(from: Vehicle, to: Vehicle, share: F32) -> Vehicle {
  (start, end) = (from.front - from.rear, to.front - to.rear)
  heading = start.mix(if start.dot(end) < 0 { end * -1 } else { end }, share)
  upright(from.middle().mix(to.middle(), share), heading.normalize_or_zero(), from.look)
}
