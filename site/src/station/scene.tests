import ../plan/romantics
import ../plan/samples { busy_railway }
import ../rules/continent { City }

fn first_night(arranges_cars: Bool) -> Plan {
  var asked = romantics.first_railway()
  asked.arranges_cars = arranges_cars
  planner.plan(asked)
}

fn middle_of(scene: Scene, car: Car) -> Vec2? {
  scene.cars.first_where(it => it.0 == car)?.1.middle()
}

test "on the first night, each vehicle rolls through its move without a jump or a crash" {
  set_time_limit(120s)
  expect_smooth_moves(first_night(each(true, false)))
}

test "on any night, each vehicle rolls through its move without a jump or a crash" (seed: u32) {
  set_time_limit(240s)
  expect_smooth_moves(planner.plan(busy_railway(seed)))
}

test "a train misses a coach that's being pushed over Ileska's points as it comes in" {
  expect_smooth_moves(planner.plan(busy_railway(568046104)))
}

// Orlenne has up to twelve platforms here, so its curves are the steepest that there can be.
test "no vehicle passes through another at any hour, in a junction that every train calls at" (
  seed: u32,
) {
  set_time_limit(240s)
  plan = planner.plan(samples.crowded_junction(seed))
  station = Layout(plan.night, :orlenne)
  for step in 0..=10 * clock.morning {
    if step % 10 != 0 and plan.night.moves_under_way(step / 10).is_empty() { continue }
    expect_no_collision(Scene.at(plan, station, F32(step) / 10))
  }
}

test "the Violet Hour doesn't pass through the Skarne coach or its engine in Ulmenau" {
  plan = first_night(false)
  station = Layout(plan.night, :ulmenau)
  for step in 50 * clock.at(2, 34)..=50 * clock.at(2, 45) {
    expect_no_collision(Scene.at(plan, station, F32(step) / 50))
  }
}

// Two vehicles may only be drawn in one place if one is on a bridge, and the other is below it.
fn expect_no_collision(scene: Scene) {
  all = scene.stock()
  for k, one in all {
    for other in all[..k] {
      if not overlap(one, other) { continue }
      expect one.level != other.level
      (upper, lower) = if one.level > other.level { (one, other) } else { (other, one) }
      line = layout.platform_y(upper.level)
      expect upper.level > 0 and upper.rear.y == line and upper.front.y == line
      expect not parts_off_bridges(upper).any(part => overlap(part, lower))
    }
  }
}

fn parts_off_bridges(it: Vehicle) -> List<Vehicle> {
  (near, far) = (layout.points_begin, layout.bridge_end)
  [(-2 * far_off, -far), (-near, near), (far, 2 * far_off)].filter_map(((from, to)) => {
    (rear, front) = (max(it.rear.x, from), min(it.front.x, to))
    if rear >= front { return none }
    Vehicle { ..it, rear: vec2(rear, it.rear.y), front: vec2(front, it.front.y) }
  })
}

fn corners(it: Vehicle) -> [Vec2; 4] { [it.rear, it.front, it.front + it.up, it.rear + it.up] }

// Two outlines overlap unless one of their sides parts them. Those that are coupled may touch.
fn overlap(a: Vehicle, b: Vehicle) -> Bool {
  [a.up, a.front - a.rear, b.up, b.front - b.rear].all(side => {
    across = side.perpendicular().normalize_or_zero()
    reach_past(a, b, across) > 0.5 and reach_past(b, a, across) > 0.5
  })
}

// How far the first's furthest corner is beyond the second's nearest, in this direction.
fn reach_past(a: Vehicle, b: Vehicle, direction: Vec2) -> F32 {
  var most = F32(-10_000)
  for furthest in corners(a) {
    for nearest in corners(b) { most = max(most, (furthest - nearest).dot(direction)) }
  }

  most
}

// A step is a fiftieth of a minute, in which the quickest engine goes less than half a car's
// length.
fn expect_smooth_moves(plan: Plan) {
  for move in plan.night.moves {
    station = Layout(plan.night, move.city)
    var earlier = Scene.at(plan, station, max(F32(move.starts) - 0.02, 0))
    for step in 0..=50 * clock.move_minutes {
      minute = F32(move.starts) + F32(step) / 50
      now = Scene.at(plan, station, minute)
      expect_no_collision(now)
      for (car, vehicle) in earlier.cars {
        if vehicle.front.x.abs() > 600 { continue }
        place = middle_of(now, car) else panic("car {car} has vanished")
        expect (place - vehicle.middle()).length() < car_length / 2
      }

      for engine in earlier.engines {
        if engine.front.x.abs() > 600 { continue }
        expect now.engines.any(
          it => it.look == engine.look and (it.middle() - engine.middle()).length() < car_length / 2
        )
      }

      earlier = now
    }
  }
}

test "a train leaves with its engine in front, and its cars drawn in the yard's order" (seed: u32) {
  set_time_limit(120s)
  expect_in_order(first_night(true))
  expect_in_order(planner.plan(busy_railway(seed)))
}

fn expect_in_order(plan: Plan) {
  for k, train in plan.night.trains {
    for call in train.calls {
      station = Layout(plan.night, call.city)
      scene = Scene.at(plan, station, F32(call.departs))
      y = station.track_y(tracks.of_train(k))
      drawn =
        scene.cars.filter(it => it.1.front.y == y).sorted_by(it => -it.1.front.x.to_int_clamped())
      expect drawn.map(it => it.0) == plan.night.cars_of(k, call.departs)
      expect scene.engines.count(engine => engine.rear == drawn[0].1.front) == 1
    }
  }
}

test "two trains that are in sight together have different platforms" (seed: u32) {
  set_time_limit(120s)
  for plan in [first_night(true), planner.plan(busy_railway(seed))] {
    for city in City.all {
      station = Layout(plan.night, city)
      for minute in 0..=clock.morning {
        in_sight = station.visits.filter(visit => visit.is_in_sight(F32(minute)))
        expect Set.of(in_sight.map(visit => visit.platform)).size == in_sight.size
      }
    }
  }
}

test "a station always shows its own engine, and one for each train that's in sight" {
  plan = first_night(true)
  station = Layout(plan.night, :dravna)
  for minute in 0..=clock.morning {
    in_sight = station.visits.count(visit => visit.is_in_sight(F32(minute)))
    expect Scene.at(plan, station, F32(minute)).engines.size == in_sight + 1
  }
}
