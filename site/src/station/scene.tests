import ../plan/romantics
import ../rules/continent { City }

fn first_night(arranges_cars: Bool) -> Plan {
  var asked = romantics.first_railway()
  asked.arranges_cars = arranges_cars
  planner.plan(asked)
}

fn middle_of(scene: Scene, car: Car) -> Vec2? {
  scene.cars.first_where(it => it.0 == car)?.1.middle()
}

// A step is a fiftieth of a minute, in which the quickest engine goes less than half a car's
// length.
test "in every move, each car rolls to its new place without jumping or passing through another" {
  set_time_limit(120s)
  plan = first_night(each(true, false))
  for move in plan.night.moves {
    station = Layout(plan.night, move.city)
    var earlier = Scene.at(plan, station, max(F32(move.starts) - 0.02, 0))
    for step in 0..=50 * clock.move_minutes {
      now = Scene.at(plan, station, F32(move.starts) + F32(step) / 50)
      for (car, vehicle) in earlier.cars {
        if vehicle.front.x.abs() > 600 { continue }
        place = middle_of(now, car) else panic("car {car} has vanished")
        expect (place - vehicle.middle()).length() < car_length / 2
        expect now.cars.count(it => is_level(it.1.middle(), place)) == 1
      }

      earlier = now
    }
  }
}

fn is_level(a: Vec2, b: Vec2) -> Bool {
  (a.y - b.y).abs() < 0.01 and (a.x - b.x).abs() < car_length - 0.1
}

test "a train leaves with its engine in front, and its cars drawn in the yard's order" {
  plan = first_night(true)
  for k, train in plan.night.trains {
    for call in train.calls {
      station = Layout(plan.night, call.city)
      scene = Scene.at(plan, station, F32(call.departs))
      y = station.track_y(tracks.of_train(k))
      drawn =
        scene.cars.filter(it => it.1.front.y == y).sorted_by(it => -it.1.front.x.to_int_clamped())
      expect drawn.map(it => it.0) == plan.night.cars_of(k, call.departs)
      expect scene.engines.count(engine => engine.rear == drawn[0].1.front) == 1
    }
  }
}

test "two trains that are in sight together have different platforms" {
  station = Layout(first_night(true).night, each(City.all))
  for minute in 0..=clock.morning {
    in_sight = station.visits.filter(visit => visit.is_in_sight(F32(minute)))
    expect Set.of(in_sight.map(visit => visit.platform)).size == in_sight.size
  }
}

test "a station always shows its own engine, and one for each train that's in sight" {
  plan = first_night(true)
  station = Layout(plan.night, :dravna)
  for minute in 0..=clock.morning {
    in_sight = station.visits.count(visit => visit.is_in_sight(F32(minute)))
    expect Scene.at(plan, station, F32(minute)).engines.size == in_sight + 1
  }
}
