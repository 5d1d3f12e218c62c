import ../plan/railway { Railway }
import ../plan/romantics
import ../plan/samples { busy_railway }

fn first_night() -> Traffic { Traffic(planner.plan(romantics.first_railway())) }

test "no car or engine ever jumps on the map in the first night" {
  set_time_limit(60s)
  expect_no_jumps(first_night())
}

test "no car or engine ever jumps on the map, whatever the timetable" (seed: u32) {
  set_time_limit(240s)
  expect_no_jumps(Traffic(planner.plan(busy_railway(seed))))
}

fn expect_no_jumps(traffic: Traffic) {
  var earlier = traffic.vehicles(0)
  for step in 1..=clock.morning * 4 {
    now = traffic.vehicles(F32(step) / 4)
    expect every k, vehicle in now { (vehicle.middle() - earlier[k].middle()).length() < 12 }
    earlier = now
  }
}

test "an engine is at each of its cities at the timetable's hour" {
  traffic = first_night()
  for k, train in traffic.plan.night.trains {
    for call in train.calls[1..] {
      engine = traffic.ways[k].point_at(traffic.progress(k, F32(call.arrives)))
      expect rails.city_near(engine, 25) == call.city
      expect traffic.progress(k, F32(call.departs)) == traffic.progress(k, F32(call.arrives))
    }
  }
}

test "in the morning each coach is drawn by the city where its booking ends" (seed: u32) {
  set_time_limit(120s)
  for traffic in [first_night(), Traffic(planner.plan(busy_railway(seed)))] {
    for booking in traffic.plan.night.bookings {
      drawn = traffic.vehicle(booking.car, F32(clock.morning)).middle()
      expect (drawn - rails.place_of(booking.ends_in)).length() < 165
    }
  }
}

test "the map draws a leaving train's cars in the yard's order, behind its engine" (seed: u32) {
  set_time_limit(120s)
  traffic = Traffic(planner.plan(busy_railway(seed)))
  night = traffic.plan.night
  for k, train in night.trains {
    for call in train.calls {
      minute = F32(call.departs)
      var ahead = traffic.vehicles(minute)[night.yards[0].stock.size + k]
      for car in night.cars_of(k, call.departs) {
        drawn = traffic.vehicle(car, minute)
        expect (drawn.front + drawn.up / 2 - (ahead.rear + ahead.up / 2)).length() < car_length / 4
        ahead = drawn
      }
    }
  }
}

// The front is on the right, as it is in the stations.
test "the map draws each siding's coaches in order, in a row of its own" {
  var asked = Railway()
  coaches = List.filled_by(8, _ => asked.add_coach(:orlenne, :dravna) catch _ { panic("refused") })
  traffic = Traffic(planner.plan(asked))
  places = coaches.map(car => traffic.vehicle(car, 0).middle() - rails.place_of(:orlenne))
  expect places.map(it => it.x) == [10, 10, 10, 10, -10, -10, -10, -10]
  expect places.map(it => it.y) == [24, 35, 46, 57, 24, 35, 46, 57]
}
