import ../plan/romantics
import ../plan/samples { busy_railway }

fn first_night() -> Traffic { Traffic(planner.plan(romantics.first_railway())) }

test "no car or engine ever jumps on the map in the first night" {
  set_time_limit(60s)
  expect_no_jumps(first_night())
}

test "no car or engine ever jumps on the map, whatever the timetable" (seed: u32) {
  set_time_limit(240s)
  expect_no_jumps(Traffic(planner.plan(busy_railway(seed))))
}

fn expect_no_jumps(traffic: Traffic) {
  var earlier = traffic.vehicles(0)
  for step in 1..=clock.morning * 4 {
    now = traffic.vehicles(F32(step) / 4)
    expect every k, vehicle in now { (vehicle.middle() - earlier[k].middle()).length() < 12 }
    earlier = now
  }
}

test "an engine is at each of its cities at the timetable's hour" {
  traffic = first_night()
  for k, train in traffic.plan.night.trains {
    for call in train.calls[1..] {
      engine = traffic.ways[k].point_at(traffic.progress(k, F32(call.arrives)))
      expect rails.city_near(engine, 25) == call.city
      expect traffic.progress(k, F32(call.departs)) == traffic.progress(k, F32(call.arrives))
    }
  }
}

test "in the morning each coach is drawn by the city where its booking ends" (seed: u32) {
  set_time_limit(120s)
  for traffic in [first_night(), Traffic(planner.plan(busy_railway(seed)))] {
    for booking in traffic.plan.night.bookings {
      drawn = traffic.vehicle(booking.car, F32(clock.morning)).middle()
      expect (drawn - rails.place_of(booking.ends_in)).length() < 165
    }
  }
}
