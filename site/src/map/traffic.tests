import ../plan/romantics

fn first_night() -> Traffic { Traffic(planner.plan(romantics.first_railway())) }

test "no car or engine ever jumps on the map" {
  set_time_limit(60s)
  traffic = first_night()
  var earlier = traffic.vehicles(0)
  for step in 1..=clock.morning * 4 {
    now = traffic.vehicles(F32(step) / 4)
    expect every k, vehicle in now { (vehicle.middle() - earlier[k].middle()).length() < 12 }
    earlier = now
  }
}

test "an engine is at each of its cities at the timetable's hour" {
  traffic = first_night()
  for k, train in traffic.plan.night.trains {
    for call in train.calls[1..] {
      engine = traffic.ways[k].point_at(traffic.progress(k, F32(call.arrives)))
      expect rails.city_near(engine, 25) == call.city
      expect traffic.progress(k, F32(call.departs)) == traffic.progress(k, F32(call.arrives))
    }
  }
}

test "in the morning each coach is drawn by the city where its booking ends" {
  traffic = first_night()
  for booking in traffic.plan.night.bookings {
    drawn = traffic.vehicle(booking.car, F32(clock.morning)).middle()
    expect (drawn - rails.place_of(booking.ends_in)).length() < 165
  }
}
