// A night train, with its route and its times.
import ./clock
import ./continent { City }
import ./yard { Car }

// A train stands at its first city from dusk, and at its last until morning.
pub data Call { city: City, arrives: Int, departs: Int }

// Each train has one seated car of its own, which has the train's number. `room` is the most cars
// that it can have, with that one.
pub type Train { pub readonly number: Car, pub readonly calls: List<Call>, pub readonly room: Size }
  claim are_in_order(@calls)
  claim every call in @calls { @room <= call.city.platform }

// A train is never in two cities at once, and its run fits in the night.
pub fn are_in_order(calls: [Call]) -> Bool {
  calls.size >= 2 and every k, call in calls {
    clock.dusk <= call.arrives <= call.departs <= clock.morning
      and every earlier in 0..k { calls[earlier].departs < call.arrives }
  }
}

// A train whose stops are all as long as each other.
pub fn Train.new(number: Car, route: [City], leaves: Int, stop_minutes: Int) -> Train? {
  Train.stopping(number, route, leaves, even_stops(route, stop_minutes))
}

pub fn even_stops(route: [City], minutes: Int) -> List<Int> {
  List.filled(max(route.size - 2, 0), minutes)
}

// `stops` has the minutes that it stands in each city between its ends. It's none unless the route
// follows the lines, visits no city twice, and ends by morning.
pub fn Train.stopping(number: Car, route: [City], leaves: Int, stops: [Int]) -> Train? {
  require stops.size == max(route.size - 2, 0)
  claim if result is some(train) {
    train.route() == route and train.calls[0].departs == leaves and train.stops() == stops
  }

  if Set.of(route).size < route.size { return none }
  var calls = [Call { city: try route.first(), arrives: clock.dusk, departs: leaves }].list()
  for k in 1..route.size {
    if not continent.are_joined(route[k - 1], route[k]) { return none }
    arrives = calls[k - 1].departs + continent.running_minutes(route[k - 1], route[k])
    departs = if k == route.size - 1 { clock.morning } else { arrives + stops[k - 1] }
    calls.push(Call { city: route[k], arrives, departs })
  }

  if not are_in_order(calls) { return none }
  Train { number, calls, room: try calls.map(call => call.city.platform).min() }
}

pub fn Train.last_call(self) -> Int { @calls.size - 1 }

pub fn Train.route(self) -> List<City> { @calls.map(call => call.city) }

pub fn Train.stops(self) -> List<Int> {
  @calls[1..@last_call()].map(call => call.departs - call.arrives)
}

pub fn Train.call_at(self, city: City) -> Int? { @calls.find_where(call => call.city == city) }

// Whether the train is at a platform of this city for the whole of this time.
pub fn Train.stands_at(self, city: City, from: Int, to: Int) -> Bool {
  @calls.any(call => call.city == city and call.arrives <= from and to <= call.departs)
}
