// What people have asked for: their trains and their through coaches. The planner does the rest.
import ../rules/clock
import ../rules/continent { City }
import ../rules/tracks { sidings_per_city }
import ../rules/train { Train, even_stops }
import ../rules/yard { Car }

pub const most_trains = 12
pub const most_coaches = 40

// This leaves half of a city's sidings free for shunting.
pub const most_coaches_from_a_city = 8

pub const usual_stop = 4 * clock.move_minutes

// The lengths that a stop can be given.
pub const stop_lengths: List<Int> = List.filled_by(12, k => (k + 1) * clock.move_minutes)

// `siding` is the one of its home city's that it stands in at dusk, for as long as it runs.
pub data Coach { number: Car, from: City, to: City, siding: Int }
  where from != to and 0 <= siding < sidings_per_city

// `order` is the order of the cars at departure if someone has chosen it, and is otherwise empty.
// `livery` chooses the train's name and color.
//
// Only the train knows how long its stops are. `last_each_stop` is what "Each stop" was last set to
// on its card. It's kept because a train between neighbors has no stop to read that from.
pub data Service {
  train: Train,
  livery: Int,
  last_each_stop: Int = usual_stop,
  order: List<Car> = [],
}

// The length that all of its stops have, or none if they differ.
pub fn Service.each_stop(self) -> Int? {
  stops = @train.stops()
  first = stops.first() else return @last_each_stop
  if stops.all(minutes => minutes == first) { first } else { none }
}

pub type Refusal =
  | too_many_trains
  | too_many_coaches
  | crowded(City)
  | going_nowhere
  | not_by_morning

// Coaches are booked in the order that they were asked for.
pub type Railway {
  pub readonly services: List<Service> = [],
  pub readonly coaches: List<Coach> = [],
  pub arranges_cars: Bool = true,
  next_number: Car = 1,
}

pub fn Railway.new() -> Railway { Railway {} }

pub fn Railway.trains(self) -> List<Train> { @services.map(service => service.train) }

pub fn Railway.has_free_engine(self) -> Bool { @services.size < most_trains }

// Adds a train whose stops are all as long as each other.
pub fn Railway.add_train(
  edit self,
  route: [City],
  leaves: Int,
  each_stop: Int = usual_stop,
) -> ignorable Car {
  number = @add_train_stopping(route, leaves, even_stops(route, each_stop))
  @remember_each_stop(@services.size - 1, each_stop)
  number
}

// `stops` has the minutes that it stands in each city between its ends. The train gets the livery
// that's asked for if it's free, and otherwise the first that is.
pub fn Railway.add_train_stopping(
  edit self,
  route: [City],
  leaves: Int,
  stops: [Int],
  livery: Int = 0,
) -> ignorable Car {
  if route.size < 2 { fail Refusal.going_nowhere }
  free = List.filled_by(most_trains, k => k).filter(k => not @services.any(it => it.livery == k))
  first_free = free.first() else fail Refusal.too_many_trains
  train = Train.stopping(@next_number, route, leaves, stops) else fail Refusal.not_by_morning
  @services.push(Service { train, livery: if free.has(livery) { livery } else { first_free } })
  @next_number += 1
  @next_number - 1
}

pub fn Railway.retime(edit self, train: Int, leaves: Int, stops: [Int]) {
  claim if fails { identical(self, old self) }

  edit service = @services[train]
  service.train = Train.stopping(service.train.number, service.train.route(), leaves, stops)
    else fail Refusal.not_by_morning
}

pub fn Railway.set_departure(edit self, train: Int, leaves: Int) {
  @retime(train, leaves, @services[train].train.stops())
}

// `stop` is a position in the train's stops.
pub fn Railway.set_stop(edit self, train: Int, stop: Int, minutes: Int) {
  var stops = @services[train].train.stops()
  stops[stop] = minutes
  @retime(train, @services[train].train.calls[0].departs, stops)
}

pub fn Railway.set_each_stop(edit self, train: Int, minutes: Int) {
  it = @services[train].train
  @retime(train, it.calls[0].departs, even_stops(it.route(), minutes))
  @remember_each_stop(train, minutes)
}

// This changes none of the train's times.
pub fn Railway.remember_each_stop(edit self, train: Int, minutes: Int) {
  @services[train].last_each_stop = minutes
}

// A car that's listed twice keeps its first place.
pub fn Railway.set_order(edit self, train: Int, order: [Car]) {
  @services[train].order = []
  for car in order {
    if not @services[train].order.has(car) { @services[train].order.push(car) }
  }
}

// The coach gets the siding that's asked for if that leaves it half free, or else the emptiest.
pub fn Railway.add_coach(edit self, from: City, to: City, siding: Int? = none) -> ignorable Car {
  claim every k, coach in old @coaches { @coaches.get(k) == coach }

  if from == to { fail Refusal.going_nowhere }
  if @coaches.size >= most_coaches { fail Refusal.too_many_coaches }
  free = List
    .filled_by(sidings_per_city, k => k)
    .filter(k => @coaches_in(from, k) < most_coaches_from_a_city / sidings_per_city)
  emptiest = free.min_by(k => (@coaches_in(from, k), k)) else fail Refusal.crowded(from)
  @coaches.push(Coach {
    number: @next_number,
    from,
    to,
    siding: free.first_where(k => k == siding) else emptiest,
  })

  @next_number += 1
  @next_number - 1
}

fn Railway.coaches_in(self, city: City, siding: Int) -> Int {
  @coaches.count(coach => coach.from == city and coach.siding == siding)
}

// Takes away the train or the coach that has this number.
pub fn Railway.withdraw(edit self, number: Car) {
  claim @coaches == old @coaches.filter(coach => coach.number != number)

  @services.retain(service => service.train.number != number)
  @coaches.retain(coach => coach.number != number)
  for edit service in @services { service.order.retain(car => car != number) }
}
