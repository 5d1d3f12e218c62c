// What people have asked for: their trains and their through coaches. The planner does the rest.
import ../rules/clock
import ../rules/continent { City }
import ../rules/tracks { sidings_per_city }
import ../rules/train { Train, even_stops }
import ../rules/yard { Car }

pub const most_trains = 12
pub const most_coaches = 40

// This leaves half of a city's sidings free for shunting.
pub const most_coaches_from_a_city = 8

pub const usual_stop = 4 * clock.move_minutes

// The lengths that a stop can be given.
pub const stop_lengths: List<Int> = List.filled_by(12, k => (k + 1) * clock.move_minutes)

// `siding` is the one of its home city's that it stands in at dusk, for as long as it runs.
pub data Coach { number: Car, from: City, to: City, siding: Int }
  where from != to and 0 <= siding < sidings_per_city

// `order` is the order of the cars at departure if someone has chosen it, and is otherwise empty.
// `livery` chooses the train's name and color. `stop_minutes` is the length that its stops were
// last given all at once, and the train has the length that each has now.
pub data Service { train: Train, livery: Int, stop_minutes: Int, order: List<Car> = [] }

// The length that all of its stops have, or none if they differ.
pub fn Service.each_stop(self) -> Int? {
  stops = @train.stops()
  first = stops.first() else return @stop_minutes
  if stops.all(minutes => minutes == first) { first } else { none }
}

pub type Refusal =
  | too_many_trains
  | too_many_coaches
  | crowded(City)
  | going_nowhere
  | not_by_morning

// Coaches are booked in the order that they were asked for.
pub type Railway {
  pub readonly services: List<Service> = [],
  pub readonly coaches: List<Coach> = [],
  pub arranges_cars: Bool = true,
  next_number: Car = 1,
}

pub fn Railway.new() -> Railway { Railway {} }

pub fn Railway.trains(self) -> List<Train> { @services.map(service => service.train) }

pub fn Railway.has_free_engine(self) -> Bool { @services.size < most_trains }

// The train gets the livery that's asked for if it's free, and otherwise the first that is. Its
// stops are `stop_minutes` long, unless `stops` gives each its own length.
pub fn Railway.add_train(
  edit self,
  route: [City],
  leaves: Int,
  stop_minutes: Int = usual_stop,
  livery: Int = 0,
  stops: List<Int>? = none,
) -> ignorable Car {
  if route.size < 2 { fail Refusal.going_nowhere }
  free = List.filled_by(most_trains, k => k).filter(k => not @services.any(it => it.livery == k))
  first_free = free.first() else fail Refusal.too_many_trains
  lengths = stops else even_stops(route, stop_minutes)
  train = Train.stopping(@next_number, route, leaves, lengths) else fail Refusal.not_by_morning
  @services.push(Service {
    train,
    livery: if free.has(livery) { livery } else { first_free },
    stop_minutes,
  })

  @next_number += 1
  @next_number - 1
}

pub fn Railway.retime(edit self, train: Int, leaves: Int, stops: [Int]) {
  claim if fails { identical(self, old self) }

  edit service = @services[train]
  service.train = Train.stopping(service.train.number, service.train.route(), leaves, stops)
    else fail Refusal.not_by_morning
}

pub fn Railway.set_every_stop(edit self, train: Int, minutes: Int) {
  it = @services[train].train
  @retime(train, it.calls[0].departs, it.stops().map(_ => minutes))
  @services[train].stop_minutes = minutes
}

// A car that's listed twice keeps its first place.
pub fn Railway.set_order(edit self, train: Int, order: [Car]) {
  @services[train].order = []
  for car in order {
    if not @services[train].order.has(car) { @services[train].order.push(car) }
  }
}

// The coach gets the siding that's asked for if that leaves it half free, or else the emptiest.
pub fn Railway.add_coach(edit self, from: City, to: City, siding: Int? = none) -> ignorable Car {
  claim every k, coach in old @coaches { @coaches.get(k) == coach }

  if from == to { fail Refusal.going_nowhere }
  if @coaches.size >= most_coaches { fail Refusal.too_many_coaches }
  free = List
    .filled_by(sidings_per_city, k => k)
    .filter(k => @coaches_in(from, k) < most_coaches_from_a_city / sidings_per_city)
  emptiest = free.min_by(k => (@coaches_in(from, k), k)) else fail Refusal.crowded(from)
  @coaches.push(Coach {
    number: @next_number,
    from,
    to,
    siding: free.first_where(k => k == siding) else emptiest,
  })

  @next_number += 1
  @next_number - 1
}

fn Railway.coaches_in(self, city: City, siding: Int) -> Int {
  @coaches.count(coach => coach.from == city and coach.siding == siding)
}

// Takes away the train or the coach that has this number.
pub fn Railway.withdraw(edit self, number: Car) {
  claim @coaches == old @coaches.filter(coach => coach.number != number)

  @services.retain(service => service.train.number != number)
  @coaches.retain(coach => coach.number != number)
  for edit service in @services { service.order.retain(car => car != number) }
}
