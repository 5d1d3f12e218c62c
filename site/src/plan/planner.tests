import random
import ../rules/clock
import ../rules/continent { City }
import ./samples { busy_railway, fates, junction, one_change }

test "a coach is handed over while its passengers sleep" {
  var asked = junction(122)
  coach = asked.add_coach(:brisolle, :calvetta)
  planned = plan(asked)
  expect planned.journeys[0].fate == :sleeps_through
  expect planned.night.cars_of(0, 100).has(coach) and planned.night.cars_of(1, 122).has(coach)
}

test "passengers are woken if a handover is a minute short, and their coach goes on empty" {
  planned = plan(one_change(121))
  (trip, trains) = (planned.journeys[0], planned.night.trains)
  expect trip.fate == :woken(1, :no_time(:orlenne))
  expect trip.waking(trains) == (City.orlenne, 106) and trip.booking.ends_in == :ulmenau
  expect trip.is_occupied(trains, 105) and not trip.is_occupied(trains, 106)
  expect trip.arrival(trains) == 121 + continent.running_minutes(:orlenne, :calvetta)
}

test "passengers sleep through one handover, and are woken at the next" {
  planned = plan(samples.woken_at_second_change())
  trip = planned.journeys[0]
  expect trip.fate == :woken(2, :no_time(:ulmenau))
  expect trip.waking(planned.night.trains) == (City.ulmenau, clock.at(22))
  expect planned.night.cars_of(1, clock.at(22)).has(trip.coach.number)
    and trip.booking.ends_in == :ulmenau
}

test "with no chain of trains, the coach stays at home" {
  asked = one_change(100)
  expect fates(asked) == [:no_connection]
  expect plan(asked).night.moves.is_empty()
}

test "the order at departure decides who's woken" {
  var asked = junction(200, each_stop: 16)
  changing = asked.add_coach(:brisolle, :calvetta)
  staying = asked.add_coach(:brisolle, :ulmenau)
  expect fates(asked) == [:sleeps_through, :sleeps_through]

  asked.set_order(0, [1, changing, staying])
  expect fates(asked) == [:sleeps_through, :turned_away(:no_time(:orlenne), :no_time(:orlenne))]

  asked.set_order(0, [])
  asked.arranges_cars = false
  expect fates(asked) == [:sleeps_through, :turned_away(:no_time(:orlenne), :no_time(:orlenne))]
}

test "coaches are turned away once a train is as long as its shortest platform" {
  var asked = Railway()
  asked.add_train([:marisola, :calvetta], 120)
  for _ in 0..5 { asked.add_coach(:marisola, :calvetta) }
  expect fates(asked)[..4].all(fate => fate == :sleeps_through)
  expect fates(asked)[4] == :turned_away(:train_full(0), :train_full(0))
}

// There are just two chains. One train leaves too soon after dusk for a coach to be coupled to it,
// and the other fills up. The length of the first's stop decides which is in first.
test "a coach that's turned away is told what stops its best chain, and not its last" {
  var asked = Railway()
  asked.add_train([:orlenne, :ulmenau, :dravna], 7, each_stop: 250)
  asked.add_train([:orlenne, :calvetta, :ardenz, :dravna], 60)
  for _ in 0..5 { asked.add_coach(:orlenne, :dravna) }
  expect chains.find(asked.trains(), :orlenne, :dravna).size == 2
  expect fates(asked)[4] == :turned_away(:train_full(1), :train_full(1))

  asked.retime(0, 7, [32])
  expect fates(asked)[4] == :turned_away(:no_time(:orlenne), :no_time(:orlenne))
}

// The second train is filled at Calvetta, so the last coach gets no further than that. The change
// at Ardenz would have been too short as well.
test "passengers who are woken are told what stops their coach at that change" {
  var asked = Railway()
  asked.add_train([:marisola, :calvetta], 60)
  asked.add_train([:calvetta, :ardenz], 200)
  asked.add_train([:ardenz, :dravna], 205 + continent.running_minutes(:calvetta, :ardenz))
  for _ in 0..4 { asked.add_coach(:calvetta, :ardenz) }
  asked.add_coach(:marisola, :dravna)
  expect fates(asked)[4] == :woken(1, :train_full(1))
}

test "a coach that can only go part of the way gives way to a later one that can go all of it" {
  var asked = Railway()
  asked.add_train([:marisola, :calvetta], 60)
  asked.add_train([:calvetta, :ardenz], 65 + continent.running_minutes(:marisola, :calvetta))
  asked.add_coach(:marisola, :ardenz)
  for _ in 0..3 { asked.add_coach(:marisola, :calvetta) }
  expect fates(asked)[0] == :woken(1, :no_time(:calvetta))

  asked.add_coach(:marisola, :calvetta)
  expect fates(asked)[0] == :turned_away(:train_full(0), :no_time(:calvetta))
  expect fates(asked)[1..].all(fate => fate == :sleeps_through)
}

test "two trains that meet can exchange coaches" {
  var asked = Railway()
  asked.add_train([:brisolle, :orlenne, :ulmenau], 60)
  asked.add_train(
    [:lunedoc, :orlenne, :calvetta],
    106 - continent.running_minutes(:lunedoc, :orlenne),
  )
  asked.add_coach(:brisolle, :calvetta)
  asked.add_coach(:lunedoc, :ulmenau)
  expect fates(asked) == [:sleeps_through, :sleeps_through]
}

test "a coach that's waiting is picked up before a late feeder comes in" {
  var asked = Railway()
  asked.add_train([:brisolle, :orlenne, :ulmenau], 60)
  feeder_leaves = 122 - continent.running_minutes(:lunedoc, :orlenne)
  asked.add_train([:lunedoc, :orlenne], feeder_leaves)
  asked.add_coach(:orlenne, :ulmenau)
  asked.add_coach(:lunedoc, :ulmenau)
  expect fates(asked) == [:sleeps_through, :sleeps_through]
}

test "any railway gets an approved night, in which those who sleep wake in the right city" (
  seed: u32,
) {
  set_time_limit(120s)
  asked = busy_railway(seed)
  planned = plan(asked)
  at_morning = planned.night.yard_at(clock.morning)
  numbers = asked.coaches.map(coach => coach.number) + asked.trains().map(train => train.number)
  expect at_morning.tracks.flat_map(track => track.cars).sorted() == numbers.sorted()
  for trip in planned.journeys {
    if trip.fate == :sleeps_through { expect trip.booking.ends_in == trip.coach.to }
    expect trip.chain.is_empty() == (trip.fate is :no_connection | :turned_away(_, _))
  }
}

test "each train leaves in the order that was chosen for it by hand" (seed: u32) {
  set_time_limit(120s)
  asked = busy_railway(seed)
  planned = plan(asked)
  for k, service in asked.services {
    if service.order.is_empty() { continue }
    leaving = planned.night.cars_of(k, service.train.calls[0].departs)
    expect leaving == service.order.filter(car => leaving.has(car))
  }
}

// The most coaches that these bookings would have in a train as it leaves any of its cities.
fn most_aboard(bookings: [Booking], train: Int, calls: Int) -> Int {
  rides = bookings.flat_map(booking => booking.rides).filter(ride => ride.train == train)
  List.filled_by(calls, call => rides.count(ride => ride.joins <= call < ride.leaves)).max() else 0
}

test "a reason names a train that would be too long, or a city where the coach's trains call" (
  seed: u32,
) {
  set_time_limit(120s)
  asked = busy_railway(seed)
  trains = asked.trains()
  var draft = Draft(asked, stable_stock(asked, trains))
  for coach in asked.coaches {
    for chain in chains.find(trains, coach.from, coach.to) {
      booking = Booking { car: coach.number, home: coach.from, rides: chain, ends_in: coach.to }
      snag = draft.try_to_book(booking) else break
      match snag {
        :train_full(k) => {
          platform = trains[k].route().map(city => city.platform).min() else 0
          expect chain.any(ride => ride.train == k)
          expect most_aboard(draft.bookings + [booking], k, trains[k].calls.size) + 1 > platform
        }
        :no_time(city) | :sidings_full(city) => {
          expect chain.any(ride => trains[ride.train].route().has(city))
        }
      }
    }
  }
}

test "the largest railway is planned, with every train on one route" {
  set_time_limit(120s)
  route: List<City> = [
    :port_avel, :brisolle, :orlenne, :ulmenau, :dravna, :ezmerin, :zarakand, :verezh, :tolmyr,
  ]
  var asked = Railway()
  for k in 0..railway.most_coaches { asked.add_coach(route[k % 5], route[5 + k % 4]) }
  for k in 0..railway.most_trains { asked.add_train(route, 30 + k % 5 * 10) }
  expect fates(asked).count(fate => fate == :sleeps_through) >= 10
}

test "four trains that leave one city together, hours after dusk, each have their coaches" {
  var asked = Railway()
  for to in [City.brisolle, City.lunedoc, City.ulmenau, City.calvetta] {
    asked.add_train([:orlenne, to], clock.at(1, 40))
    for _ in 0..2 { asked.add_coach(:orlenne, to) }
  }

  expect fates(asked) == [journey.Fate.sleeps_through; 8]
}

// A coach takes two moves at most: one to dig it out, and one to couple it. Each train has a line
// to itself, so a city's shunters have nothing else to do.
test "no coach is left behind if there's time since dusk to make up every train" (seed: u32) {
  set_time_limit(120s)
  var rng = random.new(seed), asked = Railway()
  for from in [City.orlenne, City.dravna] {
    var departures = List<Int>()
    for to in City.all.filter(city => continent.are_joined(from, city))[..4] {
      leaves = rng.between(3, 16) * 10
      asked.add_train([from, to], leaves)
      for _ in 0..rng.between(1, 2) {
        more = (departures + [leaves]).sorted()
        if not every k, minute in more { (k + 1) * 2 * clock.move_minutes <= minute } { break }
        departures = more
        asked.add_coach(from, to)
      }
    }
  }

  asked.arranges_cars = rng.chance(0.5)
  expect fates(asked).all(fate => fate == :sleeps_through)
}

test "a coach is handed along six trains, if that's the only way" {
  route: List<City> = [:port_avel, :brisolle, :orlenne, :ulmenau, :dravna, :ezmerin, :zarakand]
  var asked = Railway()
  for k in 0..6 { asked.add_train(route[k..k + 2], 60 + k * 100) }
  asked.add_coach(:port_avel, :zarakand)
  expect fates(asked) == [:sleeps_through]
}

test "a coach stays behind its neighbor in a siding when another is withdrawn" {
  var asked = Railway()
  for _ in 0..6 { asked.add_coach(:orlenne, :dravna) }
  siding = tracks.sidings_in(:orlenne)[0]
  expect plan(asked).night.yard_at(clock.dusk).tracks[siding].cars == [1, 5]
  asked.withdraw(2)
  expect plan(asked).night.yard_at(clock.dusk).tracks[siding].cars == [1, 5]
}

// The coaches in each siding at dusk, but for those that aren't in the other timetable.
fn standing_in_both(asked: Railway, other: Railway) -> List<List<Car>> {
  plan(asked).night
    .yard_at(clock.dusk).tracks[..tracks.siding_count]
    .map(track => track.cars.filter(car => other.coaches.any(coach => coach.number == car)))
}

type Edit = send | withdraw | draw_train | switch_arranging

test "no edit takes a coach out of its siding at dusk, or past another in it" (seed: u32) {
  set_time_limit(120s)
  var rng = random.new(seed), asked = Railway()
  for _ in 0..6 { asked.add_coach(:orlenne, :ulmenau) }
  for _ in 0..12 {
    earlier = copy asked
    match Edit.all[rng.below(Edit.all.size)] {
      :send => _ = asked.add_coach(:orlenne, :ulmenau) catch :crowded(_) { continue }
      :withdraw => asked.withdraw(rng.between(1, 12))
      :draw_train => _ = asked.add_train([:orlenne, :ulmenau], rng.below(300))
      :switch_arranging => asked.arranges_cars = not asked.arranges_cars
    }

    expect standing_in_both(asked, earlier) == standing_in_both(earlier, asked)
  }
}
