import random

fn make(route: [City], leaves: Int) -> Train { Train(0, route, leaves, 32) else panic("refused") }

// This reaches Orlenne at minute 106, and Ulmenau at 188.
fn eastbound() -> Train { make([:brisolle, :orlenne, :ulmenau], 60) }

test "a chain changes where two trains meet" {
  trains = [eastbound(), make([:orlenne, :calvetta, :marisola], 150)]
  expect find(trains, :brisolle, :marisola)
    == [[Ride { train: 0, joins: 0, leaves: 1 }, Ride { train: 1, joins: 0, leaves: 2 }]]
}

test "nobody can ride a train backward, or catch one that has gone" {
  expect find([eastbound()], :ulmenau, :brisolle).is_empty()
  expect find([eastbound(), make([:orlenne, :calvetta], 109)], :brisolle, :calvetta).is_empty()
  expect find([eastbound(), make([:orlenne, :calvetta], 110)], :brisolle, :calvetta).size == 1
}

test "a later train with time for a handover is tried before an earlier one without" {
  trains = [eastbound(), make([:orlenne, :calvetta], 121), make([:orlenne, :calvetta], 122)]
  expect find(trains, :brisolle, :calvetta).map(chain => chain[1].train) == [2, 1]
}

test "a direct train is tried before a quicker change" {
  trains = [
    eastbound(),
    make([:orlenne, :calvetta], 130),
    make([:brisolle, :orlenne, :calvetta], 400),
  ]
  expect find(trains, :brisolle, :calvetta)[0] == [Ride { train: 2, joins: 0, leaves: 2 }]
}

test "a dozen trains on one route give a handful of direct chains" {
  route: List<City> = [
    :port_avel, :brisolle, :orlenne, :ulmenau, :dravna, :ezmerin, :zarakand, :verezh, :tolmyr,
  ]
  found = find(List.filled(12, make(route, 30)), :port_avel, :tolmyr)
  expect found.map(chain => chain.size) == [1; 6]
}

// The plain way to tell who can get where: let everyone take every train, once for each train.
fn earliest_arrivals(trains: [Train], from: City) -> Map<City, Int> {
  var reached = Map<City, Int>()
  reached[from] = -4
  for _ in trains {
    so_far = copy reached
    for train in trains {
      var is_aboard = false
      for call in train.calls {
        if is_aboard {
          reached[call.city] = min(call.arrives, reached.get(call.city) else call.arrives)
        }

        if so_far.get(call.city) is some(minute) and minute + 4 <= call.departs { is_aboard = true }
      }
    }
  }

  reached
}

test "a chain is found whenever there is one, and each that's found can be ridden" (seed: u32) {
  var rng = random.new(seed)
  trains = List.filled_by(12, _ => {
    ends = rng.sample(City.all, 2)
    make(continent.shortest_way(ends[0], ends[1]) else panic("connected"), rng.below(150))
  })

  expect_every_way_found(trains)
}

// Each train goes to the next city, and most go on from where the last one ended.
test "a chain is found however many trains it takes" (seed: u32) {
  var rng = random.new(seed), trains = List<Train>(), from = City.port_avel, leaves = 30
  for _ in 0..12 {
    to = rng.sample(City.all.filter(city => continent.are_joined(from, city)), 1)[0]
    train = Train(0, [from, to], leaves, 32) else break
    trains.push(train)
    if rng.chance(0.8) {
      (from, leaves) = (to, train.calls[1].arrives + rng.between(3, 20))
    }
  }

  expect_every_way_found(trains)
}

fn expect_every_way_found(trains: [Train]) {
  from = trains[0].calls[0].city
  reached = earliest_arrivals(trains, from)
  for to in City.all.filter(city => city != from) {
    found = find(trains, from, to)
    expect found.is_empty() == not reached.has(to)
    for chain in found {
      var (city, minute) = (from, -4)
      for ride in chain {
        calls = trains[ride.train].calls
        expect calls[ride.joins].city == city and minute + 4 <= calls[ride.joins].departs
        (city, minute) = (calls[ride.leaves].city, calls[ride.leaves].arrives)
      }

      expect city == to
    }
  }
}
