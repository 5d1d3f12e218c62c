// Finds the chains of trains that lead from one city to another in a night.
import ../rules/clock
import ../rules/continent { City }
import ../rules/night { Ride }
import ../rules/train { Train }

// People in dressing gowns can cross a platform much faster than their coach can.
const walking_minutes = 4

// A handover takes at least two moves: one into a siding, and one out of it.
const handover_minutes = 2 * clock.move_minutes

// A way into a city is dropped if this many others are as good. Without that, a dozen trains on one
// route would make half a million chains.
const rivals_kept = 6

pub type Chain = List<Ride>

// `hurried` counts the changes that are too short for a handover.
data Merit { hurried: Int, rides: Int, arrives: Int }

// A way from the first city to the last one that it has `passed`. It never comes back to a city.
data Way { chain: Chain, passed: List<City>, merit: Merit }

fn Way.end(self) -> City { @passed[@passed.size - 1] }

// The way's chain does lead to its end, and gets there when its merit says.
spec fn Way.is_sound(self, trains: [Train], from: City) -> Bool {
  @passed.first() == from
    and night.leads(trains, @chain, from, @end())
    and (@chain.is_empty() or @merit.arrives == arrival(trains, @chain))
}

// The best few chains. The likeliest to be slept through come first, then those with the fewest
// trains, and then the earliest to arrive.
pub fn find(trains: [Train], from: City, to: City) -> List<Chain> {
  claim every chain in result { night.leads(trains, chain, from, to) }

  var into = List.filled(City.all.size, List<Merit>()), found = List<Way>()
  var newest: List<Way> = [
    Way { chain: [], passed: [from], merit: Merit { hurried: 0, rides: 0, arrives: clock.dusk } },
  ]

  // Each round adds a ride, and no train is ridden twice.
  for _ in 0..trains.size {
    invariant every way in newest { way.is_sound(trains, from) }
    invariant every way in found { night.leads(trains, way.chain, from, to) }

    var longer = List<Way>()
    for way in newest {
      invariant every it in longer { it.is_sound(trains, from) }

      for train in 0..trains.size { way.ride_on(trains, train, to, edit into, edit longer) }
    }

    found.append(longer.filter(way => way.end() == to))
    newest = longer.filter(way => way.end() != to)
  }

  found.sort_by(way => (way.merit.hurried, way.merit.rides, way.merit.arrives))
  found.truncate(rivals_kept)
  found.map(way => way.chain)
}

// Adds a longer way for each stop of this train. `into` has the merits of the ways into each city.
fn Way.ride_on(
  self,
  trains: [Train],
  train: Int,
  goal: City,
  edit into: List<List<Merit>>,
  edit longer: List<Way>,
) {
  proved require 0 <= train < trains.size
    and not @passed.is_empty()
    and @is_sound(trains, @passed[0])
  proved require every way in longer { way.is_sound(trains, @passed[0]) }
  claim every way in longer { way.is_sound(trains, @passed[0]) }

  calls = trains[train].calls
  joins = trains[train].call_at(@end()) else return
  wait = if @chain.is_empty() { clock.morning } else { calls[joins].departs - @merit.arrives }
  if wait < walking_minutes or @chain.any(ride => ride.train == train) { return }
  hurried = @merit.hurried + (if wait < handover_minutes { 1 } else { 0 })
  for leaves in joins + 1..calls.size {
    invariant every way in longer { way.is_sound(trains, @passed[0]) }

    city = calls[leaves].city
    if @passed.has(city) { return }
    merit = Merit { hurried, rides: @chain.size + 1, arrives: calls[leaves].arrives }
    if into[Int(city)].count(rival => rival.is_as_good_as(merit)) < rivals_kept {
      into[Int(city)].push(merit)
      passed = @passed + calls[joins + 1..leaves + 1].map(call => call.city)
      longer.push(Way { chain: @chain + [Ride { train, joins, leaves }], passed, merit })
    }

    if city == goal { return }
  }
}

fn Merit.is_as_good_as(self, other: Merit) -> Bool {
  @hurried <= other.hurried and @rides <= other.rides and @arrives <= other.arrives
}

pub fn arrival(trains: [Train], chain: [Ride]) -> Int {
  chain[chain.size - 1].alighting(trains).arrives
}

// Whether some chain leaves time for a handover at each of its changes.
pub fn has_unhurried(trains: [Train], from: City, to: City) -> Bool {
  find(trains, from, to).any(chain => is_unhurried(trains, chain))
}

pub fn is_unhurried(trains: [Train], chain: [Ride]) -> Bool {
  every k in 1..chain.size {
    trains[chain[k].train].calls[chain[k].joins].departs - arrival(trains, chain[..k])
      >= handover_minutes
  }
}
