// Finds the chains of trains that lead from one city to another in a night.
import ../rules/clock
import ../rules/continent { City }
import ../rules/night { Ride }
import ../rules/train { Train }

const most_trains = 4

// People in dressing gowns can cross a platform much faster than their coach can.
const walking_minutes = 4

// A handover takes at least two moves: one into a siding, and one out of it.
const handover_minutes = 2 * clock.move_minutes

// A way into a city is dropped if this many others are as good. Without that, a dozen trains on one
// route would make half a million chains.
const rivals_kept = 6

pub type Chain = List<Ride>

// `hurried` counts the changes that are too short for a handover.
data Merit { hurried: Int, rides: Int, arrives: Int }

// A way from the first city to the last one that it has `passed`. It never comes back to a city.
data Way { chain: Chain, passed: List<City>, merit: Merit }

// The best few chains. The likeliest to be slept through come first, then those with the fewest
// trains, and then the earliest to arrive.
pub fn find(trains: [Train], from: City, to: City) -> List<Chain> {
  var into = List.filled(City.all.size, List<Merit>()), found = List<Way>()
  var newest: List<Way> = [
    Way { chain: [], passed: [from], merit: Merit { hurried: 0, rides: 0, arrives: clock.dusk } },
  ]
  for _ in 0..most_trains {
    var longer = List<Way>()
    for way in newest {
      for train in 0..trains.size { way.ride_on(trains, train, to, edit into, edit longer) }
    }

    found.append(longer.filter(way => way.passed.has(to)))
    newest = longer.filter(way => not way.passed.has(to))
  }

  found.sort_by(way => (way.merit.hurried, way.merit.rides, way.merit.arrives))
  found.truncate(rivals_kept)
  found.map(way => way.chain)
}

// Adds a longer way for each stop of this train. `into` has the merits of the ways into each city.
fn Way.ride_on(
  self,
  trains: [Train],
  train: Int,
  goal: City,
  edit into: List<List<Merit>>,
  edit longer: List<Way>,
) {
  calls = trains[train].calls
  joins = trains[train].call_at(@passed[@passed.size - 1]) else return
  wait = if @chain.is_empty() { clock.morning } else { calls[joins].departs - @merit.arrives }
  if wait < walking_minutes or @chain.any(ride => ride.train == train) { return }
  hurried = @merit.hurried + (if wait < handover_minutes { 1 } else { 0 })
  for leaves in joins + 1..calls.size {
    city = calls[leaves].city
    if @passed.has(city) { return }
    merit = Merit { hurried, rides: @chain.size + 1, arrives: calls[leaves].arrives }
    if into[Int(city)].count(rival => rival.is_as_good_as(merit)) < rivals_kept {
      into[Int(city)].push(merit)
      passed = @passed + calls[joins + 1..leaves + 1].map(call => call.city)
      longer.push(Way { chain: @chain + [Ride { train, joins, leaves }], passed, merit })
    }

    if city == goal { return }
  }
}

fn Merit.is_as_good_as(self, other: Merit) -> Bool {
  @hurried <= other.hurried and @rides <= other.rides and @arrives <= other.arrives
}

pub fn arrival(trains: [Train], chain: [Ride]) -> Int {
  last = chain[chain.size - 1]
  trains[last.train].calls[last.leaves].arrives
}

// Whether some chain leaves time for a handover at each of its changes.
pub fn has_unhurried(trains: [Train], from: City, to: City) -> Bool {
  chain = find(trains, from, to).first() else return false
  every k in 1..chain.size {
    trains[chain[k].train].calls[chain[k].joins].departs - arrival(trains, chain[..k])
      >= handover_minutes
  }
}
