// Finds the chains of trains that lead from one city to another in a night.
import ../rules/clock
import ../rules/continent { City }
import ../rules/night { Ride }
import ../rules/train { Train }

const most_trains = 4

// People in dressing gowns can cross a platform much faster than their coach can.
const walking_minutes = 4

pub type Chain = List<Ride>

// The likeliest to be slept through come first, then those with the fewest trains, and then the
// earliest to arrive.
pub fn find(trains: [Train], from: City, to: City) -> List<Chain> {
  var found = List<Chain>()
  extend(trains, [], [from], to, edit found)
  found.sorted_by(chain => (hurried_changes(trains, chain), chain.size, arrival(trains, chain)))
}

// `passed` has the cities that the chain has been through, which it never comes back to.
fn extend(trains: [Train], chain: [Ride], passed: [City], to: City, edit found: List<Chain>) {
  here = passed[passed.size - 1]
  if here == to {
    found.push(chain)
    return
  }

  if chain.size == most_trains { return }
  ready = if chain.is_empty() { clock.dusk } else { arrival(trains, chain) + walking_minutes }
  for k, train in trains {
    joins = train.call_at(here) else continue
    if train.calls[joins].departs < ready or chain.any(ride => ride.train == k) { continue }
    var further = passed.list()
    for leaves in joins + 1..train.calls.size {
      city = train.calls[leaves].city
      if further.has(city) or further.has(to) { break }
      further.push(city)
      extend(trains, chain + [Ride { train: k, joins, leaves }], further, to, edit found)
    }
  }
}

pub fn arrival(trains: [Train], chain: [Ride]) -> Int {
  last = chain[chain.size - 1]
  trains[last.train].calls[last.leaves].arrives
}

// A handover takes at least two moves: one into a siding, and one out of it.
pub fn hurried_changes(trains: [Train], chain: [Ride]) -> Int {
  var count = 0
  for k in 1..chain.size {
    departs = trains[chain[k].train].calls[chain[k].joins].departs
    if departs - arrival(trains, chain[..k]) < 2 * clock.move_minutes { count += 1 }
  }

  count
}
