// Coupling in turn, as it shows in whole plans.
import random
import ./journey { Fate }
import ./planner { plan }
import ./samples { fates }

// Up to three trains bring coaches to Orlenne, shortly before another takes them on. That one
// begins there, or comes in empty and stops for 40 minutes. Each trip has the minute at which its
// coach turns up.
fn tight_junction(edit rng: random.Rng) -> (Railway, List<(Int, City, City)>) {
  var asked = Railway(), origins: List<(Int, City)> = [(clock.dusk, :orlenne)]
  for from in rng.sample([City.brisolle, City.lunedoc, City.calvetta], rng.between(1, 3)) {
    arrives = 300 - rng.between(16, 60)
    asked.add_train([from, :orlenne], arrives - continent.running_minutes(from, :orlenne))
    origins.push((arrives, from))
  }

  (onward, stop) = ([City.ulmenau, City.dravna, City.ezmerin], rng.between(1, 4) * 8)
  if rng.chance(0.5) {
    asked.add_train([City.orlenne] + onward, 300, stop)
  } else {
    leaves = 260 - continent.running_minutes(:calvetta, :orlenne)
    asked.add_train_stopping([City.calvetta, City.orlenne] + onward, leaves, [40, stop, stop])
    origins.retain(origin => origin.1 != :calvetta)
  }

  var trips = List<(Int, City, City)>()
  for _ in 0..rng.between(2, 5) {
    (turns_up, from) = origins[rng.below(origins.size)]
    trips.push((turns_up, from, onward[rng.below(3)]))
  }

  (asked, trips)
}

fn all_sleep(trains: Railway, trips: [(Int, City, City)], arranges_cars: Bool) -> Bool {
  var asked = copy trains
  asked.arranges_cars = arranges_cars
  for (_, from, to) in trips { asked.add_coach(from, to) }
  fates(asked).all(fate => fate == :sleeps_through)
}

// With the arranging off, coaches are coupled in the order of booking. So to book them as they turn
// up is to couple them so.
test "all sleep through, in any order of booking, if they would when coupled as they turn up" {
  set_time_limit(240s)
  var rng = random.new(1), possible = 0
  for _ in 0..1500 {
    (trains, trips) = tight_junction(edit rng)

    // Coaches that all turn up at once have no order. Only a train's first city tries others then.
    is_at_a_stop = trains.trains().all(train => train.calls[0].city != :orlenne)
    if is_at_a_stop and trips.all(trip => trip.0 == trips[0].0) { continue }
    if not all_sleep(trains, trips.sorted_by(trip => trip.0), false) { continue }
    possible += 1
    expect all_sleep(trains, trips, true)
  }

  expect possible > 500
}

// The first train is in Halvik at 01:13, which leaves time for one handover and nothing more. The
// first coach needs it.
fn late_into_halvik() -> Railway {
  var asked = Railway()
  asked.add_train([:kerrow, :brisolle, :halvik], clock.at(23))
  asked.add_train([:halvik, :ulmenau, :skarne], clock.at(1, 30))
  asked.add_coach(:kerrow, :skarne)
  asked
}

test "with the arranging off, a waiting coach is hung on behind a late one" {
  var asked = late_into_halvik()
  asked.add_coach(:halvik, :skarne)
  asked.arranges_cars = false
  expect fates(asked) == [:sleeps_through, :turned_away(:no_time(:halvik), :no_time(:halvik))]
}

test "a waiting coach goes at the other end from a late one that was placed by hand" {
  var asked = late_into_halvik()
  asked.add_coach(:halvik, :skarne)
  for (chosen, leaving) in [([2, 3], [4, 2, 3]), ([3, 2], [3, 2, 4])] {
    asked.set_order(1, chosen)
    expect plan(asked).night.cars_of(1, clock.at(1, 30)) == leaving
  }

  asked.set_order(1, [2, 3, 4])
  expect fates(asked)[1] == :turned_away(:no_time(:halvik), :no_time(:halvik))
}

// Halvik has 32 minutes from 01:13, and the two handovers need them all.
test "a train that a new coach doesn't ride is coupled in turn, if that gives the city time" {
  var asked = late_into_halvik()
  asked.retime(1, clock.at(1, 45), [32])
  asked.add_coach(:halvik, :skarne)
  leaves = clock.at(1, 13) - continent.running_minutes(:ulmenau, :halvik)
  asked.add_train([:ulmenau, :halvik], leaves)
  asked.add_train([:halvik, :brisolle], clock.at(1, 45))
  asked.add_coach(:ulmenau, :brisolle)
  expect fates(asked) == [Fate.sleeps_through; 3]
}

test "a city that's been found time isn't blamed for what stops a coach further on" {
  var asked = late_into_halvik()
  asked.add_train([:ulmenau, :dravna], asked.trains()[1].calls[1].arrives + 10)
  asked.add_coach(:halvik, :dravna)
  expect fates(asked)[1] == :woken(1, :no_time(:ulmenau))

  asked = late_into_halvik()
  for from in [City.halvik, :ulmenau, :ulmenau, :halvik] { asked.add_coach(from, :skarne) }
  expect fates(asked)[4] == :turned_away(:train_full(1), :train_full(1))
}
