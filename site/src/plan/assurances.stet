// What the page tells of a coach's passengers is what happens in the yard. Nothing checks these as
// the program runs: they're proved to follow from the rules of a Plan.
import ../rules/clock
import ../rules/continent { City }
import ../rules/night { Ride }
import ../rules/promises { is_running }
import ../rules/tracks
import ../rules/train { Train }
import ./journey { Journey }
import ./planner { Plan }

// The coach is in a train or a siding that's in this city.
spec fn is_in(plan: Plan, trip: Journey, city: City, minute: Int) -> Bool {
  any k, track in plan.night.yard_at(minute).tracks {
    track.cars.has(trip.coach.number)
      and tracks.is_within_reach(plan.night.trains, k, city, minute, minute)
  }
}

// While passengers are said to be in their beds, their coach is in the train that's on their card.
pub proof fn sleepers_are_in_their_train(
  plan: Plan,
  trip: Journey,
  k: Int,
  call: Int,
  minute: Int,
) {
  require plan.journeys.has(trip) and trip.is_occupied(plan.night.trains, minute)
  require 0 <= k < trip.chain.size and trip.chain[k].joins <= call < trip.chain[k].leaves
  require is_running(plan.night.trains[trip.chain[k].train], call, minute)
  claim plan.night.cars_of(trip.chain[k].train, minute).has(trip.coach.number)

  is_booked(plan, trip)
  if trip.fate is :woken(kept, _) and k >= kept {
    are_in_order(plan.night.trains, trip.chain, trip.coach.from, trip.coach.to, kept - 1, k)
  } else {
    promises.nobody_is_left_behind(plan.night, trip.booking, trip.booking.rides[k], call, minute)
  }
}

// A coach that's said to sleep through is in the city that was asked for when it's said to arrive,
// and it's still there in the morning.
pub proof fn sleepers_arrive(plan: Plan, trip: Journey) {
  require plan.journeys.has(trip) and trip.fate == :sleeps_through
  claim trip.arrival(plan.night.trains) is some(minute) and is_in(plan, trip, trip.coach.to, minute)
  claim is_in(plan, trip, trip.coach.to, clock.morning)

  is_booked(plan, trip)
  comes_in(plan, trip, trip.chain.size - 1)
  ends_as_booked(plan, trip)
}

// Passengers are woken in a city that their coach has just brought them to.
pub proof fn nobody_is_woken_elsewhere(plan: Plan, trip: Journey, city: City, minute: Int) {
  require plan.journeys.has(trip) and trip.waking(plan.night.trains) == (city, minute)
  claim is_in(plan, trip, city, minute)

  if trip.fate is :woken(kept, _) { comes_in(plan, trip, kept - 1) }
}

// Nor are they woken early: their coach never goes on in any train but the one that they've left.
pub proof fn nobody_is_woken_early(plan: Plan, trip: Journey, train: Int, call: Int, minute: Int) {
  require plan.journeys.has(trip) and not trip.is_occupied(plan.night.trains, minute - 1)
  require 0 <= train < plan.night.trains.size and is_running(plan.night.trains[train], call, minute)
  require plan.night.cars_of(train, minute).has(trip.coach.number)
  claim trip.fate is :woken(kept, _) and train == trip.chain[kept - 1].train

  is_booked(plan, trip)
  promises.nobody_is_carried_off(plan.night, trip.booking, train, call, minute)
  if trip.fate is :woken(kept, _)
      and trip.booking.rides.find_where(it => it.covers(train, call)) is some(k)
      and k < kept - 1 {
    are_in_order(plan.night.trains, trip.chain, trip.coach.from, trip.coach.to, k, kept - 1)
  }
}

// A coach that's said to stay at home is in no train that's running, and is at home in the morning.
pub proof fn stays_home_as_told(plan: Plan, trip: Journey, train: Int, call: Int, minute: Int) {
  require plan.journeys.has(trip) and trip.fate is :turned_away(_, _) | :no_connection
  claim if 0 <= train < plan.night.trains.size
      and is_running(plan.night.trains[train], call, minute) {
    not plan.night.cars_of(train, minute).has(trip.coach.number)
  }

  claim is_in(plan, trip, trip.coach.from, clock.morning)

  is_booked(plan, trip)
  if 0 <= train < plan.night.trains.size
      and is_running(plan.night.trains[train], call, minute)
      and plan.night.cars_of(train, minute).has(trip.coach.number) {
    promises.nobody_is_carried_off(plan.night, trip.booking, train, call, minute)
  }
}

proof fn is_booked(plan: Plan, trip: Journey) {
  require plan.journeys.has(trip)
  claim plan.night.bookings.has(trip.booking) and trip.is_true(plan.night.trains)
  claim night.leads(plan.night.trains, trip.booking.rides, trip.coach.from, trip.booking.ends_in)
}

proof fn ends_as_booked(plan: Plan, trip: Journey) {
  require plan.night.bookings.has(trip.booking)
  claim is_in(plan, trip, trip.booking.ends_in, clock.morning)
}

// The coach is there at the end of one of the chain's rides that it's booked on.
proof fn comes_in(plan: Plan, trip: Journey, k: Int) {
  require plan.journeys.has(trip) and 0 <= k < trip.booking.rides.size
  claim is_in(
    plan,
    trip,
    trip.chain[k].alighting(plan.night.trains).city,
    trip.chain[k].alighting(plan.night.trains).arrives,
  )

  is_booked(plan, trip)
  (ride, call) = (trip.booking.rides[k], trip.chain[k].alighting(plan.night.trains))
  promises.nobody_is_left_behind(
    plan.night,
    trip.booking,
    ride,
    trip.chain[k].leaves - 1,
    call.arrives,
  )
}

proof fn are_in_order(trains: [Train], chain: [Ride], from: City, to: City, first: Int, last: Int) {
  require night.leads(trains, chain, from, to) and 0 <= first < last < chain.size
  decreases last - first
  claim chain[first].alighting(trains).arrives <= chain[last].boarding(trains).departs

  if first < last - 1 { are_in_order(trains, chain, from, to, first, last - 1) }
}
