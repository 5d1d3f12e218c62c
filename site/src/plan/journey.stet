// How the night goes for one coach and its passengers.
import ../rules/continent { City }
import ../rules/night { Booking, Ride }
import ../rules/train { Train }
import ./chains { Chain }
import ./railway { Coach }
import ./shunting { Snag }

// Passengers who are woken leave their coach at the end of the first `rides` of their chain, and
// sit up in the seated cars for the rest. A snag says why the coach couldn't go all the way.
pub type Fate = sleeps_through | woken(rides: Int, snag: Snag) | turned_away(Snag) | no_connection

// `chain` is the passengers' way, and `booking` is their coach's.
pub data Journey { coach: Coach, chain: Chain, booking: Booking, fate: Fate }
  where booking.car == coach.number and (fate != :sleeps_through or booking.ends_in == coach.to)

pub fn Journey.at_home(coach: Coach, fate: Fate) -> Journey {
  Journey {
    coach,
    chain: [],
    booking: Booking { car: coach.number, home: coach.from, rides: [], ends_in: coach.from },
    fate,
  }
}

// `rides` are those that the coach makes, of which there's at least one.
pub fn Journey.setting_out(
  trains: [Train],
  coach: Coach,
  chain: [Ride],
  rides: [Ride],
  fate: Fate,
) -> Journey {
  ends_in = rides[rides.size - 1].alighting(trains).city
  booking = Booking { car: coach.number, home: coach.from, rides, ends_in }
  Journey { coach, chain, booking, fate }
}

// Where and when the passengers are turned out of bed, if they are.
pub fn Journey.waking(self, trains: [Train]) -> (City, Int)? {
  :woken(rides, _) = @fate else return none
  call = @chain[rides - 1].alighting(trains)
  (call.city, call.arrives)
}

// When the passengers reach the city that they wanted, if they do.
pub fn Journey.arrival(self, trains: [Train]) -> Int? {
  if @chain.is_empty() { none } else { chains.arrival(trains, @chain) }
}

pub fn Journey.is_occupied(self, trains: [Train], minute: Int) -> Bool {
  if @waking(trains) is some((_, woken_at)) { minute < woken_at } else { not @chain.is_empty() }
}
