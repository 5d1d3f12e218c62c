// How the night goes for one coach and its passengers.
import ../rules/continent { City }
import ../rules/night { Booking, Ride }
import ../rules/train { Train }
import ./chains { Chain }
import ./railway { Coach }
import ./shunting { Snag }

// Passengers who are woken leave their coach at the end of the first `rides` of their chain, and
// sit up in the seated cars for the rest. A snag says why the coach couldn't go all the way. One
// that's turned away has another too, for why it couldn't make even its first ride.
pub type Fate =
  | sleeps_through
  | woken(rides: Int, snag: Snag)
  | turned_away(first_ride: Snag, whole_trip: Snag)
  | no_connection

// The three kinds of fate, from the worst to the best. style.css has a class named after each.
pub type Outcome = stays_home | woken | asleep

table outcome_of(fate: Fate) -> Outcome {
  :sleeps_through                      => :asleep
  :woken(_, _)                         => :woken
  :turned_away(_, _) or :no_connection => :stays_home
}

// `chain` is the passengers' way, and `booking` is their coach's.
pub data Journey { coach: Coach, chain: Chain, booking: Booking, fate: Fate }
  where booking.car == coach.number and (fate != :sleeps_through or booking.ends_in == coach.to)

// What the passengers are told, by the chain and the fate, is what their coach is booked to do.
pub spec fn Journey.is_true(self, trains: [Train]) -> Bool {
  has_a_way = night.leads(trains, @chain, @coach.from, @coach.to)
  @booking.home == @coach.from and match @fate {
    :sleeps_through => has_a_way and @booking.rides == @chain
    :woken(kept, _) => has_a_way and parts_after(@booking.rides, @chain, kept)
    :turned_away(_, _) | :no_connection => @chain.is_empty() and @booking.rides.is_empty()
  }
}

// The coach makes just the first `kept` rides of the chain, though it may stay on in the last one's
// train.
spec fn parts_after(rides: [Ride], chain: [Ride], kept: Int) -> Bool {
  if not (1 <= kept <= chain.size and rides.size == kept) { return false }
  (made, told) = (rides[kept - 1], chain[kept - 1])
  (every k in 0..kept - 1 { rides[k] == chain[k] })
    and made.train == told.train
    and made.joins == told.joins
    and made.leaves >= told.leaves
}

pub fn Journey.staying_home(coach: Coach, fate: Fate) -> Journey {
  Journey {
    coach,
    chain: [],
    booking: Booking { car: coach.number, home: coach.from, rides: [], ends_in: coach.from },
    fate,
  }
}

// `rides` are those that the coach makes, of which there's at least one.
pub fn Journey.setting_out(
  trains: [Train],
  coach: Coach,
  chain: [Ride],
  rides: [Ride],
  fate: Fate,
) -> Journey {
  ends_in = rides[rides.size - 1].alighting(trains).city
  booking = Booking { car: coach.number, home: coach.from, rides, ends_in }
  Journey { coach, chain, booking, fate }
}

pub fn Journey.outcome(self) -> Outcome { outcome_of(@fate) }

pub fn Journey.stays_home(self) -> Bool { @outcome() == :stays_home }

// The cities that its chain passes, with both of its ends. A coach that's turned away would have
// taken its best chain, which is the one that its snags are about.
pub fn Journey.way(self, trains: [Train]) -> List<City> {
  is_turned_away = @fate is :turned_away(_, _)
  chain = if is_turned_away { chains.find(trains, @coach.from, @coach.to)[0] } else { @chain }
  [@coach.from]
    + chain.flat_map(ride => trains[ride.train].route()[ride.joins + 1..ride.leaves + 1].list())
}

// Where and when the passengers are turned out of bed, if they are.
pub fn Journey.waking(self, trains: [Train]) -> (City, Int)? {
  :woken(rides, _) = @fate else return none
  call = @chain[rides - 1].alighting(trains)
  (call.city, call.arrives)
}

// When the passengers reach the city that they wanted, if they do.
pub fn Journey.arrival(self, trains: [Train]) -> Int? {
  if @stays_home() { none } else { chains.arrival(trains, @chain) }
}

// Whether the passengers are there by this minute, asleep or not.
pub fn Journey.has_arrived(self, trains: [Train], minute: Int) -> Bool {
  @arrival(trains) is some(arrives) and arrives <= minute
}

pub fn Journey.is_occupied(self, trains: [Train], minute: Int) -> Bool {
  if @waking(trains) is some((_, woken_at)) { minute < woken_at } else { not @stays_home() }
}
