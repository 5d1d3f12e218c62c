// A night's work, from dusk to morning. The planner may propose anything, but the only way to get a
// Night is `approve`, which rehearses the proposal and refuses it unless it keeps every rule here.
import ./clock { move_minutes }
import ./continent { City }
import ./tracks
import ./train { Call, Train }
import ./yard { Car, Shunt, Yard }

// `train` is the one that the move is made for, whose engine does any work at the front.
pub data Move { city: City, starts: Int, train: Int, shunt: Shunt }

// A car's stay in one train, from one of the train's calls to a later one.
pub data Ride { train: Int, joins: Int, leaves: Int }

pub fn Ride.boarding(self, trains: [Train]) -> Call { trains[@train].calls[@joins] }

pub fn Ride.alighting(self, trains: [Train]) -> Call { trains[@train].calls[@leaves] }

// Whether this ride is in that train as it leaves that call.
pub fn Ride.covers(self, train: Int, call: Int) -> Bool {
  @train == train and @joins <= call < @leaves
}

// Between one ride and the next there's a handover.
pub data Booking { car: Car, home: City, rides: List<Ride>, ends_in: City }

// The rides are in the timetable, and join up into one way between these cities.
pub fn leads(trains: [Train], rides: [Ride], from: City, to: City) -> Bool {
  if rides.is_empty() { return from == to }
  rides.all(ride => is_timetabled(trains, ride))
    and rides[0].boarding(trains).city == from
    and rides[rides.size - 1].alighting(trains).city == to
    and every k in 1..rides.size { connects(trains, rides[k - 1], rides[k]) }
}

fn is_timetabled(trains: [Train], ride: Ride) -> Bool {
  0 <= ride.train < trains.size and 0 <= ride.joins < ride.leaves < trains[ride.train].calls.size
}

fn connects(trains: [Train], coming: Ride, going: Ride) -> Bool {
  (arrival, departure) = (coming.alighting(trains), going.boarding(trains))
  coming.train != going.train
    and arrival.city == departure.city
    and arrival.arrives <= departure.departs
}

// `yards` has the cars' places at dusk, and then after each move.
pub type Night {
  pub readonly trains: List<Train>,
  pub readonly bookings: List<Booking>,
  pub readonly moves: List<Move>,
  pub readonly yards: List<Yard>,
}
  // Nothing changes but by a move.
  claim @yards.size == @moves.size + 1
  claim every k, move in @moves { yard.differ_by(@yards[k], @yards[k + 1], move.shunt) }
  // No train is ever longer than any platform that it calls at.
  claim every stage in @yards { fits_platforms(@trains, stage) }
  // Each move has its full time, with both of its tracks at hand, and a city makes one at a time.
  claim every move in @moves { has_time(@trains, move) }
  claim take_turns(@moves)
  // A move is made for a train that's in its city, and touches no other train.
  claim every move in @moves { serves_its_train(@trains, move) }
  // A train's seated car never leaves it.
  claim every stage in @yards { has_seated_cars(@trains, stage) }
  // Each coach begins in a siding of its home city, and its rides lead on from there.
  claim every booking in @bookings { is_at_home(booking, @yards[0]) }
  claim every booking in @bookings { leads(@trains, booking.rides, booking.home, booking.ends_in) }
  // Every car but the seated ones has just one booking, and goes in no train without it.
  claim is_accounted_for(@trains, @bookings, @yards[0])
  claim every k in 0..@trains.size { carries_only_booked(k, @trains, @bookings, @moves, @yards) }
  // Those moves are all that the bookings need.
  claim every booking in @bookings { is_kept(booking, @trains, @moves, @yards) }

spec fn fits_platforms(trains: [Train], stage: Yard) -> Bool {
  stage.tracks.size == tracks.siding_count + trains.size and every k, train in trains {
    every call in train.calls {
      stage.tracks[tracks.siding_count + k].cars.size <= call.city.platform
    }
  }
}

fn has_time(trains: [Train], move: Move) -> Bool {
  if not (clock.dusk <= move.starts <= clock.morning - move_minutes) { return false }
  ends = move.starts + move_minutes
  tracks.is_within_reach(trains, move.shunt.from, move.city, move.starts, ends)
    and tracks.is_within_reach(trains, move.shunt.to, move.city, move.starts, ends)
}

fn serves_its_train(trains: [Train], move: Move) -> Bool {
  train = trains.get(move.train) else return false
  (from, to, own) = (move.shunt.from, move.shunt.to, tracks.of_train(move.train))
  train.stands_at(move.city, move.starts, move.starts + move_minutes)
    and (from == own or from < tracks.siding_count)
    and (to == own or to < tracks.siding_count)
}

fn has_seated_cars(trains: [Train], stage: Yard) -> Bool {
  every k, train in trains { is_aboard(stage, k, train.number) }
}

fn is_aboard(stage: Yard, train: Int, car: Car) -> Bool {
  stage.tracks.get(tracks.of_train(train)) is some(track) and track.cars.has(car)
}

fn take_turns(moves: [Move]) -> Bool {
  every k, later in moves {
    every j in 0..k {
      moves[j].starts <= later.starts
        and (moves[j].city != later.city or moves[j].starts + move_minutes <= later.starts)
    }
  }
}

fn is_at_home(booking: Booking, stage: Yard) -> Bool {
  track = stage.track_of(booking.car) else return false
  track / tracks.sidings_per_city == Int(booking.home)
}

fn is_accounted_for(trains: [Train], bookings: [Booking], stage: Yard) -> Bool {
  stage.stock.all(car => trains.any(it => it.number == car) or bookings.any(it => it.car == car))
    and every k, booking in bookings {
      every j in 0..k { bookings[j].car != booking.car }
    }
}

fn carries_only_booked(
  train: Int,
  trains: [Train],
  bookings: [Booking],
  moves: [Move],
  yards: [Yard],
) -> Bool {
  every call in 0..trains[train].last_call() {
    yards.get(finished_by(moves, trains[train].calls[call].departs)) is some(stage)
      and stage.tracks.get(tracks.of_train(train)) is some(track)
      and track.cars.all(
        car => car == trains[train].number or is_booked(car, train, call, bookings)
      )
  }
}

fn is_booked(car: Car, train: Int, call: Int, bookings: [Booking]) -> Bool {
  bookings.any(
    booking => booking.car == car and booking.rides.any(ride => ride.covers(train, call))
  )
}

// The car is in each of its trains at each departure, and in the right city in the morning.
fn is_kept(booking: Booking, trains: [Train], moves: [Move], yards: [Yard]) -> Bool {
  last = yards.last() else return false
  track = last.track_of(booking.car) else return false
  tracks.is_within_reach(trains, track, booking.ends_in, clock.morning, clock.morning)
    and booking.rides.all(ride => is_made(booking.car, ride, trains, moves, yards))
}

fn is_made(car: Car, ride: Ride, trains: [Train], moves: [Move], yards: [Yard]) -> Bool {
  is_timetabled(trains, ride) and every k in ride.joins..ride.leaves {
    yards.get(finished_by(moves, trains[ride.train].calls[k].departs)) is some(stage)
      and is_aboard(stage, ride.train, car)
  }
}

fn finished_by(moves: [Move], minute: Int) -> Int {
  claim 0 <= result <= moves.size
  claim if take_turns(moves) {
    every k, move in moves { (k < result) == (move.starts + move_minutes <= minute) }
  }

  moves.find_where(move => move.starts + move_minutes > minute) else moves.size
}

pub fn approve(trains: [Train], at_dusk: Yard, moves: [Move], bookings: [Booking]) -> Night? {
  claim if result is some(night) {
    night.trains == trains
      and night.moves == moves
      and night.bookings == bookings
      and night.yards[0] == at_dusk
  }

  if not is_laid_out_for(trains, at_dusk) { return none }
  if not is_accounted_for(trains, bookings, at_dusk) { return none }
  if not bookings.all(booking => is_at_home(booking, at_dusk)) { return none }
  if not bookings.all(it => leads(trains, it.rides, it.home, it.ends_in)) { return none }
  if not moves.all(move => has_time(trains, move)) or not take_turns(moves) { return none }
  if not moves.all(move => serves_its_train(trains, move)) { return none }
  yards = try rehearse(at_dusk, moves)
  if not yards.all(stage => has_seated_cars(trains, stage)) { return none }
  if not bookings.all(booking => is_kept(booking, trains, moves, yards)) { return none }
  if not every k in 0..trains.size { carries_only_booked(k, trains, bookings, moves, yards) } {
    return none
  }

  Night { trains, bookings, moves, yards }
}

fn is_laid_out_for(trains: [Train], stage: Yard) -> Bool {
  stage.tracks.size == tracks.siding_count + trains.size
    and every k, train in trains { stage.tracks[tracks.of_train(k)].room == train.room }
}

fn rehearse(at_dusk: Yard, moves: [Move]) -> List<Yard>? {
  claim if result is some(yards) {
    yards.size == moves.size + 1
      and yards[0] == at_dusk
      and (every k, move in moves { yard.differ_by(yards[k], yards[k + 1], move.shunt) })
      and every stage in yards { has_same_tracks(stage, at_dusk) }
  }

  var yards: List<Yard> = [at_dusk]
  for done, move in moves {
    var next = yards[done]
    if not next.shunt(move.shunt) { return none }
    yards.push(next)
  }

  yards
}

spec fn has_same_tracks(a: Yard, b: Yard) -> Bool {
  a.tracks.size == b.tracks.size and every k, track in a.tracks { track.room == b.tracks[k].room }
}

// How many of the moves are over at this minute.
pub fn Night.moves_done(self, minute: Int) -> Int { finished_by(@moves, minute) }

// The positions in `moves` of those that are being made at this minute.
pub fn Night.moves_under_way(self, minute: Int) -> List<Int> {
  done = @moves_done(minute)
  List.filled_by(@moves[done..].count(move => move.starts <= minute), k => done + k)
}

// The cars' places at this minute. Cars that are being moved still count where they came from.
pub fn Night.yard_at(self, minute: Int) -> read Yard { @yards[@moves_done(minute)] }

pub fn Night.cars_of(self, train: Int, minute: Int) -> [Car] {
  @yard_at(minute).tracks[tracks.of_train(train)].cars
}
