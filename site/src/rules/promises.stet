// What must never happen to a passenger. Nothing checks these as the program runs: they're proved
// to follow from the rules of a Night.
import ./clock { move_minutes }
import ./night { Booking, Move, Night, Ride }
import ./tracks
import ./train { Train }
import ./yard { Car, Yard }

pub spec fn is_running(train: Train, call: Int, minute: Int) -> Bool {
  0 <= call < train.calls.size - 1
    and train.calls[call].departs <= minute <= train.calls[call + 1].arrives
}

spec fn touches(move: Move, track: Int) -> Bool {
  move.shunt.from == track or move.shunt.to == track
}

// At every minute of the night, a booked coach stands in exactly one place on the whole railway.
pub proof fn is_in_exactly_one_place(night: Night, booking: Booking, minute: Int) {
  require night.bookings.has(booking)
  claim night.yard_at(minute).tracks.sum(track => track.cars.count_of(booking.car)) == 1

  last = night.yards[night.moves.size]
  prove last.track_of(booking.car) is some(k) and last.tracks[k].cars.count_of(booking.car) > 0
  keeps_its_stock(night, night.moves_done(minute))
}

proof fn keeps_its_stock(night: Night, done: Int) {
  require 0 <= done <= night.moves.size
  decreases night.moves.size - done
  claim night.yards[done].stock == night.yards[night.moves.size].stock

  if done < night.moves.size { keeps_its_stock(night, done + 1) }
}

// At dusk, a coach stands in one of its home city's sidings.
pub proof fn begins_at_home(night: Night, booking: Booking) {
  require night.bookings.has(booking)
  claim any k, track in night.yard_at(clock.dusk).tracks {
    k < tracks.siding_count
      and k / tracks.sidings_per_city == Int(booking.home)
      and track.cars.has(booking.car)
  }
}

// People who've been woken always have a seated car to go on in.
pub proof fn keeps_its_seated_car(night: Night, train: Int, minute: Int) {
  require 0 <= train < night.trains.size
  claim night.cars_of(train, minute).has(night.trains[train].number)
}

// Every move has a siding at one end, and the train that it's made for is standing in its city.
pub proof fn goes_by_way_of_a_siding(night: Night, move: Move) {
  require night.moves.has(move)
  claim move.shunt.from < tracks.siding_count or move.shunt.to < tracks.siding_count
  claim 0 <= move.train < night.trains.size and any call in night.trains[move.train].calls {
    call.city == move.city and call.arrives <= move.starts and move.starts + 8 <= call.departs
  }
}

// No car is coupled, uncoupled or reordered while its train is running between two cities.
pub proof fn nothing_changes_on_the_way(night: Night, train: Int, call: Int, minute: Int) {
  require 0 <= train < night.trains.size and is_running(night.trains[train], call, minute)
  claim night.cars_of(train, minute)
    == night.cars_of(train, night.trains[train].calls[call].departs)

  first = night.moves_done(night.trains[train].calls[call].departs)
  last = night.moves_done(minute)
  track = tracks.siding_count + train

  prove every k in first..last { not touches(night.moves[k], track) } by {
    is_left_alone(night, train, call, night.moves[k].starts + move_minutes, k)
  }

  stays_the_same(night, track, first, last)
}

proof fn is_left_alone(night: Night, train: Int, call: Int, ends: Int, k: Int) {
  require 0 <= train < night.trains.size and 0 <= k < night.moves.size
  require ends == night.moves[k].starts + move_minutes
  require is_running(night.trains[train], call, ends)
    and ends > night.trains[train].calls[call].departs
  claim not touches(night.moves[k], tracks.siding_count + train)
}

proof fn stays_the_same(night: Night, track: Int, first: Int, last: Int) {
  require 0 <= first <= last <= night.moves.size
  require 0 <= track < tracks.siding_count + night.trains.size
  require every k in first..last { not touches(night.moves[k], track) }
  decreases last - first
  claim night.yards[last].tracks[track].cars == night.yards[first].tracks[track].cars

  if first < last { stays_the_same(night, track, first, last - 1) }
}

// A train never leaves without a car that's booked on it, and it brings that car to the next city.
pub proof fn nobody_is_left_behind(
  night: Night,
  booking: Booking,
  ride: Ride,
  call: Int,
  minute: Int,
) {
  require night.bookings.has(booking)
    and booking.rides.has(ride)
    and ride.joins <= call < ride.leaves
  require 0 <= ride.train < night.trains.size and is_running(night.trains[ride.train], call, minute)
  claim night.cars_of(ride.train, minute).has(booking.car)

  prove night.cars_of(ride.train, night.trains[ride.train].calls[call].departs).has(booking.car)

  nothing_changes_on_the_way(night, ride.train, call, minute)
}

// A coach is never carried off by a train that it isn't booked on, or beyond the end of its ride.
pub proof fn nobody_is_carried_off(
  night: Night,
  booking: Booking,
  train: Int,
  call: Int,
  minute: Int,
) {
  require night.bookings.has(booking)
  require 0 <= train < night.trains.size and is_running(night.trains[train], call, minute)
  require night.cars_of(train, minute).has(booking.car)
  claim booking.rides.any(ride => ride.train == train and ride.joins <= call < ride.leaves)

  nothing_changes_on_the_way(night, train, call, minute)
  is_no_seated_car(night, booking, train)
  prove night.cars_of(train, night.trains[train].calls[call].departs).has(booking.car)
  prove night.bookings.any(
    it => it.car == booking.car and it.rides.any(ride => ride.covers(train, call))
  )
  prove every other in night.bookings { other.car != booking.car or other == booking }
}

proof fn is_no_seated_car(night: Night, booking: Booking, train: Int) {
  require night.bookings.has(booking) and 0 <= train < night.trains.size
  claim booking.car != night.trains[train].number

  if night.yards[0].track_of(booking.car) is some(siding) {
    is_on_one_track(night.yards[0], booking.car, siding, tracks.siding_count + train)
  }
}

proof fn is_on_one_track(stage: Yard, car: Car, a: Int, b: Int) {
  require 0 <= a < b < stage.tracks.size
  claim not (stage.tracks[a].cars.has(car) and stage.tracks[b].cars.has(car))

  sum_without(stage.tracks, b, track => track.cars.count_of(car))
}

// Two engines never work on one track at once.
pub proof fn no_track_is_shared(night: Night, first: Int, second: Int, track: Int) {
  require 0 <= first < second < night.moves.size
  require touches(night.moves[first], track) and touches(night.moves[second], track)
  claim night.moves[first].starts + move_minutes <= night.moves[second].starts

  (a, b) = (night.moves[first], night.moves[second])
  if a.city != b.city { is_in_one_city(night.trains, track, a, b) }
}

proof fn is_in_one_city(trains: [Train], track: Int, a: Move, b: Move) {
  require tracks.is_within_reach(trains, track, a.city, a.starts, a.starts + move_minutes)
  require tracks.is_within_reach(trains, track, b.city, b.starts, b.starts + move_minutes)
  require a.starts <= b.starts and a.city != b.city
  claim a.starts + move_minutes <= b.starts
}

// No coach is booked to change trains in less than sixteen minutes, which is one move into a siding
// and one out of it.
pub proof fn no_handover_is_hurried(night: Night, booking: Booking, k: Int) {
  require night.bookings.has(booking) and 1 <= k < booking.rides.size
  claim booking.rides[k - 1].alighting(night.trains).arrives + 16
    <= booking.rides[k].boarding(night.trains).departs

  (coming, going) = (booking.rides[k - 1], booking.rides[k])
  prove 0 <= coming.train < night.trains.size and 0 <= going.train < night.trains.size
  prove 0 <= coming.joins < coming.leaves < night.trains[coming.train].calls.size
  prove 0 <= going.joins < going.leaves < night.trains[going.train].calls.size
  (arrives, departs) =
    (coming.alighting(night.trains).arrives, going.boarding(night.trains).departs)
  prove coming.train != going.train and arrives <= departs
  nobody_is_left_behind(night, booking, coming, coming.leaves - 1, arrives)
  nobody_is_left_behind(night, booking, going, going.joins, departs)
  takes_two_moves(night, booking.car, coming.train, coming.leaves, going.train, departs)
}

proof fn takes_two_moves(night: Night, car: Car, from: Int, call: Int, to: Int, by_minute: Int) {
  require 0 <= from < night.trains.size and 0 <= to < night.trains.size and from != to
  require 0 < call < night.trains[from].calls.size
  require night.trains[from].calls[call].arrives <= by_minute
  require night.cars_of(from, night.trains[from].calls[call].arrives).has(car)
  require night.cars_of(to, by_minute).has(car)
  claim night.trains[from].calls[call].arrives + 2 * move_minutes <= by_minute

  arrives = night.trains[from].calls[call].arrives
  (first, last) = (night.moves_done(arrives), night.moves_done(by_minute))
  (source, target) = (tracks.siding_count + from, tracks.siding_count + to)
  prove first <= last
  is_on_one_track(night.yards[last], car, min(source, target), max(source, target))
  off = move_that_takes(night, car, source, first, last)
  siding = night.moves[off].shunt.to
  prove 0 <= siding < tracks.siding_count
  is_on_one_track(night.yards[last], car, siding, target)
  on = move_that_takes(night, car, siding, off + 1, last)
  no_track_is_shared(night, off, on, siding)
  prove night.moves[off].starts + move_minutes > arrives
  prove night.moves[on].starts + move_minutes <= by_minute
}

// A car that's gone from a track was taken off it by some move, which put it on the other track.
spec fn move_that_takes(night: Night, car: Car, track: Int, first: Int, last: Int) -> Int {
  require 0 <= first <= last <= night.moves.size
  require 0 <= track < tracks.siding_count + night.trains.size
  require night.yards[first].tracks[track].cars.has(car)
  require not night.yards[last].tracks[track].cars.has(car)
  decreases last - first
  claim first <= result < last and night.moves[result].shunt.from == track
  claim night.yards[result + 1].tracks[night.moves[result].shunt.to].cars.has(car)

  if not night.yards[first + 1].tracks[track].cars.has(car) { return first }
  move_that_takes(night, car, track, first + 1, last)
}
