// Books the coaches one at a time. Each is tried with all the shunting of the whole night, so it's
// only booked if there's time for its own moves and it spoils nobody else's.
import ../rules/clock
import ../rules/night { Booking, Move, Night, Ride }
import ../rules/tracks
import ../rules/train { Train }
import ../rules/yard { Car, Yard }
import ./chains
import ./formation { Coupling, Formation, Rider }
import ./journey { Journey }
import ./railway { Coach, Railway }
import ./shunting { Snag }

pub type Plan {
  pub readonly railway: Railway,
  pub readonly night: Night,
  pub readonly journeys: List<Journey>,
}
  // Every coach that's asked for has a journey, and the night is held to that journey's booking.
  claim @journeys.map(trip => trip.coach) == @railway.coaches
  claim @journeys.map(trip => trip.booking) == @night.bookings
  // The trains are those that were drawn, and each journey tells the truth about its booking.
  claim @night.trains == @railway.services.map(service => service.train)
  claim every trip in @journeys { trip.is_true(@night.trains) }
  // Whatever else is in the timetable, a coach begins the night in its own siding.
  claim every coach in @railway.coaches { is_in_its_siding(coach, @night.yards[0]) }

// Passengers only sleep through on one of the chains that are found for them.
pub spec fn Plan.keeps_to_found_chains(self) -> Bool {
  every trip in @journeys {
    trip.fate != :sleeps_through or was_found(trip, @night.trains)
  }
}

spec fn was_found(trip: Journey, trains: [Train]) -> Bool {
  chains.find(trains, trip.coach.from, trip.coach.to).has(trip.chain)
}

spec fn is_in_its_siding(coach: Coach, stage: Yard) -> Bool {
  stage.tracks.get(tracks.of_siding(coach.from, coach.siding)) is some(track)
    and track.cars.has(coach.number)
}

pub fn Plan.journey_of(self, coach: Car) -> read Journey? {
  @journeys[try @journeys.find_where(journey => journey.coach.number == coach)]
}

pub fn Plan.train_numbered(self, number: Car) -> Int? {
  @night.trains.find_where(train => train.number == number)
}

// The bookings so far, and moves that serve them all.
type Draft {
  railway: read Railway,
  trains: List<Train>,
  at_dusk: Yard,
  bookings: List<Booking> = [],
  formations: List<Formation>,
  moves: List<Move> = [],
}

pub fn plan(railway: Railway) -> Plan {
  claim result.railway == railway and result.keeps_to_found_chains()

  trains = railway.trains()
  formations = List.filled(trains.size, Formation {})
  at_dusk = stable_stock(railway, trains)
  var draft = Draft { railway, trains, at_dusk, formations }
  var tries = List<FirstTry>()
  for done, coach in railway.coaches {
    invariant draft.trains == trains and tries.size == done
    invariant every k, it in tries { it.is_for(railway.coaches[k], trains) }

    tries.push(draft.book_through(coach))
  }

  // A coach that can only go part of the way mustn't take the place of one that can go all of it.
  var journeys = List<Journey>()
  for k, coach in railway.coaches {
    invariant draft.trains == trains and journeys.size == k
    invariant every j, trip in journeys { is_sound(trip, railway.coaches[j], trains) }

    journeys.push(match tries[k] {
      :settled(journey) => journey
      :snagged(whole_trip) => draft.book_part_way(coach, whole_trip)
    })
  }

  bookings = journeys.map(journey => journey.booking)
  approved = night.approve(trains, at_dusk, draft.moves, bookings)
    else panic("the planner's night breaks a rule")
  Plan { railway, night: approved, journeys }
}

// At dusk each train has only its seated car, and each coach is in its own siding.
fn stable_stock(railway: Railway, trains: [Train]) -> Yard {
  claim every coach in railway.coaches { is_in_its_siding(coach, result) }

  var stage = tracks.empty_yard(trains)
  for k, train in trains {
    if not stage.stable(train.number, tracks.of_train(k)) { panic("a train has room for one car") }
  }

  for done, coach in railway.coaches {
    invariant every k in 0..done { is_in_its_siding(railway.coaches[k], stage) }

    siding = tracks.of_siding(coach.from, coach.siding)
    if not stage.stable(coach.number, siding) { panic("a railway limits the coaches from a city") }
  }

  stage
}

// A coach is settled if it's booked all the way, or has no trains to try.
type FirstTry = settled(Journey) | snagged(Snag)

spec fn FirstTry.is_for(self, coach: Coach, trains: [Train]) -> Bool {
  match self {
    :settled(trip) => is_sound(trip, coach, trains)
    :snagged(_) => not chains.find(trains, coach.from, coach.to).is_empty()
  }
}

spec fn is_sound(trip: Journey, coach: Coach, trains: [Train]) -> Bool {
  trip.coach == coach
    and trip.is_true(trains)
    and (trip.fate != :sleeps_through or was_found(trip, trains))
}

fn Draft.book_through(edit self, coach: Coach) -> FirstTry {
  spec found = chains.find(old @trains, coach.from, coach.to)
  claim @trains == old @trains and (not found.is_empty() or result is :settled(_))
  claim if result is :settled(trip) {
    trip.coach == coach
      and trip.is_true(@trains)
      and (found.is_empty() or was_found(trip, @trains))
      and trip.fate == (if found.is_empty() { :no_connection } else { :sleeps_through })
  }

  // A coach is only put off if none of its chains will do, and it's told what stops the best.
  claim if result is :snagged(snag) {
    (old self).snag_in(coach, found[0]) == snag
      and every chain in found { (old self).snag_in(coach, chain) is not none }
  }

  // Any chain that will do with the cars in their usual order comes before one that won't.
  candidates = chains.find(@trains, coach.from, coach.to)
  for chain in candidates {
    invariant identical(self, old self)

    journey = Journey.setting_out(@trains, coach, chain, chain, :sleeps_through)
    if @try_to_book(journey.booking, may_couple_in_turn: false) is none { return :settled(journey) }
  }

  var first_snag: Snag? = none
  for k, chain in candidates {
    invariant identical(self, old self) and (first_snag is none) == (k == 0)
    invariant k == 0 or first_snag == @snag_in(coach, found[0])
    invariant every j in 0..k { @snag_in(coach, found[j]) is not none }

    journey = Journey.setting_out(@trains, coach, chain, chain, :sleeps_through)
    snag = @try_to_book(journey.booking) else return :settled(journey)
    if first_snag is none { first_snag = snag }
  }

  :snagged(first_snag else return :settled(Journey.staying_home(coach, :no_connection)))
}

// Takes the passengers as far as it can before waking them. Their empty coach stays in its train to
// the end of the line if there's room, since that needs no shunting, and is otherwise set down.
fn Draft.book_part_way(edit self, coach: Coach, whole_trip: Snag) -> Journey {
  proved require not chains.find(@trains, coach.from, coach.to).is_empty()
  spec found = chains.find(old @trains, coach.from, coach.to)
  claim result.coach == coach and result.is_true(@trains) and result.fate != :no_connection
  claim @trains == old @trains and (result.fate != :sleeps_through or was_found(result, @trains))

  // A coach is only left behind if it can't make the first ride of any chain. It's told what stops
  // that ride of the best one, as well as what stopped its whole trip.
  claim if result.fate is :turned_away(at_outset, overall) {
    (old self).snag_in(coach, found[0][..1]) == at_outset
      and overall == whole_trip
      and every chain in found { (old self).snag_in(coach, chain[..1]) is not none }
  }

  // Passengers are only woken if their coach can't be taken one ride further, or be left in the
  // city that they wanted. They're told what stops that.
  claim if result.fate is :woken(kept, snag) {
    (old self).snag_in(coach, result.chain[..min(kept + 1, result.chain.size)]) == snag
  }

  var first_ride: Snag? = none
  for k, chain in chains.find(@trains, coach.from, coach.to) {
    invariant identical(self, old self) and (first_ride is none) == (k == 0)
    invariant k == 0 or first_ride == @snag_in(coach, found[0][..1])
    invariant every j in 0..k { @snag_in(coach, found[j][..1]) is not none }

    whole = Journey.setting_out(@trains, coach, chain, chain, :sleeps_through)
    var snag = @try_to_book(whole.booking) else return whole
    for kept in reverse 1..chain.size + 1 {
      invariant identical(self, old self)

      // An invariant sees `kept` before it's counted down.
      invariant snag == @snag_in(coach, chain[..min(kept, chain.size)])

      last = chain[kept - 1]
      fate = journey.Fate.woken(kept, snag)
      for tried, leaves in [@trains[last.train].last_call(), last.leaves] {
        invariant identical(self, old self)
        invariant tried < 2 or snag == @snag_in(coach, chain[..kept])

        rides = chain[..kept - 1] + [Ride { ..last, leaves }]
        shorter = Journey.setting_out(@trains, coach, chain, rides, fate)
        snag = @try_to_book(shorter.booking) else return shorter
      }
    }

    // The last thing that was tried was the chain's first ride alone.
    if first_ride is none { first_ride = snag }
  }

  Journey.staying_home(coach, :turned_away(first_ride else panic("it has a chain"), whole_trip))
}

// Returns what stood in the way, or none if the booking was made.
fn Draft.try_to_book(edit self, booking: Booking, may_couple_in_turn: Bool = true) -> Snag? {
  claim match (old self).try_out(booking, may_couple_in_turn) {
    :snagged(snag) => result == snag
    :served(_, _) => result is none
  }

  claim @trains == old @trains and (result is none or identical(self, old self))

  match @try_out(booking, may_couple_in_turn) {
    :snagged(snag) => return snag
    :served(formations, moves) => (@formations, @moves) = (formations, moves)
  }

  @bookings.push(booking)
  none
}

type Trial = served(List<Formation>, List<Move>) | snagged(Snag)

fn Draft.try_out(self, booking: Booking, may_couple_in_turn: Bool) -> Trial {
  bookings = @bookings + [booking]
  var formations = @formations
  for ride in booking.rides {
    formations[ride.train] =
      @form(ride.train, bookings, formation.usual_couplings(@trains[ride.train]))
  }

  usual = @work_out(formations)
  if not (may_couple_in_turn and @railway.arranges_cars) { return usual }

  // The freest coupling gives the reason, so a city isn't blamed once it has been found time.
  freest = @couple_in_turn(bookings, formations, usual, :in_turn)
  if freest is :served(_, _) { return freest }
  for coupling in [Coupling.in_turn_at_the_rear, Coupling.in_turn_at_the_front] {
    trial = @couple_in_turn(bookings, formations, usual, coupling)
    if trial is :served(_, _) { return trial }
  }

  freest
}

// Wherever time runs short, the trains couple that city's coaches in the order in which they turn
// up. The newest booking's own trains go first, and then any others.
fn Draft.couple_in_turn(
  self,
  bookings: [Booking],
  take formations: List<Formation>,
  take trial: Trial,
  coupling: Coupling,
) -> Trial {
  own = bookings[bookings.size - 1].rides.map(ride => ride.train)
  var couplings = @trains.map(formation.usual_couplings)
  while trial is :snagged(:no_time(city)) {
    left = List.filled_by(@trains.size, k => k).filter(k => {
      call = @trains[k].call_at(city) else return false
      formations[k].has_turns(@trains[k], call) and couplings[k][call] == :usual
    })

    if left.is_empty() { break }
    earlier = copy formations
    for k in if left.any(it => own.has(it)) { left.filter(it => own.has(it)) } else { left } {
      couplings[k][@trains[k].call_at(city) else panic("it calls there")] = coupling
      formations[k] = @form(k, bookings, couplings[k])
    }

    if formations != earlier { trial = @work_out(formations) }
  }

  trial
}

fn Draft.work_out(self, formations: [Formation]) -> Trial {
  moves = shunting.work_out(@trains, formations, @at_dusk) catch snag { return :snagged(snag) }
  :served(formations, moves)
}

// What would stop a coach from making just these rides.
spec fn Draft.snag_in(self, coach: Coach, rides: [Ride]) -> Snag? {
  booking = Booking {
    car: coach.number,
    home: coach.from,
    rides,
    ends_in: rides[rides.size - 1].alighting(@trains).city,
  }

  if @try_out(booking, true) is :snagged(snag) { snag } else { none }
}

fn Draft.form(self, train: Int, bookings: [Booking], couplings: [Coupling]) -> Formation {
  riders = bookings.filter_map(booking => @rider_in(train, booking))
  pinned = @railway.services[train].order
  if not @railway.arranges_cars { return formation.as_booked(@trains[train], riders, pinned) }
  formation.arrange(@trains[train], riders, couplings, pinned)
}

fn Draft.rider_in(self, train: Int, booking: Booking) -> Rider? {
  k = try booking.rides.find_where(ride => ride.train == train)
  (ride, onward) = (booking.rides[k], booking.rides.get(k + 1)?.train)
  stays_on = onward is none and ride.leaves == @trains[train].last_call()
  Rider {
    car: booking.car,
    joins: ride.joins,
    leaves: if stays_on { none } else { ride.leaves },
    feeder: booking.rides.get(k - 1)?.train,
    onward,
    turns_up: if k == 0 { clock.dusk } else { booking.rides[k - 1].alighting(@trains).arrives },
  }
}
