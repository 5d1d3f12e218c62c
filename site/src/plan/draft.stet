// A night that's being planned, and the trial of one more booking in it. A trial does all the
// shunting of the whole night, so it only succeeds if the booking spoils nobody else's.
import ../rules/clock
import ../rules/continent { City }
import ../rules/night { Booking, Move, Ride }
import ../rules/train { Train }
import ../rules/yard { Yard }
import ./formation { Coupling, Formation, Rider }
import ./railway { Coach, Railway }
import ./shunting { Snag }

// The bookings so far, and moves that serve them all.
pub type Draft {
  railway: read Railway,
  pub readonly trains: List<Train>,
  at_dusk: Yard,
  pub readonly bookings: List<Booking> = [],
  formations: List<Formation>,
  pub readonly moves: List<Move> = [],
}

pub fn Draft.new(railway: Railway, at_dusk: Yard) -> Draft {
  trains = railway.trains()
  Draft { railway, trains, at_dusk, formations: List.filled(trains.size, Formation {}) }
}

// A draft's bookings and one more, with an order for each train's cars, and what came of that.
pub type Trial { bookings: List<Booking>, formations: List<Formation>, work: Work }

type Work = served(List<Move>) | snagged(Snag)

pub fn Trial.snag(self) -> Snag? {
  if @work is :snagged(snag) { snag } else { none }
}

// Returns what stood in the way, or none if the trial's booking has been made.
pub fn Draft.accept(edit self, take trial: Trial) -> Snag? {
  claim result == trial.snag()
  claim @trains == old @trains and (result is none or identical(self, old self))

  Trial { bookings, formations, work } = take trial
  match take work {
    :snagged(snag) => return snag
    :served(moves) => (@bookings, @formations, @moves) = (bookings, formations, moves)
  }

  none
}

pub fn Draft.try_to_book(edit self, booking: Booking) -> Snag? {
  claim result == (old self).try_every_order(booking).snag()
  claim @trains == old @trains and (result is none or identical(self, old self))

  @accept(@try_every_order(booking))
}

// What would stop a coach from making just these rides.
pub spec fn Draft.snag_in(self, coach: Coach, rides: [Ride]) -> Snag? {
  booking = Booking {
    car: coach.number,
    home: coach.from,
    rides,
    ends_in: rides[rides.size - 1].alighting(@trains).city,
  }

  @try_every_order(booking).snag()
}

// The booking's own trains are put in their usual order, and the others stay as they are.
pub fn Draft.try_usual_order(self, booking: Booking) -> Trial {
  bookings = @bookings + [booking]
  var formations = @formations
  for ride in booking.rides {
    couplings = formation.usual_couplings(@trains[ride.train])
    formations[ride.train] = @form(ride.train, bookings, couplings)
  }

  @work_out(bookings, formations)
}

// The usual order comes first. If that leaves a city short of time, coaches are coupled in turn: at
// either end, or else at the rear, or else at the front.
pub fn Draft.try_every_order(self, booking: Booking) -> Trial {
  usual = @try_usual_order(booking)
  if usual.snag() is not some(:no_time(_)) or not @railway.arranges_cars { return usual }

  at_either_end = @try_in_turn(booking, usual, :in_turn)
  if at_either_end.snag() is none { return at_either_end }
  for coupling in [Coupling.in_turn_at_the_rear, Coupling.in_turn_at_the_front] {
    at_one_end = @try_in_turn(booking, usual, coupling)
    if at_one_end.snag() is none { return at_one_end }
  }

  // The freest coupling gives the reason, so a city isn't blamed once it has been found time.
  at_either_end
}

// Wherever the trial runs short of time, more trains take up this coupling, until none is left to.
fn Draft.try_in_turn(self, booking: Booking, take trial: Trial, coupling: Coupling) -> Trial {
  var couplings = @trains.map(formation.usual_couplings)
  while trial.snag() is some(:no_time(city)) {
    calls = own_first(booking, @could_go_in_turn(city, trial.formations, couplings))
    if calls.is_empty() { break }

    var formations = trial.formations
    for it in calls {
      couplings[it.train][it.call] = coupling
      formations[it.train] = @form(it.train, trial.bookings, couplings[it.train])
    }

    if formations != trial.formations { trial = @work_out(trial.bookings, formations) }
  }

  trial
}

data TrainCall { train: Int, call: Int }

// The calls in this city that still have the usual coupling, and might gain by another.
fn Draft.could_go_in_turn(
  self,
  city: City,
  formations: [Formation],
  couplings: [List<Coupling>],
) -> List<TrainCall> {
  var calls = List<TrainCall>()
  for k, train in @trains {
    call = train.call_at(city) else continue
    if couplings[k][call] == :usual and formations[k].has_turns(train, call) {
      calls.push(TrainCall { train: k, call })
    }
  }

  calls
}

// Other trains are only disturbed once the booking's own have all been tried.
fn own_first(booking: Booking, take calls: List<TrainCall>) -> List<TrainCall> {
  own = calls.filter(it => booking.rides.any(ride => ride.train == it.train))
  if own.is_empty() { calls } else { own }
}

fn Draft.work_out(self, take bookings: List<Booking>, take formations: List<Formation>) -> Trial {
  work = Work.served(shunting.work_out(@trains, formations, @at_dusk)) catch snag { :snagged(snag) }
  Trial { bookings, formations, work }
}

fn Draft.form(self, train: Int, bookings: [Booking], couplings: [Coupling]) -> Formation {
  riders = bookings.filter_map(booking => @rider_in(train, booking))
  pinned = @railway.services[train].order
  if not @railway.arranges_cars { return formation.as_booked(@trains[train], riders, pinned) }
  formation.arrange(@trains[train], riders, couplings, pinned)
}

fn Draft.rider_in(self, train: Int, booking: Booking) -> Rider? {
  k = try booking.rides.find_where(ride => ride.train == train)
  (ride, onward) = (booking.rides[k], booking.rides.get(k + 1)?.train)
  stays_on = onward is none and ride.leaves == @trains[train].last_call()
  Rider {
    car: booking.car,
    joins: ride.joins,
    leaves: if stays_on { none } else { ride.leaves },
    feeder: booking.rides.get(k - 1)?.train,
    onward,
    turns_up: if k == 0 { clock.dusk } else { booking.rides[k - 1].alighting(@trains).arrives },
  }
}
