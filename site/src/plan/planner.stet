// Books the coaches one at a time, in the order that they were asked for. Each is tried for its
// whole trip, by `book_through`, before any is tried for a part, by `book_part_way`.
import ../rules/night { Booking, Night, Ride }
import ../rules/tracks
import ../rules/train { Train }
import ../rules/yard { Car, Yard }
import ./chains { Chain }
import ./draft { Draft }
import ./journey { Journey }
import ./railway { Coach, Railway }
import ./shunting { Snag }

pub type Plan {
  pub readonly railway: Railway,
  pub readonly night: Night,
  pub readonly journeys: List<Journey>,
}
  // Every coach that's asked for has a journey, and the night is held to that journey's booking.
  claim @journeys.map(trip => trip.coach) == @railway.coaches
  claim @journeys.map(trip => trip.booking) == @night.bookings
  // The trains are those that were drawn, and each journey tells the truth about its booking.
  claim @night.trains == @railway.services.map(service => service.train)
  claim every trip in @journeys { trip.is_true(@night.trains) }
  // Whatever else is in the timetable, a coach begins the night in its own siding.
  claim every coach in @railway.coaches { is_in_its_siding(coach, @night.yards[0]) }

// Passengers only sleep through on one of the chains that are found for them.
pub spec fn Plan.keeps_to_found_chains(self) -> Bool {
  every trip in @journeys {
    trip.fate != :sleeps_through or was_found(trip, @night.trains)
  }
}

spec fn was_found(trip: Journey, trains: [Train]) -> Bool {
  chains.find(trains, trip.coach.from, trip.coach.to).has(trip.chain)
}

spec fn is_in_its_siding(coach: Coach, stage: Yard) -> Bool {
  stage.tracks.get(tracks.of_siding(coach.from, coach.siding)) is some(track)
    and track.cars.has(coach.number)
}

pub fn Plan.journey_of(self, coach: Car) -> read Journey? {
  @journeys[try @journeys.find_where(journey => journey.coach.number == coach)]
}

pub fn Plan.train_numbered(self, number: Car) -> Int? {
  @night.trains.find_where(train => train.number == number)
}

pub fn plan(railway: Railway) -> Plan {
  claim result.railway == railway and result.keeps_to_found_chains()

  trains = railway.trains()
  at_dusk = stable_stock(railway, trains)
  var draft = Draft(railway, at_dusk)
  var tries = List<FirstTry>()
  for done, coach in railway.coaches {
    invariant draft.trains == trains and tries.size == done
    invariant every k, it in tries { it.is_for(railway.coaches[k], trains) }

    tries.push(book_through(edit draft, coach))
  }

  // A coach that can only go part of the way mustn't take the place of one that can go all of it.
  var journeys = List<Journey>()
  for k, coach in railway.coaches {
    invariant draft.trains == trains and journeys.size == k
    invariant every j, trip in journeys { is_sound(trip, railway.coaches[j], trains) }

    journeys.push(match tries[k] {
      :settled(journey) => journey
      :snagged(whole_trip) => book_part_way(edit draft, coach, whole_trip)
    })
  }

  bookings = journeys.map(journey => journey.booking)
  approved = night.approve(trains, at_dusk, draft.moves, bookings)
    else panic("the planner's night breaks a rule")
  Plan { railway, night: approved, journeys }
}

// At dusk each train has only its seated car, and each coach is in its own siding.
fn stable_stock(railway: Railway, trains: [Train]) -> Yard {
  claim every coach in railway.coaches { is_in_its_siding(coach, result) }

  var stage = tracks.empty_yard(trains)
  for k, train in trains {
    if not stage.stable(train.number, tracks.of_train(k)) { panic("a train has room for one car") }
  }

  for done, coach in railway.coaches {
    invariant every k in 0..done { is_in_its_siding(railway.coaches[k], stage) }

    siding = tracks.of_siding(coach.from, coach.siding)
    if not stage.stable(coach.number, siding) { panic("a railway limits the coaches from a city") }
  }

  stage
}

// A coach is settled if it's booked all the way, or has no trains to try.
type FirstTry = settled(Journey) | snagged(Snag)

spec fn FirstTry.is_for(self, coach: Coach, trains: [Train]) -> Bool {
  match self {
    :settled(trip) => is_sound(trip, coach, trains)
    :snagged(_) => not chains.find(trains, coach.from, coach.to).is_empty()
  }
}

spec fn is_sound(trip: Journey, coach: Coach, trains: [Train]) -> Bool {
  trip.coach == coach
    and trip.is_true(trains)
    and (trip.fate != :sleeps_through or was_found(trip, trains))
}

// Any chain that will do with the cars in their usual order comes before one that needs another.
fn book_through(edit draft: Draft, coach: Coach) -> FirstTry {
  spec found = chains.find(old draft.trains, coach.from, coach.to)
  claim draft.trains == old draft.trains and (not found.is_empty() or result is :settled(_))
  claim if result is :settled(trip) {
    trip.coach == coach
      and trip.is_true(draft.trains)
      and (found.is_empty() or was_found(trip, draft.trains))
      and trip.fate == (if found.is_empty() { :no_connection } else { :sleeps_through })
  }

  // A coach is only put off if none of its chains will do, and it's told what stops the best.
  claim if result is :snagged(snag) {
    (old draft).snag_in(coach, found[0]) == snag
      and every chain in found { (old draft).snag_in(coach, chain) is not none }
  }

  candidates = chains.find(draft.trains, coach.from, coach.to)
  if candidates.is_empty() { return :settled(Journey.staying_home(coach, :no_connection)) }
  usual = book_first(edit draft, coach, candidates, :usual_order)
  if usual is :settled(_) { return usual }
  book_first(edit draft, coach, candidates, :every_order)
}

type Effort = usual_order | every_order

// Books the coach on the first of these chains that will do.
fn book_first(edit draft: Draft, coach: Coach, candidates: [Chain], effort: Effort) -> FirstTry {
  claim draft.trains == old draft.trains and (result is :settled(_) or identical(draft, old draft))
  claim if result is :settled(trip) {
    any chain in candidates {
      trip == Journey.setting_out(draft.trains, coach, chain, chain, :sleeps_through)
    }
  }

  claim if effort == :every_order and result is :snagged(snag) {
    draft.snag_in(coach, candidates[0]) == snag
      and every chain in candidates { draft.snag_in(coach, chain) is not none }
  }

  var first_snag: Snag? = none
  for k, chain in candidates {
    invariant identical(draft, old draft) and (first_snag is none) == (k == 0)
    invariant if effort == :every_order {
      (k == 0 or first_snag == draft.snag_in(coach, candidates[0]))
        and every j in 0..k { draft.snag_in(coach, candidates[j]) is not none }
    }

    journey = Journey.setting_out(draft.trains, coach, chain, chain, :sleeps_through)
    trial = match effort {
      :usual_order => draft.try_usual_order(journey.booking)
      :every_order => draft.try_every_order(journey.booking)
    }

    snag = draft.accept(trial) else return :settled(journey)
    if first_snag is none { first_snag = snag }
  }

  :snagged(first_snag else panic("it has a chain"))
}

// Takes the passengers as far as it can before waking them. Their empty coach stays in its train to
// the end of the line if there's room, since that needs no shunting, and is otherwise set down.
fn book_part_way(edit draft: Draft, coach: Coach, whole_trip: Snag) -> Journey {
  proved require not chains.find(draft.trains, coach.from, coach.to).is_empty()
  spec found = chains.find(old draft.trains, coach.from, coach.to)
  claim result.coach == coach and result.is_true(draft.trains) and result.fate != :no_connection
  claim draft.trains == old draft.trains
    and (result.fate != :sleeps_through or was_found(result, draft.trains))

  // A coach is only left behind if it can't make the first ride of any chain. It's told what stops
  // that ride of the best one, as well as what stopped its whole trip.
  claim if result.fate is :turned_away(at_outset, overall) {
    (old draft).snag_in(coach, found[0][..1]) == at_outset
      and overall == whole_trip
      and every chain in found { (old draft).snag_in(coach, chain[..1]) is not none }
  }

  // Passengers are only woken if their coach can't be taken one ride further, or be left in the
  // city that they wanted. They're told what stops that.
  claim if result.fate is :woken(kept, snag) {
    (old draft).snag_in(coach, result.chain[..min(kept + 1, result.chain.size)]) == snag
  }

  var first_ride: Snag? = none
  for k, chain in chains.find(draft.trains, coach.from, coach.to) {
    invariant identical(draft, old draft) and (first_ride is none) == (k == 0)
    invariant k == 0 or first_ride == draft.snag_in(coach, found[0][..1])
    invariant every j in 0..k { draft.snag_in(coach, found[j][..1]) is not none }

    whole = Journey.setting_out(draft.trains, coach, chain, chain, :sleeps_through)
    var snag = draft.try_to_book(whole.booking) else return whole
    for kept in reverse 1..chain.size + 1 {
      // A try that fails changes nothing, so each is made in the draft that the claims speak of.
      invariant identical(draft, old draft)

      // An invariant sees `kept` before it's counted down.
      invariant snag == draft.snag_in(coach, chain[..min(kept, chain.size)])

      last = chain[kept - 1]
      fate = journey.Fate.woken(kept, snag)
      for tried, leaves in [draft.trains[last.train].last_call(), last.leaves] {
        invariant identical(draft, old draft)
        invariant tried < 2 or snag == draft.snag_in(coach, chain[..kept])

        rides = chain[..kept - 1] + [Ride { ..last, leaves }]
        shorter = Journey.setting_out(draft.trains, coach, chain, rides, fate)
        snag = draft.try_to_book(shorter.booking) else return shorter
      }
    }

    // The last thing that was tried was the chain's first ride alone.
    if first_ride is none { first_ride = snag }
  }

  Journey.staying_home(coach, :turned_away(first_ride else panic("it has a chain"), whole_trip))
}
