// The sentences in which the page tells of one coach's night.
import ../plan/journey { Journey }
import ../plan/planner { Plan }
import ../plan/shunting { Snag }
import ../rules/clock
import ./words { train_name }

// A notice names this many coaches, and counts any others.
const most_named = 3

pub fn title(trip: Journey) -> Text { "{trip.coach.from.title} → {trip.coach.to.title}" }

// A few words, for a list.
pub fn outlook(plan: Plan, trip: Journey) -> Text {
  if trip.waking(plan.night.trains) is some((city, _)) { return "woken at {city.title}" }
  match trip.fate {
    :no_connection => "no trains"
    :turned_away(_, _) => "left behind"
    else => if trip.chain.size == 1 {
      "direct"
    } else {
      (trip.chain.size - 1).with_noun("handover", "handovers")
    }
  }
}

pub fn verdict(plan: Plan, trip: Journey) -> Text {
  (from, to) = (trip.coach.from.title, trip.coach.to.title)
  match trip.fate {
    :sleeps_through => "Its passengers sleep all the way, and are in {to} at {clock.show(trip.arrival(plan.night.trains) else panic("it has a chain"))}."
    :woken(rides, snag) => {
      (city, minute) = trip.waking(plan.night.trains) else panic("they're woken")
      purpose = if rides == trip.chain.size { "to get off" } else { "to change" }
      "Its passengers are woken {purpose} in {city.title} at {clock.show(minute)}. {reason(plan, trip, snag)}"
    }
    :turned_away(first_ride, whole_trip) => {
      opening = "It's left behind in {from}. {reason(plan, trip, first_ride)}"
      if whole_trip == first_ride { return opening }
      "{opening} It couldn't make the whole trip either. {reason(plan, trip, whole_trip)}"
    }
    :no_connection => "No chain of trains leads from {from} to {to} in one night. Draw one."
  }
}

// A coach has its whole train put in order again, so it can hinder others where it never goes.
fn reason(plan: Plan, trip: Journey, snag: Snag) -> Text {
  way = trip.way(plan.night.trains)
  match snag {
    :no_time(city) if not way.has(city) =>
      "Taking it would leave no time to shunt other coaches in {city.title}."
    :sidings_full(city) if not way.has(city) =>
      "Taking it would leave no room to shunt other coaches in {city.title}."
    :no_time(city) => "There's no time for the shunting that it would need in {city.title}."
    :train_full(train) => "With this coach, the {train_name(plan, train)} would outgrow a platform."
    :sidings_full(city) => "The sidings of {city.title} have no room to shunt it."
  }
}

// What happens to the passengers between this ride and the next.
pub fn change_after(plan: Plan, trip: Journey, ride: Int) -> Text {
  (coming, going) = (trip.chain[ride], trip.chain[ride + 1])
  call = plan.night.trains[coming.train].calls[coming.leaves]
  wait = plan.night.trains[going.train].calls[going.joins].departs - call.arrives
  is_on_foot = trip.fate is :woken(rides, _) and ride + 1 >= rides
  "{if is_on_foot { "On foot" } else { "Handed over" }}, with {wait} min between trains"
}

// Where the passengers are at this minute.
pub fn whereabouts(plan: Plan, trip: Journey, minute: Int) -> Text {
  trains = plan.night.trains
  if trip.stays_home() { return "Still in {trip.coach.from.title}" }
  if trip.has_arrived(trains, minute) { return "Arrived in {trip.coach.to.title}" }
  ride = trip.chain.first_where(it => minute < it.alighting(trains).arrives)
    else panic("the last ride isn't over")

  boarding = ride.boarding(trains)
  state = if trip.is_occupied(trains, minute) { "Asleep" } else { "Sitting up" }
  if minute >= boarding.departs { return "{state} on the {train_name(plan, ride.train)}" }
  if ride == trip.chain[0] {
    "Boarding in {boarding.city.title}"
  } else {
    "{state} in {boarding.city.title}"
  }
}

// A few words, for the morning after.
pub fn epilogue(plan: Plan, trip: Journey) -> Text {
  if trip.waking(plan.night.trains) is some((city, minute)) {
    return "{city.title}, {clock.show(minute)}"
  }

  if trip.arrival(plan.night.trains) is some(minute) {
    clock.show(minute)
  } else {
    outlook(plan, trip)
  }
}

// What now happens to the coaches that an edit has left worse off, in a sentence each.
pub fn harm(hurt: [Journey]) -> List<Text> {
  named = hurt[..min(hurt.size, most_named)]
  sentences = named.map(trip => match trip.outcome() {
    :woken => "{title(trip)} is now woken."
    :stays_home => "{title(trip)} now stays home."
    :asleep => panic("nothing is better than sleeping through")
  })

  others = hurt.size - named.size
  if others == 0 { return sentences }
  sentences + ["{others.with_noun("other coach is", "other coaches are")} worse off too."]
}

pub fn headline(asleep: Int, coaches: Int) -> Text {
  if coaches == 0 { return "No through coach ran last night." }
  if asleep == coaches { return "Every coach came in, and nobody was woken." }
  "{asleep} of {coaches.with_noun("coach", "coaches")} came in with everyone asleep."
}
