// The sentences in which the page tells of a plan.
import ../art/cast
import ../plan/planner { Plan }
import ../rules/clock { move_minutes }
import ../rules/continent { City }
import ../rules/tracks
import ../rules/yard { Car }

pub fn train_name(plan: Plan, train: Int) -> Str { cast.livery_of(plan, train).title }

// What's happening in a station. People who've just been woken matter more than the shunting.
pub fn news_in(plan: Plan, city: City, minute: Int) -> Text {
  woken = plan.journeys.filter(
    trip => trip.waking(plan.night.trains) is some((place, at))
      and place == city
      and at <= minute < at + 8
  )
  if woken.is_empty() { return work_in(plan, city, minute) }
  "Everyone out of {name_coaches(plan, woken.map(trip => trip.coach.number))}!"
}

// What's being done in a city's yard, or is next to be.
fn work_in(plan: Plan, city: City, minute: Int) -> Text {
  moves = plan.night.moves
  k = moves.find_where(move => move.city == city and minute < move.starts + move_minutes)
    else return if moves.any(move => move.city == city) {
      "The night's shunting is done."
    } else {
      "There's no shunting here tonight."
    }

  if minute < moves[k].starts { return "The next move is at {clock.show(moves[k].starts)}." }

  (shunt, train) = (moves[k].shunt, train_name(plan, moves[k].train))
  cut = plan.night.yards[k].cut(shunt)
  coaches = name_coaches(plan, cut)
  if tracks.train_on(shunt.to) is not none {
    return "Coupling {coaches} to the {shunt.end.name} of the {train}."
  }

  if tracks.train_on(shunt.from) is none or rides_on(plan, cut[0], moves[k].train, city) {
    return "Moving {coaches} out of the way."
  }

  "Taking {coaches} off the {shunt.end.name} of the {train}."
}

// Whether the coach is booked to leave this city in this train.
fn rides_on(plan: Plan, coach: Car, train: Int, city: City) -> Bool {
  call = plan.night.trains[train].call_at(city) else return false
  journey = plan.journey_of(coach) else return false
  journey.booking.rides.any(ride => ride.covers(train, call))
}

fn name_coaches(plan: Plan, cut: [Car]) -> Text {
  var cities = List<Text>()
  for car in cut {
    city = plan.journey_of(car)?.coach.to else continue
    if not cities.has(city.title) { cities.push(city.title) }
  }

  if cut.size == 1 { "the {listed(cities)} coach" } else { "the {listed(cities)} coaches" }
}

pub fn listed(words: [Text]) -> Text {
  if words.size < 2 { return words.join("") }
  "{words[..words.size - 1].join(", ")} and {words[words.size - 1]}"
}

// How many minutes of shunting are done for a train in a city.
pub fn shunting_minutes(plan: Plan, train: Int, city: City) -> Int {
  plan.night.moves.count(move => move.train == train and move.city == city) * move_minutes
}

// A train's times in a city, and how much of them its shunting takes.
pub fn call_times(plan: Plan, train: Int, call: Int) -> Text {
  it = plan.night.trains[train].calls[call]
  minutes = shunting_minutes(plan, train, it.city)
  times = if call == 0 {
    "leaves {clock.show(it.departs)}"
  } else if call == plan.night.trains[train].last_call() {
    "arrives {clock.show(it.arrives)}"
  } else {
    "{clock.show(it.arrives)}–{clock.show(it.departs)}"
  }

  if minutes == 0 { times } else { "{times}, shunting {minutes} min" }
}
