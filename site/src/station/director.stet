// Chooses which station to watch, so that there's usually something happening in it.
import ../plan/planner { Plan }
import ../rules/clock { move_minutes }
import ../rules/continent { City }
import ../rules/yard { Car }

// It's worth waiting this long for the next event in a city, rather than looking elsewhere.
const patience = 12

data Event { city: City, from: Int, to: Int }

// `followed` is the number of a coach or a train, if only its own events matter.
pub fn choose(plan: Plan, minute: Int, watching: City, followed: Car? = none) -> City {
  coming = events(plan, followed).filter(event => minute <= event.to + 2)
  if coming.any(event => event.city == watching and event.from <= minute + patience) {
    return watching
  }

  // An event that's about to begin is better than one that's half over.
  next = coming.first_where(event => minute <= event.from <= minute + patience)
  next?.city else coming.first()?.city else watching
}

fn events(plan: Plan, followed: Car?) -> List<Event> {
  night = plan.night
  var all = List<Event>()
  if followed is some(number) and plan.train_numbered(number) is some(train) {
    return night.trains[train].calls.map(call => Event {
      city: call.city,
      from: call.arrives,
      to: call.departs + 6,
    })
  }

  for k, move in night.moves {
    if followed is some(coach) and not night.yards[k].cut(move.shunt).has(coach) { continue }
    all.push(Event { city: move.city, from: move.starts, to: move.starts + move_minutes })
  }

  for journey in plan.journeys {
    if followed is some(coach) and journey.coach.number != coach { continue }
    if journey.waking(night.trains) is some((city, at)) {
      all.push(Event { city, from: at, to: at + 14 })
    }

    if journey.arrival(night.trains) is some(arrives) {
      all.push(Event { city: journey.coach.to, from: arrives, to: arrives + 4 })
    }

    if journey.stays_home() and followed is not none {
      all.push(Event { city: journey.coach.from, from: clock.dusk, to: clock.morning })
    }
  }

  // When it's all over, the city where most have arrived is the best one to wake up in.
  busiest = City.all.max_by(city => plan.journeys.count(trip => trip.booking.ends_in == city))
  if followed is none and busiest is some(city) {
    all.push(Event { city, from: clock.morning, to: clock.morning })
  }

  all.sorted_by(event => event.from)
}
