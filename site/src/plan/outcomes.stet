// How many coaches have each outcome, and who's better or worse off in another night.
import ./journey { Journey }
import ./planner { Plan }

fn is_worse(trip: Journey, than: Journey) -> Bool { Int(trip.outcome()) < Int(than.outcome()) }

// A coach that slept through still does, and one that was woken doesn't stay home.
pub spec fn is_unharmed(trip: Journey, earlier: Plan) -> Bool {
  then = earlier.journey_of(trip.coach.number) else return true
  match then.fate {
    :sleeps_through => trip.fate == :sleeps_through
    :woken(_, _) => trip.fate is :sleeps_through | :woken(_, _)
    else => true
  }
}

// The later journeys of the coaches that are worse off, in the order of booking. A coach that's in
// just one of the plans is neither better nor worse off.
pub fn hurt(earlier: Plan, later: Plan) -> List<Journey> {
  claim result == later.journeys.filter(trip => not is_unharmed(trip, earlier))
  claim result.is_empty() == later.journeys.all(trip => is_unharmed(trip, earlier))

  later.journeys.filter(
    now => earlier.journey_of(now.coach.number) is some(then) and is_worse(now, then)
  )
}

pub fn helped(earlier: Plan, later: Plan) -> List<Journey> {
  later.journeys.filter(
    now => earlier.journey_of(now.coach.number) is some(then) and is_worse(then, now)
  )
}

pub data Counts { asleep: Int, woken: Int, stays_home: Int, moves: Int }

pub fn count(plan: Plan) -> Counts {
  Counts {
    asleep: plan.journeys.count(trip => trip.outcome() == :asleep),
    woken: plan.journeys.count(trip => trip.outcome() == :woken),
    stays_home: plan.journeys.count(trip => trip.outcome() == :stays_home),
    moves: plan.night.moves.size,
  }
}
