// How well a night goes for each coach, and who's better or worse off in another night.
import ./journey { Fate, Journey }
import ./planner { Plan }

// These go from the worst to the best.
pub type Outcome = stays_home | woken | sleeps_through

pub table of(fate: Fate) -> Outcome {
  :sleeps_through => :sleeps_through
  :woken(_, _)    => :woken
  else            => :stays_home
}

fn is_worse(trip: Journey, than: Journey) -> Bool { Int(of(trip.fate)) < Int(of(than.fate)) }

// A coach that slept through still does, and one that was woken doesn't stay home.
pub spec fn is_unharmed(trip: Journey, earlier: Plan) -> Bool {
  then = earlier.journey_of(trip.coach.number) else return true
  match then.fate {
    :sleeps_through => trip.fate == :sleeps_through
    :woken(_, _) => trip.fate is :sleeps_through | :woken(_, _)
    else => true
  }
}

// The later journeys of the coaches that are worse off, in the order of booking. A coach that's in
// just one of the plans is neither better nor worse off.
pub fn hurt(earlier: Plan, later: Plan) -> List<Journey> {
  claim result == later.journeys.filter(trip => not is_unharmed(trip, earlier))
  claim result.is_empty() == later.journeys.all(trip => is_unharmed(trip, earlier))

  later.journeys.filter(
    now => earlier.journey_of(now.coach.number) is some(then) and is_worse(now, then)
  )
}

pub fn helped(earlier: Plan, later: Plan) -> List<Journey> {
  later.journeys.filter(
    now => earlier.journey_of(now.coach.number) is some(then) and is_worse(then, now)
  )
}

pub data Counts { asleep: Int, woken: Int, at_home: Int, moves: Int }

pub fn count(plan: Plan) -> Counts {
  Counts {
    asleep: plan.journeys.count(trip => of(trip.fate) == :sleeps_through),
    woken: plan.journeys.count(trip => of(trip.fate) == :woken),
    at_home: plan.journeys.count(trip => of(trip.fate) == :stays_home),
    moves: plan.night.moves.size,
  }
}
