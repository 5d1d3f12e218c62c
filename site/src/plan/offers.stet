// Finds a way for a coach that doesn't sleep through, by planning the night after each change.
import ../rules/continent { City }
import ../rules/promises
import ./chains
import ./changes { Change }
import ./journey { Journey }
import ./outcomes { Counts }
import ./planner { Plan }
import ./railway { Coach, Railway }

// A change, and what it promises. `helped` has the other coaches that would be better off, and
// `way` has the cities that this one would pass, with both of its ends.
pub data Offer { change: Change, counts: Counts, helped: List<Journey>, way: List<City> }

spec fn sleeps_in(plan: Plan, coach: Coach) -> Bool {
  any trip in plan.journeys { trip.coach == coach and trip.fate == :sleeps_through }
}

spec fn will_do(now: Plan, coach: Coach, later: Plan) -> Bool {
  sleeps_in(later, coach) and later.journeys.all(trip => outcomes.is_unharmed(trip, now))
}

spec fn Offer.is_true(self, now: Plan, coach: Coach) -> Bool {
  changed = after(now.railway, @change) else return false
  later = planner.plan(changed)
  will_do(now, coach, later) and @counts == outcomes.count(later)
}

pub fn considered(asked: Railway, coach: Coach) -> List<Change> {
  changes.retimings(asked) + changes.new_trains(coach)
}

// An offer for each of these changes that will do. This is the slow part, so the page shares the
// changes out in batches.
pub fn sift(asked: Railway, coach: Coach, batch: [Change]) -> List<Offer> {
  claim every offer in result { offer.is_true(planner.plan(asked), coach) }
  claim every change in batch {
    if after(asked, change) returns some(changed)
        and planner.plan(changed) returns later
        and will_do(planner.plan(asked), coach, later) {
      any offer in result { offer.change == change }
    }
  }

  now = planner.plan(asked)
  batch.filter_map(change => try_out(now, coach, change))
}

fn try_out(now: Plan, coach: Coach, change: Change) -> Offer? {
  claim if after(now.railway, change) is some(other) and planner.plan(other) returns later {
    (result is not none) == will_do(now, coach, later)
  }

  claim if result is some(offer) { offer.change == change and offer.is_true(now, coach) }

  changed = try after(now.railway, change)

  // Looking for a chain is far quicker than planning a night.
  trains = changed.trains()
  if not chains.has_unhurried(trains, coach.from, coach.to) {
    prove every later: Plan {
      if later.night.trains == trains and later.keeps_to_found_chains() {
        not sleeps_in(later, coach)
      }
    } by {
      sleepers_have_time(later, coach)
    }

    return none
  }

  plan = planner.plan(changed)
  trip = try plan.journeys.first_where(it => it.coach == coach and it.fate == :sleeps_through)
  if not outcomes.hurt(now, plan).is_empty() { return none }
  Offer {
    change,
    counts: outcomes.count(plan),
    helped: outcomes.helped(now, plan).filter(it => it.coach != coach),
    way: trip.way(plan.night.trains),
  }
}

proof fn sleepers_have_time(plan: Plan, coach: Coach) {
  claim if plan.keeps_to_found_chains() and sleeps_in(plan, coach) {
    chains.has_unhurried(plan.night.trains, coach.from, coach.to)
  }

  trip =
    plan.journeys.first_where(it => it.coach == coach and it.fate == :sleeps_through) else return
  prove every k in 1..trip.chain.size {
    trip.chain[k - 1].alighting(plan.night.trains).arrives + 16
      <= trip.chain[k].boarding(plan.night.trains).departs
  } by {
    promises.no_handover_is_hurried(plan.night, trip.booking, k)
  }

  prove chains.is_unhurried(plan.night.trains, trip.chain)
}

// It's none if the change is refused.
fn after(asked: Railway, change: Change) -> Railway? {
  var changed = copy asked
  change.make(edit changed) catch _ { return none }
  changed
}

// The best retiming, and then the best new train. A tie goes to the one that was considered first.
pub fn best(asked: Railway, sifted: [Offer]) -> List<Offer> {
  claim every offer in result { sifted.has(offer) }
  claim every other in sifted {
    any offer in result {
      offer.adds_train() == other.adds_train() and not other.beats(offer, asked)
    }
  }

  var chosen = List<Offer>()
  if best_of_kind(asked, sifted, false) is some(retiming) { chosen.push(retiming) }
  if best_of_kind(asked, sifted, true) is some(new_train) { chosen.push(new_train) }
  chosen
}

spec fn Offer.beats(self, other: Offer, asked: Railway) -> Bool {
  if @counts.asleep != other.counts.asleep { return @counts.asleep > other.counts.asleep }
  if @counts.stays_home != other.counts.stays_home {
    return @counts.stays_home < other.counts.stays_home
  }

  @change.minutes(asked) < other.change.minutes(asked)
}

fn best_of_kind(asked: Railway, sifted: [Offer], adds_train: Bool) -> Offer? {
  sifted
    .filter(offer => offer.adds_train() == adds_train)
    .min_by(offer => (-offer.counts.asleep, offer.counts.stays_home, offer.change.minutes(asked)))
}

pub fn Offer.adds_train(self) -> Bool { @change is :new_train(_, _) }
