// Finds a way for a coach that doesn't sleep through, by planning the night after each change.
import ../rules/continent { City }
import ./chains
import ./changes { Change }
import ./journey { Journey }
import ./outcomes { Counts }
import ./planner { Plan }
import ./railway { Coach, Railway }

// A change, and what it promises. `helped` has the other coaches that would be better off, and
// `way` has the cities that this one would pass, with both of its ends.
pub data Offer { change: Change, counts: Counts, helped: List<Journey>, way: List<City> }

pub fn considered(asked: Railway, coach: Coach) -> List<Change> {
  changes.retimings(asked) + changes.new_trains(coach)
}

// An offer for each of these changes that will do. This is the slow part, so the page shares the
// changes out in batches.
pub fn sift(asked: Railway, coach: Coach, batch: [Change]) -> List<Offer> {
  now = planner.plan(asked)
  batch.filter_map(change => try_out(now, coach, change))
}

fn try_out(now: Plan, coach: Coach, change: Change) -> Offer? {
  changed = try after(now.railway, change)

  // Looking for a chain is far quicker than planning a night.
  if not chains.has_unhurried(changed.trains(), coach.from, coach.to) { return none }
  plan = planner.plan(changed)
  trip = try plan.journeys.first_where(it => it.coach == coach and it.fate == :sleeps_through)
  if not outcomes.hurt(now, plan).is_empty() { return none }
  Offer {
    change,
    counts: outcomes.count(plan),
    helped: outcomes.helped(now, plan).filter(it => it.coach != coach),
    way: cities_passed(plan, trip),
  }
}

// It's none if the change is refused.
fn after(asked: Railway, change: Change) -> Railway? {
  var changed = copy asked
  change.make(edit changed) catch _ { return none }
  changed
}

fn cities_passed(plan: Plan, trip: Journey) -> List<City> {
  [trip.coach.from] + trip.chain.flat_map(
    ride => plan.night.trains[ride.train].route()[ride.joins + 1..ride.leaves + 1].list()
  )
}

// The best retiming, and then the best new train. A tie goes to the one that was considered first.
pub fn best(asked: Railway, sifted: [Offer]) -> List<Offer> {
  var chosen = List<Offer>()
  if best_of_kind(asked, sifted, false) is some(retiming) { chosen.push(retiming) }
  if best_of_kind(asked, sifted, true) is some(new_train) { chosen.push(new_train) }
  chosen
}

fn best_of_kind(asked: Railway, sifted: [Offer], adds_train: Bool) -> Offer? {
  sifted
    .filter(offer => offer.adds_train() == adds_train)
    .min_by(offer => (-offer.counts.asleep, offer.counts.at_home, offer.change.minutes(asked)))
}

pub fn Offer.adds_train(self) -> Bool { @change is :new_train(_, _) }
