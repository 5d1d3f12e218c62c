// The minutes at which one plan can take another's place on stage, and make no coach jump.
import ../rules/clock
import ../rules/night { Move, Night }
import ../rules/tracks
import ../rules/yard { Car, Yard }
import ./planner { Plan }
import ./railway { Coach, Railway, Service }

// Whether, as this minute begins, each car that's in both nights is on the same track, in the same
// order among the others, and just as far through the same move.
pub fn agree(shown: Plan, next: Plan, minute: Int) -> Bool {
  cars_agree(shown, next, same_cars(shown.railway, next.railway), minute)
}

// Any night can begin at dusk, when every coach is in its own siding.
pub fn last_agreed(shown: Plan, next: Plan, latest: Int) -> Int {
  require latest >= clock.dusk
  claim clock.dusk <= result <= latest and (result == clock.dusk or agree(shown, next, result))
  claim every minute in result + 1..=latest { not agree(shown, next, minute) }

  cars = same_cars(shown.railway, next.railway)
  for minute in reverse clock.dusk + 1..latest + 1 {
    if cars_agree(shown, next, cars, minute) { return minute }
  }

  clock.dusk
}

// The two numbers of each car that's in both timetables. They may differ, since cars are numbered
// afresh when another tab's timetable is read, and by Start over.
fn same_cars(shown: Railway, next: Railway) -> List<(Car, Car)> {
  var cars = List<(Car, Car)>()

  // Twins have the same cities and siding. If one has come or gone, a save doesn't say which, so
  // the other is taken for both.
  for coach in shown.coaches {
    (twins, next_twins) = (coaches_like(coach, shown), coaches_like(coach, next))
    for k, car in next_twins {
      if twins.size != next_twins.size or twins[k] == coach.number {
        cars.push((coach.number, car))
      }
    }
  }

  for service in shown.services {
    same = next.services.first_where(it => is_same_train(service, it)) else continue
    cars.push((service.train.number, same.train.number))
  }

  cars
}

fn is_same_train(a: Service, b: Service) -> Bool {
  a.livery == b.livery and a.train.route() == b.train.route()
}

fn coaches_like(coach: Coach, asked: Railway) -> List<Car> {
  asked.coaches
    .filter(it => it.from == coach.from and it.to == coach.to and it.siding == coach.siding)
    .map(it => it.number)
}

fn cars_agree(shown: Plan, next: Plan, cars: [(Car, Car)], minute: Int) -> Bool {
  spec earlier = shown.night.yard_at(minute)
  spec later = next.night.yard_at(minute)

  // No car would jump to another track, or past another car.
  claim if result {
    every it in cars {
      earlier.track_of(it.0) is some(here)
        and later.track_of(it.1) is some(there)
        and is_same_track(shown.railway, here, next.railway, there)
    }
  }

  claim if result {
    every a in cars {
      every b in cars {
        not (stands_ahead(earlier, a.0, b.0) and stands_ahead(later, b.1, a.1))
      }
    }
  }

  (then, now) = (Snapshot(shown.night, minute), Snapshot(next.night, minute))
  var spots = List<(Spot, Spot)>()
  for done, (car, same) in cars {
    invariant spots.size == done
    invariant every k, it in spots { it == (then.spot_of(cars[k].0), now.spot_of(cars[k].1)) }
    invariant every a in spots {
      every b in spots { not have_passed(a, b) }
    }

    (here, there) = (then.spot_of(car), now.spot_of(same))
    if not is_same_spot(shown.railway, here, next.railway, there) { return false }
    if spots.any(other => have_passed(other, (here, there))) { return false }
    spots.push((here, there))
  }

  true
}

spec fn stands_ahead(stage: Yard, car: Car, other: Car) -> Bool {
  track = stage.track_of(car) else return false
  row = stage.tracks[track].cars
  stage.track_of(other) == track
    and row.find(car) is some(k)
    and row.find(other) is some(j)
    and k < j
}

// `position` counts from the front. A car that's part way through a move counts where it came from.
data Spot { track: Int, position: Int, move: Move? }

// A night as a minute begins. `moving` has each car that's part way through a move.
type Snapshot { stage: read Yard, moving: List<(Car, Move)> }

fn Snapshot.new(night: Night, minute: Int) -> Snapshot {
  begun = night.moves_under_way(minute).filter(k => night.moves[k].starts < minute)
  moving =
    begun.flat_map(k => night.yards[k].cut(night.moves[k].shunt).map(car => (car, night.moves[k])))

  Snapshot { stage: night.yard_at(minute), moving }
}

fn Snapshot.spot_of(self, car: Car) -> Spot {
  track = @stage.track_of(car) else panic("every car is on a track")
  position = @stage.tracks[track].cars.find(car) else panic("it was found there")
  Spot { track, position, move: @moving.first_where(it => it.0 == car)?.1 }
}

// Each of two cars has its spot in both nights.
fn have_passed(a: (Spot, Spot), b: (Spot, Spot)) -> Bool {
  is_ahead(a.0, b.0) and is_ahead(b.1, a.1) or is_ahead(b.0, a.0) and is_ahead(a.1, b.1)
}

fn is_ahead(a: Spot, b: Spot) -> Bool { a.track == b.track and a.position < b.position }

fn is_same_spot(shown: Railway, a: Spot, next: Railway, b: Spot) -> Bool {
  is_same_track(shown, a.track, next, b.track) and match (a.move, b.move) {
    (none, none) => true
    (some(one), some(other)) => one.starts == other.starts
      and one.shunt.end == other.shunt.end
      and is_same_track(shown, one.shunt.to, next, other.shunt.to)
    else => false
  }
}

// A train's track has another number once an earlier train has been withdrawn.
fn is_same_track(shown: Railway, a: Int, next: Railway, b: Int) -> Bool {
  match (tracks.train_on(a), tracks.train_on(b)) {
    (some(one), some(other)) => is_same_train(shown.services[one], next.services[other])
    else => a == b
  }
}
