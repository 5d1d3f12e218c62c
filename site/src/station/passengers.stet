// People who've been woken. They climb down from their coach with their bags, and wait on the
// platform for their next train, or go off into the town.
import shading { Rgb, Vec2, random, rgb, sin, smoothstep, vec2 }
import ../art/marks { Mark }
import ../plan/journey { Journey }
import ../plan/planner { Plan }
import ../rules/tracks
import ./layout { Layout, car_length }
import ./strokes { end_of_row }

const party_size = 4
const walking_minutes: F32 = 4

const gowns: [Rgb; 4] = [
  rgb(0.9, 0.88, 0.8), rgb(0.85, 0.3, 0.35), rgb(0.35, 0.55, 0.9), rgb(0.9, 0.7, 0.3),
]

// `presence` fades from 0 to 1 as someone steps out of a door.
pub data Person { feet: Vec2, gown: Rgb, presence: F32 }

// One party's way across a station.
data Crossing { from: Vec2, to: Vec2, begins: F32, ends: F32 }

pub fn on_foot(plan: Plan, station: Layout, minute: F32) -> List<Person> {
  var all = List<Person>()
  for trip in plan.journeys {
    :woken(rides, _) = trip.fate else continue
    for ride in rides - 1..trip.chain.size {
      it = crossing_after(plan, station, trip, ride, is_from_bed: ride == rides - 1) else continue
      if it.begins < minute < it.ends {
        for k in 0..party_size {
          all.push(it.person(trip.coach.number * party_size + k, minute))
        }
      }
    }
  }

  all
}

fn crossing_after(
  plan: Plan,
  station: Layout,
  trip: Journey,
  ride: Int,
  is_from_bed: Bool = false,
) -> Crossing? {
  coming = trip.chain[ride]
  call = plan.night.trains[coming.train].calls[coming.leaves]
  if call.city != station.city { return none }
  car = if is_from_bed { trip.coach.number } else { plan.night.trains[coming.train].number }
  from = beside(plan, station, coming.train, car, call.arrives)
  begins = F32(call.arrives)
  going = trip.chain.get(ride + 1)
    else return Crossing { from, to: vec2(0, 3), begins, ends: begins + walking_minutes + 2 }
  train = plan.night.trains[going.train]
  departs = train.calls[going.joins].departs
  Crossing {
    from,
    to: beside(plan, station, going.train, train.number, departs),
    begins,
    ends: F32(departs),
  }
}

// The place on the platform that's beside a car.
fn beside(plan: Plan, station: Layout, train: Int, car: Int, minute: Int) -> Vec2 {
  cars = plan.night.cars_of(train, minute)
  position = cars.find(car) else panic("a booked car is in its train")
  vec2(
    end_of_row(cars.size) - (F32(position) + 0.5) * car_length,
    station.track_y(tracks.of_train(train)) + 7,
  )
}

fn Crossing.person(self, seed: Int, minute: F32) -> Person {
  since = minute - @begins - random(seed) * 0.8
  walked = smoothstep(0.3, walking_minutes, since)
  place = F32(seed % party_size) * 10 - 15 + sin(minute * 0.4 + F32(seed)) * 2
  bob = sin(since * 14).abs() * smoothstep(1, 0.9, walked)
  Person {
    feet: @from.mix(@to, walked) + vec2(place, -bob),
    gown: gowns[seed % party_size],
    presence: smoothstep(0, 0.4, since) * smoothstep(@ends, @ends - 0.6, minute),
  }
}

pub fn Person.marks(self) -> List<Mark> {
  (waist, neck, head) = (@feet - vec2(0, 2), @feet - vec2(0, 7.5), @feet - vec2(0, 12))
  [
    marks.line(waist, head, 6, shading.black.with_alpha(0.7 * @presence)),
    marks.line(waist, neck, 4.4, @gown.with_alpha(@presence)),
    marks.dot(head, 2.1, rgb(0.85, 0.58, 0.42).with_alpha(@presence)),
    marks.line(
      waist + vec2(3, 0.5),
      waist + vec2(5, 0.5),
      3,
      rgb(0.3, 0.13, 0.04).with_alpha(@presence),
    ),
  ]
}
