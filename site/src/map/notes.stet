// What's penciled on the map for the viewer: the thing that they've chosen or are drawing, the
// station that they're watching, and the coaches that have no way to go.
import math { pi }
import shading { Rgb, Vec2, rgb, sin, vec2 }
import ../art/cast
import ../art/marks { Mark }
import ../art/vehicles { Look, Vehicle }
import ../plan/journey { Journey }
import ../rules/continent { City }
import ../rules/yard { Car }
import ./rails { place_of }
import ./sketch { Sketch }
import ./traffic { Traffic }

const cream: Rgb = rgb(1, 0.88, 0.62)
const stays_home: Rgb = rgb(1, 0.22, 0.22)
const woken: Rgb = rgb(1, 0.42, 0.06)

// `offered` is a new way for the chosen coach. `seconds` keeps the dots marching.
pub data Notes {
  watched: City,
  hovered: City?,
  chosen: Car?,
  drawing: Sketch?,
  offered: List<City>?,
  seconds: F32,
}

pub fn Notes.marks(self, traffic: Traffic, minute: F32) -> List<Mark> {
  var all: List<Mark> = [marks.ring(place_of(@watched), 19, 1.6, cream.with_alpha(0.8))]
  for trip in traffic.plan.journeys {
    if not trip.stays_home() { continue }
    color = stays_home.with_alpha(if @chosen == trip.coach.number { 1 } else { 0.45 })
    all.append(@arc(place_of(trip.coach.from), place_of(trip.coach.to), color))
  }

  all.append(alarms(traffic, minute))
  if @chosen is some(number) { all.append(@highlight(traffic, number, minute)) }
  if @hovered is some(city) { all.push(halo(city, cream)) }
  if @drawing is some(it) { all.append(@pencil(it)) }
  all
}

// The coach that hangs from the pointer, while one is being dragged.
pub fn Notes.held(self) -> List<Vehicle> {
  it = @drawing else return []
  if it.is_train or (it.pointer - place_of(it.cities[0])).length() < 20 { return [] }
  (rear, front) = (it.pointer - vec2(26, 4), it.pointer + vec2(26, -4))
  [
    Vehicle {
      rear,
      front,
      up: vec2(0, -26),
      look: Look { kind: :sleeper, paint: rgb(0.05, 0.12, 0.45) },
    },
  ]
}

// Rings spread from a city as a coach is woken there.
fn alarms(traffic: Traffic, minute: F32) -> List<Mark> {
  var all = List<Mark>()
  for trip in traffic.plan.journeys {
    (city, woken_at) = trip.waking(traffic.plan.night.trains) else continue
    for k in 0..3 {
      age = (minute - F32(woken_at + 3 * k)) / 10
      if 0 < age < 1 {
        all.push(marks.ring(place_of(city), 12 + age * 70, 3, woken.with_alpha(1 - age)))
      }
    }
  }

  all
}

fn halo(city: City, color: Rgb) -> Mark { marks.ring(place_of(city), 15, 3, color.opaque()) }

// A bow of dots, which march from one place to the other.
fn Notes.arc(self, from: Vec2, to: Vec2, color: shading.Rgba) -> List<Mark> {
  count = ((to - from).length() / 14).to_int_clamped(1, 200)
  bow = (to - from).perpendicular() * (if to.x > from.x { -0.13 } else { 0.13 })
  List.filled_by(count, k => {
    along = (F32(k) + shading.fract(@seconds)) / F32(count)
    marks.dot(from.mix(to, along) + bow * sin(along * pi), 2.2, color)
  })
}

fn Notes.highlight(self, traffic: Traffic, number: Car, minute: F32) -> List<Mark> {
  var all = List<Mark>()
  if traffic.plan.train_numbered(number) is some(train) {
    marks.add_path(
      edit all,
      traffic.ways[train].points,
      4.5,
      cast.livery_of(traffic.plan, train).color(),
    )
  } else if @offered is some(way) {
    // This takes the place of its present way, which may run along the same lines.
    all = pencil_route(way)
  } else {
    add_journey(edit all, traffic, traffic.plan.journey_of(number) else return all)
  }

  pulse = 18 + sin(@seconds * 4) * 2
  all + [marks.ring(traffic.vehicle(number, minute).middle(), pulse, 2, shading.white.opaque())]
}

// The way is solid while the passengers are in bed, and dotted once they're sitting up.
fn add_journey(edit all: List<Mark>, traffic: Traffic, trip: Journey) {
  in_bed = if trip.fate is :woken(rides, _) { rides } else { trip.chain.size }
  for k, ride in trip.chain {
    way = traffic.ways[ride.train]
    points = way.between(way.distance_to(ride.joins), way.distance_to(ride.leaves))
    if k < in_bed {
      marks.add_path(edit all, points, 7, cream)
      marks.add_path(edit all, points, 4, cast.livery_of(traffic.plan, ride.train).color())
    } else {
      all.append(points.map(point => marks.dot(point, 3.2, woken.opaque())))
    }

    city = traffic.plan.night.trains[ride.train].calls[ride.leaves].city
    all.push(halo(city, if trip.fate == :sleeps_through or k + 1 < in_bed { cream } else { woken }))
  }
}

fn Notes.pencil(self, drawing: Sketch) -> List<Mark> {
  cities = drawing.cities
  last = place_of(cities[cities.size - 1])
  if not drawing.is_train {
    end = if cities.size > 1 { last } else { drawing.pointer }
    return cities.map(city => halo(city, cream)) + @arc(place_of(cities[0]), end, cream.opaque())
  }

  pencil_route(cities) + [marks.line(last, drawing.pointer, 2, cream.with_alpha(0.5))]
}

fn pencil_route(cities: [City]) -> List<Mark> {
  var all = cities.map(city => halo(city, cream))
  for k in 1..cities.size {
    marks.add_path(edit all, rails.curve(cities[k - 1], cities[k]), 5, cream)
  }

  all
}
