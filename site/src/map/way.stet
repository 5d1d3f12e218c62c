// The path that one train takes across the map. Trains that share a line each have their own lane.
import shading { Vec2 }
import ../rules/continent { City }
import ../rules/train { Train }
import ./rails

const points_per_line = 14
const lane_width: F32 = 4.6

// `distances` says how far along the way each point is.
pub type Way { pub readonly points: List<Vec2>, pub readonly distances: List<F32> }

pub fn Way.new(trains: [Train], train: Int) -> Way {
  route = trains[train].route()
  var points = List<Vec2>()
  for k in 1..route.size {
    aside = lane(trains, train, route[k - 1], route[k])
    for step in 0..points_per_line {
      points.push(
        rails.point_on(route[k - 1], route[k], (F32(step) + 0.5) / F32(points_per_line), aside)
      )
    }
  }

  points = rounded([rails.place_of(route[0])] + points + [rails.place_of(route[route.size - 1])])
  var distances: List<F32> = [0]
  for k in 1..points.size {
    distances.push(distances[k - 1] + (points[k] - points[k - 1]).length())
  }

  Way { points, distances }
}

fn lane(trains: [Train], train: Int, from: City, to: City) -> F32 {
  lanes = trains.count(other => runs_between(other, from, to))
  mine = trains[..train].count(other => runs_between(other, from, to))
  (F32(mine) - F32(lanes - 1) / 2) * min(lane_width, 20 / F32(lanes))
}

fn runs_between(train: Train, a: City, b: City) -> Bool {
  train.call_at(a) is some(j) and train.call_at(b) is some(k) and (j - k).abs() == 1
}

fn rounded(points: [Vec2]) -> List<Vec2> {
  List.filled_by(points.size, k => if k == 0 or k == points.size - 1 {
    points[k]
  } else {
    points[k].mix((points[k - 1] + points[k + 1]) / 2, 0.3)
  })
}

// How far along the way the city of this call is.
pub fn Way.distance_to(self, call: Int) -> F32 {
  k = call * points_per_line
  if call == 0 { return 0 }
  if k + 2 == @points.size { return @distances[k + 1] }
  (@distances[k] + @distances[k + 1]) / 2
}

pub fn Way.point_at(self, distance: F32) -> Vec2 {
  k = @distances.partition_point(it => it <= distance).clamp(1, @points.size - 1)
  @points[k - 1].mix(
    @points[k],
    (distance - @distances[k - 1]) / (@distances[k] - @distances[k - 1]),
  )
}

// The points of a stretch of the way, with both of its ends.
pub fn Way.between(self, from: F32, to: F32) -> List<Vec2> {
  var stretch: List<Vec2> = [@point_at(from)]
  for k, distance in @distances {
    if from < distance < to { stretch.push(@points[k]) }
  }

  stretch + [@point_at(to)]
}
