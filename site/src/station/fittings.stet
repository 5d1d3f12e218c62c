// A station's rails, platforms and lamps, and its engines' steam.
import shading { Rgb, Vec2, random, rgb, vec2 }
import ../art/marks { Mark }
import ../art/sky { Sky, lamplight }
import ../art/vehicles { Vehicle }
import ./layout { Layout, car_length, platform_y, points_begin, points_end, spur_end }

const sides: [F32; 2] = [-1, 1]

pub fn rails(station: Layout, above: Sky) -> List<Mark> {
  var paths = List<List<Vec2>>()
  for platform in 0..station.platform_count {
    y = platform_y(platform)
    paths.push([vec2(-1350, y), vec2(1350, y)])
    for side in sides { paths.push(points(station, y, side)) }
  }

  for siding in station.sidings {
    y = station.track_y(siding)
    paths.push(points(station, y, -1).reversed() + points(station, y, 1))
  }

  for side in sides {
    paths.push([vec2(side * points_end, station.spur_y()), vec2(side * spur_end, station.spur_y())])
  }

  var all = List<Mark>()
  for path in paths {
    add_ties(edit all, path, rgb(0.002, 0.002, 0.003).mix(rgb(0.03, 0.018, 0.012), above.day))
  }

  for path in paths {
    marks.add_path(edit all, path.map(at => at + vec2(0, 0.8)), 2, rgb(0.006, 0.006, 0.009))
  }

  for path in paths {
    marks.add_path(edit all, path, 1, rgb(0.1, 0.125, 0.18) * (1 + above.day * 2))
  }

  all + sides.flat_map(side => buffer_stop(vec2(side * spur_end, station.spur_y())))
}

fn add_ties(edit all: List<Mark>, path: [Vec2], color: Rgb) {
  for k in 1..path.size {
    count = ((path[k] - path[k - 1]).length() / 9).to_int_clamped(1, 300)
    for tie in 0..count {
      at = path[k - 1].mix(path[k], F32(tie) / F32(count))
      all.push(marks.line(at + vec2(0.6, -0.4), at + vec2(-1, 2.6), 2.2, color.opaque()))
    }
  }
}

fn points(station: Layout, y: F32, side: F32) -> List<Vec2> {
  List.filled_by(
    15,
    k => station.toward_spur(y, side * shading.mix(points_begin, points_end, F32(k) / 14)),
  )
}

fn buffer_stop(at: Vec2) -> List<Mark> {
  [
    marks.line(at, at - vec2(0, 8), 2.4, rgb(0.08, 0.07, 0.07).opaque()),
    marks.dot(at - vec2(0, 10), 1.7, rgb(1, 0.08, 0.04).opaque()),
    marks.glow(at - vec2(0, 10), 13, rgb(1, 0.1, 0.05).with_alpha(0.3)),
  ]
}

// A platform is drawn at its real length, so a train that fills it can be seen to.
fn platform_ends(station: Layout) -> List<Vec2> {
  half = F32(station.city.platform) * car_length / 2
  List.filled_by(2 * station.platform_count, k => vec2(sides[k % 2] * half, platform_y(k / 2) + 6))
}

pub fn platforms(station: Layout, above: Sky) -> List<Mark> {
  var all = List<Mark>()
  stone = rgb(0.085, 0.07, 0.055).mix(rgb(0.36, 0.32, 0.27), above.day)
  for ends in platform_ends(station).chunks(2) {
    all.push(marks.line(ends[0], ends[1], 6, stone.opaque()))
    all.push(
      marks.line(ends[0] - vec2(0, 2.5), ends[1] - vec2(0, 2.5), 0.9, (stone * 2.6).opaque())
    )
    for end in ends {
      all.push(marks.line(end, end - vec2(0, 27), 1, rgb(0.02, 0.025, 0.03).opaque()))
      all.push(marks.dot(end - vec2(0, 27), 1.8, rgb(1.5, 1.2, 0.7).opaque()))
    }
  }

  all
}

pub fn lights(station: Layout, stock: [Vehicle], above: Sky) -> List<Mark> {
  strength = above.darkness()
  var all = platform_ends(station)
    .map(end => marks.glow(end - vec2(0, 27), 26, lamplight.with_alpha(0.2 * strength)))
  for vehicle in stock {
    ahead = vehicle.front - vehicle.rear
    if vehicle.look.kind == :engine {
      all.append(
        marks.headlight(
          vehicle.front + vehicle.up / 2,
          ahead * 1.3,
          rgb(1, 0.9, 0.6).with_alpha(0.25 * strength),
        )
      )
    } else {
      spill = lamplight.with_alpha(0.05 * vehicle.look.lamps * strength)
      all.push(marks.beam(vehicle.rear + ahead * 0.3, vehicle.front - ahead * 0.3, 30, spill))
    }
  }

  all
}

// `age` runs from 0 to 1, and `seed` tells this puff from the others.
pub fn puff(engine: Vehicle, age: F32, seed: Int, above: Sky) -> Mark {
  chimney = engine.rear.mix(engine.front, 0.82) + engine.up
  drift = vec2(-4 - random(seed) * 16, -24 - random(seed + 1) * 8) * age.pow(0.7)
  color = rgb(0.3, 0.33, 0.42).mix(shading.white, above.day)
  marks.glow(chimney + drift, 8 + age.sqrt() * 24, color.with_alpha(0.36 * (1 - age).powi(2)))
}
