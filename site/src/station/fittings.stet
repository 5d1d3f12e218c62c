// A station's rails, bridges, platforms and lamps, and its engines' steam.
import shading { Rgb, Vec2, random, rgb, vec2 }
import ../art/marks { Mark }
import ../art/sky { Sky, lamplight }
import ../art/vehicles { Vehicle }
import ./layout { Layout, bridge_end, car_length, platform_y, points_begin, points_end, spur_end }

const sides: [F32; 2] = [-1, 1]

pub fn rails(station: Layout, above: Sky) -> List<Mark> {
  var paths = List<List<Vec2>>()
  for platform in 0..station.platform_count {
    y = platform_y(platform)
    paths.push([vec2(-1350, y), vec2(1350, y)])
    for side in sides { paths.push(points(station, y, side)) }
  }

  for siding in station.sidings {
    y = station.track_y(siding)
    paths.push(points(station, y, -1).reversed() + points(station, y, 1))
  }

  for side in sides {
    paths.push([vec2(side * points_end, station.spur_y()), vec2(side * spur_end, station.spur_y())])
  }

  lay(paths, above) + sides.flat_map(side => buffer_stop(vec2(side * spur_end, station.spur_y())))
}

fn lay(paths: [List<Vec2>], above: Sky) -> List<Mark> {
  var all = List<Mark>()
  for path in paths {
    add_ties(edit all, path, rgb(0.002, 0.002, 0.003).mix(rgb(0.03, 0.018, 0.012), above.day))
  }

  for path in paths {
    marks.add_path(edit all, path.map(at => at + vec2(0, 0.8)), 2, rgb(0.006, 0.006, 0.009))
  }

  for path in paths {
    marks.add_path(edit all, path, 1, rgb(0.1, 0.125, 0.18) * (1 + above.day * 2))
  }

  all
}

fn add_ties(edit all: List<Mark>, path: [Vec2], color: Rgb) {
  for k in 1..path.size {
    count = ((path[k] - path[k - 1]).length() / 9).to_int_clamped(1, 300)
    for tie in 0..count {
      at = path[k - 1].mix(path[k], F32(tie) / F32(count))
      all.push(marks.line(at + vec2(0.6, -0.4), at + vec2(-1, 2.6), 2.2, color.opaque()))
    }
  }
}

fn points(station: Layout, y: F32, side: F32) -> List<Vec2> {
  List.filled_by(
    15,
    k => station.toward_spur(y, side * shading.mix(points_begin, points_end, F32(k) / 14)),
  )
}

fn buffer_stop(at: Vec2) -> List<Mark> {
  [
    marks.line(at, at - vec2(0, 8), 2.4, rgb(0.08, 0.07, 0.07).opaque()),
    marks.dot(at - vec2(0, 10), 1.7, rgb(1, 0.08, 0.04).opaque()),
    marks.glow(at - vec2(0, 10), 13, rgb(1, 0.1, 0.05).with_alpha(0.3)),
  ]
}

// The bridges that carry a platform's line over the curves from those behind it. They hide what's
// on a lower level, so they're drawn after that.
pub fn bridges(station: Layout, platform: Int, above: Sky) -> List<Mark> {
  if platform == 0 { return [] }
  y = platform_y(platform)
  var all = List<Mark>()
  for side in sides {
    (from, to) = (vec2(side * points_begin, y), vec2(side * bridge_end, y))
    all.append(bridge(from, to, above))

    // The line's own curve leaves it in front of the girder.
    all.append(lay([[from, to], points(station, y, side).filter(at => at.y < y + 11)], above))
  }

  all
}

// A girder that hangs from a bow, and rests on a pier at each end.
fn bridge(from: Vec2, to: Vec2, above: Sky) -> List<Mark> {
  iron = rgb(0.17, 0.05, 0.03).mix(rgb(0.34, 0.08, 0.04), above.day)
  girder = List.filled_by(11, k => from.mix(to, F32(k) / 10) + vec2(0, 3.5))
  bow = List.filled_by(11, k => girder[k] - vec2(0, F32(k * (10 - k)) + 2))

  // Whatever passes below is in its shade, which is light enough to watch a move through.
  shade = marks.beam(from.mix(to, 0.1), from.mix(to, 0.9), 44, shading.black.with_alpha(0.5))
  var all: List<Mark> = [shade, marks.line(girder[0], girder[10], 7, iron.opaque())]
  marks.add_path(edit all, bow, 2.2, iron)
  for k, foot in girder { all.push(marks.line(foot, bow[k], 0.9, iron.opaque())) }
  all + [from, to].map(
    end => marks.line(end + vec2(0, 4), end + vec2(0, 8), 8, masonry(above).opaque())
  )
}

fn masonry(above: Sky) -> Rgb {
  rgb(0.085, 0.07, 0.055).mix(rgb(0.36, 0.32, 0.27), above.day)
}

// A platform is drawn at its real length, so a train that fills it can be seen to.
fn platform_ends(station: Layout) -> List<Vec2> {
  half = F32(station.city.platform) * car_length / 2
  List.filled_by(2 * station.platform_count, k => vec2(sides[k % 2] * half, platform_y(k / 2) + 6))
}

pub fn platforms(station: Layout, above: Sky) -> List<Mark> {
  var all = List<Mark>()
  stone = masonry(above)
  for ends in platform_ends(station).chunks(2) {
    all.push(marks.line(ends[0], ends[1], 6, stone.opaque()))
    all.push(
      marks.line(ends[0] - vec2(0, 2.5), ends[1] - vec2(0, 2.5), 0.9, (stone * 2.6).opaque())
    )
    for end in ends {
      all.push(marks.line(end, end - vec2(0, 27), 1, rgb(0.02, 0.025, 0.03).opaque()))
      all.push(marks.dot(end - vec2(0, 27), 1.8, rgb(1.5, 1.2, 0.7).opaque()))
    }
  }

  all
}

pub fn lights(station: Layout, stock: [Vehicle], above: Sky) -> List<Mark> {
  strength = above.darkness()
  var all = platform_ends(station)
    .map(end => marks.glow(end - vec2(0, 27), 26, lamplight.with_alpha(0.2 * strength)))
  for vehicle in stock {
    ahead = vehicle.front - vehicle.rear
    if vehicle.look.kind == :engine {
      all.append(
        marks.headlight(
          vehicle.front + vehicle.up / 2,
          ahead * 1.3,
          rgb(1, 0.9, 0.6).with_alpha(0.25 * strength),
        )
      )
    } else {
      spill = lamplight.with_alpha(0.05 * vehicle.look.lamps * strength)
      all.push(marks.beam(vehicle.rear + ahead * 0.3, vehicle.front - ahead * 0.3, 30, spill))
    }
  }

  all
}

// `age` runs from 0 to 1, and `seed` tells this puff from the others.
pub fn puff(engine: Vehicle, age: F32, seed: Int, above: Sky) -> Mark {
  chimney = engine.rear.mix(engine.front, 0.82) + engine.up
  drift = vec2(-4 - random(seed) * 16, -24 - random(seed + 1) * 8) * age.pow(0.7)
  color = rgb(0.3, 0.33, 0.42).mix(shading.white, above.day)
  marks.glow(chimney + drift, 8 + age.sqrt() * 24, color.with_alpha(0.36 * (1 - age).powi(2)))
}
