// What the trains leave on the map: their light, their steam, and the threads of their routes.
import shading { Rgb, exp, random, rgb, smoothstep, vec2 }
import ../art/cast
import ../art/marks { Mark }
import ../art/sky { Sky, lamplight }
import ../art/vehicles { Vehicle }
import ./traffic { Traffic }

const headlamp: Rgb = rgb(1, 0.9, 0.65)
const minutes_between_puffs: F32 = 0.45
const puffs_in_sight = 26

// The light that falls on the land, from the windows and far ahead of each engine.
pub fn spill(stock: [Vehicle]) -> List<Mark> {
  stock.flat_map(vehicle => {
    (at, ahead) = (vehicle.middle(), vehicle.front - vehicle.rear)
    if vehicle.look.kind == :engine {
      marks.headlight(at + ahead, ahead * 2.6, headlamp.with_alpha(2))
    } else {
      [marks.glow(at, 50, lamplight.with_alpha(0.4 * vehicle.look.lamps))]
    }
  })
}

// The light that hangs in the air around each vehicle.
pub fn halos(stock: [Vehicle], above: Sky) -> List<Mark> {
  stock.map(vehicle => if vehicle.look.kind == :engine {
    marks.glow(vehicle.front + vehicle.up / 2, 13, headlamp.with_alpha(0.7 * above.darkness()))
  } else {
    marks.glow(
      vehicle.middle(),
      21,
      lamplight.with_alpha(0.2 * vehicle.look.lamps * above.darkness()),
    )
  })
}

// The routes are faint in the dark. They're drawn more boldly against the lit land of dusk and
// dawn.
pub fn routes(traffic: Traffic, above: Sky) -> List<Mark> {
  var all = List<Mark>()
  boldness = max(above.day, above.twilight)
  for way in traffic.ways {
    marks.add_path(edit all, way.points, 2 + boldness * 3.6, rgb(0.006, 0.009, 0.02))
  }

  for train, way in traffic.ways {
    color = cast.livery_of(traffic.plan, train).color() * (0.2 + boldness * 0.7)
    marks.add_path(edit all, way.points, 1.3 + boldness * 1.1, color)
  }

  all
}

// Behind each train its route glows like a hot wire, and cools to the train's own color.
pub fn threads(traffic: Traffic, minute: F32) -> List<Mark> {
  var all = List<Mark>()
  for train, way in traffic.ways {
    color = cast.livery_of(traffic.plan, train).color() * (0.62 + Sky.at(minute).day * 0.3)
    reached = traffic.progress(train, minute)
    has_left = smoothstep(0, 6, minute - F32(traffic.plan.night.trains[train].calls[0].departs))
    behind = way.between(0, reached)
    for k in 1..behind.size {
      heat = min(exp((way.distances[k] - reached) / 130), 1)
      all.push(
        marks.line(
          behind[k - 1],
          behind[k],
          2.3,
          color.mix(lamplight, heat * 0.7).with_alpha(has_left),
        )
      )
    }
  }

  all
}

// Each puff is put where the chimney was when it came out, so steam needs no state of its own.
pub fn steam(traffic: Traffic, minute: F32, above: Sky) -> List<Mark> {
  var all = List<Mark>()
  newest = (minute / minutes_between_puffs).floor().to_int_clamped(0, 10_000)
  color = rgb(0.3, 0.35, 0.48).mix(shading.white, above.day)
  for train, way in traffic.ways {
    for puff in newest - puffs_in_sight..=newest {
      born = F32(puff) * minutes_between_puffs
      age = (minute - born) / (minutes_between_puffs * F32(puffs_in_sight))
      reached = traffic.progress(train, born)
      effort = shading.saturate(0.15 + (reached - traffic.progress(train, born - 1)) / 3)
      drift = vec2(4 + random(puff * 12 + train) * 10, -17) * age.sqrt() + vec2(0, -5)
      alpha = 0.6 * effort * shading.saturate(1 - age).powi(2)
      all.push(marks.glow(way.point_at(reached - 4) + drift, 5 + age * 15, color.with_alpha(alpha)))
    }
  }

  all
}
