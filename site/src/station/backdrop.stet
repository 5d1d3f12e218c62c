// What's behind a station's tracks: the sky, the hills, the town and the station's own hall.
// Heights here are measured up from the horizon.
import math { tau }
import shading { Rgb, Vec2, abs, exp, floor, fract, noise, random, rgb, smoothstep, step, vec2 }
import ../art/marks { distance_to_line }
import ../art/shapes { box, cover, disc }
import ../art/sky { Sky, lamplight }

// Eastern towns have domes, and western ones have spires.
pub data Setting { seed: i32, has_domes: Bool, minute: F32, seconds: F32, pixel_size: F32 }

pub fn color_at(place: Vec2, setting: Setting) -> Rgb {
  above = Sky.at(setting.minute)
  at = vec2(place.x, -place.y)
  if at.y < 0 { return sky.develop(ground(place, above)) }

  air = heavens(at, setting, above)
  ridge = 18 + noise(vec2(at.x / 130, F32(setting.seed))) * 22 + noise(vec2(at.x / 31, 3)) * 7
  hills = air.mix(above.ambient * 0.55, 0.62 * cover(at.y - ridge, setting.pixel_size))
  sky.develop(hall(at, setting, above, town(at, setting, above, hills)))
}

// The yard is cinders, with grass where the trains seldom stand.
fn ground(place: Vec2, above: Sky) -> Rgb {
  stones = 0.55 + noise(place / vec2(2.2, 1.2)) * 0.45 + noise(place / vec2(60, 9)) * 0.3
  weeds = noise(place / vec2(45, 7)) * 0.5 + noise(place / vec2(1.5, 3)) * 0.2 + abs(place.x) / 700
  color = rgb(0.13, 0.11, 0.1).mix(rgb(0.06, 0.125, 0.05), smoothstep(0.7, 0.95, weeds))
  pool = exp(-(place.x / 190).powi(2) - place.y / 70) * above.darkness()
  color * stones * (above.direct * 0.5 + above.ambient + lamplight * (pool * 0.2))
}

fn heavens(at: Vec2, setting: Setting, above: Sky) -> Rgb {
  low = exp(at.y / -42)
  cloud = smoothstep(0.5, 0.9, noise(vec2(at.x / 150 - setting.seconds * 0.03, at.y / 13)))
  cell = (at / 9).map(floor)
  chance = random((cell.x * 131 + cell.y * 7919).to_int_clamped())
  star = smoothstep(
    0.9,
    0.1,
    (at - (cell + vec2(0.2 + fract(chance * 91) * 0.6, 0.5)) * 9).length(),
  ) * smoothstep(0.88, 1, chance) * (1 - max(above.day, above.twilight))
  moon = disc(at, above.toward_light.x * 400, 50, 6.5)

  above.ambient * rgb(0.8, 1.15, 1.7)
    + above.direct * (
      low * (0.3 + above.twilight * 0.6 + above.day * 0.3) + cloud * 0.15
        + exp(max(moon, 0) / -20) * 0.3
    )
    + shading.gray(star * 0.9 + cover(moon, setting.pixel_size) * 1.6)
}

fn town(at: Vec2, setting: Setting, above: Sky, behind: Rgb) -> Rgb {
  plot = floor(at.x / 24)
  seed = Int(setting.seed) *% 1000 +% plot.to_int_clamped(-400, 400)
  x = abs(at.x - plot * 24 - 12)
  eaves = 9 + random(seed) * 22 * exp(-(at.x / 520).powi(2))
  is_grand = random(seed +% 400) > 0.84
  roof = if not is_grand {
    max(at.y - eaves - 5, (at.y - eaves + x - 12) * 0.7)
  } else if setting.has_domes {
    min(disc(vec2(x, at.y), 0, eaves + 5, 9), box(vec2(x, at.y), -0.5, 0, 0.5, eaves + 20))
  } else {
    x - (eaves + 30 - at.y) * 0.22
  }

  house = max(min(roof, at.y - eaves), x - 11.6)
  pane = vec2(fract(at.x / 6) * 6, fract(at.y / 7) * 7)
  bedtime =
    random(seed *% 64 +% (floor(at.x / 6) + floor(at.y / 7) * 11).to_int_clamped()) * 900 - 250
  glass = cover(box(pane, 2, 2.5, 4, 5.5), setting.pixel_size) * step(at.y, eaves - 2)
  plaster = rgb(0.55, 0.42, 0.24).mix(rgb(0.36, 0.42, 0.46), random(seed +% 9))
  walls = (if at.y > eaves { rgb(0.36, 0.12, 0.07) } else { plaster })
    * (above.ambient * 0.7 + above.direct * (0.08 + above.day * 0.5))
  front = walls.mix(walls * 0.4 + lamplight * (0.7 * step(setting.minute, bedtime)), glass)
  behind.mix(front, cover(house, setting.pixel_size))
}

fn hall(at: Vec2, setting: Setting, above: Sky, behind: Rgb) -> Rgb {
  half = vec2(abs(at.x), at.y)
  wings = min(box(half, -1, -1, 118, 23), max(at.y - 29, (at.y + half.x - 139) * 0.7))
  tower = min(box(half, -1, -1, 15, 56), max((at.y - 70 + half.x * 0.85) * 0.75, 54 - at.y))
  bay = vec2(abs(fract(at.x / 18 + 0.5) - 0.5) * 18, at.y)
  arch = max(min(box(bay, -5, 2, 4.5, 13), disc(bay, 0, 13, 4.5)), half.x - 116)
  bars = cover(min(bay.x, abs(at.y - 12)) - 0.3, setting.pixel_size)

  is_slate = (at.y > 23 and half.x > 15) or at.y > 54
  stone = if is_slate { rgb(0.1, 0.12, 0.16) } else { rgb(0.5, 0.4, 0.32) }
  light =
    above.ambient + above.direct * 0.45 + lamplight * (0.2 * exp(at.y / -26) * above.darkness())
  front = (stone * light).mix(
    lamplight * (0.08 + 0.4 * above.darkness().powi(3)),
    cover(arch, setting.pixel_size) * (1 - bars),
  )
  behind.mix(
    clock_face(at - vec2(0, 41), setting, front),
    cover(min(wings, tower), setting.pixel_size),
  )
}

fn clock_face(at: Vec2, setting: Setting, behind: Rgb) -> Rgb {
  hands = min(hand(at, (7 + setting.minute / 60) / 12, 5.5), hand(at, setting.minute / 60, 8.2))
  dial = rgb(1.9, 1.5, 0.85).mix(shading.black, cover(hands - 0.65, setting.pixel_size))
  behind.mix(dial, cover(at.length() - 10, setting.pixel_size))
}

fn hand(at: Vec2, turns: F32, length: F32) -> F32 {
  distance_to_line(at, Vec2.zero(), shading.direction((0.25 - turns) * tau) * length)
}
