// The lamps of the cities and the villages, which go out one by one as people go to bed.
import gpu
import graphics { RenderPass, Texture }
import math { tau }
import shading { Quad, Vec2, random, smoothstep, vec2 }
import ../art/marks { Mark }
import ../art/sky { lamplight }
import ../rules/continent { City }
import ./land { Weather }
import ./rails
import ./survey

pub data Lamp { at: Vec2, brightness: F32, bedtime: F32 }

pub fn lamps() -> gpu.Buffer<Lamp> {
  var all = List<Lamp>()
  for city in City.all {
    add_town(
      edit all,
      rails.place_of(city),
      count: 45 * (city.platform - 3),
      radius: 7 * F32(city.platform),
    )
  }

  for k in 0..260 {
    place = vec2(random(2 * k) * F32(continent.width), random(2 * k + 1) * F32(continent.height))
    add_town(edit all, place, count: 1 + k % 5, radius: 6)
  }

  gpu.Buffer.of(all)
}

// The houses crowd toward the middle, along a few streets.
fn add_town(edit all: List<Lamp>, middle: Vec2, count: Int = 1, radius: F32 = 1) {
  for k in 0..count {
    seed = 4 * all.size + 1000
    out = random(seed).pow(1.6)
    street = F32(k % 7) / 7 * tau + middle.x + (random(seed + 1) - 0.5) * (1.1 - out)
    all.push(Lamp {
      at: middle + shading.direction(street) * (2 + out * radius),
      brightness: 0.25 + random(seed + 2).powi(3) * 0.75,
      bedtime: 120 + random(seed + 3).powi(2) * 700,
    })
  }
}

pub fn draw(edit pass: RenderPass, all: gpu.Buffer<Lamp>, land: Texture, weather: Weather) {
  radius = 0.7 + weather.pixel_size * 0.9
  pass.draw_quads(
    all,
    :add,
    lamp => Quad.square(lamp.at, radius),
    (pixel, lamp) => {
      ground = survey.ground_at(land, lamp.at)
      is_settled = ground.inland > 2 and ground.height < 0.4
      awake = smoothstep(lamp.bedtime, lamp.bedtime - 4, weather.minute)
        * smoothstep(740, 660, weather.minute)
      shape = smoothstep(radius, 0, (pixel.position_2d() - lamp.at).length())
      lamplight.with_alpha(if is_settled { lamp.brightness * awake * shape * 0.8 } else { 0 })
    },
  )
}

// The light that the cities throw on the land around them.
pub fn glows() -> List<Mark> {
  City.all.map(
    city => marks.glow(rails.place_of(city), 15 * F32(city.platform), lamplight.with_alpha(0.5))
  )
}
