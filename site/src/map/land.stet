// How the land, the sea and the clouds look at each hour.
import shading { Rgb, Vec2, abs, exp, fract, noise, rgb, saturate, sin, smoothstep, vec2, vec3 }
import ../art/sky { Sky }
import ./survey { Ground }

// `seconds` moves the waves and the clouds, even while the night is paused.
pub data Weather { minute: F32, seconds: F32, pixel_size: F32 }

// Dusk and dawn both come from the east.
pub fn Weather.sky_over(self, place: Vec2) -> Sky { Sky.at(@minute + (place.x - 800) * 0.04) }

// `lamps` is the light that falls here from trains and cities.
pub fn color_at(place: Vec2, ground: Ground, weather: Weather, lamps: Rgb) -> Rgb {
  above = weather.sky_over(place)
  dry = saturate(ground.inland / weather.pixel_size + 0.5)
  surface = water(place, ground, weather, above, lamps).mix(earth(place, ground, above, lamps), dry)

  // The clouds thin out over the land, where they would hide the trains.
  thickness = 0.25 + 0.75 * smoothstep(30, -50, ground.inland)
  cover = clouds(place, weather.seconds) * thickness
  shadow = clouds(place + above.toward_light * 22, weather.seconds) * thickness
  cloud = (above.direct * (0.4 + (cover - shadow) * 0.7) + above.ambient) * (0.7 + above.day * 2)
    + lamps * 0.1
  sky.develop((surface * (1 - shadow * 0.3)).mix(cloud, cover * 0.3))
}

fn earth(place: Vec2, ground: Ground, above: Sky, lamps: Rgb) -> Rgb {
  grain = noise(place / 2.6)
  dryness = smoothstep(0.55, 1.15, place.y / 1300 + place.x / 3800 + noise(place / 110) * 0.3)
  fields =
    rgb(0.17, 0.25, 0.11).mix(rgb(0.4, 0.3, 0.14), dryness) * (0.85 + noise(place / 13) * 0.3)
  woods = smoothstep(
    0.5,
    0.56,
    noise(place / 55) * 0.6 + noise(place / 14) * 0.28 + grain * 0.12 - dryness * 0.2,
  )
  color = fields
    .mix(rgb(0.04, 0.11, 0.07) * (0.5 + grain), woods)
    .mix(rgb(0.24, 0.22, 0.21), smoothstep(0.2, 0.42, ground.height))
    .mix(rgb(0.9, 0.92, 0.98), smoothstep(0.52, 0.64, ground.height + grain * 0.08))
    .mix(rgb(0.55, 0.48, 0.33), smoothstep(3, 0.5, ground.inland))

  normal = vec3(-ground.slope.x, -ground.slope.y, 1).normalize_or_zero()
  facing = saturate(normal.dot(vec3(above.toward_light.x, above.toward_light.y, 0.55)))

  // Moonlight shows hardly any color.
  drained = color.mix(shading.gray(color.g), 0.6 * (1 - max(above.day, above.twilight)))
  drained * (above.direct * (facing * 1.15) + above.ambient + lamps)
}

fn water(place: Vec2, ground: Ground, weather: Weather, above: Sky, lamps: Rgb) -> Rgb {
  offshore = max(-ground.inland, 0)
  body = rgb(0.02, 0.06, 0.13).mix(rgb(0.05, 0.2, 0.25), exp(offshore / -26))

  // Lines follow the coast and roll in toward it, as they're drawn on an engraved map.
  swell =
    smoothstep(0.75, 1, sin(offshore.sqrt() * 4.2 + weather.seconds * 0.7)) * exp(offshore / -17)
  drift = vec2(weather.seconds * 0.25, weather.seconds * 0.5)
  ripple = noise(place / vec2(9, 2.6) + drift) * noise(place / vec2(6, 2.2) - drift)
  shine = exp((place - vec2(800 + above.toward_light.x * 330, 880)).length() / -210)
  glitter = smoothstep(0.45, 0.85, ripple) * shine

  body * (above.direct * 0.5 + above.ambient * 1.7)
    + above.direct * (
      swell * 0.09 + glitter * 0.55 + shine * 0.035 + graticule(place, weather) * 0.03
    )
    + lamps * (0.03 + ripple * 0.3)
}

fn graticule(place: Vec2, weather: Weather) -> F32 {
  from_pole = place - vec2(800, -2600)
  meridian = abs(fract(from_pole.x / from_pole.y * 15) - 0.5) * from_pole.y / 15
  parallel = abs(fract(from_pole.length() / 200) - 0.5) * 200
  saturate(1 - min(meridian, parallel) / weather.pixel_size)
}

fn clouds(place: Vec2, seconds: F32) -> F32 {
  blown = (place - vec2(5, -1) * seconds) / vec2(260, 170)
  billows = noise(blown.rotate(vec2(0.8, 0.6))) * 0.56
    + noise(blown.rotate(vec2(2.4, -1.3))) * 0.26
    + noise(blown.rotate(vec2(3.1, 6.2))) * 0.12
    + noise(blown.rotate(vec2(-15, 8))) * 0.06
  smoothstep(0.57, 0.9, billows)
}
