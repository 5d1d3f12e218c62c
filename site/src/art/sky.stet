// The light at each hour. The map and the station are both lit by it.
import shading { Rgb, Vec2, rgb, smoothstep, vec2 }

pub const lamplight: Rgb = rgb(1, 0.62, 0.22)

// `day` and `twilight` run from 0 to 1. `toward_light` points to the sun or the moon.
pub data Sky { day: F32, twilight: F32, direct: Rgb, ambient: Rgb, toward_light: Vec2 }

// `minute` counts from dusk.
pub fn Sky.at(minute: F32) -> Sky {
  day = smoothstep(640, 790, minute)
  evening = smoothstep(95, -25, minute) * 0.7
  twilight = max(evening, smoothstep(570, 680, minute) * smoothstep(800, 690, minute))
  moonlight = rgb(0.055, 0.1, 0.22)
  Sky {
    day,
    twilight,
    direct: moonlight
      .mix(rgb(0.9, 0.36, 0.26), twilight * 0.8)
      .mix(rgb(1.05, 0.82, 0.52), day * day),
    ambient: rgb(0.009, 0.017, 0.046)
      .mix(rgb(0.075, 0.07, 0.2), twilight)
      .mix(rgb(0.2, 0.26, 0.36), day),
    toward_light: vec2(smoothstep(200, 640, minute) * 1.7 - 0.85, -0.55),
  }
}

// How much a lamp shows against this sky.
pub fn Sky.darkness(self) -> F32 { 1 - @day * 0.85 }

// The trains are lit more than the night would light them, so that their colors can be told apart.
pub fn Sky.light_on_paint(self) -> F32 { 0.5 + @day * 0.45 }

// Lets bright colors fade gently to white.
pub fn develop(light: Rgb) -> Rgb { light.map(amount => 1 - (amount * -1.25).exp()) }

test "midnight is dark but not black, and morning is brighter than dusk" {
  (dusk, midnight, morning) = (Sky.at(0), Sky.at(300), Sky.at(780))
  expect 0.01 < midnight.ambient.g < dusk.ambient.g < morning.ambient.g
}
