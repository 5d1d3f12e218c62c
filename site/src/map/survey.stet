// The shape of the land. It never changes, so it's drawn once, into a texture.
import gpu
import graphics { Texture }
import shading { Camera2d, Rgba, Vec2, abs, noise, rgba, smoothstep, vec2 }
import ../art/marks { distance_to_line }
import ../rules/continent
import ./rails

// The texture reaches well past the coasts, so that its edges are open sea.
const bounds = Camera2d { top_left: vec2(-240, -220), size: vec2(2080, 1360) }

data Span { from: Vec2, to: Vec2 }

// `inland` is roughly the distance from the coast, and is negative at sea. `slope` points uphill.
pub data Ground { inland: F32, height: F32, slope: Vec2 }

pub fn make() -> Texture {
  spans = gpu.Buffer.of(continent.lines.map(((a, b)) => Span {
    from: rails.place_of(a),
    to: rails.place_of(b),
  }))

  graphics.create_texture_by_drawing(
    2080,
    1360,
    shading.transparent,
    (edit pass) => {
      pass.camera = bounds
      pass.fill_with_alpha(:replace, pixel => {
        var from_rails: F32 = 1000
        for span in spans.items() {
          from_rails = min(from_rails, distance_to_line(pixel.position_2d(), span.from, span.to))
        }

        measure(pixel.position_2d(), from_rails)
      })
    },
    sampler: graphics.Sampler { repeats: false, mipmaps: false },
  )
}

pub fn ground_at(survey: Texture, place: Vec2) -> Ground {
  texel = survey.sample((place - bounds.top_left) / bounds.size)
  Ground { inland: texel.r, height: texel.g, slope: texel.ba() }
}

fn measure(place: Vec2, from_rails: F32) -> Rgba {
  inland = distance_inland(place, from_rails)

  // The hills sink toward the coast, and leave valleys for the lines.
  rise = (0.16 + mountainous(place) * (0.35 + 0.65 * smoothstep(5, 60, from_rails)))
    * smoothstep(-4, 45, inland)
  here = ridges(place)
  slope = vec2(ridges(place + vec2(1, 0)) - here, ridges(place + vec2(0, 1)) - here) * (rise * 52)
  rgba(inland, here * rise, slope.x, slope.y)
}

// The land is built around the lines, so that no line ever runs through the sea.
fn distance_inland(place: Vec2, from_rails: F32) -> F32 {
  warp = vec2(noise(place / 90 + 7), noise(place / 90 + 31)) * 70
  coast = 104
    - from_rails
    + (layers((place + warp) / 170) - 0.5) * 250
    - max(abs(place.y - 470) - 380, 0) * 1.2
  islands = (layers(place / 80 + 50) - 0.69) * 150 - max(from_rails - 190, 0) * 0.4
  max(max(coast, islands), 20 + layers(place / 40) * 34 - from_rails)
}

fn mountainous(place: Vec2) -> F32 {
  spine = min(
    distance_to_line(place, vec2(640, 480), vec2(900, 540)),
    distance_to_line(place, vec2(390, 290), vec2(640, 230)) + 25,
  )
  east = distance_to_line(place, vec2(1120, 440), vec2(1370, 390)) + 10
  north = distance_to_line(place, vec2(800, 170), vec2(930, 200)) + 45
  smoothstep(135, 10, min(spine, min(east, north)) + noise(place / 70) * 40 - 20)
}

// Noise at six scales. Multiplying by a slanted vector both shrinks and turns each one.
fn layers(at: Vec2) -> F32 {
  var sum: F32 = 0, weight: F32 = 0.5, point = at
  for _ in 0..6 {
    sum += noise(point) * weight
    weight *= 0.52
    point = point.rotate(vec2(1.6, 1.2)) + 11
  }

  sum
}

// The same, folded to make sharp crests. The finer crests only stand on the higher ground.
fn ridges(place: Vec2) -> F32 {
  var sum: F32 = 0, weight: F32 = 0.55, point = place / 62
  for _ in 0..5 {
    crest = 1 - abs(noise(point) * 2 - 1)
    sum += crest * crest * weight
    weight *= 0.25 + crest * 0.3
    point = point.rotate(vec2(1.7, 1.2)) + 5
  }

  sum
}
