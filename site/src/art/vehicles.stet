// Cars and engines, seen from the side. Each is designed 40 units long and 20 high, with x running
// toward its front and y up from the rail.
import gpu
import graphics { Fragment, RenderPass }
import shading { Quad, Rgb, Rgba, Vec2, abs, floor, fract, random, rgb, smoothstep, step, vec2 }
import ./shapes { box, cover, disc }
import ./sky { lamplight }

pub type Kind = sleeper | seated | engine

// `lamps` is how bright the windows are, and `drowsy` is the share that show only a night light.
pub data Look { kind: Kind, paint: Rgb, lamps: F32 = 1, drowsy: F32 = 0, number: i32 = 0 }

// Both ends are on the rail, and `up` reaches from there to the top. In a station, a vehicle passes
// over any that's on a lower `level`.
pub data Vehicle { rear: Vec2, front: Vec2, up: Vec2, look: Look, level: i32 = 0 }

pub fn Vehicle.middle(self) -> Vec2 { @rear.mix(@front, 0.5) + @up / 2 }

const soot: Rgb = rgb(0.012, 0.013, 0.018)
const brass: Rgb = rgb(0.8, 0.55, 0.18)

// `light` is what falls on the paint.
pub fn draw(edit pass: RenderPass, all: [Vehicle], light: F32, pixel_size: F32) {
  if all.is_empty() { return }
  pass.draw_quads(
    gpu.Buffer.of(all),
    :alpha,
    vehicle => Quad {
      center: vehicle.middle(),
      across: (vehicle.front - vehicle.rear) / 2,
      down: vehicle.up / -2,
    },
    (pixel, vehicle) => vehicle.color_at(pixel, light, pixel_size),
  )
}

fn Vehicle.color_at(self, pixel: Fragment, light: F32, pixel_size: F32) -> Rgba {
  at = vec2(pixel.uv.x * 40, 20 - pixel.uv.y * 20)
  blur = pixel_size * 20 / @up.length()
  if @look.kind == :engine {
    engine(at, @look.paint, light, blur, turned: shading.sign(@rear.x - @front.x) * @rear.x / 3.4)
  } else {
    car(at, @look, light, blur)
  }
}

fn car(at: Vec2, look: Look, light: F32, blur: F32) -> Rgba {
  body = box(at, 1.2, 3.6, 38.8, 17.4, rounding: 2.2)
  mirrored = vec2(abs(at.x - 20), at.y)
  wheels = disc(vec2(abs(mirrored.x - 12) - 2.4, at.y), 0, 2, 2)
  frame = min(wheels, min(box(mirrored, -1, 2.4, 5, 4), box(mirrored, 0, 5, 21, 13)))

  // A seated car is cream above the waist, which tells it from the sleepers.
  is_cream = look.kind == :seated and at.y > 8
  side = (if is_cream { rgb(0.85, 0.78, 0.6) } else { look.paint })
    .mix(brass, cover(abs(at.y - 6.6) - 0.3, blur) * 0.8)
    .mix(rgb(0.2, 0.22, 0.28).mix(look.paint, 0.25), cover(14.9 - at.y, blur))
  shaded = side * (light * (0.6 + 0.5 * smoothstep(3, 17, at.y)))
  (glass, inside) = windows(at, look, blur)
  soot.mix(shaded.mix(inside, glass), cover(body, blur)).with_alpha(cover(min(body, frame), blur))
}

// How much of the pixel is glass, and what shows through it. A car that's far away has fewer and
// larger windows, so that they don't blur into a stripe.
fn windows(at: Vec2, look: Look, blur: F32) -> (F32, Rgb) {
  count: F32 = if blur > 2 { 3 } else if look.kind == :seated { 4 } else { 6 }
  along = (at.x - 3) / 34 * count
  pane = vec2((fract(along) - 0.5) * 34 / count, at.y)
  half = 11.5 / count
  glass = cover(box(pane, -half, 8.3, half, 13.6, rounding: 0.7), blur) * step(0, along)
    * step(along, count)

  chance = random(Int(look.number) *% 8 +% floor(along).to_int_clamped(0, 7))
  blind = 1 - 0.45 * cover(12.9 - chance * 2.5 - at.y, blur) * step(blur, 2)
  lit = (lamplight * (1.7 * blind)).mix(
    rgb(0.1, 0.16, 0.5),
    smoothstep(chance, chance + 0.05, look.drowsy),
  )
  (glass, rgb(0.012, 0.02, 0.04) + lit * look.lamps)
}

fn engine(at: Vec2, paint: Rgb, light: F32, blur: F32, turned: F32 = 0) -> Rgba {
  boiler = box(at, 14, 6.5, 37, 14, rounding: 2.5)
  cab = min(box(at, 7, 5, 16, 17, rounding: 0.8), box(at, 1.2, 4.5, 8, 12.5, rounding: 0.6))
  fittings = min(
    box(at, 31.4, 13, 34.6, 19, rounding: 0.5),
    min(box(at, 6, 16.2, 17, 17.6), box(at, 0, 4, 39.6, 6.2)),
  )
  dome = disc(at, 24, 14, 2.3)

  hub = vec2(at.x - 12 - shading.clamp(shading.round((at.x - 12) / 7.4), 0, 2) * 7.4, at.y - 3.5)
  wheels = min(hub.length() - 3.5, min(disc(at, 35, 2, 2), disc(at, 4, 2, 2)))
  crank = shading.direction(turned) * 1.9
  rod = box(at - crank, 11.5, 3.05, 27.3, 3.95)

  bands = cover(abs(fract(at.x / 6) - 0.5) * 6 - 0.25, blur) * step(16, at.x)
  barrel = paint.mix(brass, bands).mix(soot * 4, step(30.5, at.x))
    * (0.25 + 0.9 * smoothstep(6.5, 13, at.y))
  color = (soot * 5)
    .mix(brass, cover(dome, blur))
    .mix(barrel, cover(boiler, blur))
    .mix(paint * 0.7, cover(cab, blur) * step(6.2, at.y) * step(at.y, 16.2))
    .mix(
      rgb(0.3, 0.035, 0.025).mix(soot, cover(abs(hub.length() - 1.9) - 0.7, blur)),
      cover(wheels, blur),
    )
    .mix(shading.gray(0.6), cover(rod, blur))
  lamp = disc(at, 38, 10.3, 1.4)
  lit = (color * light)
    .mix(rgb(1.6, 0.5, 0.1), cover(box(at, 9.5, 11, 14, 15, rounding: 0.6), blur))
    .mix(rgb(2, 1.8, 1.2), cover(lamp, blur))
  lit.with_alpha(cover(min(min(min(boiler, cab), min(fittings, dome)), min(wheels, lamp)), blur))
}
