// Lines, dots, rings and glows, from which everything but the land and the cars is drawn.
import gpu
import graphics { Fragment, RenderPass }
import shading { Quad, Rgb, Rgba, Vec2, saturate, smoothstep }

// A shape around the line between two points. It's a tube of this radius, whose wall is `wall`
// thick. A soft one fades from its middle, as light or smoke does.
pub data Mark { from: Vec2, to: Vec2, radius: F32, wall: F32, softness: F32 = 0, color: Rgba }

pub fn line(from: Vec2, to: Vec2, width: F32, color: Rgba) -> Mark {
  Mark { from, to, radius: width / 2, wall: width * 9, color }
}

pub fn dot(at: Vec2, radius: F32, color: Rgba) -> Mark { line(at, at, radius * 2, color) }

pub fn ring(at: Vec2, radius: F32, width: F32, color: Rgba) -> Mark {
  Mark { from: at, to: at, radius, wall: width, color }
}

pub fn beam(from: Vec2, to: Vec2, radius: F32, color: Rgba) -> Mark {
  Mark { from, to, radius, wall: radius, softness: 1, color }
}

pub fn glow(at: Vec2, radius: F32, color: Rgba) -> Mark { beam(at, at, radius, color) }

// Light that spreads and fades from a lamp, along `reach`.
pub fn headlight(lamp: Vec2, reach: Vec2, color: Rgba) -> List<Mark> {
  List.filled_by(5, k => {
    along = F32(k) / 4
    glow(
      lamp + reach * along,
      reach.length() * (0.22 + along * 0.4),
      color.rgb().with_alpha(color.a / F32(1 + k * k)),
    )
  })
}

// Pieces of a see-through line would show where they overlap, so this takes a solid color.
pub fn add_path(edit marks: List<Mark>, points: [Vec2], width: F32, color: Rgb) {
  for k in 1..points.size {
    marks.push(line(points[k - 1], points[k], width, color.opaque()))
  }
}

fn Mark.quad(self, pixel_size: F32) -> Quad {
  span = @to - @from
  along = if span.length() > 0.001 { span / span.length() } else { shading.vec2(1, 0) }
  reach = @radius + pixel_size
  Quad {
    center: @from.mix(@to, 0.5),
    across: along * (span.length() / 2 + reach),
    down: along.perpendicular() * reach,
  }
}

fn Mark.color_at(self, pixel: Fragment, pixel_size: F32) -> Rgba {
  distance = distance_to_line(pixel.position_2d(), @from, @to)
  hard = saturate((@radius - distance) / pixel_size + 0.5)
    * saturate((distance - @radius + @wall) / pixel_size + 0.5)
  soft = smoothstep(@radius, 0, distance).powi(3)
  @color.rgb().with_alpha(@color.a * shading.mix(hard, soft, @softness))
}

pub fn distance_to_line(at: Vec2, from: Vec2, to: Vec2) -> F32 {
  along = saturate((at - from).dot(to - from) / max((to - from).length_squared(), 0.0001))
  (at - from.mix(to, along)).length()
}

// `pixel_size` is the width of a pixel, in the units of the pass's camera.
pub fn draw(edit pass: RenderPass, marks: [Mark], blend: graphics.Blend, pixel_size: F32) {
  if marks.is_empty() { return }
  pass.draw_quads(
    gpu.Buffer.of(marks),
    blend,
    mark => mark.quad(pixel_size),
    (pixel, mark) => mark.color_at(pixel, pixel_size),
  )
}
