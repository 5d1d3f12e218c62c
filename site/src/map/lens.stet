// Which part of the continent shows in the map's frame.
import shading { Camera2d, Vec2, vec2 }
import extra/gestures { Motion, Placement }
import ../rules/continent

const closest = 4.0

// The frame's size is in the page's pixels. At first the whole continent fits in it.
pub data Lens { width: F64 = 1100.0, height: F64 = 640.0, placement: Placement = Placement {} }

pub fn Lens.pixels_per_kilometer(self) -> F64 {
  min(@width / F64(continent.width + 40), @height / F64(continent.height + 60)) * @placement.scale
}

pub fn Lens.camera(self) -> Camera2d {
  size = vec2(F32(@width), F32(@height)) / F32(@pixels_per_kilometer())
  middle = vec2(F32(continent.width), F32(continent.height)) / 2
  panned = vec2(F32(@placement.x), F32(@placement.y)) / F32(@pixels_per_kilometer())
  Camera2d { top_left: middle - size * F32(@placement.scale) / 2 - panned, size }
}

pub fn Lens.on_screen(self, place: Vec2) -> Vec2 {
  (place - @camera().top_left) * F32(@pixels_per_kilometer())
}

pub fn Lens.place_under(self, x: F64, y: F64) -> Vec2 {
  @camera().top_left + vec2(F32(x), F32(y)) / F32(@pixels_per_kilometer())
}

// The map can't be dragged out of its frame.
pub fn Lens.follow(edit self, motion: Motion) {
  @placement.follow(motion, min_scale: 1.0, max_scale: closest)
  @placement.x = @placement.x.clamp(@width * (1.0 - @placement.scale), 0.0)
  @placement.y = @placement.y.clamp(@height * (1.0 - @placement.scale), 0.0)
}

test "zooming keeps the place under the pointer where it was" {
  var lens = Lens {}
  place = lens.place_under(300.0, 200.0)
  lens.follow(Motion { x: 300.0, y: 200.0, scale: 2.5 })
  expect (lens.on_screen(place) - vec2(300, 200)).length() < 0.01
  expect lens.pixels_per_kilometer() > 2.0 * Lens {}.pixels_per_kilometer()
}
