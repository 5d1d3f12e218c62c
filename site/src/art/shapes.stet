// Distances from simple outlines, which are negative inside them.
import shading { Vec2, saturate, vec2 }

pub fn box(at: Vec2, left: F32, bottom: F32, right: F32, top: F32, rounding: F32 = 0) -> F32 {
  half = vec2(right - left, top - bottom) / 2
  outside = (at - vec2(left, bottom) - half).abs() - half + rounding
  outside.max(Vec2.zero()).length() + min(max(outside.x, outside.y), 0) - rounding
}

pub fn disc(at: Vec2, x: F32, y: F32, radius: F32) -> F32 { (at - vec2(x, y)).length() - radius }

// How much of a pixel is inside an outline that's this far away.
pub fn cover(distance: F32, pixel_size: F32) -> F32 { saturate(0.5 - distance / pixel_size) }

expect box(vec2(5, 1), 0, 0, 10, 4) == -1 and box(vec2(13, 8), 0, 0, 10, 4) == 5
