// Where the cities and the lines lie on the map.
import math { pi }
import shading { Vec2, sin, vec2 }
import ../rules/continent { City }

pub fn place_of(city: City) -> Vec2 { vec2(F32(city.x), F32(city.y)) }

pub fn city_near(place: Vec2, reach: F32) -> City? {
  City.all
    .filter(city => (place_of(city) - place).length() <= reach)
    .min_by(city => (place_of(city) - place).length().to_int_clamped())
}

// The point that's `progress` of the way along a winding line, and `aside` of it. Both directions
// of a line have the same bends and the same sides.
pub fn point_on(from: City, to: City, progress: F32, aside: F32 = 0) -> Vec2 {
  (a, b, t) = if Int(from) < Int(to) { (from, to, progress) } else { (to, from, 1 - progress) }
  seed = Int(a) * 41 + Int(b) * 2
  bend = sin(t * pi) * (shading.random(seed) * 36 - 18)
    + sin(t * pi * 2) * (shading.random(seed + 1) * 20 - 10)
  sideways = (place_of(b) - place_of(a)).normalize_or_zero().perpendicular()
  place_of(a).mix(place_of(b), t) + sideways * (bend + aside)
}

pub fn curve(from: City, to: City) -> List<Vec2> {
  List.filled_by(17, k => point_on(from, to, F32(k) / 16))
}

expect (point_on(:orlenne, :ulmenau, 0.25, 3) - point_on(:ulmenau, :orlenne, 0.75, 3)).length()
  < 0.01

expect city_near(vec2(540, 410), 30) == :orlenne and city_near(vec2(640, 350), 30) is none
