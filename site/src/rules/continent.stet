// The cities, and the lines between them. x runs east and y runs south, in kilometers.

pub const width = 1600
pub const height = 920
const kilometers_an_hour = 290

// A platform's length is in cars, and doesn't count the engine.
pub table City | title: Str  | code: Str | x: Int | y: Int | platform: Size {
  port_avel    | "Port Avel" | "AVL"     | 130    | 500    | 7
  kerrow       | "Kerrow"    | "KER"     | 230    | 200    | 6
  sarazan      | "Sarazan"   | "SAR"     | 210    | 790    | 6
  brisolle     | "Brisolle"  | "BRI"     | 310    | 390    | 7
  lunedoc      | "Lunedoc"   | "LUN"     | 340    | 620    | 6
  halvik       | "Halvik"    | "HAL"     | 480    | 170    | 6
  orlenne      | "Orlenne"   | "ORL"     | 530    | 400    | 7
  calvetta     | "Calvetta"  | "CAL"     | 560    | 630    | 6
  marisola     | "Marisola"  | "MAR"     | 660    | 820    | 5
  skarne       | "Skarne"    | "SKA"     | 780    | 100    | 5
  ulmenau      | "Ulmenau"   | "ULM"     | 740    | 290    | 7
  ardenz       | "Ardenz"    | "ARD"     | 770    | 520    | 5
  dravna       | "Dravna"    | "DRA"     | 980    | 410    | 7
  ileska       | "Ileska"    | "ILE"     | 1020   | 200    | 6
  belisar      | "Belisar"   | "BEL"     | 1010   | 630    | 6
  verezh       | "Verezh"    | "VER"     | 1230   | 310    | 6
  ezmerin      | "Ezmerin"   | "EZM"     | 1230   | 550    | 7
  ophira       | "Ophira"    | "OPH"     | 1300   | 790    | 6
  tolmyr       | "Tolmyr"    | "TOL"     | 1420   | 160    | 6
  zarakand     | "Zarakand"  | "ZAR"     | 1460   | 470    | 7
}

pub const lines: List<(City, City)> = [
  (:port_avel, :brisolle), (:port_avel, :lunedoc), (:kerrow, :brisolle), (:sarazan, :lunedoc),
  (:brisolle, :orlenne), (:brisolle, :halvik), (:lunedoc, :orlenne), (:lunedoc, :calvetta),
  (:halvik, :ulmenau), (:orlenne, :ulmenau), (:orlenne, :calvetta), (:calvetta, :marisola),
  (:calvetta, :ardenz), (:skarne, :ulmenau), (:ulmenau, :dravna), (:ulmenau, :ardenz),
  (:ulmenau, :ileska), (:ardenz, :dravna), (:ardenz, :belisar), (:dravna, :ileska),
  (:dravna, :belisar), (:dravna, :ezmerin), (:dravna, :verezh), (:ileska, :verezh),
  (:belisar, :ezmerin), (:verezh, :tolmyr), (:verezh, :zarakand), (:ezmerin, :ophira),
  (:ezmerin, :zarakand),
]

pub fn are_joined(a: City, b: City) -> Bool { lines.has((a, b)) or lines.has((b, a)) }

pub fn distance(a: City, b: City) -> Int {
  F64((a.x - b.x).pow(2) + (a.y - b.y).pow(2)).sqrt().to_int_clamped(0, width + height)
}

pub fn running_minutes(a: City, b: City) -> Int {
  (distance(a, b) * 60).ceil_div(kilometers_an_hour)
}

// The shortest way along the lines, with both of its ends, that keeps out of the avoided cities.
pub fn shortest_way(from: City, to: City, avoided: [City] = []) -> List<City>? {
  var frontier: List<(Int, List<City>)> = [(0, [from])], settled = Set.of(avoided)
  loop {
    frontier.sort_by(entry => -entry.0)
    (so_far, way) = try frontier.pop()
    here = way[way.size - 1]
    if here == to { return way }
    settled.add(here)
    for next in City.all {
      if are_joined(here, next) and not settled.has(next) {
        frontier.push((so_far + distance(here, next), way + [next]))
      }
    }
  }
}

// The way goes on from its end to one more city, if it can without coming back to any.
pub fn extended(way: [City], to: City) -> List<City>? {
  so_far = way[..way.size - 1]
  so_far + (try shortest_way(way[so_far.size], to, avoided: so_far))
}
