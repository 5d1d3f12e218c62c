// How the tracks of the whole railway are numbered: every city's sidings, and then the trains.
import ./continent { City }
import ./train { Train }
import ./yard { Yard }

pub const sidings_per_city = 4
pub const siding_room = 4
pub const siding_count = 80

expect siding_count == City.all.size * sidings_per_city

pub fn of_train(train: Int) -> Int { siding_count + train }

pub fn of_siding(city: City, siding: Int) -> Int { Int(city) * sidings_per_city + siding }

pub fn sidings_in(city: City) -> List<Int> {
  List.filled_by(sidings_per_city, k => of_siding(city, k))
}

// Which train a track is, or none for a siding.
pub fn train_on(track: Int) -> Int? {
  if track >= siding_count { track - siding_count } else { none }
}

pub fn city_of_siding(track: Int) -> City { City.all[track / sidings_per_city] }

pub fn empty_yard(trains: [Train]) -> Yard {
  Yard(List.filled(siding_count, Size(siding_room)) + trains.map(train => train.room))
}

// Whether an engine in this city can reach the track for the whole of this time.
pub fn is_within_reach(trains: [Train], track: Int, city: City, from: Int, to: Int) -> Bool {
  if track < siding_count { return track >= 0 and track / sidings_per_city == Int(city) }
  track - siding_count < trains.size and trains[track - siding_count].stands_at(city, from, to)
}
