// Where every car stands, and the one way that this can change. A track is a train or a siding.
// Other modules can't write a Yard's fields, so the rules here hold whatever they do.

// A car is known by the number that's painted on it.
pub type Car = Int

pub type End = front | rear

// The cars are listed from the front, and `room` is the most that the track can hold.
pub data Track { cars: List<Car>, room: Size }

// An engine draws `count` cars off one end of a track, and pushes them onto that end of another.
pub data Shunt { from: Int, to: Int, end: End, count: Int }

pub type Yard { pub readonly tracks: List<Track>, pub readonly stock: List<Car> }
  // Each car of the stock stands in exactly one place, and there are no other cars.
  claim every car: Car {
    @tracks.sum(track => track.cars.count_of(car)) == (if @stock.has(car) { 1 } else { 0 })
  }
  claim every track in @tracks { track.cars.size <= track.room }

// A yard of empty tracks, which have these lengths.
pub fn Yard.new(rooms: [Size]) -> Yard {
  claim result.stock.is_empty() and result.tracks.size == rooms.size
  claim every k, track in result.tracks { track.room == rooms[k] }

  Yard { tracks: rooms.map(room => Track { cars: [], room }), stock: [] }
}

pub fn Yard.space_on(self, track: Int) -> Int { @tracks[track].room - @tracks[track].cars.size }

pub fn Yard.track_of(self, car: Car) -> Int? { @tracks.find_where(track => track.cars.has(car)) }

// Stands a new car at the rear of a track. It's refused if the number is taken or there's no room.
pub fn Yard.stable(edit self, car: Car, track: Int) -> Bool {
  require 0 <= track < @tracks.size
  claim result == (not (old @stock).has(car) and (old self).space_on(track) > 0)
  claim if result { @stock == old @stock + [car] } else { identical(self, old self) }

  if @stock.has(car) or @space_on(track) <= 0 { return false }
  @tracks[track].cars.push(car)
  @stock.push(car)
  true
}

pub fn Yard.allows(self, shunt: Shunt) -> Bool {
  0 <= shunt.from < @tracks.size
    and 0 <= shunt.to < @tracks.size
    and shunt.from != shunt.to
    and 0 < shunt.count <= @tracks[shunt.from].cars.size
    and shunt.count <= @space_on(shunt.to)
}

// The cars that a shunt would take, from front to rear.
pub fn Yard.cut(self, shunt: Shunt) -> [Car] {
  cars = @tracks[shunt.from].cars
  match shunt.end {
    :front => cars[..shunt.count]
    :rear => cars[cars.size - shunt.count..]
  }
}

// The two yards differ by this shunt and by nothing else. One track has lost cars from an end, the
// other has gained the same cars at that end, and no car has passed another.
pub spec fn differ_by(earlier: Yard, later: Yard, shunt: Shunt) -> Bool {
  if not earlier.allows(shunt) or later.tracks.size != earlier.tracks.size { return false }
  (source, target) = (earlier.tracks[shunt.from].cars, earlier.tracks[shunt.to].cars)
  (left, joined) = (later.tracks[shunt.from].cars, later.tracks[shunt.to].cars)
  is_handed_over = match shunt.end {
    :front => left == source[shunt.count..] and joined == source[..shunt.count] + target
    :rear => left == source[..source.size - shunt.count]
      and joined == target + source[source.size - shunt.count..]
  }

  is_handed_over and later.stock == earlier.stock and every k, track in earlier.tracks {
    later.tracks[k].room == track.room
      and (k == shunt.from or k == shunt.to or later.tracks[k].cars == track.cars)
  }
}

pub fn Yard.shunt(edit self, shunt: Shunt) -> Bool {
  claim result == (old self).allows(shunt)
  claim if result { differ_by(old self, self, shunt) } else { identical(self, old self) }

  if not @allows(shunt) { return false }
  (source, target) = (@tracks[shunt.from].cars, @tracks[shunt.to].cars)
  kept = source.size - shunt.count
  (left, joined): (List<Car>, List<Car>) = match shunt.end {
    :front => (source[shunt.count..], source[..shunt.count] + target)
    :rear => (source[..kept], target + source[kept..])
  }

  @tracks[shunt.from].cars = left
  @tracks[shunt.to].cars = joined
  true
}
