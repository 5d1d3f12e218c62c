// Cars 1, 2 and 3 stand on a track for four, and car 4 on a track for three.
fn small_yard() -> Yard {
  var yard = Yard([4, 3, 2])
  for car in 1..=3 { expect yard.stable(car, 0) }
  expect yard.stable(4, 1)
  yard
}

fn rows(yard: Yard) -> List<List<Car>> { yard.tracks.map(track => track.cars) }

test "a cut keeps its order, and joins the end that it came from" {
  var by_front = small_yard(), by_rear = small_yard()
  expect by_front.shunt(Shunt { from: 0, to: 1, end: :front, count: 2 })
  expect rows(by_front) == [[3], [1, 2, 4], []]
  expect by_rear.shunt(Shunt { from: 0, to: 1, end: :rear, count: 2 })
  expect rows(by_rear) == [[1], [4, 2, 3], []]
}

test "a track takes no more than it has room for" {
  var yard = small_yard()
  expect not yard.shunt(Shunt { from: 0, to: 1, end: :rear, count: 3 })
  expect rows(yard) == [[1, 2, 3], [4], []]
}

test "a number can't be given to two cars" {
  var yard = small_yard()
  expect not yard.stable(2, 2)
  expect yard.track_of(2) == 0
}

test "no shunting loses or doubles a car" (steps: List<(u8, u8, End, u8)>) {
  var yard = small_yard()
  for (from, to, end, count) in steps {
    _ = yard.shunt(Shunt { from: from % 4, to: to % 4, end, count: count % 4 })
  }

  expect yard.tracks.flat_map(track => track.cars).sorted() == [1, 2, 3, 4]
}
