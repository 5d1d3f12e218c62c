const seated = 100

// The train reaches Orlenne at minute 106. Its coaches start in Brisolle's first siding.
fn moves_for(rear: List<Rider>, parked: [Car], stop_minutes: Int = 32) -> List<Move> {
  trains = [Train(seated, [:brisolle, :orlenne, :ulmenau], 60, stop_minutes) else panic("refused")]
  var stage = tracks.empty_yard(trains)
  expect stage.stable(seated, tracks.of_train(0))
  for car in parked { expect stage.stable(car, tracks.sidings_in(:brisolle)[0]) }
  work_out(trains, [Formation { rear }], stage)
}

fn times_in(moves: [Move], city: City) -> List<Int> {
  moves.filter(move => move.city == city).map(move => move.starts)
}

const short = Rider { car: 1, joins: 0, leaves: 1 }
const long = Rider { car: 2, joins: 0, leaves: none }

test "a coach at the end comes off in one move, and a buried one takes three" {
  expect times_in(moves_for([long, short], [2, 1]), :orlenne) == [106]
  expect times_in(moves_for([short, long], [1, 2]), :orlenne) == [106, 114, 122]
}

test "a buried coach needs a stop that's long enough for all three" {
  expect moves_for([short, long], [1, 2], stop_minutes: 24).size == 4
  expect moves_for([short, long], [1, 2], stop_minutes: 23) fails Snag.no_time(:orlenne)
}

test "coaches that stand in order are fetched together, and others are dug out" {
  expect times_in(moves_for([long, short], [2, 1]), :brisolle).size == 1
  expect times_in(moves_for([long, short], [1, 2]), :brisolle).size == 2
  expect times_in(moves_for([short], [1, 2]), :brisolle).size == 2
}

// The coach is the innermost of four, and every other siding of Brisolle is full.
test "a coach that can't be dug out for want of a siding isn't said to be short of time" {
  trains = [Train(seated, [:brisolle, :orlenne, :ulmenau], 60, 32) else panic("refused")]
  var stage = tracks.empty_yard(trains)
  expect stage.stable(seated, tracks.of_train(0))
  for k in 0..16 {
    expect stage.stable(k + 1, tracks.sidings_in(:brisolle)[k / 4])
  }

  expect work_out(trains, [Formation { rear: [short] }], stage) fails Snag.sidings_full(:brisolle)
  expect work_out(trains, [Formation { front: [short] }], stage).size == 2
}
