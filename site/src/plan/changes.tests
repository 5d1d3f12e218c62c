import ../rules/clock

// It runs for 152 minutes, and stops in Orlenne and Ulmenau.
fn one_train(stops: List<Int>) -> Railway {
  var asked = Railway()
  asked.add_train_stopping([:brisolle, :orlenne, :ulmenau, :dravna], 60, stops)
  asked
}

// The train's departure and stops after the change.
fn times_after(asked: Railway, change: Change) -> (Int, List<Int>) {
  var changed = copy asked
  change.make(edit changed)
  (changed.trains()[0].calls[0].departs, changed.trains()[0].stops())
}

test "a train may leave at any other time on its card, with the stops that it has" {
  asked = one_train([24, 88])
  times = retimings(asked).filter(it => it is :departure(_, _)).map(it => times_after(asked, it))
  expect times.map(it => it.0) == [30, 40, 50] + List.filled_by(45, k => 70 + k * 10)
  expect times.all(it => it.1 == [24, 88])
}

test "either stop may have any of the eleven other lengths" {
  asked = one_train([24, 88])
  times =
    retimings(asked).filter(it => it is :stop_length(_, _, _)).map(it => times_after(asked, it))
  expect times.size == 22 and times.all(it => it.0 == 60 and (it.1[0] == 24) != (it.1[1] == 88))
  expect times[0].1 == [8, 88] and times[21].1 == [24, 96]
}

test "minutes move either way between neighbors, while both stay from 8 to 96" {
  asked = one_train([24, 88])
  moves = retimings(asked)
    .filter(it => it is :minutes_moved(_, _, _, _))
    .sorted_by(it => times_after(asked, it).1[0])
  expect moves.map(it => times_after(asked, it).1[0]) == [16, 32, 40, 48, 56, 64, 72, 80, 88, 96]
  expect moves.all(it => times_after(asked, it).1.sum() == 112)
  expect moves.map(it => it.minutes(asked)) == [8, 8, 16, 24, 32, 40, 48, 56, 64, 72]
}

// The way takes 96 minutes, and the stop 32.
test "a new train goes the shortest way, at any time that gets it in by morning" {
  all = new_trains(Coach { number: 1, from: :brisolle, to: :ulmenau, siding: 0 })
  route: List<City> = [:brisolle, :orlenne, :ulmenau]
  expect all.first() == Change.new_train(route, clock.at(19, 30))
  expect all.last() == Change.new_train(route, clock.at(5, 50)) and all.size == 63
}
