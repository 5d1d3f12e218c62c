// Train 1 brings coach 9 into Orlenne at minute 106, and stays until 138. Train 2 takes it on to
// Calvetta.
const coach = 9

fn two_trains(second_leaves: Int) -> List<Train> {
  [
    Train(1, [:brisolle, :orlenne, :ulmenau], 60, 32) else panic("refused"),
    Train(2, [:orlenne, :calvetta], second_leaves, 32) else panic("refused"),
  ]
}

fn at_dusk(trains: [Train]) -> Yard {
  var stage = tracks.empty_yard(trains)
  expect stage.stable(1, tracks.of_train(0)) and stage.stable(2, tracks.of_train(1))
  expect stage.stable(coach, tracks.of_train(0))
  stage
}

fn handover(set_down: Int, picked_up: Int, yard_city: City = :orlenne) -> List<Move> {
  siding = tracks.sidings_in(yard_city)[0]
  off = Shunt { from: tracks.of_train(0), to: siding, end: :rear, count: 1 }
  on = Shunt { from: siding, to: tracks.of_train(1), end: :front, count: 1 }
  [
    Move { city: :orlenne, starts: set_down, train: 0, shunt: off },
    Move { city: :orlenne, starts: picked_up, train: 1, shunt: on },
  ]
}

fn approved(moves: [Move], second_leaves: Int, ends_in: City = :calvetta) -> Night? {
  trains = two_trains(second_leaves)
  rides: List<Ride> = [
    Ride { train: 0, joins: 0, leaves: 1 },
    Ride { train: 1, joins: 0, leaves: 1 },
  ]
  approve(trains, at_dusk(trains), moves, [Booking { car: coach, rides, ends_in }])
}

test "a handover with just enough time is approved, and each move counts when it ends" {
  night = approved(handover(106, 114), 122) else panic("refused")
  expect night.cars_of(0, 113) == [1, coach] and night.cars_of(0, 114) == [1]
  expect night.cars_of(1, 121) == [2] and night.cars_of(1, 122) == [coach, 2]
}

test "a handover is refused if it's a minute short" {
  expect approved(handover(106, 114), 121) is none
  expect approved(handover(105, 114), 122) is none
  expect approved(handover(106, 113), 122) is none
  expect approved(handover(130, 140), 200) is not none
  expect approved(handover(131, 140), 200) is none
}

test "a booking is refused without all of its moves" {
  expect approved([], 200) is none
  expect approved(handover(106, 114)[..1], 200) is none
}

test "a coach can't wait in another city's siding, or be reported in the wrong city" {
  expect approved(handover(106, 114, yard_city: :dravna), 200) is none
  expect approved(handover(106, 114), 200, ends_in: :ulmenau) is none
}

test "a coach can't go straight from one train to another" {
  across = Shunt { from: tracks.of_train(0), to: tracks.of_train(1), end: :rear, count: 1 }
  move = Move { city: :orlenne, starts: 106, train: each(0, 1), shunt: across }
  expect approved([move], 200) is none
}

test "a seated car can't leave its train, even if it's put back" {
  siding = tracks.sidings_in(:orlenne)[1]
  off = Shunt { from: tracks.of_train(1), to: siding, end: :rear, count: 1 }
  back = Shunt { ..off, from: off.to, to: off.from }
  outing: List<Move> = [
    Move { city: :orlenne, starts: 70, train: 1, shunt: off },
    Move { city: :orlenne, starts: 78, train: 1, shunt: back },
  ]
  expect approved(outing + handover(106, 114), 200) is none
}

test "a move is made for the train that it couples or uncouples" {
  var moves = handover(106, 114)
  moves[moves.size - 1].train = each(-1, 0, 2)
  expect approved(moves, 200) is none
}

// The coach is moved from one of Orlenne's sidings to another, after the first train has left.
fn by_way_of_two_sidings(train: Int) -> Night? {
  var moves = handover(106, 160)
  sidings = tracks.sidings_in(:orlenne)
  aside = Shunt { from: sidings[0], to: sidings[1], end: :front, count: 1 }
  moves[moves.size - 1].shunt.from = aside.to
  moves.insert(moves.size - 1, Move { city: :orlenne, starts: 150, train, shunt: aside })
  approved(moves, 200)
}

test "a move between sidings is made for a train that's standing in that city" {
  expect by_way_of_two_sidings(1) is not none
  expect by_way_of_two_sidings(each(-1, 0, 2)) is none
}
