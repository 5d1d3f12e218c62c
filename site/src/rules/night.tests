// Train 1 takes coach 9 from Brisolle at minute 60, brings it into Orlenne at 106, and stays until
// 138. Train 2 takes it on to Calvetta.
const coach = 9
const home_siding = tracks.sidings_in(:brisolle)[0]

const through = Booking {
  car: coach,
  home: :brisolle,
  rides: [Ride { train: 0, joins: 0, leaves: 1 }, Ride { train: 1, joins: 0, leaves: 1 }],
  ends_in: :calvetta,
}

fn two_trains(second_leaves: Int) -> List<Train> {
  [
    Train(1, [:brisolle, :orlenne, :ulmenau], 60, 32) else panic("refused"),
    Train(2, [:orlenne, :calvetta], second_leaves, 32) else panic("refused"),
  ]
}

fn at_dusk(trains: [Train], coach_track: Int = home_siding) -> Yard {
  var stage = tracks.empty_yard(trains)
  expect stage.stable(1, tracks.of_train(0)) and stage.stable(2, tracks.of_train(1))
  expect stage.stable(coach, coach_track)
  stage
}

const coupling = Move {
  city: :brisolle,
  starts: 40,
  train: 0,
  shunt: Shunt { from: home_siding, to: tracks.of_train(0), end: :rear, count: 1 },
}

fn handover(set_down: Int, picked_up: Int, yard_city: City = :orlenne) -> List<Move> {
  siding = tracks.sidings_in(yard_city)[0]
  off = Shunt { from: tracks.of_train(0), to: siding, end: :rear, count: 1 }
  on = Shunt { from: siding, to: tracks.of_train(1), end: :front, count: 1 }
  [
    Move { city: :orlenne, starts: set_down, train: 0, shunt: off },
    Move { city: :orlenne, starts: picked_up, train: 1, shunt: on },
  ]
}

// These moves are made after the coach has been coupled to the first train.
fn approved(moves: [Move], second_leaves: Int, booking: Booking = through) -> Night? {
  trains = two_trains(second_leaves)
  approve(trains, at_dusk(trains), [coupling] + moves, [booking])
}

test "a handover with just enough time is approved, and each move counts when it ends" {
  night = approved(handover(106, 114), 122) else panic("refused")
  expect night.cars_of(0, 113) == [1, coach] and night.cars_of(0, 114) == [1]
  expect night.cars_of(1, 121) == [2] and night.cars_of(1, 122) == [coach, 2]
}

test "a handover is refused if it's a minute short" {
  expect approved(handover(106, 114), 121) is none
  expect approved(handover(105, 114), 122) is none
  expect approved(handover(106, 113), 122) is none
  expect approved(handover(130, 140), 200) is not none
  expect approved(handover(131, 140), 200) is none
}

test "a booking is refused without all of its moves" {
  expect approved([], 200) is none
  expect approved(handover(106, 114)[..1], 200) is none
}

test "a coach can't wait in another city's siding, or be reported in the wrong city" {
  expect approved(handover(106, 114, yard_city: :dravna), 200) is none
  expect approved(handover(106, 114), 200, booking: Booking { ..through, ends_in: :ulmenau })
    is none
}

test "a coach can't go straight from one train to another" {
  across = Shunt { from: tracks.of_train(0), to: tracks.of_train(1), end: :rear, count: 1 }
  move = Move { city: :orlenne, starts: 106, train: each(0, 1), shunt: across }
  expect approved([move], 200) is none
}

test "a seated car can't leave its train, even if it's put back" {
  siding = tracks.sidings_in(:orlenne)[1]
  off = Shunt { from: tracks.of_train(1), to: siding, end: :rear, count: 1 }
  back = Shunt { ..off, from: off.to, to: off.from }
  outing: List<Move> = [
    Move { city: :orlenne, starts: 70, train: 1, shunt: off },
    Move { city: :orlenne, starts: 78, train: 1, shunt: back },
  ]
  expect approved(outing + handover(106, 114), 200) is none
}

test "a move is made for the train that it couples or uncouples" {
  var moves = handover(106, 114)
  moves[moves.size - 1].train = each(-1, 0, 2)
  expect approved(moves, 200) is none
}

// The coach is moved from one of Orlenne's sidings to another, after the first train has left.
fn by_way_of_two_sidings(train: Int) -> Night? {
  var moves = handover(106, 160)
  sidings = tracks.sidings_in(:orlenne)
  aside = Shunt { from: sidings[0], to: sidings[1], end: :front, count: 1 }
  moves[moves.size - 1].shunt.from = aside.to
  moves.insert(moves.size - 1, Move { city: :orlenne, starts: 150, train, shunt: aside })
  approved(moves, 200)
}

test "a move between sidings is made for a train that's standing in that city" {
  expect by_way_of_two_sidings(1) is not none
  expect by_way_of_two_sidings(each(-1, 0, 2)) is none
}

test "a coach begins in a siding of its home city, and not in a train or elsewhere" {
  trains = two_trains(200)
  expect approve(trains, at_dusk(trains, coach_track: tracks.of_train(0)), handover(106, 114), [
    through,
  ]) is none

  staying = Booking { car: coach, home: :brisolle, rides: [], ends_in: :brisolle }
  expect approve(trains, at_dusk(trains), [], [staying]) is not none
  expect approve(trains, at_dusk(trains), [], [Booking { ..staying, home: :kerrow }]) is none
}

test "a coach can't make a ride that its booking leaves out" {
  rides: List<Ride> = each([], through.rides[..1], through.rides[1..], through.rides.reversed())
  expect approved(handover(106, 114), 200, booking: Booking { ..through, rides }) is none
}

test "rides join up only where and when one train can be left for another" {
  (first, second) = (through.rides[0], through.rides[1])
  expect leads(two_trains(106), [first, second], :brisolle, :calvetta)
  expect not leads(two_trains(105), [first, second], :brisolle, :calvetta)
  expect not leads(two_trains(200), [Ride { ..first, leaves: 2 }, second], :brisolle, :calvetta)
  expect not leads(
    two_trains(200),
    [first, Ride { ..first, joins: 1, leaves: 2 }],
    :brisolle,
    :ulmenau,
  )
}

test "a ride has to be in the timetable, and to go forward" {
  ride = each(
    Ride { train: -1, joins: 0, leaves: 1 },
    Ride { train: 2, joins: 0, leaves: 1 },
    Ride { train: 0, joins: -1, leaves: 1 },
    Ride { train: 0, joins: 0, leaves: 3 },
    Ride { train: 0, joins: 1, leaves: 1 },
    Ride { train: 0, joins: 1, leaves: 0 },
  )
  expect every from in City.all {
    every to in City.all { not leads(two_trains(200), [ride], from, to) }
  }
}

// The train takes a coach that's only booked to stay at home as far as Orlenne, and another brings
// it back. So it begins and ends in the right city.
test "a coach can't go for a ride that it isn't booked on, even if it comes back" {
  trains = [two_trains(200)[0], Train(2, [:orlenne, :brisolle], 200, 32) else panic("refused")]
  moves = [coupling] + handover(106, 114)
  there_and_back = Booking { ..through, ends_in: :brisolle }
  expect approve(trains, at_dusk(trains), moves, [there_and_back]) is not none
  expect approve(trains, at_dusk(trains), moves, [Booking { ..there_and_back, rides: [] }]) is none
}

test "every coach has just one booking, even if it never moves" {
  trains = two_trains(200)
  staying = Booking { car: coach, home: :brisolle, rides: [], ends_in: :brisolle }
  expect approve(trains, at_dusk(trains), [], []) is none
  expect approve(trains, at_dusk(trains), [], [staying, staying]) is none
}
