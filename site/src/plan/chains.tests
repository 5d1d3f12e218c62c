fn make(route: [City], leaves: Int) -> Train { Train(0, route, leaves, 32) else panic("refused") }

// This reaches Orlenne at minute 106, and Ulmenau at 188.
fn eastbound() -> Train { make([:brisolle, :orlenne, :ulmenau], 60) }

test "a chain changes where two trains meet" {
  trains = [eastbound(), make([:orlenne, :calvetta, :marisola], 150)]
  expect find(trains, :brisolle, :marisola)
    == [[Ride { train: 0, joins: 0, leaves: 1 }, Ride { train: 1, joins: 0, leaves: 2 }]]
}

test "nobody can ride a train backward, or catch one that has gone" {
  expect find([eastbound()], :ulmenau, :brisolle).is_empty()
  expect find([eastbound(), make([:orlenne, :calvetta], 109)], :brisolle, :calvetta).is_empty()
  expect find([eastbound(), make([:orlenne, :calvetta], 110)], :brisolle, :calvetta).size == 1
}

test "a later train with time for a handover is tried before an earlier one without" {
  trains = [eastbound(), make([:orlenne, :calvetta], 121), make([:orlenne, :calvetta], 122)]
  expect find(trains, :brisolle, :calvetta).map(chain => chain[1].train) == [2, 1]
}

test "a direct train is tried before a quicker change" {
  trains = [
    eastbound(),
    make([:orlenne, :calvetta], 130),
    make([:brisolle, :orlenne, :calvetta], 400),
  ]
  expect find(trains, :brisolle, :calvetta)[0] == [Ride { train: 2, joins: 0, leaves: 2 }]
}
