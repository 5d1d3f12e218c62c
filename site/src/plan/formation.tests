const seated = 100

fn long_train() -> Train {
  Train(seated, [:brisolle, :orlenne, :ulmenau, :dravna, :ezmerin], 60, 32) else panic("refused")
}

fn arranged_as_usual(riders: [Rider], pinned: [Car] = []) -> Formation {
  arrange(long_train(), riders, usual_couplings(long_train()), pinned)
}

fn cars(stack: [Rider]) -> List<Car> { stack.map(rider => rider.car) }

test "the coach that leaves first starts on the outside" {
  riders = [Rider { car: 1, joins: 0, leaves: 1 }, Rider { car: 2, joins: 0, leaves: 3 }]
  expect as_booked(long_train(), riders).cost(long_train()) == (0, 4)
  arranged = arranged_as_usual(riders)
  expect cars(arranged.rear) == [2, 1] and arranged.cost(long_train()) == (0, 2)
}

test "a coach that would bury another goes on the other end" {
  riders = [Rider { car: 1, joins: 0, leaves: 2 }, Rider { car: 2, joins: 1, leaves: 3 }]
  arranged = arranged_as_usual(riders)
  expect cars(arranged.rear) == [1] and cars(arranged.front) == [2]
}

test "coaches for the same train ride together, and leave in one move" {
  riders = [
    Rider { car: 1, joins: 0, leaves: 2, onward: 5 },
    Rider { car: 2, joins: 0, leaves: 2, onward: 6 },
    Rider { car: 3, joins: 0, leaves: 2, onward: 5 },
  ]
  expect arranged_as_usual(riders).cost(long_train()) == (0, 2)
}

test "coaches that are coupled in turn break a tie by their stay, or at the rear by booking" {
  riders = [
    Rider { car: 1, joins: 0, leaves: 2, turns_up: 30 },
    Rider { car: 2, joins: 0, leaves: none, turns_up: 30 },
    Rider { car: 3, joins: 0, leaves: 3 },
  ]
  expect cars(arranged_as_usual(riders).rear) == [2, 3, 1]

  var couplings = usual_couplings(long_train())
  couplings[0] = :in_turn_at_the_front
  expect cars(arrange(long_train(), riders, couplings).front) == [3, 2, 1]
  couplings[0] = :in_turn_at_the_rear
  expect cars(arrange(long_train(), riders, couplings).rear) == [3, 1, 2]
}

test "an order that was chosen by hand is kept, however bad" {
  riders = [
    Rider { car: 1, joins: 0, leaves: 1 },
    Rider { car: 2, joins: 0, leaves: 3 },
    Rider { car: 3, joins: 0, leaves: 2 },
  ]
  arranged = arranged_as_usual(riders, pinned: [2, 1, 77, seated])
  expect cars(arranged.front) == [1, 2] and cars(arranged.rear) == [3]
  expect as_booked(long_train(), riders, pinned: [2, 1, seated]) == arranged
}

test "arranging places each coach once, and never does worse than booking order" (
  stays: [(u8, u8); 4],
) {
  riders = List.filled_by(4, k => {
    joins = Int(stays[k].0) % 4
    Rider { car: k, joins, leaves: joins + 1 + Int(stays[k].1) % (4 - joins) }
  })

  arranged = arranged_as_usual(riders)
  expect (cars(arranged.front) + cars(arranged.rear)).sorted() == [0, 1, 2, 3]
  expect arranged.cost(long_train()) <= as_booked(long_train(), riders).cost(long_train())
}
