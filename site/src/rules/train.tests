test "a train's times follow from its distances and its stops" {
  // The two lines are 220 and 237 kilometers long.
  train = Train(1, [:brisolle, :orlenne, :ulmenau], 60, 32) else panic("refused")
  expect train.calls == [
    Call { city: :brisolle, arrives: 0, departs: 60 },
    Call { city: :orlenne, arrives: 106, departs: 138 },
    Call { city: :ulmenau, arrives: 188, departs: 780 },
  ]
  expect train.stands_at(:orlenne, 106, 138) and not train.stands_at(:orlenne, 131, 139)
}

test "a train is only as long as the shortest platform on its way" {
  expect Train(1, [:calvetta, :ardenz, :dravna], 60, 32)?.room == 5
  expect Train(1, [:orlenne, :ulmenau, :dravna], 60, 32)?.room == 7
}

test "a route has to follow the lines, pass no city twice and end by morning" {
  expect Train(1, [], 60, 32) is none
  expect Train(1, [:orlenne], 60, 32) is none
  expect Train(1, [:orlenne, :dravna], 60, 32) is none
  expect Train(1, [:orlenne, :ulmenau, :orlenne], 60, 32) is none
  expect Train(1, [:brisolle, :orlenne], clock.morning - 46, 32) is not none
  expect Train(1, [:brisolle, :orlenne], clock.morning - 45, 32) is none
}

test "each stop has its own length, and later times follow from it" {
  route: List<City> = [:brisolle, :orlenne, :ulmenau, :dravna]
  train = Train.stopping(1, route, 60, [8, 96]) else panic("refused")
  expect train.calls.map(call => (call.arrives, call.departs))
    == [(0, 60), (106, 114), (164, 260), (316, 780)]
  expect train.stops() == [8, 96]
  expect Train.stopping(1, route, 524, [8, 96]) is not none
  expect Train.stopping(1, route, 525, [8, 96]) is none
}
