test "every city can be reached along the lines" {
  city = each(City.all)
  way = shortest_way(:port_avel, city) else panic("{city.title} is cut off")
  expect way.first() == :port_avel and way.last() == city
  expect every k in 1..way.size { are_joined(way[k - 1], way[k]) }
}

test "a way goes round the cities that it has to avoid" {
  expect shortest_way(:orlenne, :dravna) == [:orlenne, :ulmenau, :dravna]
  expect shortest_way(:orlenne, :dravna, avoided: [:ulmenau])
    == [:orlenne, :calvetta, :ardenz, :dravna]
  expect shortest_way(:orlenne, :skarne, avoided: [:ulmenau]) is none
}

expect Set.of(City.all.map(city => Text(city.code))).size == City.all.size
