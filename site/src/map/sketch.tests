import ../plan/railway

fn dragged(is_train: Bool, over: [City?]) -> List<City> {
  var it = Sketch(:kerrow, Vec2.zero(), is_train)
  for city in over { it.drag(Vec2.zero(), city) }
  it.cities
}

test "a route fills in what the pointer skips, and is rubbed out by going back" {
  expect dragged(true, [:orlenne, none]) == [:kerrow, :brisolle, :orlenne]
  expect dragged(true, [:ulmenau, :brisolle, :port_avel]) == [:kerrow, :brisolle, :port_avel]
}

test "a coach is only sent to the city that it's dropped on" {
  expect dragged(false, [:orlenne, :dravna]) == [:kerrow, :dravna]
  expect dragged(false, [:orlenne, none]) == [:kerrow]
}

test "whatever is drawn is a train that can run" (over: List<City?>) {
  route = dragged(true, over)
  var asked = railway.Railway()
  if route.size > 1 { asked.add_train(route, departures.suggest(asked, route)) }
}
