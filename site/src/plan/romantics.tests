fn sleepers(asked: Railway) -> Int {
  planner.plan(asked).journeys.count(trip => trip.fate == :sleeps_through)
}

test "the first night has handovers, someone woken and someone with no train" {
  journeys = planner.plan(first_railway()).journeys
  expect journeys.count(trip => trip.fate == :sleeps_through and trip.chain.size > 1) >= 6
  expect journeys.any(trip => trip.fate is :woken(_, _))
  expect journeys.any(trip => trip.fate == :no_connection)
}

test "on the first night all but the last three sleep through, and just the last stays home" {
  journeys = planner.plan(first_railway()).journeys
  expect journeys[..20].all(trip => trip.fate == :sleeps_through)
  expect journeys[20..].map(trip => trip.fate)
    == [:woken(1, :no_time(:ulmenau)), :woken(1, :no_time(:dravna)), :no_connection]
}

test "arranging the cars saves shunting on the first night, and lets more people sleep" {
  var careless = first_railway()
  careless.arranges_cars = false
  expect planner.plan(careless).night.moves.size > planner.plan(first_railway()).night.moves.size
  expect sleepers(careless) < sleepers(first_railway())
}

test "the romantics ask for distant cities, until there are enough coaches" {
  var asked = Railway()
  for seed in 0..50 { _ = ask_for_a_coach(edit asked, seed) }
  expect asked.coaches.size == enough_coaches
  expect asked.coaches.all(coach => continent.distance(coach.from, coach.to) >= distant)
}

test "a romantic's train brings in the coach that was left at home" {
  var asked = first_railway()
  expect draw_a_train(edit asked, planner.plan(first_railway())) is not none
  next_night = planner.plan(asked)
  expect next_night.journeys.last()?.fate == :sleeps_through
  expect draw_a_train(edit asked, next_night) is none
}
