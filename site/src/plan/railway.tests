test "a train that can't run is refused, and changes nothing" {
  var asked = Railway()
  expect asked.add_train([:orlenne], 60) fails Refusal.going_nowhere
  expect asked.add_train([:orlenne, :ulmenau], 770) fails Refusal.not_by_morning
  expect asked == Railway()

  asked.add_train([:orlenne, :ulmenau], 60)
  earlier = asked
  expect asked.retime(0, 770, []) fails Refusal.not_by_morning
  expect asked == earlier
}

test "a withdrawn train frees its livery, but never its number" {
  var asked = Railway()
  for _ in 0..most_trains { asked.add_train([:orlenne, :ulmenau], 60) }
  expect asked.add_train([:orlenne, :ulmenau], 60) fails Refusal.too_many_trains

  asked.withdraw(3)
  expect asked.add_train([:orlenne, :ulmenau], 60) == 13
  expect asked.services.last()?.livery == 2
}

test "a city sends only so many coaches" {
  var asked = Railway()
  expect asked.add_coach(:orlenne, :orlenne) fails Refusal.going_nowhere
  for _ in 0..8 { asked.add_coach(:orlenne, :ulmenau) }
  expect asked.add_coach(:orlenne, :dravna) fails Refusal.crowded(:orlenne)
}

test "the railway has only so many coaches" {
  var asked = Railway()
  for k in 0..40 { asked.add_coach(City.all[k % 10], :zarakand) }
  expect asked.add_coach(:zarakand, :orlenne) fails Refusal.too_many_coaches
}
