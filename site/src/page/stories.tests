import ../plan/planner
import ../plan/railway { Railway }

// The first train is in Orlenne at 20:46, and the second takes 48 minutes to Calvetta.
fn with_connection_at(minute: Int) -> Plan {
  var asked = Railway()
  asked.add_train([:brisolle, :orlenne, :ulmenau], 60)
  asked.add_train([:orlenne, :calvetta], minute)
  asked.add_coach(:brisolle, :calvetta)
  planner.plan(asked)
}

test "the story of a coach that's handed over" {
  plan = with_connection_at(130)
  trip = plan.journeys[0]
  expect outlook(plan, trip) == "1 handover"
  expect verdict(plan, trip) == "Its passengers sleep all the way, and are in Calvetta at 21:58."
  expect change_after(plan, trip, 0) == "Handed over, with 24 min between trains"
  expect [0, 60, 110, 178].map(minute => whereabouts(plan, trip, minute)) == [
    "Boarding in Brisolle",
    "Asleep on the Crimson Arrow",
    "Asleep in Orlenne",
    "Arrived in Calvetta",
  ]
}

test "the story of passengers who are woken" {
  plan = with_connection_at(120)
  trip = plan.journeys[0]
  expect outlook(plan, trip) == "woken at Orlenne"
  expect verdict(plan, trip)
    == "Its passengers are woken to change in Orlenne at 20:46. "
      + "There's no time for the shunting that it would need in Orlenne."
  expect change_after(plan, trip, 0) == "On foot, with 14 min between trains"
  expect whereabouts(plan, trip, 125) == "Sitting up on the Blue Heron"
}

test "the story of a coach with no trains" {
  plan = with_connection_at(100)
  expect outlook(plan, plan.journeys[0]) == "no trains"
  expect whereabouts(plan, plan.journeys[0], 700) == "Still in Brisolle"
}

expect headline(0, 0) == "No through coach ran last night."
expect headline(0, 1) == "0 of 1 coach came in with everyone asleep."
expect headline(3, 3) == "Every coach came in, and nobody was woken."
