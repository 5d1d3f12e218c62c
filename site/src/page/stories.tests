import ../plan/chains
import ../plan/journey { Fate }
import ../plan/planner
import ../plan/railway { Railway }
import ../plan/samples
import ../rules/continent { City }

test "the story of a coach that's handed over" {
  plan = planner.plan(samples.one_change(130))
  trip = plan.journeys[0]
  expect outlook(plan, trip) == "1 handover"
  expect verdict(plan, trip) == "Its passengers sleep all the way, and are in Calvetta at 21:58."
  expect change_after(plan, trip, 0) == "Handed over, with 24 min between trains"
  expect [0, 60, 110, 178].map(minute => whereabouts(plan, trip, minute)) == [
    "Boarding in Brisolle",
    "Asleep on the Crimson Arrow",
    "Asleep in Orlenne",
    "Arrived in Calvetta",
  ]
}

test "the story of passengers who are woken" {
  plan = planner.plan(samples.one_change(120))
  trip = plan.journeys[0]
  expect outlook(plan, trip) == "woken at Orlenne"
  expect verdict(plan, trip)
    == "Its passengers are woken to change in Orlenne at 20:46. "
      + "There's no time for the shunting that it would need in Orlenne."
  expect change_after(plan, trip, 0) == "On foot, with 14 min between trains"
  expect whereabouts(plan, trip, 125) == "Sitting up on the Blue Heron"
}

test "the story of a coach that its train has no room for" {
  var asked = Railway()
  asked.add_train([:brisolle, :orlenne], 60)
  asked.add_train([:marisola, :calvetta], 120)
  for _ in 0..5 { asked.add_coach(:marisola, :calvetta) }
  plan = planner.plan(asked)
  trip = plan.journeys[4]
  expect outlook(plan, trip) == "left behind" and epilogue(plan, trip) == "left behind"
  expect verdict(plan, trip)
    == "It's left behind in Marisola. With this coach, the Blue Heron would outgrow a platform."
}

// Orlenne's sidings hold sixteen cars. Eight never leave, and eight are set down from Brisolle.
test "the story of passengers whose coach has no siding to be left in" {
  var asked = Railway()
  for leaves in [90, 200] { asked.add_train([:brisolle, :orlenne, :ulmenau], leaves, 64) }
  asked.add_train([:lunedoc, :orlenne, :calvetta], 300)
  for _ in 0..8 {
    asked.add_coach(:orlenne, :kerrow)
    asked.add_coach(:brisolle, :orlenne)
  }

  asked.add_coach(:lunedoc, :orlenne)
  plan = planner.plan(asked)
  expect verdict(plan, plan.journeys[16])
    == "Its passengers are woken to get off in Orlenne at 01:00. "
      + "The sidings of Orlenne have no room to shunt it."
  expect plan.journeys[16].booking.ends_in == :calvetta
}

test "a card tells a handover from a change on foot, when a journey has both" {
  plan = planner.plan(samples.woken_at_second_change())
  trip = plan.journeys[0]
  expect epilogue(plan, trip) == "Ulmenau, 22:00"
  expect change_after(plan, trip, 0) == "Handed over, with 24 min between trains"
  expect change_after(plan, trip, 1) == "On foot, with 10 min between trains"
  expect [179, 180].map(minute => whereabouts(plan, trip, minute))
    == ["Asleep on the Blue Heron", "Sitting up in Ulmenau"]
}

test "the story of a coach with no trains" {
  plan = planner.plan(samples.one_change(100))
  expect outlook(plan, plan.journeys[0]) == "no trains"
  expect whereabouts(plan, plan.journeys[0], 700) == "Still in Brisolle"
  expect verdict(plan, plan.journeys[0])
    == "No chain of trains leads from Brisolle to Calvetta in one night. Draw one."
}

// A coach that's left behind is told about its best chain.
fn would_pass(plan: Plan, trip: Journey, city: City) -> Bool {
  (trains, coach) = (plan.night.trains, trip.coach)
  chain = if trip.chain.is_empty() {
    chains.find(trains, coach.from, coach.to)[0]
  } else {
    trip.chain
  }

  chain.any(
    ride => trains[ride.train].call_at(city) is some(call) and ride.joins <= call <= ride.leaves
  )
}

// Few nights have a reason that's off a coach's way, so each coach is given every reason in turn.
test "a card speaks of its own shunting just in the cities on its way, and elsewhere of others'" {
  set_time_limit(240s)
  plan = planner.plan(samples.busy_railway(u32(each(0..40))))
  for trip in plan.journeys.filter(it => it.fate != :no_connection) {
    for city in City.all {
      (time, room) = if would_pass(plan, trip, city) {
        (
          "There's no time for the shunting that it would need in {city.title}.",
          "The sidings of {city.title} have no room to shunt it.",
        )
      } else {
        (
          "Taking it would leave no time to shunt other coaches in {city.title}.",
          "Taking it would leave no room to shunt other coaches in {city.title}.",
        )
      }

      if trip.chain.is_empty() {
        fate = Fate.turned_away(:no_time(city), :sidings_full(city))
        expect verdict(plan, Journey { ..trip, fate })
          .ends_with(". {time} It couldn't make the whole trip either. {room}")
      } else {
        expect verdict(plan, Journey { ..trip, fate: :woken(1, :no_time(city)) }).ends_with(time)
        expect verdict(plan, Journey { ..trip, fate: :woken(1, :sidings_full(city)) })
          .ends_with(room)
      }
    }
  }
}

expect headline(0, 0) == "No through coach ran last night."
expect headline(0, 1) == "0 of 1 coach came in with everyone asleep."
expect headline(3, 3) == "Every coach came in, and nobody was woken."
