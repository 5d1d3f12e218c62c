import ../plan/planner
import ../plan/railway { Railway }

test "the work on a buried coach is told move by move" {
  var asked = Railway()
  asked.arranges_cars = false
  asked.add_train([:brisolle, :orlenne, :ulmenau], 60)
  asked.add_coach(:brisolle, :orlenne)
  asked.add_coach(:brisolle, :ulmenau)
  plan = planner.plan(asked)
  expect [105, 106, 114, 122, 130].map(minute => work_in(plan, :orlenne, minute)) == [
    "The next move is at 20:46.",
    "Moving the Ulmenau coach out of the way.",
    "Taking the Orlenne coach off the rear of the Crimson Arrow.",
    "Coupling the Ulmenau coach to the rear of the Crimson Arrow.",
    "The night's shunting is done.",
  ]
  expect call_times(plan, 0, 1) == "20:46–21:18, shunting 24 min"
  expect call_times(plan, 0, 2) == "arrives 22:08"
  expect work_in(plan, :skarne, 0) == "There's no shunting here tonight."
}

expect listed(["a"]) == "a" and listed(["a", "b", "c"]) == "a, b and c"
