import ../plan/planner
import ../plan/samples

// The coach is coupled at Brisolle, set down at Orlenne at minute 106, picked up there before 200,
// and in Calvetta at 249. Meanwhile, another is coupled at Dravna.
fn two_coaches() -> Plan {
  var asked = samples.junction(200)
  asked.add_train([:dravna, :verezh], 180)
  asked.add_coach(:brisolle, :calvetta)
  asked.add_coach(:dravna, :verezh)
  planner.plan(asked)
}

test "the director goes to the next shunting, and stays until it's over" {
  plan = two_coaches()
  expect choose(plan, 0, :skarne) == :brisolle
  expect choose(plan, 70, :brisolle) == :orlenne
  expect choose(plan, 113, :orlenne) == :orlenne
  expect choose(plan, 125, :orlenne) == :dravna
}

test "following a coach or a train ignores everything else" {
  plan = two_coaches()
  expect choose(plan, 125, :orlenne, followed: 4) == :orlenne
  expect choose(plan, 210, :orlenne, followed: 4) == :calvetta
  expect choose(plan, 150, :orlenne, followed: 1) == :ulmenau
}

expect choose(two_coaches(), 700, :orlenne) == :calvetta
