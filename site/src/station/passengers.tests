import ../plan/planner
import ../plan/samples

// The first train is in Orlenne at minute 106. The second has stood at the first platform since
// dusk.
fn people(second_leaves: Int, minute: F32) -> List<Person> {
  plan = planner.plan(samples.one_change(second_leaves))
  on_foot(plan, Layout(plan.night, :orlenne), minute)
}

test "woken passengers cross from their own platform to the next train's, and get in" {
  expect people(120, 105).is_empty() and people(120, 120).is_empty()
  expect people(120, 106.2).map(it => (it.feet.y - layout.platform_y(1) - 6).abs() < 2) == [true; 4]
  expect people(120, 115).map(it => (it.feet.y - layout.platform_y(0) - 6).abs() < 2) == [true; 4]
}

test "nobody is on the platform if the coach is handed over" { expect people(130, 115).is_empty() }

// Their coach is the rear one of two cars, so its middle is half a car's length to the left.
test "passengers stay in bed through a handover, and later climb down from their own coach" {
  plan = planner.plan(samples.woken_at_second_change())
  expect on_foot(plan, Layout(plan.night, :orlenne), 110).is_empty()
  party = on_foot(plan, Layout(plan.night, :ulmenau), 180.2)
  expect party.size == 4 and (party.map(it => it.feet.x).sum() / 4 + car_length / 2).abs() < 3
}
