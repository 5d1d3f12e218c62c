import ../plan/planner
import ../plan/samples

test "a coach wears its last train's color, and is lit only while it has passengers" {
  var asked = samples.woken_at_second_change()
  (woken, stays_home) = (asked.coaches[0].number, asked.add_coach(:kerrow, :ophira))
  plan = planner.plan(asked)
  expect car(plan, woken, 0).paint == engine(plan, 2).paint
  expect car(plan, woken, 0).paint != engine(plan, 0).paint
  expect car(plan, woken, 179).lamps == 1 and car(plan, woken, 185).lamps == 0
  expect car(plan, stays_home, 179).paint == unpainted and car(plan, stays_home, 179).lamps == 0
}
