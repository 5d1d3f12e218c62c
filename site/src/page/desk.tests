import test_tabs { css, wait }
import ./visiting {
  forecast, open_coach, open_page, open_train, shown_time, switch_arranging, undo_notice,
}

with test_tabs

test "an edit says whom it has woken, and the next, which hurts nobody, says nothing" {
  tab = open_page()
  open_train(tab, "Violet Hour")
  tab.type("Stop in Halvik", "16")
  expect undo_notice(tab) == "Sarazan → Tolmyr is now woken."
  tab.type("Stop in Ulmenau", "48")
  expect tab.count(css("[data-kind]")) == 0
}

// Five coaches are worse off, though one is better off and so only four fewer sleep through.
test "a notice names the first three that are worse off, and counts the others" {
  tab = open_page()
  switch_arranging(tab)
  expect undo_notice(tab)
    == "Ezmerin → Orlenne now stays home. Tolmyr → Brisolle is now woken. "
      + "Zarakand → Skarne is now woken. 2 other coaches are worse off too."
  wait(9s)
  expect tab.is_visible("Undo")
  wait(2s)
  expect not tab.is_visible("Undo")
}

test "a withdrawal says whom it has hurt in its usual notice, but not what was withdrawn" {
  tab = open_page()
  open_coach(tab, "Zarakand → Marisola")
  tab.click("Withdraw")
  expect undo_notice(tab) == "It's withdrawn."
  open_train(tab, "Wild Rose")
  tab.click("Withdraw")
  expect undo_notice(tab)
    == "It's withdrawn. Zarakand → Ulmenau now stays home. "
      + "Zarakand → Skarne now stays home. Tolmyr → Halvik is now woken. "
      + "1 other coach is worse off too."
}

test "Clear the map, Start over, Undo and other tabs don't say who's worse off" {
  (tab, other) = (open_page(), open_page())
  switch_arranging(tab)
  expect other.texts(css("[data-kind]")) == ["The timetable was changed in another tab. ×"]

  // Zarakand → Port Avel only sleeps through while the cars aren't arranged.
  tab.click("Start over")
  expect undo_notice(tab) == "The first timetable is back."
  for _ in 0..2 { tab.click("Undo") }
  expect forecast(tab) == ["20", "2", "1", "61"] and tab.count(css("[data-kind]")) == 0
  tab.click("Clear the map")
  expect undo_notice(tab) == "The map is clear. Draw a train to begin."
}

// A timetable that's read back has its cars numbered afresh.
test "Start over does nothing on a first visit, and only goes to dusk after a reload" {
  tab = open_page()
  tab.click("Start over")
  wait(2s)
  expect shown_time(tab) == "22:48" and tab.count(css("[data-kind]")) == 0
  for label in ["Clear the map", "Undo"] { tab.click(label) }
  tab.reload()
  for label in ["Pause", "Start over"] { tab.click(label) }
  wait(2s)
  expect shown_time(tab) == "19:00" and tab.count(css("[data-kind]")) == 0
}
