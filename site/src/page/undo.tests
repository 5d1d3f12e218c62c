import sim { always }
import test_tabs { css, wait }
import ./editing { Edit, make }
import ./visiting {
  add_by_name, arranging_switch, forecast, go_to, open_coach, open_page, open_train, send,
  shown_time, switch_arranging, undo_notice,
}

with test_tabs

test "a cleared map has a quiet night, and clearing can be undone until the next change" {
  tab = open_page()
  tab.click("Clear the map")
  wait(2s)
  expect forecast(tab) == ["0", "0", "0", "0"] and tab.is_visible("There are no trains yet.")
  go_to(tab, 8, 0)
  tab.click("Morning report")
  expect tab.is_visible("No through coach ran last night.")
  tab.click("Undo")
  wait(2s)
  expect forecast(tab) == ["20", "2", "1", "61"]

  tab.click("Clear the map")
  add_by_name(tab, "Kerrow", "Halvik")
  expect not tab.is_visible("Undo")
}

test "Clear the map switches the arranging on, and Undo switches it off again" {
  tab = open_page()
  switch_arranging(tab)
  tab.click("Clear the map")
  expect tab.is_checked(arranging_switch)
  tab.click("Undo")
  expect not tab.is_checked(arranging_switch)
  expect forecast(tab) == ["16", "4", "3", "72"]
  tab.click("Undo")
  expect forecast(tab) == ["20", "2", "1", "61"] and undo_notice(tab) is none
}

test "a new coach that takes another's place is undone, and its card goes with it" {
  tab = open_page()
  add_by_name(tab, "Zarakand", "Dravna")
  expect undo_notice(tab) == "Zarakand → Port Avel now stays home."
  tab.click("Undo")
  expect forecast(tab) == ["20", "2", "1", "61"] and tab.count(css(".roster li")) == 23
}

test "Undo brings a timetable back after Start over is pressed twice" {
  tab = open_page()
  send(tab, "Skarne", "Marisola")
  tab.click("Start over")
  tab.click("Start over")
  tab.click("Undo")
  expect tab.is_visible("Skarne → Marisola")
}

test "a Start over that removes nothing leaves an earlier Undo, with the time that it has left" {
  tab = open_page()
  for label in ["Clear the map", "Undo"] { tab.click(label) }
  tab.reload()
  for _ in 0..2 { switch_arranging(tab) }
  wait(6s)
  tab.click("Start over")
  wait(3s)
  expect undo_notice(tab) == "Zarakand → Port Avel is now woken."
  wait(2s)
  expect undo_notice(tab) is none
}

test "removals in a row are undone one at a time, and one that removes nothing isn't counted" {
  set_time_limit(120s)
  tab = open_page()
  send(tab, "Skarne", "Marisola")
  var lists: List<List<Text>> = [tab.texts(css(".roster .name"))]
  removals = [Edit.withdraw, :clear, :start_over]
  for removal in [each(removals), each(removals), Edit.clear] {
    if removal == :withdraw { open_coach(tab, lists.last()?.first() else continue) }
    make(tab, removal)
    tab.click("Send coaches")
    now = tab.texts(css(".roster .name"))
    if lists.last() != now { lists.push(now) }
  }

  for earlier in reverse lists[..lists.size - 1] {
    tab.click("Undo")
    expect tab.texts(css(".roster .name")) == earlier
  }

  expect not tab.is_visible("Undo")
}

test "edits that hurt and removals are undone in one row, which a refusal doesn't end" {
  tab = open_page()
  open_coach(tab, "Kerrow → Zarakand")
  tab.click("Withdraw")
  open_train(tab, "Violet Hour")
  tab.type("Stop in Halvik", "16")
  switch_arranging(tab)
  tab.type("Each stop", "96")
  tab.click("Undo")
  expect forecast(tab) == ["20", "2", "0", "58"]
  expect undo_notice(tab) == "Sarazan → Tolmyr is now woken."
  tab.click("Undo")
  expect tab.value("Stop in Halvik") == "32" and undo_notice(tab) == "It's withdrawn."
  tab.click("Undo")
  expect undo_notice(tab) is none and not tab.is_visible("Back")
  tab.reload()
  expect forecast(tab) == ["20", "2", "1", "61"]
}

test "an Undo that has lapsed isn't offered again after the next" {
  tab = open_page()
  tab.click("Clear the map")
  wait(11s)
  expect not tab.is_visible("Undo")
  tab.click("Start over")
  tab.click("Undo")
  expect forecast(tab) == ["0", "0", "0", "0"] and not tab.is_visible("Undo")
}

test "a tab that's hidden at 08:00 leaves another's Undo alone, and has no evening" {
  set_time_limit(120s)
  hidden = open_page()
  go_to(hidden, 8, 0)
  hidden.click("Play")
  used = open_page()
  hidden.hide()
  wait(25s)
  used.click("Clear the map")
  wait(9s)
  expect forecast(used)[..3] == ["0", "0", "0"]
  used.click("Undo")
  expect forecast(used)[..3] == ["20", "2", "1"] and used.count(css(".roster li")) == 7
  wait(1m)
  used.click("Send coaches")
  expect hidden.is_visible("Night 1") and used.count(css(".roster li")) == 23

  // Once it's shown, it goes back to dusk, and has its evening after the next morning.
  hidden.show()
  wait(2s)
  expect shown_time(hidden).starts_with("19:")
  go_to(hidden, 8, 0)
  wait(29s)
  expect hidden.is_visible("Night 1")
  wait(2s)
  expect hidden.is_visible("Night 2")
}

type Idler = shown | hidden | itself_hidden

// The evening is due five seconds after the change, in the tab that makes it or in another. Start
// over is pressed on the first timetable as it's read back, which removes nothing.
test "no evening that comes by itself, in any tab, cuts an Undo short" {
  set_time_limit(480s)
  (change, idler) = (each(Edit.withdraw, :switch_arranging, :clear, :start_over), each(Idler.all))
  used = open_page()
  for label in ["Clear the map", "Undo"] { used.click(label) }
  used.reload()
  if change == :withdraw { open_coach(used, "Kerrow → Skarne") } else { used.click("Draw trains") }
  used.click("Pause")
  idle = if idler == :itself_hidden { used } else { open_page() }
  go_to(idle, 8, 0)
  idle.click("Play")
  if idler == :hidden { idle.hide() }
  wait(25s)
  make(used, change)
  if idler == :itself_hidden { used.hide() }
  offered = undo_notice(used)
  expect offered is not none or change == :start_over
  always(() => undo_notice(used) == offered, () => wait(9900ms))
}
