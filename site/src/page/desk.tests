import random
import sim { always }
import test_tabs { css, wait }
import ../rules/continent
import ./editing { Edit, make }
import ./visiting {
  add_by_name, arranging_switch, company_switch, forecast, go_to, moves_on_stage, open_coach,
  open_page, open_train, send, shown_time, switch_arranging, tool_in_hand, undo_notice,
}

with test_tabs

test "the next evening comes by itself, but not while the clock is paused" {
  tab = open_page()
  go_to(tab, 8, 0)
  wait(40s)
  expect tab.is_visible("Night 1")
  tab.click("Play")
  wait(22s)
  expect tab.is_visible("Night 2") and shown_time(tab).starts_with("19:")
}

test "other romantics add a train and a coach each evening, if they're let in" {
  tab = open_page()
  go_to(tab, 8, 0)
  tab.click("Next evening")
  expect tab.is_visible("A romantic has drawn a new train, the Golden Oriole.")
  expect tab.count(css(".roster li")) == 24

  tab.click(company_switch)
  go_to(tab, 8, 0)
  tab.click("Next evening")
  expect tab.is_visible("Night 3") and tab.count(css(".roster li")) == 24
}

test "the timetable is still there after a reload" {
  tab = open_page()
  add_by_name(tab, "Skarne", "Marisola")
  tab.reload()
  expect tab.count(css(".roster li")) == 24 and tab.is_visible("Skarne → Marisola")
  tab.click("Start over")
  tab.reload()
  expect forecast(tab) == ["20", "2", "1", "61"]
}

test "a cleared map has a quiet night, and clearing can be undone until the next change" {
  tab = open_page()
  tab.click("Clear the map")
  wait(2s)
  expect forecast(tab) == ["0", "0", "0", "0"] and tab.is_visible("There are no trains yet.")
  go_to(tab, 8, 0)
  tab.click("Morning report")
  expect tab.is_visible("No through coach ran last night.")
  tab.click("Undo")
  wait(2s)
  expect forecast(tab) == ["20", "2", "1", "61"]

  tab.click("Clear the map")
  add_by_name(tab, "Kerrow", "Halvik")
  expect not tab.is_visible("Undo")
}

test "a change in another tab closes the card, withdraws the Undo and keeps the minute" {
  (first, second) = (open_page(), open_page())
  add_by_name(first, "Skarne", "Marisola")
  first.click("Withdraw")
  wait(2s)
  go_to(first, 0, 18)
  open_coach(first, "Port Avel → Tolmyr")
  expect first.is_visible("Undo") and first.is_visible("Withdraw")

  switch_arranging(second)
  expect first.is_visible("The timetable was changed in another tab.")
  expect not first.is_visible("Undo") and not first.is_visible("Withdraw")
  expect shown_time(first) == "00:18" and moves_on_stage(first) == 61
  wait(2s)
  expect shown_time(first) == "00:18" and moves_on_stage(first) == 72
}

test "a tab that's left to play doesn't throw away a coach that was sent in another" {
  (used, idle) = (open_page(), open_page())
  add_by_name(used, "Skarne", "Marisola")
  wait(2s)
  go_to(idle, 8, 0)
  idle.click("Play")
  wait(35s)
  expect idle.is_visible("Night 2")
  used.reload()
  expect used.is_visible("Skarne → Marisola")
}

test "a tab that's left to play doesn't close a card that's open in another" {
  set_time_limit(120s)
  (used, idle) = (open_page(), open_page())
  open_coach(used, "Kerrow → Skarne")
  go_to(idle, 8, 0)
  idle.click("Play")
  wait(35s)
  expect idle.is_visible("Night 2")
  expect used.texts(css(".details h2")) == ["Kerrow → Skarne"]
}

test "a tab that's hidden at 08:00 leaves another's Undo alone, and has no evening" {
  set_time_limit(120s)
  hidden = open_page()
  go_to(hidden, 8, 0)
  hidden.click("Play")
  used = open_page()
  hidden.hide()
  wait(25s)
  used.click("Clear the map")
  wait(9s)
  expect forecast(used)[..3] == ["0", "0", "0"]
  used.click("Undo")
  expect forecast(used)[..3] == ["20", "2", "1"] and used.count(css(".roster li")) == 7
  wait(1m)
  used.click("Send coaches")
  expect hidden.is_visible("Night 1") and used.count(css(".roster li")) == 23

  // Once it's shown, it goes back to dusk, and has its evening after the next morning.
  hidden.show()
  wait(2s)
  expect shown_time(hidden).starts_with("19:")
  go_to(hidden, 8, 0)
  wait(29s)
  expect hidden.is_visible("Night 1")
  wait(2s)
  expect hidden.is_visible("Night 2")
}

type Idler = shown | hidden | itself_hidden

// The evening is due five seconds after the change, in the tab that makes it or in another. Start
// over is pressed on the first timetable as it's read back, which removes nothing.
test "no evening that comes by itself, in any tab, cuts an Undo short" {
  set_time_limit(480s)
  (change, idler) = (each(Edit.withdraw, :switch_arranging, :clear, :start_over), each(Idler.all))
  used = open_page()
  for label in ["Clear the map", "Undo"] { used.click(label) }
  used.reload()
  if change == :withdraw { open_coach(used, "Kerrow → Skarne") } else { used.click("Draw trains") }
  used.click("Pause")
  idle = if idler == :itself_hidden { used } else { open_page() }
  go_to(idle, 8, 0)
  idle.click("Play")
  if idler == :hidden { idle.hide() }
  wait(25s)
  make(used, change)
  if idler == :itself_hidden { used.hide() }
  offered = undo_notice(used)
  expect offered is not none or change == :start_over
  always(() => undo_notice(used) == offered, () => wait(9900ms))
}

// The cars are numbered afresh as another tab's timetable is read.
test "any card stays on its own coach or train, as the evenings of another tab add to them" {
  set_time_limit(240s)
  (label, row) = (each("Send coaches", "Draw trains"), each("first-child", "last-child"))
  (used, idle) = (open_page(), open_page())
  used.click(label)
  for _ in 0..2 {
    used.click(css(".roster li:{row} button"))
    title = used.texts(css(".details h2"))
    go_to(idle, 8, 0)
    idle.click("Next evening")
    wait(2s)
    expect forecast(used) == forecast(idle) and forecast(used) != ["20", "2", "1", "61"]
    expect used.texts(css(".details h2")) == title and tool_in_hand(used) == label
    used.click("Back")
  }
}

type Step = send_coach | withdraw_oldest | next_evening | reload

// These coaches go between neighbors, which no romantic asks for. Tabs are slow to open, so there
// are a few long visits.
test "every tab has just the coaches that were sent and not withdrawn, in whichever tab" {
  set_time_limit(240s)
  var rng = random.new(each(0..4))
  tabs = [open_page(), open_page()]
  titles = continent.lines.map(line => "{line.0.title} → {line.1.title}")
  tabs[0].click("Clear the map")
  tabs[0].click("Send coaches")
  var sent = List<Text>()
  for k in 0..24 {
    wait(2s)
    tab = tabs[rng.below(2)]
    match Step.all[rng.below(Step.all.size)] {
      :send_coach => {
        send(tab, continent.lines[k].0.title, continent.lines[k].1.title)
        sent.push(titles[k])
      }
      :withdraw_oldest => if not sent.is_empty() {
        open_coach(tab, sent.remove(0))
        tab.click("Withdraw")
      }
      :next_evening => {
        go_to(tab, 8, 0)
        tab.click("Next evening")
      }
      :reload => {
        tab.reload()
        tab.click("Pause")
      }
    }

    for it in tabs {
      expect it.texts(css(".roster .name")).filter(name => titles.has(name)).sorted()
        == sent.sorted()
    }
  }
}

test "Undo brings a timetable back after Start over is pressed twice" {
  tab = open_page()
  send(tab, "Skarne", "Marisola")
  tab.click("Start over")
  tab.click("Start over")
  tab.click("Undo")
  expect tab.is_visible("Skarne → Marisola")
}

test "removals in a row are undone one at a time, and one that removes nothing isn't counted" {
  set_time_limit(120s)
  tab = open_page()
  send(tab, "Skarne", "Marisola")
  var lists: List<List<Text>> = [tab.texts(css(".roster .name"))]
  removals = [Edit.withdraw, :clear, :start_over]
  for removal in [each(removals), each(removals), Edit.clear] {
    if removal == :withdraw { open_coach(tab, lists.last()?.first() else continue) }
    make(tab, removal)
    tab.click("Send coaches")
    now = tab.texts(css(".roster .name"))
    if lists.last() != now { lists.push(now) }
  }

  for earlier in reverse lists[..lists.size - 1] {
    tab.click("Undo")
    expect tab.texts(css(".roster .name")) == earlier
  }

  expect not tab.is_visible("Undo")
}

test "an Undo that has lapsed isn't offered again after the next" {
  tab = open_page()
  tab.click("Clear the map")
  wait(11s)
  expect not tab.is_visible("Undo")
  tab.click("Start over")
  tab.click("Undo")
  expect forecast(tab) == ["0", "0", "0", "0"] and not tab.is_visible("Undo")
}

test "romantics who were switched off leave the timetable alone after a reload" {
  tab = open_page()
  tab.click(company_switch)
  tab.reload()
  go_to(tab, 8, 0)
  tab.click("Next evening")
  expect tab.is_visible("Night 2") and tab.count(css(".roster li")) == 23
}

test "every switch stays as it was put, in another tab and after a reload" {
  (tab, other) = (open_page(), open_page())
  labels = tab.texts(css("label:has([role=switch])"))
  expect not labels.is_empty()
  for label in labels + labels {
    is_on = not tab.is_checked(label)
    tab.click(label)
    tab.reload()
    expect tab.is_checked(label) == is_on and other.is_checked(label) == is_on
  }
}

// No line joins these two cities, though one might have in another version of the page.
test "a saved timetable that can't be run is set aside, and isn't written over" {
  saved = `{"trains":[{"route":["kerrow","halvik"],"leaves":90,"stop_minutes":32,"livery":0,`
    + `"order":[]}],"coaches":[],"arranges_cars":true}`
  tab = open_page()
  tab.store(:local, "railway", saved)
  tab.reload()
  expect forecast(tab) == ["20", "2", "1", "61"]
  go_to(tab, 8, 0)
  tab.click("Next evening")
  expect tab.stored(:local, "railway.unread") == saved
}

test "an edit says whom it has woken, and the next, which hurts nobody, says nothing" {
  tab = open_page()
  open_train(tab, "Violet Hour")
  tab.type("Stop in Halvik", "16")
  expect undo_notice(tab) == "Sarazan → Tolmyr is now woken."
  tab.type("Stop in Ulmenau", "48")
  expect tab.count(css("[data-kind]")) == 0
}

// Five coaches are worse off, though one is better off and so only four fewer sleep through.
test "a notice names the first three that are worse off, and counts the others" {
  tab = open_page()
  switch_arranging(tab)
  expect undo_notice(tab)
    == "Ezmerin → Orlenne now stays home. Tolmyr → Brisolle is now woken. "
      + "Zarakand → Skarne is now woken. 2 other coaches are worse off too."
  wait(9s)
  expect tab.is_visible("Undo")
  wait(2s)
  expect not tab.is_visible("Undo")
}

test "a withdrawal says whom it has hurt in its usual notice, but not what was withdrawn" {
  tab = open_page()
  open_coach(tab, "Zarakand → Marisola")
  tab.click("Withdraw")
  expect undo_notice(tab) == "It's withdrawn."
  open_train(tab, "Wild Rose")
  tab.click("Withdraw")
  expect undo_notice(tab)
    == "It's withdrawn. Zarakand → Ulmenau now stays home. "
      + "Zarakand → Skarne now stays home. Tolmyr → Halvik is now woken. "
      + "1 other coach is worse off too."
}

test "a new coach that takes another's place is undone, and its card goes with it" {
  tab = open_page()
  add_by_name(tab, "Zarakand", "Dravna")
  expect undo_notice(tab) == "Zarakand → Port Avel now stays home."
  tab.click("Undo")
  expect forecast(tab) == ["20", "2", "1", "61"] and tab.count(css(".roster li")) == 23
}

test "edits that hurt and removals are undone in one row, which a refusal doesn't end" {
  tab = open_page()
  open_coach(tab, "Kerrow → Zarakand")
  tab.click("Withdraw")
  open_train(tab, "Violet Hour")
  tab.type("Stop in Halvik", "16")
  switch_arranging(tab)
  tab.type("Each stop", "96")
  tab.click("Undo")
  expect forecast(tab) == ["20", "2", "0", "58"]
  expect undo_notice(tab) == "Sarazan → Tolmyr is now woken."
  tab.click("Undo")
  expect tab.value("Stop in Halvik") == "32" and undo_notice(tab) == "It's withdrawn."
  tab.click("Undo")
  expect undo_notice(tab) is none and not tab.is_visible("Back")
  tab.reload()
  expect forecast(tab) == ["20", "2", "1", "61"]
}

test "Clear the map, Start over, Undo and other tabs don't say who's worse off" {
  (tab, other) = (open_page(), open_page())
  switch_arranging(tab)
  expect other.texts(css("[data-kind]")) == ["The timetable was changed in another tab. ×"]

  // Zarakand → Port Avel only sleeps through while the cars aren't arranged.
  tab.click("Start over")
  expect undo_notice(tab) == "The first timetable is back."
  for _ in 0..2 { tab.click("Undo") }
  expect forecast(tab) == ["20", "2", "1", "61"] and tab.count(css("[data-kind]")) == 0
  tab.click("Clear the map")
  expect undo_notice(tab) == "The map is clear. Draw a train to begin."
}

test "Clear the map switches the arranging on, and Undo switches it off again" {
  tab = open_page()
  switch_arranging(tab)
  tab.click("Clear the map")
  expect tab.is_checked(arranging_switch)
  tab.click("Undo")
  expect not tab.is_checked(arranging_switch)
  expect forecast(tab) == ["16", "4", "3", "72"]
  tab.click("Undo")
  expect forecast(tab) == ["20", "2", "1", "61"] and undo_notice(tab) is none
}

// A timetable that's read back has its cars numbered afresh.
test "Start over does nothing on a first visit, and only goes to dusk after a reload" {
  tab = open_page()
  tab.click("Start over")
  wait(2s)
  expect shown_time(tab) == "22:48" and tab.count(css("[data-kind]")) == 0
  for label in ["Clear the map", "Undo"] { tab.click(label) }
  tab.reload()
  for label in ["Pause", "Start over"] { tab.click(label) }
  wait(2s)
  expect shown_time(tab) == "19:00" and tab.count(css("[data-kind]")) == 0
}

test "a Start over that removes nothing leaves an earlier Undo, with the time that it has left" {
  tab = open_page()
  for label in ["Clear the map", "Undo"] { tab.click(label) }
  tab.reload()
  for _ in 0..2 { switch_arranging(tab) }
  wait(6s)
  tab.click("Start over")
  wait(3s)
  expect undo_notice(tab) == "Zarakand → Port Avel is now woken."
  wait(2s)
  expect undo_notice(tab) is none
}
