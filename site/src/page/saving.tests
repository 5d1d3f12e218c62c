import random
import test_tabs { css, wait }
import ../rules/continent
import ./visiting {
  add_by_name, forecast, go_to, moves_on_stage, open_coach, open_page, send, shown_time,
  switch_arranging, tool_in_hand,
}

with test_tabs

test "the timetable is still there after a reload" {
  tab = open_page()
  add_by_name(tab, "Skarne", "Marisola")
  tab.reload()
  expect tab.count(css(".roster li")) == 24 and tab.is_visible("Skarne → Marisola")
  tab.click("Start over")
  tab.reload()
  expect forecast(tab) == ["20", "2", "1", "61"]
}

test "every switch stays as it was put, in another tab and after a reload" {
  (tab, other) = (open_page(), open_page())
  labels = tab.texts(css("label:has([role=switch])"))
  expect not labels.is_empty()
  for label in labels + labels {
    is_on = not tab.is_checked(label)
    tab.click(label)
    tab.reload()
    expect tab.is_checked(label) == is_on and other.is_checked(label) == is_on
  }
}

// No line joins these two cities, though one might have in another version of the page.
test "a saved timetable that can't be run is set aside, and isn't written over" {
  saved = `{"trains":[{"route":["kerrow","halvik"],"leaves":90,"stop_minutes":32,"livery":0,`
    + `"order":[]}],"coaches":[],"arranges_cars":true}`
  tab = open_page()
  tab.store(:local, "railway", saved)
  tab.reload()
  expect forecast(tab) == ["20", "2", "1", "61"]
  go_to(tab, 8, 0)
  tab.click("Next evening")
  expect tab.stored(:local, "railway.unread") == saved
}

test "a change in another tab closes the card, withdraws the Undo and keeps the minute" {
  (first, second) = (open_page(), open_page())
  add_by_name(first, "Skarne", "Marisola")
  first.click("Withdraw")
  wait(2s)
  go_to(first, 0, 18)
  open_coach(first, "Port Avel → Tolmyr")
  expect first.is_visible("Undo") and first.is_visible("Withdraw")

  switch_arranging(second)
  expect first.is_visible("The timetable was changed in another tab.")
  expect not first.is_visible("Undo") and not first.is_visible("Withdraw")
  expect shown_time(first) == "00:18" and moves_on_stage(first) == 61
  wait(2s)
  expect shown_time(first) == "00:18" and moves_on_stage(first) == 72
}

test "a tab that's left to play doesn't throw away a coach that was sent in another" {
  (used, idle) = (open_page(), open_page())
  add_by_name(used, "Skarne", "Marisola")
  wait(2s)
  go_to(idle, 8, 0)
  idle.click("Play")
  wait(35s)
  expect idle.is_visible("Night 2")
  used.reload()
  expect used.is_visible("Skarne → Marisola")
}

test "a tab that's left to play doesn't close a card that's open in another" {
  set_time_limit(120s)
  (used, idle) = (open_page(), open_page())
  open_coach(used, "Kerrow → Skarne")
  go_to(idle, 8, 0)
  idle.click("Play")
  wait(35s)
  expect idle.is_visible("Night 2")
  expect used.texts(css(".details h2")) == ["Kerrow → Skarne"]
}

// The cars are numbered afresh as another tab's timetable is read.
test "any card stays on its own coach or train, as the evenings of another tab add to them" {
  set_time_limit(240s)
  (label, row) = (each("Send coaches", "Draw trains"), each("first-child", "last-child"))
  (used, idle) = (open_page(), open_page())
  used.click(label)
  for _ in 0..2 {
    used.click(css(".roster li:{row} button"))
    title = used.texts(css(".details h2"))
    go_to(idle, 8, 0)
    idle.click("Next evening")
    wait(2s)
    expect forecast(used) == forecast(idle) and forecast(used) != ["20", "2", "1", "61"]
    expect used.texts(css(".details h2")) == title and tool_in_hand(used) == label
    used.click("Back")
  }
}

type Step = send_coach | withdraw_oldest | next_evening | reload

// These coaches go between neighbors, which no romantic asks for. Tabs are slow to open, so there
// are a few long visits.
test "every tab has just the coaches that were sent and not withdrawn, in whichever tab" {
  set_time_limit(240s)
  var rng = random.new(each(0..4))
  tabs = [open_page(), open_page()]
  titles = continent.lines.map(line => "{line.0.title} → {line.1.title}")
  tabs[0].click("Clear the map")
  tabs[0].click("Send coaches")
  var sent = List<Text>()
  for k in 0..24 {
    wait(2s)
    tab = tabs[rng.below(2)]
    match Step.all[rng.below(Step.all.size)] {
      :send_coach => {
        send(tab, continent.lines[k].0.title, continent.lines[k].1.title)
        sent.push(titles[k])
      }
      :withdraw_oldest => if not sent.is_empty() {
        open_coach(tab, sent.remove(0))
        tab.click("Withdraw")
      }
      :next_evening => {
        go_to(tab, 8, 0)
        tab.click("Next evening")
      }
      :reload => {
        tab.reload()
        tab.click("Pause")
      }
    }

    for it in tabs {
      expect it.texts(css(".roster .name")).filter(name => titles.has(name)).sorted()
        == sent.sorted()
    }
  }
}
