import test_tabs { BrowserTab, becomes_true, css, wait }
import ./visiting { company_switch, go_to, open_coach, open_page, shown_time }

with test_tabs

test "the next evening comes by itself, but not while the clock is paused" {
  tab = open_page()
  go_to(tab, 8, 0)
  wait(40s)
  expect tab.is_visible("Night 1")
  tab.click("Play")
  wait(22s)
  expect tab.is_visible("Night 2") and shown_time(tab).starts_with("19:")
}

test "the next evening comes 30 seconds into the morning, and a card that was left open stays so" {
  set_time_limit(120s)
  tab = open_page()
  tab.click(company_switch)
  open_coach(tab, "Kerrow → Skarne")
  go_to(tab, 7, 50)
  tab.click("Play")
  expect becomes_true(10s, () => shown_time(tab) == "08:00")
  wait(29s)
  expect tab.is_visible("Night 1")
  wait(2s)
  expect tab.is_visible("Night 2") and tab.texts(css(".details h2")) == ["Kerrow → Skarne"]
}

test "the next evening waits for a card that was opened from the report" {
  set_time_limit(120s)
  tab = open_page()
  tab.click(company_switch)
  go_to(tab, 8, 0)
  tab.click("Play")
  open_coach(tab, "Kerrow → Skarne")
  wait(2m)
  expect tab.is_visible("Night 1") and shown_time(tab) == "08:00"
}

type Press = draw_trains | first_row | its_train | back | report

fn press(tab: BrowserTab, button: Press) {
  match button {
    :draw_trains => tab.click("Draw trains")
    :first_row => tab.click(css(".roster:first-of-type li:first-child button"))
    :its_train => tab.click(css(".itinerary li:first-child button"))
    :back => tab.click("Back")
    :report => tab.click("Morning report")
  }
}

// The presses in the night, those in the morning, and whether the evening then waits.
const visits: List<(List<Press>, List<Press>, Bool)> = [
  ([], [:draw_trains], true),
  ([], [:first_row, :back], false),
  ([:draw_trains], [:first_row], true),
  ([:draw_trains], [:first_row, :back], false),
  ([:draw_trains], [:report, :draw_trains], true),
  ([:draw_trains, :first_row], [:report], false),
  ([:first_row], [:back, :first_row], true),
  ([:first_row], [:its_train, :back], true),
]

test "the next evening waits for just what was opened after morning came, and is still open" {
  set_time_limit(240s)
  (at_night, in_morning, waits) = visits[each(0..visits.size)]
  tab = open_page()
  for button in at_night { press(tab, button) }
  go_to(tab, 8, 0)
  tab.click("Play")
  for button in in_morning { press(tab, button) }
  wait(31s)
  expect tab.is_visible(if waits { "Night 1" } else { "Night 2" })

  // By another morning, it has only been left open.
  for hour in [3, 8] { go_to(tab, hour, 0) }
  wait(31s)
  expect tab.is_visible(if waits { "Night 2" } else { "Night 3" })
}

test "other romantics add a train and a coach each evening, if they're let in" {
  tab = open_page()
  go_to(tab, 8, 0)
  tab.click("Next evening")
  expect tab.is_visible("A romantic has drawn a new train, the Golden Oriole.")
  expect tab.count(css(".roster li")) == 24

  tab.click(company_switch)
  go_to(tab, 8, 0)
  tab.click("Next evening")
  expect tab.is_visible("Night 3") and tab.count(css(".roster li")) == 24
}

test "romantics who were switched off leave the timetable alone after a reload" {
  tab = open_page()
  tab.click(company_switch)
  tab.reload()
  go_to(tab, 8, 0)
  tab.click("Next evening")
  expect tab.is_visible("Night 2") and tab.count(css(".roster li")) == 23
}
