import sim { always }
import test_tabs { BrowserTab, becomes_true, css, wait }
import ./selection { Tool }
import ./visiting {
  begin_drag, company_switch, entries, go_to, open_coach, open_page, open_train, shown_time,
  switch_arranging, tool_in_hand,
}

with test_tabs

test "morning says who arrived and who was woken, in the panel and on the map" {
  tab = open_page()
  expect tab.count(css(".tally .asleep")) == 0
  go_to(tab, 8, 0)
  expect tab.is_visible("20 of 23 coaches came in with everyone asleep.")
  expect tab.texts(css(".report small.woken")) == ["Ulmenau, 02:45", "Dravna, 22:16"]
  expect tab.texts(css(".report small.stays_home")) == ["no trains"]
  expect tab.texts(css(".report .name"))[3] == "Zarakand → Ulmenau"
  expect tab.texts(css(".tally .asleep[data-city=skarne]")) == ["3"]
  expect tab.texts(css(".tally .woken[data-city=dravna]")) == ["1 woken"]
  expect tab.count(css(".tally .woken")) == 2
}

test "the map counts people as woken only once they have been" {
  tab = open_page()
  go_to(tab, 22, 15)
  expect tab.count(css(".tally .woken")) == 0
  go_to(tab, 22, 16)
  expect tab.texts(css(".tally .woken")) == ["1 woken"]
}

test "morning lists every coach once, with those that were left behind" {
  tab = open_page()
  switch_arranging(tab)
  wait(2s)
  go_to(tab, 8, 0)
  expect tab.is_visible("16 of 23 coaches came in with everyone asleep.")
  expect tab.count(css(".report small.asleep")) == 16 and tab.count(css(".report small.woken")) == 4
  expect tab.texts(css(".report small.stays_home")).sorted()
    == ["left behind", "left behind", "no trains"]
}

test "morning leaves Draw trains in hand, with its form, and a drag still draws a train" {
  set_time_limit(120s)
  tab = open_page()
  tab.click("Draw trains")
  tab.type("From", "Skarne")
  tab.type("To", "Marisola")
  tab.click("By way of…")
  tab.type("Stop 1", "Orlenne")
  go_to(tab, 8, 0)
  expect tool_in_hand(tab) == "Draw trains" and tab.is_visible("Morning report")
  expect entries(tab) == ["skarne", "marisola", "orlenne"]

  begin_drag(tab, [:skarne, :ulmenau, :ardenz])
  tab.pointer_up()
  expect tab.texts(css(".calls span")) == ["Skarne", "Ulmenau", "Ardenz"]
  wait(2s)
  tab.click("Send coaches")
  expect tab.count(css(".roster li")) == 23
}

test "morning leaves a card open, and offers its report by a button" {
  tab = open_page()
  open_train(tab, "Blue Heron")
  expect not tab.is_visible("Morning report")
  go_to(tab, 8, 0)
  expect tab.texts(css(".details h2")) == ["Blue Heron"]
  tab.click("Morning report")
  expect tab.is_visible("20 of 23 coaches came in with everyone asleep.")
  expect tool_in_hand(tab) == "Send coaches" and not tab.is_visible("Morning report")
}

test "the next evening comes 30 seconds into the morning, and a card that was left open stays so" {
  set_time_limit(120s)
  tab = open_page()
  tab.click(company_switch)
  open_coach(tab, "Kerrow → Skarne")
  go_to(tab, 7, 50)
  tab.click("Play")
  expect becomes_true(10s, () => shown_time(tab) == "08:00")
  wait(29s)
  expect tab.is_visible("Night 1")
  wait(2s)
  expect tab.is_visible("Night 2") and tab.texts(css(".details h2")) == ["Kerrow → Skarne"]
}

test "the next evening waits for a card that was opened from the report" {
  set_time_limit(120s)
  tab = open_page()
  tab.click(company_switch)
  go_to(tab, 8, 0)
  tab.click("Play")
  open_coach(tab, "Kerrow → Skarne")
  wait(2m)
  expect tab.is_visible("Night 1") and shown_time(tab) == "08:00"
}

test "the report takes the form's place by itself, and gives it back with its entries" {
  tab = open_page()
  tab.type("From", "Halvik")
  tab.type("To", "Belisar")
  go_to(tab, 8, 0)
  expect tab.is_visible("Good morning") and not tab.is_visible("Morning report")
  tab.click("Next evening")
  expect entries(tab) == ["halvik", "belisar"]
}

// The tool, and the title of any card.
fn in_hand(tab: BrowserTab) -> (Text, List<Text>) {
  (tool_in_hand(tab), tab.texts(css(".details:not(.report) h2")))
}

// The romantics are let in, so the timetable changes each evening.
test "whatever was left open, nights come and go without changing the tool, the card or the form" {
  set_time_limit(240s)
  (tool, has_card) = (each(Tool.all), each(false, true))
  tab = open_page()
  tab.click("Draw trains")
  tab.click("By way of…")
  for (label, city) in [("From", "Skarne"), ("To", "Marisola"), ("Stop 1", "Orlenne")] {
    tab.type(label, city)
  }

  if tool == :coaches { tab.click("Send coaches") }
  if has_card { tab.click(css(".roster li:first-child button")) }
  left = in_hand(tab)
  tab.click("Play")
  always(
    () => in_hand(tab) == left,
    () => {
      for night in 1..=2 {
        for hour in [8, 3, 8] { go_to(tab, hour, 0) }
        expect tab.is_visible("Good morning") == (tool == :coaches and not has_card)
        expect tab.is_visible("Morning report") != tab.is_visible("Good morning")
        wait(29s)
        expect tab.is_visible("Night {night}")
        wait(2s)
        expect tab.is_visible("Night {night + 1}") and not tab.is_visible("Morning report")
      }
    },
  )

  if has_card { tab.click("Back") }
  tab.click("Draw trains")
  expect entries(tab) == ["skarne", "marisola", "orlenne"]
}

type Press = draw_trains | first_row | its_train | back | report

fn press(tab: BrowserTab, button: Press) {
  match button {
    :draw_trains => tab.click("Draw trains")
    :first_row => tab.click(css(".roster:first-of-type li:first-child button"))
    :its_train => tab.click(css(".itinerary li:first-child button"))
    :back => tab.click("Back")
    :report => tab.click("Morning report")
  }
}

// The presses in the night, those in the morning, and whether the evening then waits.
const visits: List<(List<Press>, List<Press>, Bool)> = [
  ([], [:draw_trains], true),
  ([], [:first_row, :back], false),
  ([:draw_trains], [:first_row], true),
  ([:draw_trains], [:first_row, :back], false),
  ([:draw_trains], [:report, :draw_trains], true),
  ([:draw_trains, :first_row], [:report], false),
  ([:first_row], [:back, :first_row], true),
  ([:first_row], [:its_train, :back], true),
]

test "the next evening waits for just what was opened after morning came, and is still open" {
  set_time_limit(240s)
  (at_night, in_morning, waits) = visits[each(0..visits.size)]
  tab = open_page()
  for button in at_night { press(tab, button) }
  go_to(tab, 8, 0)
  tab.click("Play")
  for button in in_morning { press(tab, button) }
  wait(31s)
  expect tab.is_visible(if waits { "Night 1" } else { "Night 2" })

  // By another morning, it has only been left open.
  for hour in [3, 8] { go_to(tab, hour, 0) }
  wait(31s)
  expect tab.is_visible(if waits { "Night 2" } else { "Night 3" })
}
