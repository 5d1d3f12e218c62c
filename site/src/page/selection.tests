import sim { always }
import test_tabs { BrowserTab, css, wait }
import ./visiting { begin_drag, entries, go_to, open_page, open_train, tool_in_hand }

with test_tabs

test "morning leaves Draw trains in hand, with its form, and a drag still draws a train" {
  set_time_limit(120s)
  tab = open_page()
  tab.click("Draw trains")
  tab.type("From", "Skarne")
  tab.type("To", "Marisola")
  tab.click("By way of…")
  tab.type("Stop 1", "Orlenne")
  go_to(tab, 8, 0)
  expect tool_in_hand(tab) == "Draw trains" and tab.is_visible("Morning report")
  expect entries(tab) == ["skarne", "marisola", "orlenne"]

  begin_drag(tab, [:skarne, :ulmenau, :ardenz])
  tab.pointer_up()
  expect tab.texts(css(".calls span")) == ["Skarne", "Ulmenau", "Ardenz"]
  wait(2s)
  tab.click("Send coaches")
  expect tab.count(css(".roster li")) == 23
}

test "morning leaves a card open, and offers its report by a button" {
  tab = open_page()
  open_train(tab, "Blue Heron")
  expect not tab.is_visible("Morning report")
  go_to(tab, 8, 0)
  expect tab.texts(css(".details h2")) == ["Blue Heron"]
  tab.click("Morning report")
  expect tab.is_visible("20 of 23 coaches came in with everyone asleep.")
  expect tool_in_hand(tab) == "Send coaches" and not tab.is_visible("Morning report")
}

// The tool, and the title of any card.
fn in_hand(tab: BrowserTab) -> (Text, List<Text>) {
  (tool_in_hand(tab), tab.texts(css(".details:not(.report) h2")))
}

// The romantics are let in, so the timetable changes each evening.
test "whatever was left open, nights come and go without changing the tool, the card or the form" {
  set_time_limit(240s)
  (picked, has_card) = (each(Tool.all), each(false, true))
  tab = open_page()
  tab.click("Draw trains")
  tab.click("By way of…")
  for (label, city) in [("From", "Skarne"), ("To", "Marisola"), ("Stop 1", "Orlenne")] {
    tab.type(label, city)
  }

  if picked == :coaches { tab.click("Send coaches") }
  if has_card { tab.click(css(".roster li:first-child button")) }
  left = in_hand(tab)
  tab.click("Play")
  always(
    () => in_hand(tab) == left,
    () => {
      for night in 1..=2 {
        for hour in [8, 3, 8] { go_to(tab, hour, 0) }
        expect tab.is_visible("Good morning") == (picked == :coaches and not has_card)
        expect tab.is_visible("Morning report") != tab.is_visible("Good morning")
        wait(29s)
        expect tab.is_visible("Night {night}")
        wait(2s)
        expect tab.is_visible("Night {night + 1}") and not tab.is_visible("Morning report")
      }
    },
  )

  if has_card { tab.click("Back") }
  tab.click("Draw trains")
  expect entries(tab) == ["skarne", "marisola", "orlenne"]
}
