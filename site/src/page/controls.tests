import test_tabs { wait }
import ./visiting { go_to, open_page, shown_time }

with test_tabs

test "the clock runs, pauses, hurries and can be set" {
  tab = open_page()
  wait(5s)
  expect shown_time(tab) == "22:48"
  go_to(tab, 6, 0)
  tab.click("Play")
  wait(10s)
  expect "06:15" < shown_time(tab) < "06:50"
  tab.click("10×")
  wait(6s)
  expect shown_time(tab) == "08:00"
}
