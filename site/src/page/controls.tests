import test_tabs { css, wait }
import ./visiting { go_to, open_page }

with test_tabs

test "the clock runs, pauses, hurries and can be set" {
  tab = open_page()
  wait(5s)
  expect tab.texts(css(".clock")) == ["22:48"]
  go_to(tab, 6, 0)
  tab.click("Play")
  wait(10s)
  expect "06:15" < tab.texts(css(".clock"))[0] < "06:50"
  tab.click("10×")
  wait(6s)
  expect tab.texts(css(".clock")) == ["08:00"]
}
