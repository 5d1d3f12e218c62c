import test_tabs { css, wait }
import ./visiting { entries, go_to, open_page, switch_arranging }

with test_tabs

test "morning says who arrived and who was woken, in the panel and on the map" {
  tab = open_page()
  expect tab.count(css(".tally .asleep")) == 0
  go_to(tab, 8, 0)
  expect tab.is_visible("20 of 23 coaches came in with everyone asleep.")
  expect tab.texts(css(".report small.woken")) == ["Ulmenau, 02:45", "Dravna, 22:16"]
  expect tab.texts(css(".report small.stays_home")) == ["no trains"]
  expect tab.texts(css(".report .name"))[3] == "Zarakand → Ulmenau"
  expect tab.texts(css(".tally .asleep[data-city=skarne]")) == ["3"]
  expect tab.texts(css(".tally .woken[data-city=dravna]")) == ["1 woken"]
  expect tab.count(css(".tally .woken")) == 2
}

test "the map counts people as woken only once they have been" {
  tab = open_page()
  go_to(tab, 22, 15)
  expect tab.count(css(".tally .woken")) == 0
  go_to(tab, 22, 16)
  expect tab.texts(css(".tally .woken")) == ["1 woken"]
}

test "morning lists every coach once, with those that were left behind" {
  tab = open_page()
  switch_arranging(tab)
  wait(2s)
  go_to(tab, 8, 0)
  expect tab.is_visible("16 of 23 coaches came in with everyone asleep.")
  expect tab.count(css(".report small.asleep")) == 16 and tab.count(css(".report small.woken")) == 4
  expect tab.texts(css(".report small.stays_home")).sorted()
    == ["left behind", "left behind", "no trains"]
}

test "the report takes the form's place by itself, and gives it back with its entries" {
  tab = open_page()
  tab.type("From", "Halvik")
  tab.type("To", "Belisar")
  go_to(tab, 8, 0)
  expect tab.is_visible("Good morning") and not tab.is_visible("Morning report")
  tab.click("Next evening")
  expect entries(tab) == ["halvik", "belisar"]
}
