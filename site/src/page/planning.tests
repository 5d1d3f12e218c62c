// The nights that the planner makes of timetables that are drawn on the page.
import test_tabs { BrowserTab, css }
import ./visiting { add_train, forecast, open_coach, open_page, open_train, send }

with test_tabs

fn open_clear_map() -> BrowserTab {
  tab = open_page()
  tab.click("Clear the map")
  tab
}

test "coaches are coupled in turn at the front, if no other ends leave time for a short stop" {
  tab = open_clear_map()
  add_train(tab, "Brisolle", "Halvik", "22:40")
  add_train(tab, "Halvik", "Skarne", "00:00", each_stop: 8)
  for to in ["Ulmenau", "Skarne"] { send(tab, "Brisolle", to) }
  expect forecast(tab) == ["2", "0", "0", "5"]
  open_train(tab, "Blue Heron")
  expect tab.texts(css(".car")) == ["ULM", "SKA", "seats"]
}

test "a coach takes a later train in the usual order, before an earlier one is coupled in turn" {
  tab = open_clear_map()
  add_train(tab, "Calvetta", "Orlenne", "22:50")
  add_train(tab, "Orlenne", "Kerrow", "00:00", each_stop: 16)
  add_train(tab, "Orlenne", "Port Avel", "00:30")
  for from in ["Calvetta", "Orlenne"] { send(tab, from, "Brisolle") }
  expect forecast(tab) == ["2", "0", "0", "6"]
  open_coach(tab, "Orlenne → Brisolle")
  expect tab.texts(css(".itinerary button")) == ["Green Lantern"]
  expect tab.texts(css(".verdict"))
    == ["Its passengers sleep all the way, and are in Brisolle at 01:16."]
}

test "five coaches sleep through a junction that has two trains to make up in a hurry" {
  set_time_limit(120s)
  tab = open_clear_map()
  add_train(tab, "Ileska", "Ulmenau", "22:30")
  add_train(tab, "Ulmenau", "Kerrow", "00:00", each_stop: 16)
  add_train(tab, "Ulmenau", "Lunedoc", "00:30", each_stop: 8)
  for to in ["Brisolle", "Lunedoc", "Kerrow", "Lunedoc"] { send(tab, "Ileska", to) }
  send(tab, "Ulmenau", "Kerrow")
  expect forecast(tab) == ["5", "0", "0", "10"]
}
