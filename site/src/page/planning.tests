// The nights that the planner makes of timetables that are drawn on the page.
import test_tabs { BrowserTab, css }
import ./visiting {
  add_train, forecast, open_coach, open_page, open_train, send, switch_arranging, verdict_after,
}

with test_tabs

fn open_clear_map() -> BrowserTab {
  tab = open_page()
  tab.click("Clear the map")
  tab
}

test "coaches are coupled in turn at the front, if no other ends leave time for a short stop" {
  tab = open_clear_map()
  add_train(tab, "Brisolle", "Halvik", "22:40")
  add_train(tab, "Halvik", "Skarne", "00:00", each_stop: 8)
  for to in ["Ulmenau", "Skarne"] { send(tab, "Brisolle", to) }
  expect forecast(tab) == ["2", "0", "0", "5"]
  open_train(tab, "Blue Heron")
  expect tab.texts(css(".car")) == ["ULM", "SKA", "seats"]
}

test "a coach takes a later train in the usual order, before an earlier one is coupled in turn" {
  tab = open_clear_map()
  add_train(tab, "Calvetta", "Orlenne", "22:50")
  add_train(tab, "Orlenne", "Kerrow", "00:00", each_stop: 16)
  add_train(tab, "Orlenne", "Port Avel", "00:30")
  for from in ["Calvetta", "Orlenne"] { send(tab, from, "Brisolle") }
  expect forecast(tab) == ["2", "0", "0", "6"]
  open_coach(tab, "Orlenne → Brisolle")
  expect tab.texts(css(".itinerary button")) == ["Green Lantern"]
  expect tab.texts(css(".verdict"))
    == ["Its passengers sleep all the way, and are in Brisolle at 01:16."]
}

test "five coaches sleep through a junction that has two trains to make up in a hurry" {
  set_time_limit(120s)
  tab = open_clear_map()
  add_train(tab, "Ileska", "Ulmenau", "22:30")
  add_train(tab, "Ulmenau", "Kerrow", "00:00", each_stop: 16)
  add_train(tab, "Ulmenau", "Lunedoc", "00:30", each_stop: 8)
  for to in ["Brisolle", "Lunedoc", "Kerrow", "Lunedoc"] { send(tab, "Ileska", to) }
  send(tab, "Ulmenau", "Kerrow")
  expect forecast(tab) == ["5", "0", "0", "10"]
}

test "more people are woken when the cars aren't arranged" {
  tab = open_page()
  switch_arranging(tab)
  expect forecast(tab) == ["16", "4", "3", "72"]
}

// The first train is in Halvik at 01:13, which leaves time for one handover and nothing more.
fn open_tight_change() -> BrowserTab {
  tab = open_clear_map()
  add_train(tab, "Kerrow", "Halvik", "23:00")
  add_train(tab, "Halvik", "Skarne", "01:30")
  tab
}

test "coaches that have been in a city since dusk don't wait for one that comes in late" {
  set_time_limit(120s)
  tab = open_tight_change()
  for from in ["Kerrow", "Halvik"] { send(tab, from, "Skarne") }
  expect forecast(tab)[..3] == ["2", "0", "0"]
  for _ in 0..2 { send(tab, "Halvik", "Skarne") }
  expect forecast(tab)[..3] == ["4", "0", "0"]
}

test "a waiting coach that gets off sooner isn't held up by a late one, whichever is sent first" {
  set_time_limit(120s)
  tab = open_tight_change()
  trips = [("Kerrow", "Skarne"), ("Halvik", "Ulmenau")]
  first = each(0, 1)
  for k in [first, 1 - first] { send(tab, trips[k].0, trips[k].1) }
  expect forecast(tab)[..3] == ["2", "0", "0"]
}

test "a train that's drawn for a coach takes it, as well as one that's handed over late" {
  set_time_limit(120s)
  tab = open_page()
  send(tab, "Halvik", "Skarne")
  add_train(tab, "Halvik", "Skarne", "01:30")
  expect tab.texts(css(".roster button", showing: "Halvik → Skarne")) == ["Halvik → Skarne direct"]
  expect tab.texts(css(".roster button", showing: "Kerrow → Skarne"))
    == ["Kerrow → Skarne 1 handover"]
}

test "coaches that don't pass Dravna sleep through, once it couples others as they turn up" {
  set_time_limit(120s)
  first: List<(Str, Str)> = [("Dravna", "Verezh"), ("Dravna", "Verezh"), ("Ileska", "Ulmenau")]
  second: List<(Str, Str)> = [("Dravna", "Belisar"), ("Orlenne", "Halvik"), ("Dravna", "Tolmyr")]
  expect verdict_after(first, "Ileska → Ulmenau").starts_with("Its passengers sleep all the way")
  expect verdict_after(second, "Orlenne → Halvik").starts_with("Its passengers sleep all the way")
}
