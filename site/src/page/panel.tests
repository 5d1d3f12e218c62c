import random
import test_tabs { BrowserTab, css, wait }
import ../rules/continent { City }
import ./visiting {
  add_by_name, add_train, entries, forecast, open_coach, open_page, open_train, send, shown_time,
  station_in_view, switch_arranging,
}

with test_tabs

test "a coach's card tells its story, and the station follows it" {
  tab = open_page()
  expect forecast(tab) == ["20", "2", "1", "61"]
  expect tab.texts(css(".roster small"))[..4]
    == ["woken at Ulmenau", "woken at Dravna", "no trains", "1 handover"]
  open_coach(tab, "Port Avel → Tolmyr")
  expect tab.texts(css(".whereabouts")) == ["Asleep in Brisolle"]
  expect tab.texts(css(".itinerary time")) == ["19:40", "20:24", "00:15", "07:03"]
  wait(300ms)
  expect station_in_view(tab) == "Brisolle"
}

test "a new train brings in a coach that stayed home, and the night is wound back for it" {
  tab = open_page()
  tab.click("Draw trains")
  add_by_name(tab, "Kerrow", "Zarakand")
  expect tab.texts(css(".details h2")) == ["Golden Oriole"]
  expect forecast(tab)[2] == "0"
  wait(250ms)
  expect "19:00" < shown_time(tab) < "22:48"
  wait(2s)
  expect shown_time(tab) == "19:00"

  tab.click("Withdraw")
  expect forecast(tab) == ["20", "2", "1", "61"]
}

test "more people are woken when the cars aren't arranged" {
  tab = open_page()
  switch_arranging(tab)
  expect forecast(tab) == ["16", "4", "3", "72"]
}

test "a train can be retimed, but not past morning" {
  tab = open_page()
  open_train(tab, "Violet Hour")
  tab.type("Each stop", "64")
  expect tab.is_visible("That train wouldn't be in by morning.") and tab.value("Each stop") == "32"
  tab.type("Leaves at", "22:00")
  expect tab.texts(css(".calls small"))[0].starts_with("leaves 22:00")
}

test "burying a coach by hand costs shunting, until the program chooses again" {
  tab = open_page()
  open_train(tab, "Crimson Arrow")
  expect tab.texts(css(".car")) == ["seats", "OPH", "SKA", "TOL", "VER"]
  for key in ["space", "right", "space"] { tab.press_in("Move Ophira coach", key) }
  expect tab.texts(css(".car")) == ["seats", "SKA", "OPH", "TOL", "VER"]
  expect tab.texts(css(".calls small"))[2] == "21:42–22:14, shunting 32 min"
  tab.click("Let the program choose again")
  expect tab.texts(css(".calls small"))[2] == "21:42–22:14, shunting 16 min"
}

test "a coach to where it already is gets a sentence, and changes nothing" {
  tab = open_page()
  add_by_name(tab, "Kerrow", "Kerrow")
  expect tab.is_visible("Choose two different cities.") and forecast(tab) == ["20", "2", "1", "61"]
}

test "a ninth coach from one city is refused, and the form keeps its entries" {
  set_time_limit(120s)
  tab = open_page()
  for _ in 0..8 { send(tab, "Skarne", "Marisola") }
  expect forecast(tab) == ["20", "2", "9", "61"]
  add_by_name(tab, "Skarne", "Ophira")
  expect tab.is_visible("The sidings of Skarne can't take another coach.")
  expect forecast(tab) == ["20", "2", "9", "61"] and entries(tab) == ["skarne", "ophira"]
}

test "a thirteenth train is refused" {
  set_time_limit(120s)
  tab = open_page()
  tab.click("Draw trains")
  for _ in 0..5 {
    add_by_name(tab, "Marisola", "Calvetta")
    tab.click("Back")
  }

  add_by_name(tab, "Marisola", "Calvetta")
  expect tab.is_visible("There are only 12 engines. Withdraw a train first.")
  expect tab.count(css(".roster li")) == 12
}

test "a train can be sent the long way round without a pointer" {
  tab = open_page()
  tab.click("Draw trains")
  tab.click("By way of…")
  tab.type("Stop 1", "Halvik")
  add_by_name(tab, "Kerrow", "Orlenne")
  expect tab.texts(css(".calls span")) == ["Kerrow", "Brisolle", "Halvik", "Ulmenau", "Orlenne"]
}

test "any route that a drag could draw can be asked for by name" {
  set_time_limit(120s)
  var rng = random.new(each(0..6)), route = rng.sample(City.all, 1)
  for _ in 0..6 {
    here = route[route.size - 1]
    onward = City.all.filter(city => continent.are_joined(here, city) and not route.has(city))
    if not onward.is_empty() { route.extend(rng.sample(onward, 1)) }
  }

  tab = open_page()
  tab.click("Draw trains")
  for k in 1..route.size - 1 {
    tab.click("By way of…")
    tab.type("Stop {k}", route[k].title)
  }

  add_by_name(tab, route[0].title, route[route.size - 1].title)
  expect tab.texts(css(".calls span")) == route.map(city => Text(city.title))
}

// Kerrow's one line goes to Brisolle.
test "a stop that a train would have to turn back from gets a sentence, and can be taken off" {
  tab = open_page()
  tab.click("Draw trains")
  tab.click("By way of…")
  tab.type("Stop 1", "Kerrow")
  add_by_name(tab, "Brisolle", "Orlenne")
  expect tab.is_visible("That train would pass a city twice to reach Orlenne.")
  expect tab.count(css(".roster li")) == 7
  tab.click("One stop fewer")
  tab.click("Add")
  expect tab.texts(css(".calls span")) == ["Brisolle", "Orlenne"]
}

test "the form keeps its entries behind a card, and starts afresh once they've been added" {
  tab = open_page()
  tab.click("Draw trains")
  tab.click("By way of…")
  tab.type("Stop 1", "Halvik")
  tab.click(css(".roster button", showing: "Blue Heron"))
  tab.click("Back")
  expect entries(tab) == ["kerrow", "ophira", "halvik"]
  add_by_name(tab, "Brisolle", "Skarne")
  tab.click("Back")
  expect entries(tab) == ["kerrow", "ophira"]
}

test "a coach that's left behind is told why it can't leave, and then what stops its whole trip" {
  tab = open_page()
  add_by_name(tab, "Zarakand", "Halvik")
  expect tab.texts(css(".verdict")) == [
    "It's left behind in Zarakand. With this coach, the Wild Rose would outgrow a platform. "
      + "It couldn't make the whole trip either. "
      + "There's no time for the shunting that it would need in Dravna.",
  ]
  expect forecast(tab) == ["20", "2", "2", "62"]
}

test "a coach that's left behind by two full trains is told of both, in that order" {
  tab = open_page()
  add_by_name(tab, "Zarakand", "Sarazan")
  expect tab.texts(css(".verdict")) == [
    "It's left behind in Zarakand. With this coach, the Wild Rose would outgrow a platform. "
      + "It couldn't make the whole trip either. "
      + "With this coach, the Blue Heron would outgrow a platform.",
  ]
}

test "a coach that's left behind is told just once, if one thing stops its first ride and its trip" {
  tab = open_page()
  add_by_name(tab, "Kerrow", "Tolmyr")
  expect tab.texts(css(".verdict"))
    == ["It's left behind in Kerrow. With this coach, the Violet Hour would outgrow a platform."]
}

// The first train is in Halvik at 01:13, which leaves time for one handover and nothing more.
fn open_tight_change() -> BrowserTab {
  tab = open_page()
  tab.click("Clear the map")
  add_train(tab, "Kerrow", "Halvik", "23:00")
  add_train(tab, "Halvik", "Skarne", "01:30")
  tab
}

test "coaches that have been in a city since dusk don't wait for one that comes in late" {
  set_time_limit(120s)
  tab = open_tight_change()
  for from in ["Kerrow", "Halvik"] { send(tab, from, "Skarne") }
  expect forecast(tab)[..3] == ["2", "0", "0"]
  for _ in 0..2 { send(tab, "Halvik", "Skarne") }
  expect forecast(tab)[..3] == ["4", "0", "0"]
}

test "nor does one that gets off sooner, whichever is sent first" {
  set_time_limit(120s)
  tab = open_tight_change()
  trips = [("Kerrow", "Skarne"), ("Halvik", "Ulmenau")]
  first = each(0, 1)
  for k in [first, 1 - first] { send(tab, trips[k].0, trips[k].1) }
  expect forecast(tab)[..3] == ["2", "0", "0"]
}

test "a train that's drawn for a coach takes it, as well as one that's handed over late" {
  set_time_limit(120s)
  tab = open_page()
  send(tab, "Halvik", "Skarne")
  add_train(tab, "Halvik", "Skarne", "01:30")
  expect tab.texts(css(".roster button", showing: "Halvik → Skarne")) == ["Halvik → Skarne direct"]
  expect tab.texts(css(".roster button", showing: "Kerrow → Skarne"))
    == ["Kerrow → Skarne 1 handover"]
}

// The verdict on one coach, once these have been sent on the first timetable.
fn verdict_after(trips: [(Str, Str)], title: Str) -> Text {
  tab = open_page()
  tab.click("Start over")
  for (from, to) in trips { send(tab, from, to) }
  open_coach(tab, title)
  tab.texts(css(".verdict"))[0]
}

// Both would ride the Copper Moon, which calls at Dravna before Ileska and Brisolle after Ulmenau.
test "a coach isn't said to need shunting in a city that it never goes to" {
  set_time_limit(120s)
  before_it: List<(Str, Str)> = [
    ("Ulmenau", "Port Avel"), ("Ulmenau", "Ezmerin"), ("Ileska", "Port Avel"),
    ("Ulmenau", "Ophira"),
  ]
  expect verdict_after(before_it, "Ileska → Port Avel")
    == "It's left behind in Ileska. Taking it would leave no time to shunt other coaches in Dravna."
  after_it: List<(Str, Str)> = [
    ("Dravna", "Verezh"), ("Kerrow", "Port Avel"), ("Dravna", "Verezh"), ("Ileska", "Ulmenau"),
  ]
  expect verdict_after(after_it, "Ileska → Ulmenau")
    == "Its passengers are woken to get off in Ulmenau at 01:54. "
      + "Taking it would leave no time to shunt other coaches in Brisolle."
}

test "a coach that changes in a city still is" {
  expect verdict_after([], "Zarakand → Port Avel")
    .ends_with("There's no time for the shunting that it would need in Dravna.")
}

test "coaches that don't pass Dravna sleep through, once it couples others as they turn up" {
  set_time_limit(120s)
  first: List<(Str, Str)> = [("Dravna", "Verezh"), ("Dravna", "Verezh"), ("Ileska", "Ulmenau")]
  second: List<(Str, Str)> = [("Dravna", "Belisar"), ("Orlenne", "Halvik"), ("Dravna", "Tolmyr")]
  expect verdict_after(first, "Ileska → Ulmenau").starts_with("Its passengers sleep all the way")
  expect verdict_after(second, "Orlenne → Halvik").starts_with("Its passengers sleep all the way")
}
