import random
import test_tabs { css, wait }
import ../rules/continent { City }
import ./visiting { add_by_name, entries, forecast, open_page, send, shown_time }

with test_tabs

test "a new train brings in a coach that stayed home, and the night is wound back for it" {
  tab = open_page()
  tab.click("Draw trains")
  add_by_name(tab, "Kerrow", "Zarakand")
  expect tab.texts(css(".details h2")) == ["Golden Oriole"]
  expect forecast(tab)[2] == "0"
  wait(250ms)
  expect "19:00" < shown_time(tab) < "22:48"
  wait(2s)
  expect shown_time(tab) == "19:00"

  tab.click("Withdraw")
  expect forecast(tab) == ["20", "2", "1", "61"]
}

test "a coach to where it already is gets a sentence, and changes nothing" {
  tab = open_page()
  add_by_name(tab, "Kerrow", "Kerrow")
  expect tab.is_visible("Choose two different cities.") and forecast(tab) == ["20", "2", "1", "61"]
}

test "a ninth coach from one city is refused, and the form keeps its entries" {
  set_time_limit(120s)
  tab = open_page()
  for _ in 0..8 { send(tab, "Skarne", "Marisola") }
  expect forecast(tab) == ["20", "2", "9", "61"]
  add_by_name(tab, "Skarne", "Ophira")
  expect tab.is_visible("The sidings of Skarne can't take another coach.")
  expect forecast(tab) == ["20", "2", "9", "61"] and entries(tab) == ["skarne", "ophira"]
}

test "a thirteenth train is refused" {
  set_time_limit(120s)
  tab = open_page()
  tab.click("Draw trains")
  for _ in 0..5 {
    add_by_name(tab, "Marisola", "Calvetta")
    tab.click("Back")
  }

  add_by_name(tab, "Marisola", "Calvetta")
  expect tab.is_visible("There are only 12 engines. Withdraw a train first.")
  expect tab.count(css(".roster li")) == 12
}

test "a train can be sent the long way round without a pointer" {
  tab = open_page()
  tab.click("Draw trains")
  tab.click("By way of…")
  tab.type("Stop 1", "Halvik")
  add_by_name(tab, "Kerrow", "Orlenne")
  expect tab.texts(css(".calls span")) == ["Kerrow", "Brisolle", "Halvik", "Ulmenau", "Orlenne"]
}

test "any route that a drag could draw can be asked for by name" {
  set_time_limit(120s)
  var rng = random.new(each(0..6)), route = rng.sample(City.all, 1)
  for _ in 0..6 {
    here = route[route.size - 1]
    onward = City.all.filter(city => continent.are_joined(here, city) and not route.has(city))
    if not onward.is_empty() { route.extend(rng.sample(onward, 1)) }
  }

  tab = open_page()
  tab.click("Draw trains")
  for k in 1..route.size - 1 {
    tab.click("By way of…")
    tab.type("Stop {k}", route[k].title)
  }

  add_by_name(tab, route[0].title, route[route.size - 1].title)
  expect tab.texts(css(".calls span")) == route.map(city => Text(city.title))
}

// Kerrow's one line goes to Brisolle.
test "a stop that a train would have to turn back from gets a sentence, and can be taken off" {
  tab = open_page()
  tab.click("Draw trains")
  tab.click("By way of…")
  tab.type("Stop 1", "Kerrow")
  add_by_name(tab, "Brisolle", "Orlenne")
  expect tab.is_visible("That train would pass a city twice to reach Orlenne.")
  expect tab.count(css(".roster li")) == 7
  tab.click("One stop fewer")
  tab.click("Add")
  expect tab.texts(css(".calls span")) == ["Brisolle", "Orlenne"]
}

test "the form keeps its entries behind a card, and starts afresh once they've been added" {
  tab = open_page()
  tab.click("Draw trains")
  tab.click("By way of…")
  tab.type("Stop 1", "Halvik")
  tab.click(css(".roster button", showing: "Blue Heron"))
  tab.click("Back")
  expect entries(tab) == ["kerrow", "ophira", "halvik"]
  add_by_name(tab, "Brisolle", "Skarne")
  tab.click("Back")
  expect entries(tab) == ["kerrow", "ophira"]
}
