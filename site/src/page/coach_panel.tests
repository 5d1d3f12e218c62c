import test_tabs { css, wait }
import ./visiting { add_by_name, forecast, open_coach, open_page, station_in_view, verdict_after }

with test_tabs

test "a coach's card tells its story, and the station follows it" {
  tab = open_page()
  expect forecast(tab) == ["20", "2", "1", "61"]
  expect tab.texts(css(".roster small"))[..4]
    == ["woken at Ulmenau", "woken at Dravna", "no trains", "1 handover"]
  open_coach(tab, "Port Avel → Tolmyr")
  expect tab.texts(css(".whereabouts")) == ["Asleep in Brisolle"]
  expect tab.texts(css(".itinerary time")) == ["19:40", "20:24", "00:15", "07:03"]
  wait(300ms)
  expect station_in_view(tab) == "Brisolle"
}

test "a coach that's left behind is told why it can't leave, and then what stops its whole trip" {
  tab = open_page()
  add_by_name(tab, "Zarakand", "Halvik")
  expect tab.texts(css(".verdict")) == [
    "It's left behind in Zarakand. With this coach, the Wild Rose would outgrow a platform. "
      + "It couldn't make the whole trip either. "
      + "There's no time for the shunting that it would need in Dravna.",
  ]
  expect forecast(tab) == ["20", "2", "2", "62"]
}

test "a coach that's left behind by two full trains is told of both, in that order" {
  tab = open_page()
  add_by_name(tab, "Zarakand", "Sarazan")
  expect tab.texts(css(".verdict")) == [
    "It's left behind in Zarakand. With this coach, the Wild Rose would outgrow a platform. "
      + "It couldn't make the whole trip either. "
      + "With this coach, the Blue Heron would outgrow a platform.",
  ]
}

test "a coach that's left behind is told just once, if one thing stops its first ride and its trip" {
  tab = open_page()
  add_by_name(tab, "Kerrow", "Tolmyr")
  expect tab.texts(css(".verdict"))
    == ["It's left behind in Kerrow. With this coach, the Violet Hour would outgrow a platform."]
}

// Both would ride the Copper Moon, which calls at Dravna before Ileska and Brisolle after Ulmenau.
test "a coach isn't said to need shunting in a city that it never goes to" {
  set_time_limit(120s)
  before_it: List<(Str, Str)> = [
    ("Ulmenau", "Port Avel"), ("Ulmenau", "Ezmerin"), ("Ileska", "Port Avel"),
    ("Ulmenau", "Ophira"),
  ]
  expect verdict_after(before_it, "Ileska → Port Avel")
    == "It's left behind in Ileska. Taking it would leave no time to shunt other coaches in Dravna."
  after_it: List<(Str, Str)> = [
    ("Dravna", "Verezh"), ("Kerrow", "Port Avel"), ("Dravna", "Verezh"), ("Ileska", "Ulmenau"),
  ]
  expect verdict_after(after_it, "Ileska → Ulmenau")
    == "Its passengers are woken to get off in Ulmenau at 01:54. "
      + "Taking it would leave no time to shunt other coaches in Brisolle."
}

test "a coach that changes trains in a city is said to need shunting there" {
  expect verdict_after([], "Zarakand → Port Avel")
    .ends_with("There's no time for the shunting that it would need in Dravna.")
}
