import sim { always }
import test_tabs { BrowserTab, css, wait }
import ./visiting {
  add_by_name, go_to, open_coach, open_page, station_in_view, switch_arranging, watch,
}

with test_tabs

test "the station names its trains, its coaches and the move that's being made" {
  tab = open_page()
  go_to(tab, 0, 18)
  expect station_in_view(tab) == "Ulmenau"
  expect tab.texts(css(".work")) == ["Taking the Ulmenau coach off the rear of the Blue Heron."]
  expect tab.texts(css(".board")) == ["Blue Heron 00:17–00:49, shunting 16 min"]
  expect tab.texts(css(".tag")) == ["ORL", "SAR", "BRI", "HAL", "ULM"]
}

// The Wild Rose brings the Port Avel coach into Dravna at 22:16.
test "the station tells of a coach that's woken" {
  tab = open_page()
  go_to(tab, 22, 18)
  expect tab.texts(css(".work")) == ["Everyone out of the Port Avel coach!"]
}

// The Violet Hour has a Skarne coach of its own.
test "a coach's tag is put away while a train passes over it" {
  tab = open_page()
  switch_arranging(tab)
  wait(2s)
  tab.type("Station to watch", "Ulmenau")
  for (minute, tags) in [(38, 2), (39, 1), (40, 2)] {
    go_to(tab, 2, minute)
    expect tab.count(css(".tag", text: "SKA")) == tags
  }
}

// The cars are numbered afresh as another tab's timetable is read, so an open card's number
// changes.
test "a chosen station stays in view through another tab's change, until another card is opened" {
  set_time_limit(120s)
  (tab, other) = (open_page(), open_page())
  tab.click(each("Send coaches", "Draw trains"))
  tab.click(css(".roster li:first-child button"))
  watch(tab, "Ophira")
  add_by_name(other, "Halvik", "Belisar")
  wait(3s)
  expect tab.is_visible("Back") and tab.is_visible("Follow the shunting")
  expect station_in_view(tab) == "Ophira"

  tab.click("Back")
  tab.click(css(".roster li:first-child button"))
  expect not tab.is_visible("Follow the shunting")
}

test "the station that's in view stays while the clock winds back and returns" {
  tab = open_page()
  go_to(tab, 0, 18)
  always(
    () => station_in_view(tab) == "Ulmenau",
    () => {
      switch_arranging(tab)
      wait(3s)
    },
  )

  // It then follows the new night's shunting.
  go_to(tab, 22, 18)
  expect station_in_view(tab) == "Calvetta"
}

test "the station follows a coach that has arrived, asleep or not, until another is chosen" {
  tab = open_page()
  go_to(tab, 7, 30)
  open_coach(tab, "Orlenne → Ophira")
  expect tab.is_visible("Arrived in Ophira") and station_in_view(tab) == "Ophira"
  tab.click("Back")
  go_to(tab, 8, 0)
  open_coach(tab, "Zarakand → Port Avel")
  expect station_in_view(tab) == "Port Avel"
  watch(tab, "Halvik")
  wait(1s)
  expect station_in_view(tab) == "Halvik"
  tab.click("Follow the shunting")
  expect station_in_view(tab) == "Port Avel"
  tab.click("Back")
  open_coach(tab, "Kerrow → Zarakand")
  expect station_in_view(tab) == "Kerrow"
}

fn shows_any_arrival(tab: BrowserTab) -> Bool {
  tab.texts(css(".whereabouts"))
    .all(it => not it.starts_with("Arrived in") or it == "Arrived in {station_in_view(tab)}")
}

// Without the arranging, more are woken, and their empty coaches are shunted elsewhere.
test "whenever a followed coach's card says where it has arrived, the station is that one" {
  set_time_limit(240s)
  tab = open_page()
  if each(false, true) { switch_arranging(tab) }
  wait(2s)
  always(
    () => shows_any_arrival(tab),
    () => {
      for title in tab.texts(css(".roster .name")) {
        open_coach(tab, title)
        for hour in [8, 1, 6, 3, 7] { go_to(tab, hour, 0) }
        tab.click("Back")
      }
    },
  )
}

// This coach is left behind until the arranging is switched on, and a new one has yet to be staged.
test "the station is where a followed coach has arrived, even while the clock winds for a change" {
  set_time_limit(120s)
  tab = open_page()
  switch_arranging(tab)
  wait(2s)
  go_to(tab, 7, 30)
  open_coach(tab, "Ezmerin → Orlenne")
  expect station_in_view(tab) == "Ezmerin"
  always(
    () => shows_any_arrival(tab),
    () => {
      tab.click("Undo")
      expect tab.is_visible("Arrived in Orlenne")
      wait(3s)
      tab.click("Back")
      add_by_name(tab, "Marisola", "Calvetta")
      expect tab.is_visible("Arrived in Calvetta")
      wait(2s)
    },
  )
}

test "woken passengers arrive at one minute on the card and in the station, but aren't counted" {
  tab = open_page()
  open_coach(tab, "Kerrow → Skarne")
  go_to(tab, 3, 29)
  expect tab.texts(css(".whereabouts")) == ["Sitting up on the Kingfisher"]
  expect tab.count(css(".tally [data-city=skarne]")) == 0
  go_to(tab, 3, 30)
  expect tab.texts(css(".whereabouts")) == ["Arrived in Skarne"]
    and station_in_view(tab) == "Skarne"
  expect tab.texts(css(".tally [data-city=skarne]")) == ["3"]
}
