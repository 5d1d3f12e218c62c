import test_tabs { BrowserTab, css }
import ./visiting { add_by_name, forecast, open_page, open_train }

with test_tabs

// The times on the card, without the shunting.
fn times(tab: BrowserTab) -> List<Text> {
  tab.texts(css(".calls small")).map(text => Text(text.cut(',').0))
}

fn violet_stops(tab: BrowserTab) -> List<Text> {
  ["Brisolle", "Halvik", "Ulmenau", "Ileska", "Verezh"].map(city => tab.value("Stop in {city}"))
}

test "each stop is given its own length, which a reload and a second tab both show" {
  (tab, other) = (open_page(), open_page())
  open_train(tab, "Violet Hour")
  expect tab.count(css(".calls select")) == 5 and not tab.has_text(css(".times"), "Varies")
  tab.type("Stop in Halvik", "16")
  expect times(tab)[3] == "02:29–03:01" and times(tab)[6] == "arrives 06:47"
  expect tab.value("Each stop") == "" and tab.has_text(css(".times"), "Varies")
  expect forecast(tab) == ["20", "2", "1", "58"]

  tab.type("Stop in Ulmenau", "48")
  tab.reload()
  for it in [tab, other] {
    open_train(it, "Violet Hour")
    expect times(it)[3] == "02:29–03:17" and times(it)[6] == "arrives 07:03"
    expect violet_stops(it) == ["32", "16", "48", "32", "32"]
    expect forecast(it) == ["21", "1", "1", "62"]
  }
}

test "a stop that would keep a train out past morning is refused, and still reads as it did" {
  tab = open_page()
  open_train(tab, "Violet Hour")
  earlier = times(tab)
  tab.type("Stop in Brisolle", "96")
  expect tab.is_visible("That train wouldn't be in by morning.")
  expect tab.value("Stop in Brisolle") == "32" and times(tab) == earlier
  tab.type("Stop in Brisolle", "88")
  expect times(tab)[6] == "arrives 07:59"
  tab.type("Each stop", "96")
  expect tab.value("Each stop") == "" and times(tab)[6] == "arrives 07:59"
}

test "a new departure keeps the stops, and Each stop sets them all" {
  tab = open_page()
  open_train(tab, "Violet Hour")
  tab.type("Stop in Halvik", "8")

  // With its usual stops, it couldn't have left after 23:50.
  tab.type("Leaves at", "00:20")
  expect violet_stops(tab) == ["32", "8", "32", "32", "32"] and times(tab)[6] == "arrives 07:59"
  tab.type("Leaves at", "19:30")
  tab.type("Each stop", "80")
  expect violet_stops(tab) == ["80", "80", "80", "80", "80"] and tab.value("Each stop") == "80"
}

test "a train between neighbors has no stop to set, but keeps its Each stop through a reload" {
  tab = open_page()
  tab.click("Draw trains")
  add_by_name(tab, "Marisola", "Calvetta")
  expect tab.count(css(".calls select")) == 0 and tab.value("Each stop") == "32"
  tab.type("Each stop", "96")
  expect tab.value("Each stop") == "96"
  tab.reload()
  open_train(tab, "Golden Oriole")
  expect tab.value("Each stop") == "96"
}

test "a train can be retimed, but not past morning" {
  tab = open_page()
  open_train(tab, "Violet Hour")
  tab.type("Each stop", "64")
  expect tab.is_visible("That train wouldn't be in by morning.") and tab.value("Each stop") == "32"
  tab.type("Leaves at", "22:00")
  expect tab.texts(css(".calls small"))[0].starts_with("leaves 22:00")
}

test "burying a coach by hand costs shunting, until the program chooses again" {
  tab = open_page()
  open_train(tab, "Crimson Arrow")
  expect tab.texts(css(".car")) == ["seats", "OPH", "SKA", "TOL", "VER"]
  for key in ["space", "right", "space"] { tab.press_in("Move Ophira coach", key) }
  expect tab.texts(css(".car")) == ["seats", "SKA", "OPH", "TOL", "VER"]
  expect tab.texts(css(".calls small"))[2] == "21:42–22:14, shunting 32 min"
  tab.click("Let the program choose again")
  expect tab.texts(css(".calls small"))[2] == "21:42–22:14, shunting 16 min"
}
