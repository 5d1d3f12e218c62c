import shading { vec2 }
import test_tabs { BrowserTab, css, wait }
import ./visiting { Device, begin_drag, go_to, on_map, open_page, point_to, station_in_view }

with test_tabs

fn tap_on(tab: BrowserTab, place: Vec2) {
  point_to(tab, place)
  tab.pointer_down()
  tab.pointer_up()
}

test "dragging sends a coach, or draws a train through the cities that it passes" {
  set_time_limit(120s)
  tab = open_page()
  begin_drag(tab, [:lunedoc, :orlenne, :ophira])
  expect tab.texts(css(".hint")) == ["Lunedoc → Ophira"]
  tab.pointer_up()
  expect tab.texts(css(".details h2")) == ["Lunedoc → Ophira"]

  tab.click("Draw trains")
  begin_drag(tab, [:skarne, :ardenz, :belisar])
  tab.pointer_up()
  expect tab.texts(css(".calls span")) == ["Skarne", "Ulmenau", "Ardenz", "Belisar"]
}

test "a coach that's dropped in the sea isn't sent" {
  set_time_limit(120s)
  tab = open_page()
  begin_drag(tab, [:lunedoc, :ophira])
  point_to(tab, vec2(900, 860))
  tab.pointer_up()
  expect tab.count(css(".roster li")) == 23
}

test "a tap on a city watches its station, and a tap on a coach opens its card" {
  set_time_limit(120s)
  tab = open_page()
  tap_on(tab, rails.place_of(:halvik))
  go_to(tab, 0, 18)
  expect station_in_view(tab) == "Halvik"
  tab.click("Follow the shunting")
  expect station_in_view(tab) == "Ulmenau"

  tap_on(tab, rails.place_of(:orlenne) + vec2(0, 36))
  expect tab.texts(css(".details h2")) == ["Port Avel → Skarne"]
}

fn gap_between_names(tab: BrowserTab) -> F64 {
  boxes = tab.bounding_boxes(css(".city"))
  boxes[Int(City.dravna)].x - boxes[Int(City.orlenne)].x
}

test "the map zooms by the keys and by a pinch, which sends no coach" {
  set_time_limit(120s)
  tab = open_page(Device { has_touch: true })
  (from, to) = (on_map(tab, rails.place_of(:orlenne)), on_map(tab, rails.place_of(:dravna)))
  tab.finger_down(css("#map"), from.0, from.1)
  unzoomed = gap_between_names(tab)
  tab.finger_down(css("#map"), from.0 - 40.0, from.1, finger: 2)
  tab.finger_move(css("#map"), to.0, to.1)
  tab.finger_up()
  tab.finger_up(finger: 2)
  expect gap_between_names(tab) > 2.0 * unzoomed and tab.count(css(".roster li")) == 23

  tab.press_in(css("#map"), "0")
  expect (gap_between_names(tab) - unzoomed).abs() < 1.0
}

fn zoom_in(tab: BrowserTab, width: Int, height: Int) {
  tab.resize(width, height)
  wait(300ms)
  for key in ["0", "+"] { tab.press_in(css("#map"), key) }
}

// In this window the map is 405.6 pixels high.
test "a press doesn't undo the map's zoom" {
  set_time_limit(480s)
  tab = open_page(Device { gpu: :idle })
  zoom_in(tab, 1000, 640)
  zoomed = gap_between_names(tab)
  tab.point_at(css("#map"), 30.0, 300.0)
  tab.pointer_down()
  wait(300ms)
  expect gap_between_names(tab) == zoomed
}

fn point_to_named(tab: BrowserTab, city: City) {
  name = tab.bounding_boxes(css(".city"))[Int(city)]
  tab.point_at(css("#map"), name.x + name.width / 2.0, name.y + name.height + 8.0)
}

test "in any window, a drag on a zoomed map joins the cities that are named there, and moves none" {
  set_time_limit(480s)
  tab = open_page(Device { gpu: :idle })
  for (width, height) in [(1000, 700), (1000, 641), (1367, 769), (800, 500), (391, 800)] {
    zoom_in(tab, width, height)
    names = tab.bounding_boxes(css(".city"))
    point_to_named(tab, :ulmenau)
    tab.pointer_down()
    wait(300ms)
    point_to_named(tab, :dravna)
    expect tab.texts(css(".hint")) == ["Ulmenau → Dravna"]
    expect tab.bounding_boxes(css(".city")) == names
    point_to_named(tab, :ulmenau)
    tab.pointer_up()
  }
}
