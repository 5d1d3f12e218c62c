import shading { Vec2, vec2 }
import test_tabs { BrowserTab, TestColor, css, open_blank_tab, open_tab, wait }
import ./map/lens { Lens }
import ./map/rails
import ./plan/planner
import ./plan/romantics
import ./rules/clock
import ./rules/continent { City }
import ./station/layout { Layout }
import ./station/picture as station_picture

with test_tabs

// The GPU draws in software, so the window is small and the frames are few.
fn open_world() -> BrowserTab {
  tab = open_blank_tab()
  tab.add_gpu()
  tab.resize(1000, 640)
  tab.set_frame_rate(4)
  tab.visit("/")
  tab.click("Pause")
  tab
}

// This has no GPU, and is much quicker.
fn open_page() -> BrowserTab {
  tab = open_tab("/")
  tab.set_frame_rate(4)
  tab.click("Pause")
  tab
}

fn go_to(tab: BrowserTab, hour: Int, minute: Int) {
  tab.type("Time of night", "{clock.at(hour, minute)}")
}

fn on_map(tab: BrowserTab, place: Vec2) -> (F64, F64) {
  box = tab.bounding_box(css("#map"))
  at = Lens { width: box.width, height: box.height }.on_screen(place)
  (F64(at.x), F64(at.y))
}

fn map_color(tab: BrowserTab, place: Vec2) -> TestColor {
  (x, y) = on_map(tab, place)
  tab.color_at(css("#map"), x, y)
}

test "the map has a dark sea, paler land and lit cities, which are named, and morning lights it" {
  set_time_limit(480s)
  tab = open_world()
  wait(300ms)
  (sea, land) = (map_color(tab, vec2(900, 860)), map_color(tab, vec2(1120, 640)))
  expect sea.b > sea.r + 15 and sea.g < 60
  expect land.r > sea.r and land.g < 90
  expect map_color(tab, rails.place_of(:skarne)).r > 220
  expect tab.is_visible("Skarne") and tab.count(css(".city")) == 20

  go_to(tab, 8, 0)
  wait(300ms)
  expect map_color(tab, vec2(1120, 640)).g > 2 * land.g
}

// The reddest of the pixels down a short line, which may cross a window.
fn warmest_near(tab: BrowserTab, place: Vec2) -> TestColor {
  colors = List.filled_by(9, k => map_color(tab, place + vec2(F32(k % 3) * 2, F32(k / 3 - 1) * 2)))
  colors.max_by(color => color.r + color.g) else panic("there are nine")
}

// The Crimson Arrow stands just west of Orlenne from 21:42 to 22:14.
test "a train shows as lit windows, with a thread of its color behind it" {
  set_time_limit(480s)
  tab = open_world()
  go_to(tab, 22, 0)
  wait(300ms)
  windows = warmest_near(tab, rails.point_on(:brisolle, :orlenne, 0.72))
  expect windows.r > 200 and windows.g > 170
  expect warmest_near(tab, rails.point_on(:orlenne, :ulmenau, 0.4)).r < 150
  thread = warmest_near(tab, rails.point_on(:port_avel, :brisolle, 0.5, aside: -2))
  expect thread.r > 140 and thread.r > thread.b + 50
}

test "the clock runs, pauses, hurries and can be set" {
  tab = open_page()
  wait(5s)
  expect tab.texts(css(".clock")) == ["22:48"]
  go_to(tab, 6, 0)
  tab.click("Play")
  wait(10s)
  expect "06:15" < tab.texts(css(".clock"))[0] < "06:50"
  tab.click("10×")
  wait(6s)
  expect tab.texts(css(".clock")) == ["08:00"]
}

test "the station names its trains, its coaches and the move that's being made" {
  tab = open_page()
  go_to(tab, 0, 18)
  expect tab.texts(css(".station h2")) == ["Ulmenau"]
  expect tab.texts(css(".work")) == ["Taking the Ulmenau coach off the rear of the Blue Heron."]
  expect tab.texts(css(".board")) == ["Blue Heron 00:17–00:49, shunting 16 min"]
  expect tab.texts(css(".tag")) == ["ORL", "SAR", "BRI", "HAL", "ULM"]
}

fn station_color(tab: BrowserTab, city: City, place: Vec2) -> TestColor {
  box = tab.bounding_box(css("#station"))
  (size, night) =
    (vec2(F32(box.width), F32(box.height)), planner.plan(romantics.first_railway()).night)
  camera = station_picture.camera(Layout(night, city), 0, size.x, size.y)
  at = (place - camera.top_left) * size / camera.size
  tab.color_at(css("#station"), F64(at.x), F64(at.y))
}

fn is_blue(color: TestColor) -> Bool { color.b > 120 and color.b > color.r + 50 }

// The Blue Heron comes into Ulmenau's first platform at 00:17, with six cars. The last is blue, and
// the two before it are copper. Eight minutes later the last is in the first siding.
test "the station shows a train, its engine, and a coach that's been moved to a siding" {
  set_time_limit(480s)
  tab = open_world()
  (platform, siding) = (layout.platform_y(0) - 5, layout.platform_y(3) - 5)
  go_to(tab, 0, 17)
  wait(750ms)
  expect is_blue(station_color(tab, :ulmenau, vec2(-100, platform)))
  expect is_blue(station_color(tab, :ulmenau, vec2(144, platform - 6)))
  copper = station_color(tab, :ulmenau, vec2(-60, platform))
  expect copper.r > 120 and copper.r > copper.b + 50
  expect not is_blue(station_color(tab, :ulmenau, vec2(0, siding)))
  expect station_color(tab, :ulmenau, vec2(-6, -41)).g > 200  // This is the clock's dial.

  go_to(tab, 0, 25)
  wait(300ms)
  expect is_blue(station_color(tab, :ulmenau, vec2(0, siding)))
  expect not is_blue(station_color(tab, :ulmenau, vec2(-112, platform)))
}

// The coaches that sleep through, are woken and stay home, and then the moves.
fn forecast(tab: BrowserTab) -> List<Text> { tab.texts(css(".forecast dd")) }

fn add_by_name(tab: BrowserTab, from: Str, to: Str) {
  tab.type("From", from)
  tab.type("To", to)
  tab.click("Add")
}

test "a coach's card tells its story, and the station follows it" {
  tab = open_page()
  expect forecast(tab) == ["20", "2", "1", "61"]
  expect tab.texts(css(".roster small"))[..4]
    == ["woken at Ulmenau", "woken at Dravna", "no trains", "1 handover"]
  tab.click(css(".roster button", showing: "Port Avel → Tolmyr"))
  expect tab.texts(css(".whereabouts")) == ["Asleep in Brisolle"]
  expect tab.texts(css(".itinerary time")) == ["19:40", "20:24", "00:15", "07:03"]
  wait(300ms)
  expect tab.texts(css(".station h2")) == ["Brisolle"]
}

test "a new train brings a stranded coach in, and the night is wound back for it" {
  tab = open_page()
  tab.click("Draw trains")
  add_by_name(tab, "Kerrow", "Zarakand")
  expect tab.texts(css(".details h2")) == ["Golden Oriole"]
  expect forecast(tab)[2] == "0"
  wait(250ms)
  expect "19:00" < tab.texts(css(".clock"))[0] < "22:48"
  wait(2s)
  expect tab.texts(css(".clock")) == ["19:00"]

  tab.click("Withdraw")
  expect forecast(tab) == ["20", "2", "1", "61"]
}

test "more people are woken when the cars aren't arranged" {
  tab = open_page()
  tab.click("Arrange the cars to save shunting")
  expect forecast(tab) == ["16", "4", "3", "72"]
}

test "a train can be retimed, but not past morning" {
  tab = open_page()
  tab.click("Draw trains")
  tab.click(css(".roster button", showing: "Violet Hour"))
  tab.type("Each stop", "64")
  expect tab.is_visible("That train wouldn't be in by morning.") and tab.value("Each stop") == "32"
  tab.type("Leaves at", "22:00")
  expect tab.texts(css(".calls small"))[0].starts_with("leaves 22:00")
}

test "burying a coach by hand costs shunting, until the program chooses again" {
  tab = open_page()
  tab.click("Draw trains")
  tab.click(css(".roster button", showing: "Crimson Arrow"))
  expect tab.texts(css(".car")) == ["seats", "OPH", "SKA", "TOL", "VER"]
  for key in ["space", "right", "space"] { tab.press_in("Move Ophira coach", key) }
  expect tab.texts(css(".car")) == ["seats", "SKA", "OPH", "TOL", "VER"]
  expect tab.texts(css(".calls small"))[2] == "21:42–22:14, shunting 32 min"
  tab.click("Let the program choose again")
  expect tab.texts(css(".calls small"))[2] == "21:42–22:14, shunting 16 min"
}

test "a coach to where it already is gets a sentence, and changes nothing" {
  tab = open_page()
  add_by_name(tab, "Kerrow", "Kerrow")
  expect tab.is_visible("Choose two different cities.") and forecast(tab) == ["20", "2", "1", "61"]
}

fn point_to(tab: BrowserTab, place: Vec2) {
  (x, y) = on_map(tab, place)
  tab.point_at(css("#map"), x, y)
}

fn begin_drag(tab: BrowserTab, cities: [City]) {
  for k, city in cities {
    point_to(tab, rails.place_of(city))
    if k == 0 { tab.pointer_down() }
  }
}

fn tap(tab: BrowserTab, place: Vec2) {
  point_to(tab, place)
  tab.pointer_down()
  tab.pointer_up()
}

test "dragging sends a coach, or draws a train through the cities that it passes" {
  set_time_limit(120s)
  tab = open_page()
  begin_drag(tab, [:lunedoc, :orlenne, :ophira])
  expect tab.texts(css(".hint")) == ["Lunedoc → Ophira"]
  tab.pointer_up()
  expect tab.texts(css(".details h2")) == ["Lunedoc → Ophira"]

  tab.click("Draw trains")
  begin_drag(tab, [:skarne, :ardenz, :belisar])
  tab.pointer_up()
  expect tab.texts(css(".calls span")) == ["Skarne", "Ulmenau", "Ardenz", "Belisar"]
}

test "a coach that's dropped in the sea isn't sent" {
  set_time_limit(120s)
  tab = open_page()
  begin_drag(tab, [:lunedoc, :ophira])
  point_to(tab, vec2(900, 860))
  tab.pointer_up()
  expect tab.count(css(".roster li")) == 23
}

test "a tap on a city watches its station, and a tap on a coach opens its card" {
  set_time_limit(120s)
  tab = open_page()
  tap(tab, rails.place_of(:halvik))
  go_to(tab, 0, 18)
  expect tab.texts(css(".station h2")) == ["Halvik"]
  tab.click("Follow the shunting")
  expect tab.texts(css(".station h2")) == ["Ulmenau"]

  tap(tab, rails.place_of(:orlenne) + vec2(0, 36))
  expect tab.texts(css(".details h2")) == ["Port Avel → Skarne"]
}

test "a route that's being drawn, and a chosen coach's way, are penciled on the map" {
  set_time_limit(480s)
  tab = open_world()
  (unused_line, to_halvik) =
    (rails.point_on(:dravna, :belisar, 0.5), rails.point_on(:brisolle, :halvik, 0.5))
  wait(300ms)
  expect warmest_near(tab, unused_line).r < 150 and warmest_near(tab, to_halvik).b < 150

  tab.click(css(".roster button", showing: "Port Avel → Tolmyr"))
  wait(300ms)
  expect warmest_near(tab, to_halvik).b > 220

  tab.click("Draw trains")
  begin_drag(tab, [:dravna, :belisar])
  wait(300ms)
  expect map_color(tab, unused_line).r > 230
}

// The Wild Rose brings the Port Avel coach into Dravna at 22:16.
test "the station tells of a coach that's woken" {
  tab = open_page()
  go_to(tab, 22, 18)
  expect tab.texts(css(".work")) == ["Everyone out of the Port Avel coach!"]
}

test "morning says who arrived and who was woken, in the panel and on the map" {
  tab = open_page()
  expect tab.count(css(".tally .asleep")) == 0
  go_to(tab, 8, 0)
  expect tab.is_visible("20 of 23 coaches came in with everyone asleep.")
  expect tab.texts(css(".report small.woken")) == ["Ulmenau, 02:45", "Dravna, 22:16"]
  expect tab.texts(css(".report small.stranded")) == ["no trains"]
  expect tab.texts(css(".report .name"))[3] == "Zarakand → Ulmenau"
  expect tab.texts(css(".tally .asleep[data-city=skarne]")) == ["3"]
  expect tab.texts(css(".tally .woken[data-city=dravna]")) == ["1 woken"]
  expect tab.count(css(".tally .woken")) == 2
}

test "the next evening comes by itself, but not while the clock is paused" {
  tab = open_page()
  go_to(tab, 8, 0)
  wait(40s)
  expect tab.is_visible("Night 1")
  tab.click("Play")
  wait(22s)
  expect tab.is_visible("Night 2") and tab.texts(css(".clock"))[0].starts_with("19:")
}

test "other romantics add a train and a coach each evening, if they're let in" {
  tab = open_page()
  go_to(tab, 8, 0)
  tab.click("Next evening")
  expect tab.is_visible("A romantic has drawn a new train, the Golden Oriole.")
  expect tab.count(css(".roster li")) == 24

  tab.click("Let other romantics join in")
  go_to(tab, 8, 0)
  tab.click("Next evening")
  expect tab.is_visible("Night 3") and tab.count(css(".roster li")) == 24
}

test "the timetable is still there after a reload" {
  tab = open_page()
  add_by_name(tab, "Skarne", "Marisola")
  tab.reload()
  expect tab.count(css(".roster li")) == 24 and tab.is_visible("Skarne → Marisola")
  tab.click("Start over")
  tab.reload()
  expect forecast(tab) == ["20", "2", "1", "61"]
}

test "a cleared map has a quiet night, and clearing can be undone until the next change" {
  tab = open_page()
  tab.click("Clear the map")
  wait(2s)
  expect forecast(tab) == ["0", "0", "0", "0"] and tab.is_visible("There are no trains yet.")
  go_to(tab, 8, 0)
  expect tab.is_visible("No through coach ran last night.")
  tab.click("Undo")
  wait(2s)
  expect forecast(tab) == ["20", "2", "1", "61"]

  tab.click("Clear the map")
  add_by_name(tab, "Kerrow", "Halvik")
  expect not tab.is_visible("Undo")
}

test "nothing that a visitor presses makes the page panic" {
  set_time_limit(240s)
  open_page().run_random_steps(150)
}

fn gap_between_names(tab: BrowserTab) -> F64 {
  boxes = tab.bounding_boxes(css(".city"))
  boxes[Int(City.dravna)].x - boxes[Int(City.orlenne)].x
}

test "the map zooms by the keys and by a pinch, which sends no coach" {
  set_time_limit(120s)
  tab = open_blank_tab()
  tab.add_touch_screen()
  tab.visit("/")
  tab.click("Pause")
  (from, to) = (on_map(tab, rails.place_of(:orlenne)), on_map(tab, rails.place_of(:dravna)))
  tab.finger_down(css("#map"), from.0, from.1)
  unzoomed = gap_between_names(tab)
  tab.finger_down(css("#map"), from.0 - 40.0, from.1, finger: 2)
  tab.finger_move(css("#map"), to.0, to.1)
  tab.finger_up()
  tab.finger_up(finger: 2)
  expect gap_between_names(tab) > 2.0 * unzoomed and tab.count(css(".roster li")) == 23

  tab.press_in(css("#map"), "0")
  expect (gap_between_names(tab) - unzoomed).abs() < 1.0
}

test "two tabs each keep their own timetable, and the last change is the one that's saved" {
  (first, second) = (open_page(), open_page())
  add_by_name(first, "Skarne", "Marisola")
  add_by_name(second, "Halvik", "Belisar")
  expect first.texts(css(".details h2")) == ["Skarne → Marisola"]
  first.reload()
  expect first.is_visible("Halvik → Belisar") and first.count(css(".roster li")) == 24
}
