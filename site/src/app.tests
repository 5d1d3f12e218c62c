// These look at the pictures, and try the page as a whole. The tests of each part are beside it.
import shading { Vec2, vec2 }
import test_tabs { BrowserTab, TestColor, becomes_true, css, wait }
import ./map/rails
import ./page/visiting {
  Device, add_by_name, arranging_switch, begin_drag, find_a_way, go_to, on_map, open_coach,
  open_page, point_to, shown_time, station_in_view, switch_arranging,
}
import ./plan/planner
import ./plan/romantics
import ./rules/continent { City }
import ./station/layout { Layout }
import ./station/picture as station_picture

with test_tabs

const small_screen = Device { gpu: :drawing, window: (1000, 640) }

fn map_color(tab: BrowserTab, place: Vec2) -> TestColor {
  (x, y) = on_map(tab, place)
  tab.color_at(css("#map"), x, y)
}

test "the map has a dark sea, paler land and lit cities, which are named, and morning lights it" {
  set_time_limit(480s)
  tab = open_page(small_screen)
  wait(300ms)
  (sea, land) = (map_color(tab, vec2(900, 860)), map_color(tab, vec2(1120, 640)))
  expect sea.b > sea.r + 15 and sea.g < 60
  expect land.r > sea.r and land.g < 90
  expect map_color(tab, rails.place_of(:skarne)).r > 220
  expect tab.is_visible("Skarne") and tab.count(css(".city")) == 20
  (name, dot) =
    (tab.bounding_box(css(".city", text: "Skarne")), on_map(tab, rails.place_of(:skarne)))
  expect (name.x + name.width / 2.0 - dot.0).abs() < 2.0 and 15.0 < dot.1 - name.y < 35.0

  go_to(tab, 8, 0)
  wait(300ms)
  expect map_color(tab, vec2(1120, 640)).g > 2 * land.g
}

// The reddest of the pixels down a short line, which may cross a window.
fn warmest_near(tab: BrowserTab, place: Vec2) -> TestColor {
  colors = List.filled_by(9, k => map_color(tab, place + vec2(F32(k % 3) * 2, F32(k / 3 - 1) * 2)))
  colors.max_by(color => color.r + color.g) else panic("there are nine")
}

// The Crimson Arrow stands just west of Orlenne from 21:42 to 22:14.
test "a train shows as lit windows, with a thread of its color behind it" {
  set_time_limit(480s)
  tab = open_page(small_screen)
  go_to(tab, 22, 0)
  wait(300ms)
  windows = warmest_near(tab, rails.point_on(:brisolle, :orlenne, 0.72))
  expect windows.r > 200 and windows.g > 170
  expect warmest_near(tab, rails.point_on(:orlenne, :ulmenau, 0.4)).r < 150
  thread = warmest_near(tab, rails.point_on(:port_avel, :brisolle, 0.5, aside: -2))
  expect thread.r > 140 and thread.r > thread.b + 50
}

fn in_station(tab: BrowserTab, city: City, place: Vec2) -> Vec2 {
  box = tab.bounding_box(css("#station"))
  var asked = romantics.first_railway()
  asked.arranges_cars = tab.is_checked(arranging_switch)
  (size, night) = (vec2(F32(box.width), F32(box.height)), planner.plan(asked).night)
  camera = station_picture.camera(Layout(night, city), 0, size.x, size.y)
  (place - camera.top_left) * size / camera.size
}

fn station_color(tab: BrowserTab, city: City, place: Vec2) -> TestColor {
  at = in_station(tab, city, place)
  tab.color_at(css("#station"), F64(at.x), F64(at.y))
}

fn is_blue(color: TestColor) -> Bool { color.b > 120 and color.b > color.r + 50 }

// The Blue Heron comes into Ulmenau's first platform at 00:17, with six cars. The last is blue, and
// the two before it are copper. Eight minutes later the last is in the first siding.
test "the station shows a train, its engine, and a coach that's been moved to a siding" {
  set_time_limit(480s)
  tab = open_page(small_screen)
  (platform, siding) = (layout.platform_y(0) - 5, layout.platform_y(3) - 5)
  go_to(tab, 0, 17)
  wait(750ms)
  expect is_blue(station_color(tab, :ulmenau, vec2(-100, platform)))
  expect is_blue(station_color(tab, :ulmenau, vec2(144, platform - 6)))
  copper = station_color(tab, :ulmenau, vec2(-60, platform))
  expect copper.r > 120 and copper.r > copper.b + 50
  expect not is_blue(station_color(tab, :ulmenau, vec2(0, siding)))
  expect station_color(tab, :ulmenau, vec2(-6, -41)).g > 200  // This is the clock's dial.

  // The last car's tag is over it.
  tag = tab.bounding_box(css(".tag", text: "ULM"))
  expect (tag.x + tag.width / 2.0 - F64(in_station(tab, :ulmenau, vec2(-100, platform)).x)).abs()
    < 2.0

  go_to(tab, 0, 25)
  wait(300ms)
  expect is_blue(station_color(tab, :ulmenau, vec2(0, siding)))
  expect not is_blue(station_color(tab, :ulmenau, vec2(-112, platform)))
}

// At 02:39 the Violet Hour is on the third platform's western bridge. The Skarne coach, which is
// turquoise, is below its Tolmyr coach, and the station's gray engine is below the girder.
test "a train crosses a bridge, while a coach and its engine pass under it" {
  set_time_limit(480s)
  tab = open_page(small_screen)
  tab.set_gpu_drawing(false)
  switch_arranging(tab)
  wait(2s)
  tab.type("Station to watch", "Ulmenau")
  go_to(tab, 2, 39)
  wait(750ms)
  tab.set_gpu_drawing(true)
  wait(500ms)
  line = layout.platform_y(2)
  over_coach = station_color(tab, :ulmenau, vec2(-258, line - 5))
  expect over_coach.b > 120 and over_coach.r > over_coach.g
  for x in [-336, -288, -272, -204] {
    girder = station_color(tab, :ulmenau, vec2(F32(x), line + 4.5))
    expect girder.r > 90 and girder.r > girder.g + 25 and girder.g < 90
  }
}

test "a chosen coach's way, and a route or a coach that's being dragged, are penciled on the map" {
  set_time_limit(480s)
  tab = open_page(small_screen)
  (unused_line, to_halvik) =
    (rails.point_on(:dravna, :belisar, 0.5), rails.point_on(:brisolle, :halvik, 0.5))
  wait(300ms)
  expect warmest_near(tab, unused_line).r < 150 and warmest_near(tab, to_halvik).b < 150

  open_coach(tab, "Port Avel → Tolmyr")
  wait(300ms)
  expect warmest_near(tab, to_halvik).b > 220

  tab.click("Draw trains")
  begin_drag(tab, [:dravna, :belisar])
  wait(300ms)
  expect map_color(tab, unused_line).r > 230
  tab.pointer_up()

  // A coach hangs from the pointer, with its windows lit, even over the sea.
  tab.click("Send coaches")
  begin_drag(tab, [:lunedoc])
  point_to(tab, vec2(900, 860))
  wait(300ms)
  expect warmest_near(tab, vec2(907, 842)).r > 200
}

test "nothing that a visitor presses makes the page panic" {
  set_time_limit(240s)
  open_page().run_random_steps(150)
}

// The brightest pixel at waist height on Dravna's third platform, where nothing but people stand.
fn brightest_on_platform(tab: BrowserTab) -> Int {
  places = List.filled_by(8, k => vec2(F32(k) * 2 - 38, layout.platform_y(2) + 2))
  places.map(place => station_color(tab, :dravna, place).r).max() else 0
}

// The Wild Rose comes into Dravna's first platform at 22:16. Its Port Avel coach is woken there,
// and the passengers wait on the third platform for the Copper Moon. The Skarne coach stays asleep.
test "waking rings the map, darkens the coach and puts its people on the platform" {
  set_time_limit(480s)
  tab = open_page(small_screen)
  on_ring = rails.place_of(:dravna) + vec2(0, -45.5)
  go_to(tab, 22, 15)
  wait(750ms)
  expect warmest_near(tab, on_ring).r < 130
  expect brightest_on_platform(tab) < 120
  go_to(tab, 22, 21)
  wait(300ms)
  expect warmest_near(tab, on_ring).r > 150
  (dark, lit) = (vec2(-42.8, layout.platform_y(0) - 11), vec2(-2.8, layout.platform_y(0) - 11))
  expect station_color(tab, :dravna, dark).r < 110 and station_color(tab, :dravna, lit).r > 200
  expect brightest_on_platform(tab) > 200
}

// At 22:48 the Skarne coach waits in Orlenne's second siding, and Kerrow's for Zarakand has no
// train.
test "the map shows a coach in a siding, and a red bow for one that has no way to go" {
  set_time_limit(480s)
  tab = open_page(small_screen)
  wait(300ms)
  expect warmest_near(tab, rails.place_of(:orlenne) + vec2(-2, 35)).g > 170

  // The bow is 160 kilometers north of the straight line at its middle.
  along_bow = List.filled_by(8, k => map_color(tab, vec2(873 + F32(k) * 2, 173.9 + F32(k) * 0.44)))
  expect along_bow.any(color => color.r > 110 and color.r > color.b + 20)

  go_to(tab, 4, 0)
  wait(300ms)
  expect warmest_near(tab, rails.place_of(:orlenne) + vec2(-2, 35)).g < 150
}

test "the night is drawn again, at the same minute, after the GPU has been away" {
  set_time_limit(480s)
  tab = open_page(small_screen)
  wait(300ms)
  tab.lose_gpu(missing_for: 3s)
  expect becomes_true(3s, () => tab.is_visible("This page needs WebGPU to draw the night."))
  expect becomes_true(5s, () => not tab.is_visible("This page needs WebGPU to draw the night."))
  wait(300ms)
  expect map_color(tab, rails.place_of(:skarne)).r > 220 and shown_time(tab) == "22:48"
}

// No train runs from Ezmerin to Belisar once the map is clear, but the one that's offered would.
test "an offer's way is penciled while it has the pointer or the focus, and goes with the offer" {
  set_time_limit(480s)
  tab = open_page(small_screen)
  tab.set_gpu_drawing(false)
  tab.click("Clear the map")
  tab.click("Send coaches")
  add_by_name(tab, "Zarakand", "Ardenz")
  find_a_way(tab)
  wait(2s)
  tab.hover(css(".offer"))
  expect is_offer_penciled(tab)
  tab.hover("Back")
  expect not is_offer_penciled(tab)
  tab.focus("Do it")
  tab.hover(css(".offer"))
  tab.hover("Back")
  expect is_offer_penciled(tab)
  tab.hover(css(".offer"))
  tab.press_in(arranging_switch, "space")
  expect not is_offer_penciled(tab)
}

fn is_offer_penciled(tab: BrowserTab) -> Bool {
  tab.set_gpu_drawing(true)
  wait(300ms)
  color = map_color(tab, rails.point_on(:ezmerin, :belisar, 0.5))
  tab.set_gpu_drawing(false)
  color.r > 230 and color.g > 200
}

test "the README's example works just as it's shown" {
  set_time_limit(240s)
  tab = open_page()
  if each(true, false) {
    begin_drag(tab, [:verezh, :ophira])
    tab.pointer_up()
  } else {
    add_by_name(tab, "Verezh", "Ophira")
  }

  wait(2s)
  expect shown_time(tab) == "19:00"
  expect tab.is_visible("Its passengers sleep all the way, and are in Ophira at 03:57.")

  go_to(tab, 23, 30)
  tab.click("Play")
  for (time, work) in [
    ("23:38", "Taking the Ophira coach off the front of the Wild Rose."),
    ("23:46", "Coupling the Ophira coach to the front of the Green Lantern."),
  ] {
    expect station_in_view(tab) == "Ardenz" and becomes_true(10s, () => tab.is_visible(work))
    expect shown_time(tab) == time
  }

  tab.click("Pause")
  go_to(tab, 8, 0)
  tab.click("Morning report")
  expect tab.is_visible("21 of 24 coaches came in with everyone asleep.")
  expect tab.texts(css(".report li:has(.asleep) .name")).has("Verezh → Ophira")
}
