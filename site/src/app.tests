import shading { Vec2, vec2 }
import test_tabs { BrowserTab, TestColor, css, open_blank_tab, wait }
import ./map/lens { Lens }
import ./map/rails

with test_tabs

// The GPU draws in software, so the window is small, and only `look` lets it draw.
fn open_world() -> BrowserTab {
  tab = open_blank_tab()
  tab.add_gpu()
  tab.resize(1000, 640)
  tab.set_frame_rate(4)
  tab.visit("/")
  look(tab)
  tab
}

fn look(tab: BrowserTab) {
  tab.set_gpu_drawing(true)
  wait(500ms)
  tab.set_gpu_drawing(false)
}

fn on_map(tab: BrowserTab, place: Vec2) -> (F64, F64) {
  box = tab.bounding_box(css("#map"))
  at = Lens { width: box.width, height: box.height }.on_screen(place)
  (F64(at.x), F64(at.y))
}

fn map_color(tab: BrowserTab, place: Vec2) -> TestColor {
  (x, y) = on_map(tab, place)
  tab.color_at(css("#map"), x, y)
}

test "the map has a dark sea, paler land and lit cities, which are named" {
  set_time_limit(120s)
  tab = open_world()
  (sea, land) = (map_color(tab, vec2(900, 860)), map_color(tab, vec2(1120, 640)))
  expect sea.b > sea.r + 15 and sea.g < 60
  expect land.r > sea.r and land.g < 90
  expect map_color(tab, rails.place_of(:skarne)).r > 220
  expect tab.is_visible("Skarne") and tab.count(css(".city")) == 20
}

// The reddest of the pixels down a short line, which may cross a window.
fn warmest_near(tab: BrowserTab, place: Vec2) -> TestColor {
  colors = List.filled_by(9, k => map_color(tab, place + vec2(F32(k % 3) * 2, F32(k / 3 - 1) * 2)))
  colors.max_by(color => color.r + color.g) else panic("there are nine")
}

// The Crimson Arrow stands just west of Orlenne from 21:42 to 22:14.
test "a train shows as lit windows, with a thread of its color behind it" {
  set_time_limit(120s)
  tab = open_world()
  windows = warmest_near(tab, rails.point_on(:brisolle, :orlenne, 0.72))
  expect windows.r > 200 and windows.g > 170
  expect warmest_near(tab, rails.point_on(:orlenne, :ulmenau, 0.4)).r < 150
  thread = warmest_near(tab, rails.point_on(:port_avel, :brisolle, 0.5, aside: -2))
  expect thread.r > 140 and thread.r > thread.b + 50
}
