// The page in windows of many sizes. Only what a person could do with a finger or a wheel counts,
// so nothing here is scrolled into view by a step.
import test_tabs { BoundingBox, BrowserTab, css, wait }
import ../map/rails
import ./visiting {
  Device, arranging_switch, forecast, go_to, on_map, open_running, shown_time, switch_arranging,
  watch,
}

with test_tabs

type Means = touch | wheel

// This waits for the map to be measured. It presses nothing, since a click scrolls to its target.
fn open_window(width: Int, height: Int, means: Means) -> BrowserTab {
  tab = open_running(Device { gpu: :idle, window: (width, height), has_touch: means == :touch })
  wait(500ms)
  tab
}

fn window(tab: BrowserTab) -> BoundingBox { tab.bounding_box(css("main")) }

// How much two boxes have in common, across and down.
fn shared(a: BoundingBox, b: BoundingBox) -> (F64, F64) {
  (
    min(a.x + a.width, b.x + b.width) - max(a.x, b.x),
    min(a.y + a.height, b.y + b.height) - max(a.y, b.y),
  )
}

fn is_within(box: BoundingBox, frame: BoundingBox) -> Bool {
  (across, down) = shared(box, frame)
  across > box.width - 1.0 and down > box.height - 1.0
}

fn expect_cities_in_sight(tab: BrowserTab) {
  (map, names) = (tab.bounding_box(css("#map")), tab.bounding_boxes(css(".city")))
  expect is_within(map, window(tab)) and names.size == 20
  expect names.all(name => is_within(name, map) and name.height >= 9.0)
}

// This keeps off the map, which takes swipes and the wheel for itself.
fn scroll(tab: BrowserTab, means: Means, frame: BoundingBox, down: F64) {
  (x, y) = (frame.width - 6.0, frame.height - 10.0)
  match means {
    :touch => {
      map = tab.bounding_box(css("#map"))
      top = max(y - down.abs(), if map.width > x { map.y + map.height } else { 0.0 }) + 5.0
      tab.finger_down(css("main"), x, if down > 0.0 { y } else { top })
      tab.finger_move(css("main"), x, if down > 0.0 { top } else { y })
      tab.finger_up()
    }
    :wheel => {
      shows_panel = tab.bounding_box(css("aside")).y < y
      tab.scroll_by(css(if shows_panel { "aside" } else { ".station" }), 0.0, down)
    }
  }
}

fn bring_into_sight(tab: BrowserTab, means: Means, target: Str) {
  frame = window(tab)
  for _ in 0..8 {
    box = tab.bounding_box(target)
    if is_within(box, frame) { break }
    off_center = box.y + (box.height - frame.height) / 2.0
    scroll(tab, means, frame, off_center.clamp(-300.0, 300.0))
  }

  expect is_within(tab.bounding_box(target), frame)
}

fn press(tab: BrowserTab, means: Means, target: Str) {
  bring_into_sight(tab, means, target)
  if means == :touch { tab.tap(target) } else { tab.click(target) }
}

fn drag(tab: BrowserTab, means: Means, target: Str, from: (F64, F64), to: (F64, F64)) {
  bring_into_sight(tab, means, target)
  match means {
    :touch => {
      tab.finger_down(target, from.0, from.1)
      tab.finger_move(target, to.0, to.1)
      tab.finger_up()
    }
    :wheel => {
      tab.point_at(target, from.0, from.1)
      tab.pointer_down()
      tab.point_at(target, to.0, to.1)
      tab.pointer_up()
    }
  }
}

const sideways: List<(Int, Int, Means)> = [
  (667, 331, :touch), (740, 360, :touch), (844, 340, :touch), (932, 375, :touch),
  (740, 360, :wheel),
]

test "on a phone that's held sideways, a coach is sent, and its card and the report are read" {
  set_time_limit(480s)
  (width, height, means) = sideways[each(0..sideways.size)]
  tab = open_window(width, height, means)
  expect_cities_in_sight(tab)
  press(tab, means, "Pause")
  (skarne, marisola) = (rails.place_of(:skarne), rails.place_of(:marisola))
  drag(tab, means, css("#map"), on_map(tab, skarne), on_map(tab, marisola))
  expect tab.texts(css(".details h2")) == ["Skarne → Marisola"]
  bring_into_sight(tab, means, css(".verdict"))
  bring_into_sight(tab, means, "Find a way")
  press(tab, means, "Back")
  press(tab, means, arranging_switch)
  expect forecast(tab)[..3] == ["16", "4", "4"]
  expect is_within(tab.bounding_box(css(".toast")), tab.bounding_box(css("#map")))
  bring_into_sight(tab, means, css("#station"))

  wait(2s)
  slider = tab.bounding_box("Time of night")
  drag(tab, means, "Time of night", (slider.width / 2.0, 13.0), (slider.width + 20.0, 13.0))
  expect shown_time(tab) == "08:00"
  press(tab, means, css(".report .roster:last-of-type li:last-child button"))
  expect tab.texts(css(".whereabouts"))[0].starts_with("Arrived in")
}

fn expect_apart(boxes: [BoundingBox]) {
  for k, box in boxes {
    for other in boxes[..k] {
      (across, down) = shared(box, other)
      expect across < 0.5 or down < 0.5
    }
  }
}

// The sheet stands for whatever list or card is in it.
const controls = ".controls button, .timeline, .camera > *, [role=tab], .sheet, footer label"

// These are phones' sizes, and those on each side of every point where the layout changes.
const widths = [360, 480, 568, 639, 640, 760, 761, 830, 831, 932, 960, 961, 1151, 1920]
const heights = [320, 374, 375, 399, 400, 499, 500, 549, 550, 600, 601, 800]

test "in any window the cities can be read, the panel has room and no control covers another" {
  set_time_limit(480s)
  tab = open_window(1280, 800, each(Means.all))
  tab.click("Pause")
  watch(tab, "Ophira")
  go_to(tab, 8, 0)
  tab.click("Draw trains")
  for width in widths {
    for height in heights {
      tab.resize(width, height)
      wait(250ms)
      expect_cities_in_sight(tab)
      expect_apart(tab.bounding_boxes(css(".city, .masthead > *, .hint, .to-report")))
      expect_apart(tab.bounding_boxes(css(controls)))
      expect tab.bounding_box(css(".sheet")).height >= 150.0
      expect not tab.overflows_horizontally(css("main"))
    }
  }
}

const scrolling = [(360, 320), (568, 320), (640, 320), (760, 550), (1920, 499)]

test "in a window that scrolls, each part is reached by a swipe or the wheel, and then the map again" {
  set_time_limit(480s)
  ((width, height), means) = (scrolling[each(0..scrolling.size)], each(Means.all))
  tab = open_window(width, height, means)
  for part in [".controls", "#station", "[role=tablist]", "footer", "#map"] {
    bring_into_sight(tab, means, css(part))
  }
}

test "a long notice leaves the clock's controls clear, on any phone that's held sideways" {
  set_time_limit(240s)
  tab = open_window(568, 320, :touch)
  switch_arranging(tab)
  tab.hover(css("#map"))
  for width in [568, 640, 932] {
    tab.resize(width, 320)
    expect is_within(tab.bounding_box(css(".toast")), tab.bounding_box(css("#map")))
  }
}
