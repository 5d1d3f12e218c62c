// The page in windows of many sizes. Only what a person could do with a finger or a wheel counts,
// so nothing here is scrolled into view by a step.
import test_tabs { BoundingBox, BrowserTab, css, open_blank_tab, wait }
import ../map/rails
import ../rules/continent { City }
import ./visiting { forecast, on_map, shown_time }

with test_tabs

type Means = touch | wheel

// The map is measured on each frame only if there's a GPU, but nothing has to be drawn.
fn open_window(width: Int, height: Int) -> BrowserTab {
  tab = open_blank_tab()
  tab.add_gpu()
  tab.add_touch_screen()
  tab.set_gpu_drawing(false)
  tab.set_frame_rate(4)
  tab.resize(width, height)
  tab.visit("/")
  wait(500ms)
  tab
}

fn window(tab: BrowserTab) -> BoundingBox { tab.bounding_box(css("main")) }

// How much two boxes have in common, across and down.
fn shared(a: BoundingBox, b: BoundingBox) -> (F64, F64) {
  (
    min(a.x + a.width, b.x + b.width) - max(a.x, b.x),
    min(a.y + a.height, b.y + b.height) - max(a.y, b.y),
  )
}

fn is_within(box: BoundingBox, frame: BoundingBox) -> Bool {
  (across, down) = shared(box, frame)
  across > box.width - 1.0 and down > box.height - 1.0
}

fn expect_cities_in_sight(tab: BrowserTab) {
  (map, names) = (tab.bounding_box(css("#map")), tab.bounding_boxes(css(".city")))
  expect is_within(map, window(tab)) and names.size == 20
  expect names.all(name => is_within(name, map) and name.height >= 9.0)
}

// This scrolls from the window's bottom right corner, and goes back up if `down` is negative.
fn scroll(tab: BrowserTab, means: Means, down: F64) {
  (x, y) = (window(tab).width - 6.0, window(tab).height - 20.0 + min(down, 0.0))
  match means {
    :touch => {
      tab.finger_down(css("main"), x, y)
      tab.finger_move(css("main"), x, y - down)
      tab.finger_up()
    }
    :wheel => {
      tab.point_at(css("main"), x, y)
      tab.scroll_by(css("main"), 0.0, down)
    }
  }
}

fn bring_into_sight(tab: BrowserTab, means: Means, target: Str) {
  for _ in 0..40 {
    box = tab.bounding_box(target)
    if is_within(box, window(tab)) { return }
    scroll(tab, means, if box.y < 0.0 { -60.0 } else { 120.0 })
  }

  panic("{target} can't be reached")
}

fn press(tab: BrowserTab, means: Means, target: Str) {
  bring_into_sight(tab, means, target)
  if means == :touch { tab.tap(target) } else { tab.click(target) }
}

fn drag(tab: BrowserTab, means: Means, from: City, to: City) {
  bring_into_sight(tab, means, css("#map"))
  if means == :wheel {
    visiting.begin_drag(tab, [from, to])
    return tab.pointer_up()
  }

  (start, end) = (on_map(tab, rails.place_of(from)), on_map(tab, rails.place_of(to)))
  tab.finger_down(css("#map"), start.0, start.1)
  tab.finger_move(css("#map"), end.0, end.1)
  tab.finger_up()
}

const sideways: List<(Int, Int, Means)> = [
  (667, 331, :touch), (740, 360, :touch), (844, 340, :touch), (932, 375, :touch),
  (740, 360, :wheel),
]

test "on a phone that's held sideways, a coach is sent, and its card and the report are read" {
  set_time_limit(480s)
  (width, height, means) = sideways[each(0..sideways.size)]
  tab = open_window(width, height)
  expect_cities_in_sight(tab)
  press(tab, means, "Pause")
  drag(tab, means, :skarne, :marisola)
  expect tab.texts(css(".details h2")) == ["Skarne → Marisola"]
  bring_into_sight(tab, means, css(".verdict"))
  bring_into_sight(tab, means, "Find a way")
  press(tab, means, "Back")
  press(tab, means, "Arrange the cars to save shunting")
  expect forecast(tab)[..3] == ["16", "4", "4"]
  bring_into_sight(tab, means, css("#station"))

  wait(2s)
  bring_into_sight(tab, means, "Time of night")
  slider = tab.bounding_box("Time of night")
  tab.finger_down("Time of night", slider.width - 1.0, slider.height / 2.0)
  tab.finger_up()
  expect shown_time(tab) == "08:00"
  press(tab, means, css(".report .roster:last-of-type li:last-child button"))
  expect tab.texts(css(".whereabouts"))[0].starts_with("Arrived in")
}

fn expect_apart(boxes: [BoundingBox]) {
  for k, box in boxes {
    for other in boxes[..k] {
      (across, down) = shared(box, other)
      expect across < 0.5 or down < 0.5
    }
  }
}

// The sheet stands for whatever list or card is in it.
const controls = ".controls button, .timeline, .camera > *, [role=tab], .sheet, footer label"

// These are the phones' sizes, and some on each side of every point where the layout changes.
const widths = [360, 480, 568, 639, 640, 760, 761, 830, 831, 932, 961, 1151, 1920]
const heights = [320, 375, 400, 499, 500, 601, 800]

test "in any window the cities can be read, every part is reached and no control covers another" {
  set_time_limit(480s)
  width = widths[each(0..widths.size)]
  tab = open_window(width, heights[0])
  tab.click("Pause")
  visiting.watch(tab, "Ophira")
  for k, height in heights {
    tab.resize(width, height)
    wait(500ms)
    means = Means.all[k % 2]
    bring_into_sight(tab, means, css("#map"))
    expect_cities_in_sight(tab)
    expect_apart(tab.bounding_boxes(css(".city, .masthead > *, .hint")))
    expect_apart(tab.bounding_boxes(css(controls)))
    expect tab.bounding_box(css(".sheet")).height >= 150.0
    expect not tab.overflows_horizontally(css("main"))
    for part in [".controls", "#station", "[role=tablist]", "footer"] {
      bring_into_sight(tab, means, css(part))
    }

    expect_apart(tab.bounding_boxes(css(controls)))
  }
}
