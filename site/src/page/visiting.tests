// The steps that the page's tests share.
import shading { Vec2 }
import test_tabs { BrowserTab, becomes_true, css, open_blank_tab }
import ../map/lens { Lens }
import ../map/rails
import ../rules/clock
import ../rules/continent { City }

pub const arranging_switch = "Arrange the cars to save shunting"
pub const company_switch = "Let other romantics join in"

// A page is much quicker with no GPU. An idle one draws nothing, but has the map measured on each
// frame. One that draws does so in software, so its window should be small.
pub type Gpu = absent | idle | drawing

pub data Device { gpu: Gpu = :absent, window: (Int, Int)? = none, has_touch: Bool = false }

// This leaves the clock running, as a visitor finds it.
pub fn open_running(device: Device) -> BrowserTab {
  tab = open_blank_tab()
  if device.gpu != :absent { tab.add_gpu() }
  if device.gpu == :idle { tab.set_gpu_drawing(false) }
  if device.has_touch { tab.add_touch_screen() }
  if device.window is some((width, height)) { tab.resize(width, height) }
  tab.set_frame_rate(4)
  tab.visit("/")
  tab
}

pub fn open_page(device: Device = Device {}) -> BrowserTab {
  tab = open_running(device)
  tab.click("Pause")
  tab
}

pub fn switch_arranging(tab: BrowserTab) { tab.click(arranging_switch) }

pub fn go_to(tab: BrowserTab, hour: Int, minute: Int) {
  tab.type("Time of night", "{clock.at(hour, minute)}")
}

fn only_text(tab: BrowserTab, selector: Str) -> Text {
  texts = tab.texts(css(selector))
  expect texts.size == 1
  texts[0]
}

pub fn shown_time(tab: BrowserTab) -> Text { only_text(tab, ".clock") }

pub fn station_in_view(tab: BrowserTab) -> Text { only_text(tab, ".station h2") }

// The slider has a tick for each move of the night that's on stage.
pub fn moves_on_stage(tab: BrowserTab) -> Int { tab.count(css(".timeline i")) }

// A list doesn't report the choice that it already shows, so this goes by way of another city.
pub fn watch(tab: BrowserTab, city: Str) {
  for choice in ["Kerrow", city] { tab.type("Station to watch", choice) }
  expect tab.is_visible("Follow the shunting")
}

pub fn on_map(tab: BrowserTab, place: Vec2) -> (F64, F64) {
  box = tab.bounding_box(css("#map"))
  at = Lens { width: box.width, height: box.height }.on_screen(place)
  (F64(at.x), F64(at.y))
}

// The coaches that sleep through, are woken and stay home, and then the moves.
pub fn forecast(tab: BrowserTab) -> List<Text> { tab.texts(css(".forecast dd")) }

// What the notice that offers Undo says, if there is one.
pub fn undo_notice(tab: BrowserTab) -> Text? {
  notices = tab.texts(css("[data-kind]")).filter(text => text.ends_with(" Undo ×"))
  expect notices.size <= 1
  (try notices.first()).replace(" Undo ×", "")
}

pub fn tool_in_hand(tab: BrowserTab) -> Text { only_text(tab, "[role=tab][aria-selected=true]") }

// The cities in the form: From, To and then any stops.
pub fn entries(tab: BrowserTab) -> List<Text> {
  [tab.value("From"), tab.value("To")]
    + List.filled_by(tab.count(css(".stops select")), k => tab.value("Stop {k + 1}"))
}

pub fn add_by_name(tab: BrowserTab, from: Str, to: Str) {
  tab.type("From", from)
  tab.type("To", to)
  tab.click("Add")
}

// This leaves the list of coaches showing.
pub fn send(tab: BrowserTab, from: Str, to: Str) {
  add_by_name(tab, from, to)
  tab.click("Back")
}

// This leaves the list of coaches showing too.
pub fn add_train(tab: BrowserTab, from: Str, to: Str, leaves: Str, each_stop: Int? = none) {
  tab.click("Draw trains")
  add_by_name(tab, from, to)
  tab.type("Leaves at", leaves)
  if each_stop is some(minutes) { tab.type("Each stop", "{minutes}") }
  tab.click("Send coaches")
}

pub fn open_coach(tab: BrowserTab, title: Str) { tab.click(css(".roster button", showing: title)) }

pub fn open_train(tab: BrowserTab, name: Str) {
  tab.click("Draw trains")
  tab.click(css(".roster button", showing: name))
}

pub fn find_a_way(tab: BrowserTab) {
  tab.click("Find a way")
  expect tab.is_visible("Looking for a way…")
  expect becomes_true(10s, () => not tab.is_visible("Looking for a way…"))
}

pub fn point_to(tab: BrowserTab, place: Vec2) {
  (x, y) = on_map(tab, place)
  tab.point_at(css("#map"), x, y)
}

pub fn begin_drag(tab: BrowserTab, cities: [City]) {
  for k, city in cities {
    point_to(tab, rails.place_of(city))
    if k == 0 { tab.pointer_down() }
  }
}

// The verdict on one coach, once these have been sent on the first timetable.
pub fn verdict_after(trips: [(Str, Str)], title: Str) -> Text {
  tab = open_page()
  tab.click("Start over")
  for (from, to) in trips { send(tab, from, to) }
  open_coach(tab, title)
  tab.texts(css(".verdict"))[0]
}
