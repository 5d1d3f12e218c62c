import sim { always }
import test_tabs { BrowserTab, becomes_true, css, wait }
import ./editing { Edit, make }
import ./visiting {
  add_by_name, forecast, moves_on_stage, open_coach, open_page, open_train, shown_time,
  station_in_view, switch_arranging, watch,
}

with test_tabs

// Gets the page to where one more step would make the edit. Each one changes the count of moves.
fn prepare(tab: BrowserTab, change: Edit) {
  match change {
    :draw_train => tab.click("Draw trains")
    :shorten_each_stop | :withdraw => open_train(tab, "Blue Heron")
    :shorten_halvik_stop => open_train(tab, "Violet Hour")
    :start_over => switch_arranging(tab)
    :undo => {
      switch_arranging(tab)
      tab.click("Start over")
    }
    else => {}
  }

  wait(2s)
}

fn is_dusk(tab: BrowserTab) -> Bool { shown_time(tab) == "19:00" }

// The time on the clock and the count of moves on stage, now and for three seconds. It looks twice
// in each frame, so that it misses none.
fn film(tab: BrowserTab) -> List<(Text, Int)> {
  List.filled_by(25, k => {
    if k > 0 { wait(125ms) }
    (shown_time(tab), moves_on_stage(tab))
  })
}

// For an edit at 00:18, the minute at which its night goes on stage, and where the clock ends up.
table course_of(change: Edit) -> (Str, Str) {
  :send_coach or :draw_train or :clear or :start_over => ("19:00", "19:00")
  :switch_arranging or :undo => ("19:00", "00:18")
  :withdraw                  => ("19:08", "00:18")
  :shorten_each_stop         => ("19:10", "00:18")
  :shorten_halvik_stop       => ("23:35", "00:18")
}

test "an edit moves no coach until the night has been wound back, and is then put on stage" {
  set_time_limit(240s)
  change = each(Edit.all)
  tab = open_page()
  prepare(tab, change)
  visiting.go_to(tab, 0, 18)
  watch(tab, "Ulmenau")
  (coaches, moves) = (tab.texts(css(".tag")), moves_on_stage(tab))
  expect not coaches.is_empty()

  make(tab, change)

  // The new coach would be in by now, so the station follows it.
  if change == :send_coach {
    expect tab.is_visible("Arrived in Calvetta") and station_in_view(tab) == "Calvetta"
    watch(tab, "Ulmenau")
  }

  expect shown_time(tab) == "00:18" and tab.texts(css(".tag")) == coaches
  expect forecast(tab)[3] != "{moves}"

  (turns_at, ends_at) = course_of(change)
  frames = film(tab)
  expect frames.first_where(frame => frame.1 != moves)?.0 == turns_at
  expect turns_at == "19:00" or not frames.any(frame => frame.0 == "19:00")
  expect shown_time(tab) == ends_at and forecast(tab)[3] == "{moves_on_stage(tab)}"
  expect tab.is_visible("Play")
  if ends_at != "19:00" { expect station_in_view(tab) == "Ulmenau" }
}

test "scrubbing or editing again while the night winds back stages just the last edit, at dusk" {
  tab = open_page()
  always(
    () => is_dusk(tab) or moves_on_stage(tab) == 61,
    () => {
      tab.click("Clear the map")
      wait(250ms)
      visiting.go_to(tab, 8, 0)
      tab.click("Undo")
      wait(250ms)
      switch_arranging(tab)
      expect not is_dusk(tab)
      wait(2s)
    },
  )

  expect is_dusk(tab) and moves_on_stage(tab) == 72
}

// Opens the Violet Hour's card, with the clock paused at this time.
fn open_violet_hour(hour: Int, minute: Int) -> BrowserTab {
  tab = open_page()
  visiting.go_to(tab, hour, minute)
  open_train(tab, "Violet Hour")
  tab
}

fn arrival(tab: BrowserTab) -> Text { tab.texts(css(".calls small"))[6] }

fn expect_clock_to_stay(tab: BrowserTab, time: Str, steps: fn()) {
  always(
    () => shown_time(tab) == time,
    () => {
      steps()
      wait(2s)
    },
  )
}

test "a longer stop leaves the clock paused where it is, and the station has the new times" {
  tab = open_violet_hour(22, 48)
  expect_clock_to_stay(tab, "22:48", () => tab.type("Stop in Verezh", "40"))
  expect tab.is_visible("Play")
  visiting.go_to(tab, 6, 15)
  watch(tab, "Verezh")
  expect tab.texts(css(".board")) == ["Violet Hour 05:40–06:20, shunting 16 min"]
}

test "two changes at once leave the clock and the chosen station alone" {
  tab = open_violet_hour(2, 30)
  watch(tab, "Ulmenau")
  expect_clock_to_stay(tab, "02:30", () => {
    for minutes in ["24", "16"] { tab.type("Stop in Ileska", minutes) }
  })

  expect station_in_view(tab) == "Ulmenau" and arrival(tab) == "arrives 06:47"
}

// Three seconds at 3× are at least 18 minutes, and at 1× at most 14.
test "a running clock runs on at its speed, and never goes backward" {
  tab = open_violet_hour(2, 30)
  tab.click("3×")
  wait(each(0ms, 250ms))
  earlier = shown_time(tab)
  tab.type("Stop in Ileska", "16")
  times = [earlier] + film(tab).map(frame => frame.0)
  expect times == times.sorted() and "02:46" < shown_time(tab) < "03:15"
  expect tab.is_visible("Pause") and tab.attribute("3×", "aria-pressed") == "true"
}

test "another departure leaves the clock where it is" {
  tab = open_violet_hour(20, 0)
  expect_clock_to_stay(tab, "20:00", () => tab.type("Leaves at", "22:50"))
  expect arrival(tab) == "arrives 06:53"
}

test "each tab keeps its own minute" {
  (first, second) = (open_page(), open_violet_hour(22, 48))
  visiting.go_to(first, 2, 30)
  expect_clock_to_stay(first, "02:30", () => {
    expect_clock_to_stay(second, "22:48", () => second.type("Stop in Verezh", "40"))
  })

  expect first.is_visible("The timetable was changed in another tab.")
  open_train(first, "Violet Hour")
  expect arrival(first) == "arrives 07:11" and arrival(second) == "arrives 07:11"
}

test "a new coach and Start over wind the night back to dusk, and leave it paused" {
  tab = open_page()
  add_by_name(tab, "Tolmyr", "Marisola")
  wait(2s)
  expect_clock_to_stay(tab, "19:00", () => tab.click("Back"))
  visiting.go_to(tab, 2, 30)
  tab.click("Start over")
  wait(2s)
  expect is_dusk(tab) and tab.is_visible("Play")
}

test "a change in the morning winds the night back to dusk, from this tab or another" {
  (tab, other) = (open_violet_hour(8, 0), open_page())
  visiting.go_to(other, 8, 0)
  tab.type("Stop in Verezh", "40")
  wait(4s)
  expect is_dusk(tab) and is_dusk(other) and tab.is_visible("Play")
}

test "a withdrawal that moves no other coach leaves the clock alone, and so does its Undo later" {
  tab = open_page()
  open_coach(tab, "Ezmerin → Sarazan")
  expect_clock_to_stay(tab, "22:48", () => tab.click("Withdraw"))
  expect forecast(tab)[3] == "{moves_on_stage(tab)}" and moves_on_stage(tab) != 61
  visiting.go_to(tab, 2, 30)
  expect_clock_to_stay(tab, "02:30", () => tab.click("Undo"))
  expect moves_on_stage(tab) == 61
}

// Without its arranging, the first night is different from dusk on. At four frames a second, the
// clock is on its way back after a quarter of a second, and on its way forward after one.
const moments_on_the_way = [0ms, 250ms, 1s]

fn begin_winding(moment: Int) -> BrowserTab {
  tab = open_violet_hour(2, 30)
  switch_arranging(tab)
  wait(moments_on_the_way[moment])
  expect (shown_time(tab) == "02:30") == (moment == 0)
  expect moves_on_stage(tab) == if moment < 2 { 61 } else { 72 }
  tab
}

// The map is cleared in another tab, since that keeps the place in this one.
test "another change while the clock is winding keeps the same place" {
  set_time_limit(240s)
  (moment, sequel) = (each(0..3), each(Edit.undo, :shorten_halvik_stop, :withdraw, :clear))
  other = open_page()
  tab = begin_winding(moment)
  make(if sequel == :clear { other } else { tab }, sequel)
  wait(3s)
  expect shown_time(tab) == "02:30" and tab.is_visible("Play")
  expect forecast(tab)[3] == "{moves_on_stage(tab)}"
}

test "a time that's chosen while the clock is winding stands, and has the new night" {
  set_time_limit(240s)
  (moment, hour) = (each(0..3), each(19, 21, 5, 8))
  tab = begin_winding(moment)
  visiting.go_to(tab, hour, 0)
  frames = film(tab)
  expect shown_time(tab) == "{hour.zero_pad(2)}:00" and moves_on_stage(tab) == 72
  if moment < 2 {
    expect frames.first_where(frame => frame.1 == 72)?.0 == "19:00"
  }
}

test "a running clock that has had to wind back runs on from its place" {
  tab = open_violet_hour(2, 30)
  tab.click("3×")
  switch_arranging(tab)
  expect becomes_true(2s, () => is_dusk(tab))
  expect becomes_true(2s, () => shown_time(tab) == "02:30")
  wait(3s)
  expect "02:46" < shown_time(tab) < "03:15" and moves_on_stage(tab) == 72
}

test "a new coach begins at dusk, whatever change comes just before or after it" {
  set_time_limit(120s)
  tab = begin_winding(each(0..3))
  tab.click("Send coaches")
  add_by_name(tab, "Tolmyr", "Marisola")
  wait(250ms)
  switch_arranging(tab)
  wait(3s)
  expect is_dusk(tab) and forecast(tab)[3] == "{moves_on_stage(tab)}"
}

test "a new evening begins at dusk, though a place was being kept" {
  tab = begin_winding(0)
  tab.click("Send coaches")
  visiting.go_to(tab, 8, 0)
  tab.click("Next evening")
  expect_clock_to_stay(tab, "19:00", () => {})
}

test "putting a train's cars in another order keeps the place" {
  set_time_limit(120s)
  tab = open_page()
  open_train(tab, "Crimson Arrow")
  for key in ["space", "right", "space"] { tab.press_in("Move Ophira coach", key) }
  expect tab.texts(css(".car")) == ["seats", "SKA", "OPH", "TOL", "VER"]
  expect film(tab).first_where(frame => frame.1 != 61)?.0 == "19:00"
  expect shown_time(tab) == "22:48" and forecast(tab)[3] == "{moves_on_stage(tab)}"
}

// What two stations show at some hours, with the tallies on the map and the count of moves.
fn look_through_night(tab: BrowserTab) -> List<Text> {
  var seen: List<Text> = ["{moves_on_stage(tab)}"]
  for (city, hour) in [("Dravna", 23), ("Ulmenau", 2), ("Ulmenau", 3), ("Dravna", 8)] {
    watch(tab, city)
    visiting.go_to(tab, hour, 0)
    seen.append(tab.texts(css(".tag, .board, .work, .tally b")))
  }

  seen
}

test "a timetable has the night that it has when it's first opened, at whatever hour it was made" {
  set_time_limit(120s)
  tab = open_violet_hour(each(19, 23, 3, 8), 0)
  tab.type("Stop in Halvik", "16")
  switch_arranging(tab)
  wait(3s)
  expect look_through_night(tab) == look_through_night(open_page())
}
