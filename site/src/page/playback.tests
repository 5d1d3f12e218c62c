import sim { always }
import test_tabs { BrowserTab, css, wait }
import ./visiting { add_by_name, forecast, open_page }

with test_tabs

type Edit = send_coach | draw_train | retime | stop_arranging | withdraw | clear | start_over | undo

// Gets the page to where one more step would make the edit. Each one changes the count of moves.
fn prepare(tab: BrowserTab, change: Edit) {
  match change {
    :draw_train => tab.click("Draw trains")
    :retime | :withdraw => {
      tab.click("Draw trains")
      tab.click(css(".roster button", showing: "Blue Heron"))
    }
    :start_over => tab.click("Arrange the cars to save shunting")
    :undo => {
      tab.click("Arrange the cars to save shunting")
      tab.click("Start over")
    }
    else => {}
  }

  wait(2s)
}

fn make(tab: BrowserTab, change: Edit) {
  match change {
    :send_coach => add_by_name(tab, "Marisola", "Calvetta")
    :draw_train => add_by_name(tab, "Kerrow", "Zarakand")
    :retime => tab.type("Each stop", "8")
    :stop_arranging => tab.click("Arrange the cars to save shunting")
    :withdraw => tab.click("Withdraw")
    :clear => tab.click("Clear the map")
    :start_over => tab.click("Start over")
    :undo => tab.click("Undo")
  }
}

// The slider has a tick for each move of the night that's on stage.
fn moves_on_stage(tab: BrowserTab) -> Int { tab.count(css(".timeline i")) }

fn is_dusk(tab: BrowserTab) -> Bool { tab.texts(css(".clock")) == ["19:00"] }

test "an edit moves no coach until the night has been wound back, and is then put on stage" {
  set_time_limit(120s)
  change = each(Edit.all)
  tab = open_page()
  prepare(tab, change)
  visiting.go_to(tab, 0, 18)
  tab.type("Station to watch", "Ulmenau")
  (coaches, moves) = (tab.texts(css(".tag")), moves_on_stage(tab))
  expect not coaches.is_empty()

  make(tab, change)
  expect tab.texts(css(".clock")) == ["00:18"] and tab.texts(css(".tag")) == coaches
  expect forecast(tab)[3] != "{moves}"

  tab.set_frame_rate(30)
  always(() => is_dusk(tab) or moves_on_stage(tab) == moves, () => wait(2s))
  expect is_dusk(tab) and forecast(tab)[3] == "{moves_on_stage(tab)}"
}

test "scrubbing or editing again while the night winds back stages just the last edit, at dusk" {
  tab = open_page()
  always(
    () => is_dusk(tab) or moves_on_stage(tab) == 61,
    () => {
      tab.click("Clear the map")
      wait(250ms)
      visiting.go_to(tab, 8, 0)
      tab.click("Undo")
      wait(250ms)
      tab.click("Arrange the cars to save shunting")
      expect not is_dusk(tab)
      wait(2s)
    },
  )

  expect is_dusk(tab) and moves_on_stage(tab) == 72
}
