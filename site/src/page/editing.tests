// The edits that a person can make, for the tests that try several in turn.
import test_tabs { BrowserTab }
import ./visiting { add_by_name, switch_arranging }

pub type Edit =
  | send_coach
  | draw_train
  | shorten_each_stop
  | shorten_halvik_stop
  | switch_arranging
  | withdraw
  | clear
  | start_over
  | undo

// The tool, the card or the notice that the edit needs has to be showing.
pub fn make(tab: BrowserTab, change: Edit) {
  match change {
    :send_coach => add_by_name(tab, "Marisola", "Calvetta")
    :draw_train => add_by_name(tab, "Kerrow", "Zarakand")
    :shorten_each_stop => tab.type("Each stop", "8")
    :shorten_halvik_stop => tab.type("Stop in Halvik", "8")
    :switch_arranging => switch_arranging(tab)
    :withdraw => tab.click("Withdraw")
    :clear => tab.click("Clear the map")
    :start_over => tab.click("Start over")
    :undo => tab.click("Undo")
  }
}
