import sim { always }
import test_tabs { BrowserTab, css, wait }
import ../plan/romantics
import ./visiting {
  add_by_name, company_switch, find_a_way, forecast, go_to, moves_on_stage, open_coach, open_page,
  shown_time, switch_arranging, undo_notice,
}

with test_tabs

const nothing = "Nothing will do. No one change lets it sleep through and leaves nobody worse off."

fn offered(tab: BrowserTab) -> List<Text> { tab.texts(css(".offer p")) }

// The one coach has its card open, and there are no trains, so a search is quick.
fn open_bare_page() -> BrowserTab {
  tab = open_page()
  tab.click("Clear the map")
  tab.click("Send coaches")
  add_by_name(tab, "Kerrow", "Ophira")
  tab
}

test "a retiming and a train are offered, nothing changes until one is taken, and that's undone" {
  set_time_limit(240s)
  tab = open_page()
  open_coach(tab, "Kerrow → Skarne")
  find_a_way(tab)
  expect offered(tab) == [
    "Have the Violet Hour stop 16 minutes in Halvik and 48 in Ulmenau, instead of 32 and 32.",
    "21 sleep through, 1 woken, 1 stays home, 62 moves.",
    "Run a new train from Kerrow to Skarne at 19:50, by Brisolle, Orlenne and Ulmenau.",
    "22 sleep through, 1 woken, 0 stay home, 62 moves.",
    "It also helps Kerrow → Zarakand.",
  ]
  wait(2s)
  expect forecast(tab) == ["20", "2", "1", "61"] and shown_time(tab) == "22:48"
  expect tab.stored(:local, "railway") is none

  stays_put = css(".clock", text: "22:48")
  always(() => tab.is_visible(stays_put), () => tab.click(css("#offer-0 + button")))
  expect forecast(tab) == ["21", "1", "1", "62"] and not tab.is_visible("Find a way")
  expect tab.texts(css(".verdict"))[0].starts_with("Its passengers sleep all the way")
  expect undo_notice(tab) == "Kerrow → Skarne now sleeps through."
  expect moves_on_stage(tab) == 62
  always(
    () => tab.is_visible(stays_put),
    () => {
      wait(2s)
      tab.click("Undo")
      wait(2s)
    },
  )

  expect forecast(tab) == ["20", "2", "1", "61"] and moves_on_stage(tab) == 61
  expect tab.is_visible("Find a way") and offered(tab).is_empty()
}

test "only a train is offered if each retiming that would help hurts another, and it's saved" {
  set_time_limit(480s)
  tab = open_page()
  open_coach(tab, "Zarakand → Port Avel")
  find_a_way(tab)
  expect offered(tab) == [
    "Run a new train from Zarakand to Port Avel at 20:30, "
      + "by Ezmerin, Belisar, Ardenz, Calvetta and Lunedoc.",
    "21 sleep through, 1 woken, 1 stays home, 64 moves.",
  ]
  tab.click("Do it")
  expect tab.texts(css(".details h2")) == ["Zarakand → Port Avel"]
  wait(2s)
  expect shown_time(tab) == "22:48" and moves_on_stage(tab) == 64
  tab.reload()
  expect forecast(tab) == ["21", "1", "1", "64"]
}

test "another departure is offered, for a coach that has just been sent" {
  set_time_limit(480s)
  tab = open_page()
  add_by_name(tab, "Tolmyr", "Marisola")
  find_a_way(tab)
  expect offered(tab) == [
    "Have the Wild Rose leave at 20:10, instead of 19:50.",
    "21 sleep through, 2 woken, 1 stays home, 64 moves.",
    "Run a new train from Tolmyr to Marisola at 20:30, by Verezh, Dravna, Ardenz and Calvetta.",
    "21 sleep through, 2 woken, 1 stays home, 62 moves.",
  ]
}

test "a coach's card says that nothing will do, if no change lets it sleep through" {
  set_time_limit(480s)
  tab = open_page()
  add_by_name(tab, "Sarazan", "Ileska")
  find_a_way(tab)
  expect tab.is_visible(nothing) and offered(tab).is_empty()
}

test "a coach that's sent in another tab takes the offer away, and leaves the card open" {
  set_time_limit(240s)
  (tab, other) = (open_page(), open_page())
  open_coach(tab, "Kerrow → Zarakand")
  find_a_way(tab)
  expect offered(tab) == [
    "Run a new train from Kerrow to Zarakand at 20:30, "
      + "by Brisolle, Orlenne, Ulmenau, Dravna and Ezmerin.",
    "22 sleep through, 1 woken, 0 stay home, 62 moves.",
    "It also helps Kerrow → Skarne.",
  ]
  add_by_name(other, "Halvik", "Belisar")
  expect tab.texts(css(".details h2")) == ["Kerrow → Zarakand"] and offered(tab).is_empty()
  find_a_way(tab)
}

test "a first train is offered on a bare map, and none once no engine is free" {
  set_time_limit(240s)
  tab = open_bare_page()
  find_a_way(tab)
  expect offered(tab)[0].starts_with("Run a new train from Kerrow to Ophira at 20:30, by")
  expect offered(tab)[1..] == ["1 sleeps through, 0 woken, 0 stay home, 1 move."]
  tab.click("Draw trains")
  for _ in 0..12 {
    add_by_name(tab, "Marisola", "Calvetta")
    tab.click("Back")
  }

  tab.click("Send coaches")
  open_coach(tab, "Kerrow → Ophira")
  find_a_way(tab)
  expect tab.is_visible("{nothing} No engine is free.")
}

type Interruption = closing | own_edit | other_tab | romantics

test "closing the card, or a change from anywhere, ends a search and takes its offers away" {
  set_time_limit(240s)
  (interruption, is_over) = (each(Interruption.all), each(false, true))
  (tab, other) = (open_bare_page(), open_page())
  if interruption == :romantics {
    wait(2s)
    go_to(tab, 8, 0)
    tab.click("Play")

    // They come a second after the search begins, or only a moment after.
    wait(if is_over { 29s } else { 29_998ms })
  }

  tab.click("Find a way")
  if is_over { wait(998ms) }
  expect tab.is_visible(if is_over { "Do it" } else { "Looking for a way…" })
  match interruption {
    :closing => {
      tab.click("Back")
      open_coach(tab, "Kerrow → Ophira")
    }
    :own_edit => switch_arranging(tab)
    :other_tab => switch_arranging(other)
    :romantics => wait(4ms)
  }

  expect not tab.is_visible("Looking for a way…") and offered(tab).is_empty()
  wait(1s)
  expect offered(tab).is_empty()
}

test "an evening that changes nothing leaves the offers" {
  set_time_limit(120s)
  tab = open_bare_page()
  tab.click(company_switch)
  find_a_way(tab)
  wait(2s)
  go_to(tab, 8, 0)
  tab.click("Play")
  wait(31s)
  expect tab.is_visible("Night 2") and tab.is_visible("Do it")
}

test "a way is found, taken and undone by keyboard" {
  set_time_limit(120s)
  tab = open_bare_page()
  for key in ["tab", "tab", "enter"] { tab.press(key) }
  wait(1s)
  tab.press("tab")
  expect tab.is_focused("Do it")
  tab.press("enter")
  expect forecast(tab) == ["1", "0", "0", "1"] and tab.is_focused(css(".sheet"))
  for key in ["F8", "enter"] { tab.press(key) }
  expect forecast(tab) == ["0", "0", "1", "0"]
}

test "a longer stop, minutes moved earlier and a train between neighbors are put plainly" {
  plan = planner.plan(romantics.first_railway())
  expect proposal(plan, :stop_length(6, 0, 56))
    == "Have the Wild Rose stop 56 minutes in Verezh, instead of 32."
  expect proposal(plan, :minutes_moved(6, 1, 0, 8))
    == "Have the Wild Rose stop 40 minutes in Verezh and 24 in Dravna, instead of 32 and 32."
  expect proposal(plan, :new_train([:marisola, :calvetta], 90))
    == "Run a new train from Marisola to Calvetta at 20:30."
}

test "an offer and a train's stops fit a phone" {
  set_time_limit(240s)
  tab = open_bare_page()
  tab.resize(320, 640)
  find_a_way(tab)
  expect not tab.overflows_horizontally(css(".sheet")) and tab.is_visible("Do it")
  tab.click("Do it")
  tab.click("Dismiss")
  tab.click("Crimson Arrow")
  expect not tab.overflows_horizontally(css(".sheet")) and tab.is_visible("Stop in Brisolle")
  expect not tab.overflows_horizontally(css("main"))
}
