// The timetable that's being worked on, and each way in which it changes. Every change plans the
// whole night afresh. It then says where the clock goes, and what becomes of the row of Undos.
import widgets/toasts
import ../plan/changes { Change }
import ../plan/departures
import ../plan/journey { Journey }
import ../plan/keepsake { Keepsake }
import ../plan/outcomes
import ../plan/planner
import ../plan/railway { Railway, Refusal }
import ../plan/romantics
import ../rules/continent { City }
import ../rules/yard { Car }
import ./playback
import ./saving
import ./selection
import ./stories
import ./undo

pub var plan = planner.plan(saving.load() else romantics.first_railway())

pub fn send_coach(from: City, to: City) {
  try_edit((edit asked) => selection.set_card(asked.add_coach(from, to)), keeps_place: false)
}

pub fn draw_train(route: [City]) {
  try_edit(
    (edit asked) => selection.set_card(asked.add_train(route, departures.suggest(asked, route))),
    keeps_place: false,
  )
}

pub fn set_departure(train: Int, leaves: Int) {
  try_edit((edit asked) => asked.set_departure(train, leaves))
}

pub fn set_stop(train: Int, stop: Int, minutes: Int) {
  try_edit((edit asked) => asked.set_stop(train, stop, minutes))
}

pub fn set_each_stop(train: Int, minutes: Int) {
  try_edit((edit asked) => asked.set_each_stop(train, minutes))
}

pub fn set_order(train: Int, order: [Car]) {
  try_edit((edit asked) => asked.set_order(train, order))
}

pub fn set_arranging(is_on: Bool) { try_edit((edit asked) => asked.arranges_cars = is_on) }

pub fn take_offer(trip: Journey, offered: Change) {
  news = "{stories.title(trip)} now sleeps through."
  try_edit((edit asked) => offered.make(edit asked), news: [news])
}

pub fn withdraw(number: Car) {
  selection.close_card()
  try_edit((edit asked) => asked.withdraw(number), news: ["It's withdrawn."], keeps_card: false)
}

// An edit gets a notice, with an Undo, if there's news of it or it leaves any coach worse off.
fn try_edit(
  make: fn(edit Railway) fails Refusal,
  news: [Text] = [],
  keeps_card: Bool = true,
  keeps_place: Bool = true,
) {
  var asked = copy @plan.railway
  make(edit asked) catch refusal {
    toasts.show(explain(refusal), kind: :info)
    return
  }

  earlier = copy @plan
  plan_and_save(asked)
  if keeps_place { playback.keep_place_for(@plan) } else { playback.wind_back_for(@plan) }
  notice = (news + stories.harm(outcomes.hurt(earlier, @plan))).join(" ")
  if notice == "" { return undo.end_row() }
  undo.offer(undo.Step { notice, earlier: earlier.railway, keeps_card })
}

fn explain(refusal: Refusal) -> Text {
  match refusal {
    :too_many_trains => "There are only {railway.most_trains} engines. Withdraw a train first."
    :too_many_coaches => "There are only {railway.most_coaches} coaches. Withdraw one first."
    :crowded(city) => "The sidings of {city.title} can't take another coach."
    :going_nowhere => "Choose two different cities."
    :not_by_morning => "That train wouldn't be in by morning."
  }
}

pub fn clear() {
  start_afresh(Railway(), "The map is clear. Draw a train to begin.")
  selection.set_tool(:trains)
}

pub fn start_over() {
  start_afresh(romantics.first_railway(), "The first timetable is back.")
}

fn start_afresh(fresh: Railway, notice: Str) {
  earlier = copy @plan.railway
  if fresh == earlier { return }
  selection.close_card()
  plan_and_save(fresh)
  playback.wind_back_for(@plan)

  // If only the cars' numbers change, the row stays as it is. Other tabs wouldn't hear of such a
  // change, and so wouldn't put off their evenings for its Undo.
  if Keepsake.of(fresh) != Keepsake.of(earlier) {
    undo.offer(undo.Step { notice, earlier, keeps_card: false })
  }
}

// This is for an Undo, which takes its own step off the row.
pub fn go_back_to(earlier: Railway) {
  plan_and_save(earlier)
  playback.keep_place_for(@plan)
}

// This is for a new evening, which begins its own night.
pub fn take_from_romantics(asked: Railway) {
  plan_and_save(asked)
  undo.end_row()
}

// A card stays open if the timetable has only grown, as it does by itself each evening.
pub fn follow_other_tab(saved: Railway) {
  if selection.chosen is some(car) {
    selection.set_card(keepsake.renumber(car, @plan.railway, saved))
  }

  @plan = planner.plan(saved)
  playback.keep_place_for(@plan)
  undo.end_row()
  toasts.show("The timetable was changed in another tab.")
}

fn plan_and_save(asked: Railway) {
  @plan = planner.plan(asked)
  saving.save(asked)
}
