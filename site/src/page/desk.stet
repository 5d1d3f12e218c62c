// The timetable that's being worked on, and each change that a person can make to it.
import json
import storage
import widgets/toasts
import ../plan/changes { Change }
import ../plan/departures
import ../plan/journey { Journey }
import ../plan/keepsake { Keepsake }
import ../plan/outcomes
import ../plan/planner
import ../plan/railway { Railway, Refusal }
import ../plan/romantics
import ../rules/continent { City }
import ../rules/yard { Car }
import ./playback
import ./selection
import ./stories

live kept = storage.slot<Keepsake?>("railway", none, on.outside_change: follow_other_tab())

pub var plan = planner.plan(@kept.value?.restore() else romantics.first_railway())

// Undoing an edit leaves a card open, and undoing a removal closes it.
data Undo { notice: Text, earlier: Railway, keeps_card: Bool }

// The changes that can be undone, from the oldest. They go back to the last one that can't.
var undoable: List<Undo> = []

pub fn send_coach(from: City, to: City) {
  change((edit asked) => selection.set_card(asked.add_coach(from, to)), keeps_place: false)
}

pub fn draw_train(route: [City]) {
  change(
    (edit asked) => selection.set_card(asked.add_train(route, departures.suggest(asked, route))),
    keeps_place: false,
  )
}

pub fn set_departure(train: Int, leaves: Int) {
  change((edit asked) => asked.set_departure(train, leaves))
}

pub fn set_stop(train: Int, stop: Int, minutes: Int) {
  change((edit asked) => asked.set_stop(train, stop, minutes))
}

pub fn set_each_stop(train: Int, minutes: Int) {
  change((edit asked) => asked.set_each_stop(train, minutes))
}

pub fn set_order(train: Int, order: [Car]) { change((edit asked) => asked.set_order(train, order)) }

pub fn set_arranging(is_on: Bool) { change((edit asked) => asked.arranges_cars = is_on) }

pub fn take_offer(trip: Journey, offered: Change) {
  change((edit asked) => offered.make(edit asked), news: [
    "{stories.title(trip)} now sleeps through.",
  ])
}

pub fn withdraw(number: Car) {
  selection.close_card()
  change((edit asked) => asked.withdraw(number), news: ["It's withdrawn."], keeps_card: false)
}

pub fn clear() {
  replace_with(Railway(), "The map is clear. Draw a train to begin.")
  selection.set_tool(:trains)
}

pub fn start_over() {
  replace_with(romantics.first_railway(), "The first timetable is back.")
}

// If only the cars' numbers change, there's nothing to undo. Other tabs wouldn't hear of it either,
// and so wouldn't put off their evenings.
fn replace_with(other: Railway, notice: Str) {
  if other == @plan.railway { return }
  var row = copy @undoable
  if Keepsake.of(other) != Keepsake.of(@plan.railway) {
    row.push(Undo { notice, earlier: @plan.railway, keeps_card: false })
  }

  selection.close_card()
  put_into_effect(other, keeps_place: false)
  @undoable = row
}

// Each Undo that's taken leads to the one before it. They all lapse if the newest does.
task offer_undo {
  restart on @undoable

  var rest = copy @undoable
  newest = rest.pop() else return
  is_taken = await toasts.show_with_button(newest.notice, "Undo")
  if is_taken { undo(newest) }
  @undoable = if is_taken { rest } else { [] }
}

fn undo(step: Undo) {
  put_into_effect(step.earlier)
  if step.keeps_card { selection.close_card_if_gone() } else { selection.close_card() }
}

// The evening that they come in puts this on stage.
pub fn take_from_romantics(asked: Railway) { adopt(asked) }

// An edit gets a notice, with an Undo, if there's news of it or it leaves any coach worse off.
fn change(
  make: fn(edit Railway) fails Refusal,
  news: [Text] = [],
  keeps_card: Bool = true,
  keeps_place: Bool = true,
) {
  var asked = copy @plan.railway
  make(edit asked) catch refusal {
    toasts.show(explain(refusal), kind: :info)
    return
  }

  (earlier, row) = (copy @plan, copy @undoable)
  put_into_effect(asked, keeps_place: keeps_place)
  notice = (news + stories.harm(outcomes.hurt(earlier, @plan))).join(" ")
  if notice != "" {
    @undoable = row + [Undo { notice, earlier: earlier.railway, keeps_card }]
  }
}

// Every change plans the whole night afresh. It goes on from the viewer's place, or else from dusk.
fn put_into_effect(asked: Railway, keeps_place: Bool = true) {
  adopt(asked)
  if keeps_place { playback.keep_place_for(@plan) } else { playback.wind_back_for(@plan) }
}

// Every tab has the same timetable, or one's next save would throw away another's work. A card
// stays open if the timetable has only grown, as it does by itself each evening.
fn follow_other_tab() {
  asked = @kept.value?.restore() else return
  if selection.chosen is some(car) {
    selection.set_card(keepsake.renumber(car, @plan.railway, asked))
  }

  replan(asked)
  playback.keep_place_for(@plan)
  toasts.show("The timetable was changed in another tab.")
}

fn adopt(asked: Railway) {
  replan(asked)

  // A timetable that can't be run is set aside, where the slot would put one that it can't read.
  if @kept.value is some(saved) and saved.restore() is none {
    _ = Storage.set(:local, "railway.unread", json.encode(saved))
  }

  @kept.set(Keepsake.of(asked))
}

// An Undo that's still on offer would throw this change away too, so it's withdrawn.
fn replan(asked: Railway) {
  @plan = planner.plan(asked)
  @undoable = []
}

fn explain(refusal: Refusal) -> Text {
  match refusal {
    :too_many_trains => "There are only {railway.most_trains} engines. Withdraw a train first."
    :too_many_coaches => "There are only {railway.most_coaches} coaches. Withdraw one first."
    :crowded(city) => "The sidings of {city.title} can't take another coach."
    :going_nowhere => "Choose two different cities."
    :not_by_morning => "That train wouldn't be in by morning."
  }
}
