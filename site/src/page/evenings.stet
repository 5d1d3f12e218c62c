// How one night follows another, and what other romantics add in between.
import storage
import widgets/toasts
import ../plan/romantics
import ./desk
import ./playback
import ./selection
import ./stories
import ./words

pub var night_number = 1

// Whether other romantics add to the timetable each evening.
live company = storage.slot("company", true)
pub live has_company = @company.value

pub fn set_company(is_on: Bool) { @company.set(is_on) }

// Morning lasts for a while, and for longer if someone is looking into the night.
task wait_for_evening {
  run while playback.is_night_over

  selection.mark_as_left_open()
  loop {
    await sleep(30s)
    if not playback.is_paused and not selection.is_looking { return begin_next() }
  }
}

pub fn begin_next() {
  @night_number += 1
  if @has_company { let_others_in() }
  playback.begin_night(desk.plan)
}

fn let_others_in() {
  var asked = copy desk.plan.railway
  train = romantics.draw_a_train(edit asked, desk.plan)
  coach = romantics.ask_for_a_coach(edit asked, Random.below(1_000_000))
  desk.take_from_romantics(asked)
  if train is some(number) and desk.plan.train_numbered(number) is some(k) {
    name = words.train_name(desk.plan, k)
    toasts.show("A romantic has drawn a new train, the {name}.", duration: 9s)
  }

  if coach is some(number) and desk.plan.journey_of(number) is some(trip) {
    toasts.show("A romantic asks for a coach: {stories.title(trip)}.", duration: 9s)
  }
}
