import random
import ../rules/continent { City }
import ./changes
import ./keepsake { Keepsake }
import ./romantics
import ./samples { busy_railway }

// The last minute of agreement with the first timetable, at each of these hours.
fn goes_back_to(asked: Railway, hours: [(Int, Int)]) -> List<Text> {
  (shown, next) = (planner.plan(romantics.first_railway()), planner.plan(asked))
  hours.map(it => clock.show(last_agreed(shown, next, clock.at(it.0, it.1))))
}

// The Violet Hour's move in Ileska begins at 04:34 instead of 04:18, and its two in Verezh at 05:56
// instead of 05:40.
test "two nights part as a move begins in one, and agree again once both have made it" {
  var asked = romantics.first_railway()
  asked.retime(3, clock.at(23), [32, 32, 48, 32, 32])
  expect goes_back_to(asked, [(19, 0), (4, 18), (4, 19), (4, 41), (4, 42), (6, 11), (8, 0)])
    == ["19:00", "04:18", "04:18", "04:18", "04:42", "05:40", "08:00"]
}

// The Crimson Arrow has left Port Avel by 20:00, with its Skarne coach ahead of its Ophira coach.
test "nights don't agree while a train has the same cars in another order" {
  var asked = romantics.first_railway()
  asked.set_order(0, [1, 21, 20, 8, 18])
  expect goes_back_to(asked, [(20, 0)]) == ["19:00"]
}

test "a coach that's withdrawn doesn't part two nights, unless another then goes differently" {
  var asked = romantics.first_railway()
  asked.withdraw(24)
  expect goes_back_to(asked, [(22, 48), (8, 0)]) == ["22:48", "08:00"]
  asked.withdraw(28)
  expect goes_back_to(asked, [(22, 48), (8, 0)]) == ["22:48", "23:43"]
}

// The first and the fifth share a siding, and there's only time to couple one of them.
test "whichever of two twins is withdrawn, the other doesn't jump to its place" {
  var asked = Railway()
  asked.add_train([:orlenne, :ulmenau], 8)
  for to in [City.ulmenau, :skarne, :skarne, :skarne, :ulmenau] { asked.add_coach(:orlenne, to) }
  shown = planner.plan(asked)
  expect shown.night.cars_of(0, 30).count(car => car != 1) == 1
  expect last_agreed(shown, planner.plan(read_back(asked)), 30) == 30
  asked.withdraw(each(2, 6))
  expect last_agreed(shown, planner.plan(read_back(asked)), 30) == clock.dusk
}

fn read_back(asked: Railway) -> Railway { Keepsake.of(asked).restore() else panic("refused") }

// A slow model, for timetables that number their cars alike. It writes out each row of the cars
// that are in both, and each move that's being made with them.
fn describe(night: Night, other: Night, minute: Int) -> List<Text> {
  var lines = List<Text>()
  done = night.moves.count(move => move.starts + 8 <= minute)
  for k, track in night.yards[done].tracks {
    row = track.cars.filter(car => other.yards[0].stock.has(car))
    if not row.is_empty() {
      lines.push("{name(night, k)}: {row.map(car => "{car}").join(" ")}")
    }
  }

  for k, move in night.moves {
    if not (move.starts < minute < move.starts + 8) { continue }
    for car in night.yards[k].cut(move.shunt).filter(it => other.yards[0].stock.has(it)) {
      lines.push("{car} to {move.shunt.end.name} of {name(night, move.shunt.to)}, {move.starts}")
    }
  }

  lines.sorted()
}

fn name(night: Night, track: Int) -> Text {
  if track < 80 { "siding {track}" } else { "train {night.trains[track - 80].number}" }
}

type Edit = retime | reorder | switch_arranging | withdraw_train | withdraw_coach | send_coach

fn edited(earlier: Railway, change: Edit, seed: u32) -> Railway {
  var rng = random.new(seed), asked = earlier
  match change {
    :retime => for it in rng.sample(changes.retimings(earlier), 1) {
      it.make(edit asked) catch _ { continue }
    }
    :reorder => for k, train in earlier.trains() {
      var order = earlier.coaches.map(coach => coach.number) + [train.number]
      rng.shuffle(edit order)
      if rng.chance(0.3) { asked.set_order(k, order) }
    }
    :switch_arranging => asked.arranges_cars = not asked.arranges_cars
    :withdraw_train => for it in rng.sample(earlier.trains(), 1) { asked.withdraw(it.number) }
    :withdraw_coach => for it in rng.sample(earlier.coaches, 1) { asked.withdraw(it.number) }
    :send_coach => for it in rng.sample(earlier.coaches, 1) {
      _ = asked.add_coach(it.to, it.from) catch _ { continue }
    }
  }

  asked
}

// The nights may be held apart for longer if a twin has come or gone.
fn has_lost_twin(earlier: Railway, later: Railway) -> Bool {
  earlier.coaches.any(
    gone => not later.coaches.has(gone)
      and later.coaches.any(it => it == Coach { ..gone, number: it.number })
  )
}

test "nights agree just when a slow model does, after an edit or its Undo, however numbered" (
  seed: u32,
  change: Edit,
) {
  set_time_limit(240s)
  earlier = if seed % 4 == 0 { romantics.first_railway() } else { busy_railway(seed) }
  later = edited(earlier, change, seed)
  is_exact = not has_lost_twin(earlier, later) and not has_lost_twin(later, earlier)
  (shown, next) = (planner.plan(earlier), planner.plan(later))
  renumbered = planner.plan(read_back(later))
  expect agree(shown, next, clock.dusk)
  for k, move in shown.night.moves + next.night.moves {
    minute = move.starts + [0, 1, 7, 8][k % 4]
    agrees = agree(shown, next, minute)
    expect agree(renumbered, shown, minute) == agrees
    if agrees or is_exact {
      expect agrees
        == (describe(shown.night, next.night, minute) == describe(next.night, shown.night, minute))
    }
  }
}
