import ./planner
import ./romantics
import ./samples { busy_railway }

test "a railway that's kept and restored runs the same night" {
  var asked = romantics.first_railway()
  asked.withdraw(2)
  asked.withdraw(9)
  asked.set_order(0, [20, 1, 8, 21, 18])
  asked.withdraw(21)
  kept = json.decode<Keepsake>(json.encode(Keepsake.of(asked)))
  restored = kept.restore() else panic("refused")
  expect Keepsake.of(restored) == Keepsake.of(asked)
  expect restored.services.map(service => service.livery) == [0, 2, 3, 4, 5, 6]
  expect planner.plan(restored).night.moves == planner.plan(asked).night.moves
}

test "any railway comes back with its times, its orders and its arranging" (seed: u32) {
  set_time_limit(120s)
  asked = busy_railway(seed)
  restored = json.decode<Keepsake>(json.encode(Keepsake.of(asked))).restore() else panic("refused")
  expect restored.arranges_cars == asked.arranges_cars
  expect restored.trains().map(train => train.calls) == asked.trains().map(train => train.calls)
  (then, now) = (planner.plan(asked), planner.plan(restored))
  expect now.night.moves == then.night.moves
  expect now.journeys.map(trip => trip.fate) == then.journeys.map(trip => trip.fate)
}

test "a keepsake with a city or a line that doesn't exist is refused" {
  var kept = Keepsake.of(romantics.first_railway())
  kept.trains[0].route[each(2, 6)] = each("atlantis", "skarne")
  expect kept.restore() is none
}

test "whatever is restored can be planned" (
  leaves: u16,
  stop_minutes: u8,
  livery: u8,
  order: List<i8?>,
) {
  set_time_limit(120s)
  var kept = Keepsake.of(romantics.first_railway())
  cars = order.map(it => it.map(position => Int(position)))
  kept.trains[0] = KeptTrain {
    ..kept.trains[0],
    leaves: leaves % 300,
    stop_minutes,
    livery,
    order: cars,
  }

  restored = kept.restore() else return
  expect restored.services.all(service => 0 <= service.livery < railway.most_trains)
  expect planner.plan(restored).journeys.size == kept.coaches.size
}

test "a coach comes back in its own siding, though its neighbors have been withdrawn" {
  var asked = Railway()
  for _ in 0..6 { asked.add_coach(:orlenne, :dravna) }
  for number in [2, 3] { asked.withdraw(number) }
  restored = json.decode<Keepsake>(json.encode(Keepsake.of(asked))).restore() else panic("refused")
  expect restored.coaches.map(coach => coach.siding) == [0, 3, 0, 1]
}

test "coaches that were saved with no siding, or a wrong one, are spread over their city's" {
  coach = `{"from":"orlenne","to":"dravna"` + each("}", `,"siding":4}`, `,"siding":0}`)
  text = `{"trains":[],"arranges_cars":true,"coaches":[` + List.filled(8, coach).join(",") + "]}"
  restored = json.decode<Keepsake>(text).restore() else panic("refused")
  expect restored.coaches.map(it => it.siding).sorted() == [0, 0, 1, 1, 2, 2, 3, 3]
}

test "a car is found again in a railway that has grown, but not in one that has lost another" {
  var asked = Railway()
  train = asked.add_train([:brisolle, :orlenne], 60)
  (first, second) = (asked.add_coach(:brisolle, :orlenne), asked.add_coach(:kerrow, :halvik))
  earlier = copy asked
  asked.add_coach(:skarne, :dravna)
  grown = Keepsake.of(asked).restore() else panic("it's within the limits")
  expect [train, first, second].map(car => renumber(car, earlier, grown)) == [4, 1, 2]

  asked.withdraw(first)
  expect [train, first, second].all(car => renumber(car, earlier, asked) is none)
}

test "a save from before each stop had its own length opens with them all alike" {
  text = `{"trains":[{"route":["kerrow","brisolle","halvik","ulmenau"],"leaves":90,`
    + `"stop_minutes":24,"livery":0,"order":[]}],"coaches":[],"arranges_cars":true}`
  restored = json.decode<Keepsake>(text).restore() else panic("refused")
  expect restored.trains()[0].stops() == [24, 24]
}

test "a train comes back though only its shortened stops get it in by morning" {
  var asked = romantics.first_railway()
  asked.retime(3, 400, [8, 8, 16, 8, 8])
  expect Keepsake.of(asked).restore()?.trains()[3].calls == asked.trains()[3].calls
}

test "a keepsake with too few stops, too many, or some that outlast the night is refused" {
  var kept = Keepsake.of(romantics.first_railway())
  (count, minutes) = each((0, 32), (4, 32), (6, 32), (5, 255))
  kept.trains[3].stops = List.filled(count, u8(minutes))
  expect kept.restore() is none
}
