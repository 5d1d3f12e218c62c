// Chooses when a newly drawn train should leave.
import ../rules/clock
import ../rules/continent { City }
import ../rules/train { Train, even_stops }
import ./chains
import ./railway { Coach, Railway }

const earliest = clock.at(19, 30)
const step = 10

pub const customary = clock.at(20, 30)

// The latest that a train can leave and still finish this route by morning, if it can at all.
fn latest(route: [City], stops: [Int]) -> Int? {
  train = try Train.stopping(0, route, earliest, stops)
  earliest + (clock.morning - train.calls[train.last_call()].arrives) / step * step
}

// The departures that a train's card allows, from the earliest.
pub fn allowed(route: [City], stops: [Int]) -> List<Int> {
  last = latest(route, stops) else return []
  List.filled_by((last - earliest) / step + 1, k => earliest + k * step)
}

pub fn for_new_train(route: [City]) -> List<Int> {
  allowed(route, even_stops(route, railway.usual_stop))
}

// The time that gives the most coaches an unhurried chain of trains, and is otherwise nearest to
// the customary hour.
pub fn suggest(asked: Railway, route: [City]) -> Int {
  others = asked.trains()
  waiting = asked.coaches.filter(coach => not chains.has_unhurried(others, coach.from, coach.to))
  scored = for_new_train(route)
    .map(leaves => (-served(waiting, others, route, leaves), (leaves - customary).abs(), leaves))

  // A route that's too long for one night is refused when it's added.
  (scored.min() else return earliest).2
}

fn served(waiting: [Coach], others: [Train], route: [City], leaves: Int) -> Int {
  trains = others + [Train(0, route, leaves, railway.usual_stop) else return 0]
  waiting.count(coach => chains.has_unhurried(trains, coach.from, coach.to))
}
