// Chooses when a newly drawn train should leave.
import ../rules/clock
import ../rules/continent { City }
import ../rules/train { Train }
import ./chains
import ./railway { Coach, Railway }

pub const earliest = clock.at(19, 30)
pub const step = 10

const customary = clock.at(20, 30)

// The latest that a train can leave and still finish this route by morning, if it can at all.
pub fn latest(route: [City], stop_minutes: Int) -> Int? {
  train = try Train(0, route, earliest, stop_minutes)
  earliest + (clock.morning - train.calls[train.last_call()].arrives) / step * step
}

// The time that gives the most coaches an unhurried chain of trains, and is otherwise nearest to
// the customary hour.
pub fn suggest(asked: Railway, route: [City]) -> Int {
  others = asked.trains()
  waiting = asked.coaches.filter(coach => not chains.has_unhurried(others, coach.from, coach.to))
  last = latest(route, railway.usual_stop) else earliest
  times = List.filled_by((last - earliest) / step + 1, k => earliest + k * step)
  scored = times.map(
    leaves => (-served(waiting, others, route, leaves), (leaves - customary).abs(), leaves)
  )
  (scored.min() else panic("there's at least the earliest")).2
}

fn served(waiting: [Coach], others: [Train], route: [City], leaves: Int) -> Int {
  trains = others + [Train(0, route, leaves, railway.usual_stop) else return 0]
  waiting.count(coach => chains.has_unhurried(trains, coach.from, coach.to))
}
