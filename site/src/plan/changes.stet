// The single changes to a timetable that are considered in finding a way for a coach.
import ../rules/continent { City }
import ../rules/train { Train }
import ./departures
import ./railway { Coach, Railway, stop_lengths }

// A `stop` is a position in the train's stops. Minutes are moved from one of those to another.
pub type Change =
  | departure(train: Int, leaves: Int)
  | stop_length(train: Int, stop: Int, minutes: Int)
  | minutes_moved(train: Int, from: Int, to: Int, minutes: Int)
  | new_train(route: List<City>, leaves: Int)

// This makes the edit that a person would, and is refused as theirs would be.
pub fn Change.make(self, edit asked: Railway) {
  // The order of booking, the arranging switch and the orders chosen by hand stay as they are.
  claim asked.coaches == old asked.coaches and asked.arranges_cars == old asked.arranges_cars
  claim every k, service in old asked.services { asked.services.get(k)?.order == service.order }

  match self {
    :departure(k, leaves) => asked.set_departure(k, leaves)
    :stop_length(k, stop, minutes) => asked.set_stop(k, stop, minutes)
    :minutes_moved(k, from, to, minutes) => {
      var stops = asked.services[k].train.stops()
      stops[from] -= minutes
      stops[to] += minutes
      asked.retime(k, asked.services[k].train.calls[0].departs, stops)
    }
    :new_train(route, leaves) => asked.add_train(route, leaves)
  }
}

// The minutes that are changed or moved, or how far a new train is from the customary hour.
pub fn Change.minutes(self, asked: Railway) -> Int {
  match self {
    :departure(k, leaves) => (leaves - asked.services[k].train.calls[0].departs).abs()
    :stop_length(k, stop, minutes) => (minutes - asked.services[k].train.stops()[stop]).abs()
    :minutes_moved(_, _, _, minutes) => minutes
    :new_train(_, leaves) => (leaves - departures.customary).abs()
  }
}

// Some of the longer stops may be refused, if the train wouldn't be in by morning.
pub fn retimings(asked: Railway) -> List<Change> {
  var all = List<Change>()
  for k, service in asked.services {
    all.append(other_departures(k, service.train))
    stops = service.train.stops()
    for stop in 0..stops.size {
      all.append(other_lengths(k, stops, stop))
      all.append(transfers(k, stops, stop, stop - 1) + transfers(k, stops, stop, stop + 1))
    }
  }

  all
}

fn other_departures(k: Int, train: Train) -> List<Change> {
  departures.allowed(train.route(), train.stops())
    .filter(leaves => leaves != train.calls[0].departs)
    .map(leaves => Change.departure(k, leaves))
}

fn other_lengths(k: Int, stops: [Int], stop: Int) -> List<Change> {
  stop_lengths.filter(it => it != stops[stop]).map(it => Change.stop_length(k, stop, it))
}

// Both stops have to be left with a length that a card allows.
fn transfers(k: Int, stops: [Int], from: Int, to: Int) -> List<Change> {
  receiving = stops.get(to) else return []
  stop_lengths
    .filter(left => left < stops[from] and stop_lengths.has(receiving + stops[from] - left))
    .map(left => Change.minutes_moved(k, from, to, stops[from] - left))
}

// These are all refused if no engine is free.
pub fn new_trains(coach: Coach) -> List<Change> {
  route = continent.shortest_way(coach.from, coach.to) else panic("the lines join every city")
  departures.for_new_train(route).map(leaves => Change.new_train(route, leaves))
}
