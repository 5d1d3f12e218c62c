// Railways for the tests to share, and what becomes of a railway's coaches.
import random
import ../rules/clock
import ../rules/continent { City }
import ./journey { Fate }
import ./planner
import ./railway { Railway }

// The first train reaches Orlenne at minute 106, which is 20:46, on its way from Brisolle to
// Ulmenau. The second leaves Orlenne for Calvetta, and takes 48 minutes.
pub fn junction(second_leaves: Int, each_stop: Int = 32) -> Railway {
  var asked = Railway()
  asked.add_train([:brisolle, :orlenne, :ulmenau], 60, each_stop)
  asked.add_train([:orlenne, :calvetta], second_leaves)
  asked
}

// The junction has one coach, which needs both of its trains.
pub fn one_change(second_leaves: Int) -> Railway {
  var asked = junction(second_leaves)
  asked.add_coach(:brisolle, :calvetta)
  asked
}

// The one coach has time for a handover at Orlenne, from 20:46 to 21:10, but not at Ulmenau, from
// 22:00 to 22:10.
pub fn woken_at_second_change() -> Railway {
  var asked = Railway()
  asked.add_train([:brisolle, :orlenne], clock.at(20))
  asked.add_train([:orlenne, :ulmenau], clock.at(21, 10))
  asked.add_train([:ulmenau, :skarne], clock.at(22, 10))
  asked.add_coach(:brisolle, :skarne)
  asked
}

// The trains run between a few cities, so that they meet often and fill up. Some leave at dusk,
// stop for no time or just too little, or have their cars in an order that was chosen by hand.
// Some have stops of different lengths.
pub fn busy_railway(seed: u32) -> Railway {
  var rng = random.new(seed), asked = Railway()
  cities = rng.sample(City.all, 6)
  for _ in 0..rng.between(0, railway.most_trains) {
    ends = rng.sample(cities, 2)
    route = continent.shortest_way(ends[0], ends[1]) else panic("the lines are connected")
    stop_minutes = if rng.chance(0.8) { rng.between(0, 8) * 8 } else { rng.below(40) }
    _ = asked.add_train(route, rng.below(400), stop_minutes) catch _ { continue }
  }

  for _ in 0..rng.between(0, railway.most_coaches) {
    ends = rng.sample(cities, 2)
    _ = asked.add_coach(ends[0], ends[1]) catch _ { continue }
  }

  for k, train in asked.trains() {
    var order = asked.coaches.map(coach => coach.number) + [train.number]
    rng.shuffle(edit order)
    if rng.chance(0.3) { asked.set_order(k, order) }
  }

  asked.arranges_cars = rng.chance(0.7)
  for k, train in asked.trains() {
    stops = train.stops().map(_ => rng.between(1, 12) * 8)
    if rng.chance(0.3) {
      asked.retime(k, train.calls[0].departs, stops) catch _ { continue }
    }
  }

  asked
}

// The trains come into Orlenne within an hour or so, and its shunters work while others run.
pub fn crowded_junction(seed: u32) -> Railway {
  var rng = random.new(seed), asked = Railway()
  neighbors = City.all.filter(city => continent.are_joined(city, :orlenne))
  for _ in 0..rng.between(6, railway.most_trains) {
    ends = rng.sample(neighbors, 2)
    asked.add_train([ends[0], :orlenne, ends[1]], rng.between(100, 160), rng.between(4, 8) * 8)
  }

  for _ in 0..20 {
    ends = rng.sample(neighbors + [City.orlenne], 2)
    _ = asked.add_coach(ends[0], ends[1]) catch _ { continue }
  }

  asked
}

pub fn fates(asked: Railway) -> List<Fate> { planner.plan(asked).journeys.map(it => it.fate) }
