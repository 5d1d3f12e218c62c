import random
import ../rules/clock
import ./romantics

fn find(asked: Railway, coach: Coach) -> List<Offer> {
  best(asked, sift(asked, coach, considered(asked, coach)))
}

fn first_with(from: City, to: City) -> Railway {
  var asked = romantics.first_railway()
  asked.add_coach(from, to)
  asked
}

// This coach would sleep through after the change, but just the one between these cities is hurt.
fn expect_spoiled(asked: Railway, k: Int, change: Change, victim: (City, City)) {
  later = planner.plan(after(asked, change) else panic("refused"))
  expect later.journeys[k].fate == :sleeps_through
  hurt = outcomes.hurt(planner.plan(asked), later)
  expect hurt.map(trip => (trip.coach.from, trip.coach.to)) == [victim]
  expect sift(asked, asked.coaches[k], [change]).is_empty()
}

test "holding the Copper Moon in Dravna isn't offered, since it would leave a coach behind" {
  expect_spoiled(romantics.first_railway(), 21, :stop_length(4, 1, 40), (:tolmyr, :brisolle))
}

test "a train from Tolmyr to Kerrow at 20:30 isn't offered, since it would hurt another coach" {
  route = continent.shortest_way(:tolmyr, :kerrow) else panic("they're joined")
  change = Change.new_train(route, clock.at(20, 30))
  expect_spoiled(first_with(:tolmyr, :kerrow), 23, change, (:ezmerin, :sarazan))
}

test "a train from Tolmyr to Kerrow at 22:30 is offered, since Ulmenau can then couple in turn" {
  asked = first_with(:tolmyr, :kerrow)
  route = continent.shortest_way(:tolmyr, :kerrow) else panic("they're joined")
  expect sift(asked, asked.coaches[23], [Change.new_train(route, clock.at(22, 30))]).size == 1
}

test "of two retimings that do as well, the one that changes fewer minutes is offered" {
  asked = first_with(:tolmyr, :marisola)
  (longer_stop, later) = (Change.stop_length(6, 0, 56), Change.departure(6, clock.at(20, 10)))
  both = sift(asked, asked.coaches[23], [longer_stop, later])
  expect both.map(it => (it.counts.asleep, it.counts.stays_home)) == [(21, 1), (21, 1)]
  expect best(asked, both).map(offer => offer.change) == [later]
  expect both[1].way == [:tolmyr, :verezh, :dravna, :ardenz, :calvetta, :marisola]
}

// The first train is full, until the second leaves early enough to bring its coaches in instead.
test "a train that the coach won't ride is retimed, if that makes room in one that it will" {
  var asked = Railway()
  asked.add_train([:marisola, :calvetta, :ardenz], 200)
  asked.add_train([:marisola, :calvetta], 300)
  for _ in 0..4 { asked.add_coach(:marisola, :calvetta) }
  asked.add_coach(:marisola, :ardenz)
  expect find(asked, asked.coaches[4])[0].counts.asleep == 5
  expect sift(asked, asked.coaches[4], [Change.departure(1, 190)]).size == 1
}

// The rest is a slow model, of the rules that README.md gives for finding a way. It plans the night
// after every change.

data Option { is_new_train: Bool, minutes: Int, railway: Railway }

fn model_options(asked: Railway, coach: Coach) -> List<Option> {
  var all = List<Option>()
  for k, train in asked.trains() {
    for (minutes, leaves, stops) in model_times(train.calls[0].departs, train.stops()) {
      var railway = copy asked
      railway.retime(k, leaves, stops) catch _ { continue }
      all.push(Option { is_new_train: false, minutes, railway })
    }
  }

  route = continent.shortest_way(coach.from, coach.to) else panic("they're joined")
  for leaves in 30..780 by 10 {
    var railway = copy asked
    _ = railway.add_train(route, leaves, 32) catch _ { continue }
    all.push(Option { is_new_train: true, minutes: (leaves - 90).abs(), railway })
  }

  all
}

// Each has the minutes that are changed or moved, the departure and the stops.
fn model_times(leaves: Int, stops: List<Int>) -> List<(Int, Int, List<Int>)> {
  var all = List<(Int, Int, List<Int>)>()
  for other in 30..780 by 10 { all.push(((other - leaves).abs(), other, stops)) }
  for k in 0..stops.size {
    for added in -88..=88 by 8 {
      var others = copy stops
      others[k] += added
      all.push((added.abs(), leaves, others))
      if k + 1 == stops.size { continue }
      others[k + 1] -= added
      all.push((added.abs(), leaves, others))
    }
  }

  all.filter(it => it.0 > 0 and it.2.all(minutes => 8 <= minutes <= 96))
}

// A coach scores two if it sleeps through, one if it's woken and none if it stays home.
fn scores(asked: Railway) -> List<Int> {
  planner.plan(asked).journeys.map(trip => if trip.chain.is_empty() {
    0
  } else if trip.fate == :sleeps_through {
    2
  } else {
    1
  })
}

// The timetables that tie for the best of those that will do.
fn model_best(asked: Railway, k: Int, options: [Option]) -> List<Railway> {
  earlier = scores(asked)
  var good = List<((Int, Int, Int), Railway)>()
  for option in options {
    later = scores(option.railway)
    if later[k] == 2 and every j, score in later { score >= earlier[j] } {
      merit = (later.count(it => it == 2), -later.count(it => it == 0), -option.minutes)
      good.push((merit, option.railway))
    }
  }

  top = good.map(it => it.0).max()
  good.filter(it => it.0 == top).map(it => it.1)
}

fn small_railway(seed: Int) -> Railway {
  var rng = random.new(seed), asked = Railway()
  cities = rng.sample(City.all, 4)
  for _ in 0..3 {
    ends = rng.sample(cities, 2)
    route = continent.shortest_way(ends[0], ends[1]) else panic("they're joined")
    stops = route[2..].map(_ => rng.between(1, 5) * 8)
    _ = asked.add_train_stopping(route, rng.between(3, 20) * 10, stops) catch _ { continue }
  }

  served = asked.trains().flat_map(train => train.route())
  for _ in 0..9 {
    ends = rng.sample(served, 2)
    _ = asked.add_coach(ends[0], ends[1]) catch _ { continue }
  }

  if rng.chance(0.3) {
    asked.set_order(0, [1] + asked.coaches.map(coach => coach.number))
  }

  asked.arranges_cars = rng.chance(0.7)
  asked
}

test "the offers are the best that the model finds, and give the nights that they promise" {
  set_time_limit(240s)
  asked = small_railway(each(0..30))
  earlier = scores(asked)
  k = earlier.find(1) else earlier.find(0) else return
  options = model_options(asked, asked.coaches[k])
  tried = considered(asked, asked.coaches[k]).filter_map(change => after(asked, change))
  expect tried.size == options.size and options.all(it => tried.has(it.railway))

  wanted = [false, true]
    .map(is_new => model_best(asked, k, options.filter(it => it.is_new_train == is_new)))
    .filter(ties => not ties.is_empty())
  found = find(asked, asked.coaches[k])
  expect found.size == wanted.size
  for position, offer in found {
    changed = after(asked, offer.change) else panic("refused")
    expect wanted[position].has(changed)
    later = scores(changed)
    expect [offer.counts.stays_home, offer.counts.woken, offer.counts.asleep]
      == [0, 1, 2].map(score => later.count(it => it == score))
    expect offer.counts.moves == planner.plan(changed).night.moves.size
    better = List.filled_by(later.size, j => j).filter(j => j != k and later[j] > earlier[j])
    expect offer.helped.map(trip => trip.coach) == better.map(j => asked.coaches[j])
  }
}
