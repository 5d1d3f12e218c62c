// Chooses the order of a train's cars. The seated car never leaves, so the coaches make two stacks,
// one ahead of it and one behind. A coach that has to leave from deep in a stack costs two more
// moves than one at the end: those outside it have to be set aside, and then brought back.
import ../rules/clock
import ../rules/train { Train }
import ../rules/yard { Car, End }

// How many of the best orders are kept as each coach is added.
const orders_kept = 16

// A coach's stay in one train. `leaves` is none if it isn't uncoupled at all. `feeder` and `onward`
// are the trains that it comes from and goes on by, and `turns_up` is when the feeder brings it.
pub data Rider {
  car: Car,
  joins: Int,
  leaves: Int?,
  feeder: Int? = none,
  onward: Int? = none,
  turns_up: Int = clock.dusk,
}

pub fn Rider.arrives_at(self, call: Int) -> Bool { @joins < call <= (@leaves else call) }

pub fn Rider.departs_from(self, call: Int) -> Bool { @joins <= call < (@leaves else call + 1) }

// Coaches that come off together can share a move if they're bound for the same train.
pub fn Rider.parts_with(self, other: Rider, call: Int) -> Bool {
  if @leaves == call {
    other.leaves == call and other.onward == @onward
  } else {
    other.leaves != call
  }
}

// Each stack is listed outward from the seated car, with every coach that's ever in it.
pub data Formation { front: List<Rider> = [], rear: List<Rider> = [] }

pub fn Formation.stack(self, end: End) -> [Rider] {
  if end == :front { @front } else { @rear }
}

// Whether it could help to couple the coaches that join at this call as they turn up. They have to
// fit, and to turn up at different times. The seated car counts at the first call, since the usual
// order takes no account of the moves before departure.
pub fn Formation.has_turns(self, train: Train, call: Int) -> Bool {
  aboard = (@front + @rear).filter(rider => rider.departs_from(call))
  var minutes = Set.of(aboard.filter(rider => rider.joins == call).map(rider => rider.turns_up))
  if call == 0 { minutes.add(clock.dusk) }
  aboard.size < train.room and minutes.size > 1
}

fn Formation.adding(self, rider: Rider, end: End) -> Formation {
  match end {
    :front => Formation { front: @front + [rider], rear: @rear }
    :rear => Formation { front: @front, rear: @rear + [rider] }
  }
}

pub fn is_shunted_at(stack: [Rider], call: Int) -> Bool {
  stack.any(rider => rider.joins == call or rider.leaves == call)
}

// The coaches that have to come off a stack at this call, from the innermost.
pub fn uncoupled_at(stack: [Rider], call: Int) -> List<Rider> {
  innermost = stack.find_where(rider => rider.leaves == call) else return []
  stack[innermost..].filter(rider => rider.arrives_at(call))
}

// The moves that a stack needs at a call, if nothing in the sidings is in the way.
fn moves_at(stack: [Rider], call: Int) -> Int {
  if not is_shunted_at(stack, call) { return 0 }
  off = uncoupled_at(stack, call)
  joining = stack.filter(rider => rider.joins == call)
  setting_down = count_cuts(off, (a, b) => a.parts_with(b, call))
  bringing_back = count_cuts(off, (a, b) => (a.leaves == call) == (b.leaves == call)) / 2
  picking_up = count_cuts(joining, (a, b) => a.feeder is not none and a.feeder == b.feeder)
  setting_down + bringing_back + picking_up
}

fn count_cuts(riders: [Rider], stay_coupled: fn(Rider, Rider) -> Bool) -> Int {
  var cuts = 0
  for k, rider in riders {
    if k == 0 or not stay_coupled(riders[k - 1], rider) { cuts += 1 }
  }

  cuts
}

// The moves after departure that wouldn't fit in their stops, and then all of those moves.
fn Formation.cost(self, train: Train) -> (Int, Int) {
  var too_many = 0, total = 0
  for k in 1..train.calls.size {
    moves = moves_at(@front, k) + moves_at(@rear, k)
    too_many += max(
      moves - (train.calls[k].departs - train.calls[k].arrives) / clock.move_minutes,
      0,
    )
    total += moves
  }

  (too_many, total)
}

// How the coaches that join a train at one call are coupled. A stack is built from the inside, so
// each has to wait for any late one that's inside it, unless they go in turn.
//
// `ends` are those that they may go at. One end alone may take fewer moves to fetch them to. The
// other columns say which of two goes inside: the first to turn up, and then the one that stays
// longer. Otherwise it's the one that was booked first, as it is in `as_booked`.
pub table Coupling     | ends: [End]     | goes_by_turn: Bool | goes_by_stay: Bool {
  usual                | [:rear, :front] | false              | true
  in_turn              | [:rear, :front] | true               | true
  in_turn_at_the_rear  | [:rear]         | true               | false
  in_turn_at_the_front | [:front]        | true               | true
}

pub fn usual_couplings(train: Train) -> List<Coupling> {
  List.filled(train.calls.size, Coupling.usual)
}

fn goes_inside(rider: Rider, other: Rider, couplings: [Coupling]) -> Bool {
  if rider.joins != other.joins { return rider.joins < other.joins }
  coupling = couplings[rider.joins]
  if coupling.goes_by_turn and rider.turns_up != other.turns_up {
    return rider.turns_up < other.turns_up
  }

  coupling.goes_by_stay and rider.outstays(other)
}

// Coaches that leave together are sorted by their next train, so that they can share a move.
fn Rider.outstays(self, other: Rider) -> Bool {
  if @leaves == other.leaves { return (@onward else -1) < (other.onward else -1) }
  call = @leaves else return true
  other.leaves is some(sooner) and sooner < call
}

// Finds an order that needs little shunting, given a coupling for each of the train's calls.
// `pinned` is an order for departure that someone chose by hand, from front to rear. Those cars
// keep it, and any others go outside them.
pub fn arrange(
  train: Train,
  riders: [Rider],
  couplings: [Coupling],
  pinned: [Car] = [],
) -> Formation {
  by_hand = pin(train, riders, pinned)
  var others = by_hand.leaves_out(riders)
  others.sort_with((rider, other) => goes_inside(rider, other, couplings))
  var best: List<Formation> = [by_hand]
  for rider in others {
    var scored = List<((Int, Int), Formation)>()
    for formation in best {
      for end in couplings[rider.joins].ends {
        longer = formation.adding(rider, end)
        scored.push((longer.cost(train), longer))
      }
    }

    scored.sort_by(entry => entry.0)
    scored.truncate(orders_kept)
    best = scored.map(entry => entry.1)
  }

  best[0]
}

fn pin(train: Train, riders: [Rider], pinned: [Car]) -> Formation {
  seated = pinned.find(train.number) else return Formation {}
  Formation {
    front: starting(riders, pinned[..seated].reversed()),
    rear: starting(riders, pinned[seated + 1..]),
  }
}

fn starting(riders: [Rider], cars: [Car]) -> List<Rider> {
  cars.filter_map(car => riders.first_where(rider => rider.car == car and rider.joins == 0))
}

// What a careless railway does: it hangs each coach that isn't pinned on the rear, in the order of
// booking.
pub fn as_booked(train: Train, riders: [Rider], pinned: [Car] = []) -> Formation {
  by_hand = pin(train, riders, pinned)
  Formation {
    ..by_hand,
    rear: by_hand.rear + by_hand.leaves_out(riders).sorted_by(rider => rider.joins),
  }
}

fn Formation.leaves_out(self, riders: [Rider]) -> List<Rider> {
  riders.filter(rider => not @front.has(rider) and not @rear.has(rider))
}
