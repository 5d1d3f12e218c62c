// Works out every move of a night, and when it's made. Each coach goes by way of a siding: the
// train that brings it sets it down, and the one that takes it on picks it up.
import ../rules/clock { move_minutes }
import ../rules/continent { City }
import ../rules/night { Move }
import ../rules/tracks
import ../rules/train { Train }
import ../rules/yard { Car, End, Shunt, Yard }
import ./formation { Formation, Rider }

// Why the work can't be done.
pub type Snag = no_time(City) | train_full(Int) | sidings_full(City)

type Work = set_down | pick_up

// What has to be done at one end of a train, at one of its calls. It can't begin before `ready`.
data Job { train: Int, call: Int, end: End, work: Work, city: City, ready: Int, deadline: Int }

// `free_at` says when each city's shunters will have finished what they've been given so far.
type Shift { yard: Yard, moves: List<Move> = [], free_at: List<Int> }

// A train is made up shortly before it leaves, unless that leaves its city short of time or room.
// That city then starts early, and makes up its trains from dusk.
pub fn work_out(trains: [Train], formations: [Formation], at_dusk: Yard) -> List<Move> {
  var early = List<City>()
  loop {
    return do_jobs(list_jobs(trains, formations, early), formations, at_dusk) catch snag {
      :no_time(city) | :sidings_full(city) = snag else fail snag
      if early.has(city) or not trains.any(train => train.calls[0].city == city) { fail snag }
      early.push(city)
      continue
    }
  }
}

fn do_jobs(jobs: [Job], formations: [Formation], at_dusk: Yard) -> List<Move> {
  var shift = Shift { yard: at_dusk, free_at: List.filled(City.all.size, clock.dusk) }
  for job in jobs {
    stack = formations[job.train].stack(job.end)
    match job.work {
      :set_down => shift.set_down(job, stack)
      :pick_up => shift.pick_up(job, stack)
    }
  }

  shift.moves.sorted_by(move => move.starts)
}

// Each city takes its jobs in the order that they become possible, and then the most urgent first.
fn list_jobs(trains: [Train], formations: [Formation], early: [City]) -> List<Job> {
  var jobs = List<Job>()
  for train, it in formations {
    for k, call in trains[train].calls {
      (city, ready, deadline) = (call.city, call.arrives, call.departs)
      for end in End.all {
        if not formation.is_shunted_at(it.stack(end), k) { continue }
        setting_down = Job { train, call: k, end, work: :set_down, city, ready, deadline }
        jobs.push(setting_down)
        jobs.append(picking_up(setting_down, it.stack(end), early.has(city)))
      }
    }
  }

  jobs.sorted_by(job => (job.ready, Int(job.work), job.deadline))
}

// There's one job for the coaches that are there already, and one more as each feeder comes in.
fn picking_up(setting_down: Job, stack: [Rider], starts_early: Bool) -> List<Job> {
  joining = stack.filter(rider => rider.joins == setting_down.call)
  in_good_time = setting_down.deadline - (2 * joining.size + 4) * move_minutes
  can_wait = setting_down.call == 0 and not starts_early
  ready = if can_wait { max(in_good_time, clock.dusk) } else { setting_down.ready }
  later = joining.map(rider => rider.turns_up).filter(it => it > ready)
  ([ready] + later).map(minute => Job { ..setting_down, work: :pick_up, ready: minute })
}

// Strips the stack down to the innermost coach that leaves here. Any that were only in the way wait
// in a siding too, and are picked up again with the rest.
fn Shift.set_down(edit self, job: Job, stack: [Rider]) {
  var going = formation.uncoupled_at(stack, job.call)
  while going.last() is some(outermost) {
    siding = @emptiest_siding(job.city)
    together = going.size
      - 1
      - (going.find_last_where(rider => not rider.parts_with(outermost, job.call)) else -1)
    count = min(together, @yard.space_on(siding))
    if count == 0 { fail Snag.sidings_full(job.city) }
    @make(job, tracks.of_train(job.train), siding, count)
    going.truncate(going.size - count)
  }
}

// Builds the stack up from the inside, as far as the first coach that hasn't come in yet.
fn Shift.pick_up(edit self, job: Job, stack: [Rider]) {
  train = tracks.of_train(job.train)
  var wanted = List<Car>()
  for rider in stack {
    if rider.joins == job.call and rider.turns_up > job.ready { break }
    is_aboard = @yard.tracks[train].cars.has(rider.car)
    if rider.departs_from(job.call) and not is_aboard { wanted.push(rider.car) }
  }

  if wanted.size > @yard.space_on(train) { fail Snag.train_full(job.train) }
  while not wanted.is_empty() {
    count = @fetch(job, wanted)
    wanted.remove_range(0, count)
  }
}

// Brings the first wanted coach from its siding, with as many of the next as already stand in order
// beside it, and returns how many that was.
fn Shift.fetch(edit self, job: Job, wanted: [Car]) -> Int {
  siding = tracks.sidings_in(job.city).first_where(k => @yard.tracks[k].cars.has(wanted[0]))
    else panic("a coach is set down before it's wanted")
  outward = @cars_toward(job.end, siding)
  cut = outward[(outward.find(wanted[0]) else panic("it was found there"))..].list()
  var count = 1
  while count < min(cut.size, wanted.size) and cut[count] == wanted[count] { count += 1 }

  if count < cut.size {
    spare = @emptiest_siding(job.city, except: siding)
    if @yard.space_on(spare) < cut.size - count { fail Snag.sidings_full(job.city) }
    @make(job, siding, spare, cut.size - count)
  }

  @make(job, siding, tracks.of_train(job.train), count)
  count
}

fn Shift.cars_toward(self, end: End, track: Int) -> List<Car> {
  if end == :rear { @yard.tracks[track].cars } else { @yard.tracks[track].cars.reversed() }
}

fn Shift.emptiest_siding(self, city: City, except: Int? = none) -> Int {
  sidings = tracks.sidings_in(city).filter(siding => siding != except)
  sidings.max_by(siding => (@yard.space_on(siding), -siding)) else panic("a city has sidings")
}

fn Shift.make(edit self, job: Job, from: Int, to: Int, count: Int) {
  starts = max(job.ready, @free_at[Int(job.city)])
  if starts + move_minutes > job.deadline { fail Snag.no_time(job.city) }
  shunt = Shunt { from, to, end: job.end, count }
  if not @yard.shunt(shunt) { panic("there was found to be room") }
  @moves.push(Move { city: job.city, starts, train: job.train, shunt })
  @free_at[Int(job.city)] = starts + move_minutes
}
