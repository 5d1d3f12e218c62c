// The list of trains, and the card on which one is retimed and has its cars put in order.
import extra/sortable { Sortable }
import ../art/cast
import ../plan/departures
import ../plan/railway
import ../rules/clock { move_minutes }
import ../rules/train { Train }
import ../rules/yard { Car }
import ./desk
import ./selection
import ./words

pub view TrainList() {
  if desk.plan.night.trains.is_empty() { <p class="muted">"There are no trains yet."</p> }
  <ul class="roster">
    for k, it in desk.plan.night.trains key it.number {
      <li>
        <button class="plain" on.click={selection.choose(it.number)}>
          <i class="swatch" style.background-color={cast.livery_of(desk.plan, k).css}></i>
          <span class="name">{words.train_name(desk.plan, k)}<small>{ends(it)}</small></span>
          <small>{clock.show(it.calls[0].departs)}</small>
        </button>
      </li>
    }
  </ul>
}

fn ends(it: Train) -> Text {
  "{it.calls[0].city.title} → {it.calls[it.last_call()].city.title}"
}

pub view TrainCard(k: Int) {
  it = desk.plan.night.trains.get(k) else return

  <h2 style.color={cast.livery_of(desk.plan, k).css}>{words.train_name(desk.plan, k)}</h2>
  <p class="muted">"{ends(it)}. Its shortest platform holds {it.room} cars."</p>
  <Times k={k}/>
  <Order k={k}/>
  <ol class="calls">
    for call, stop in it.calls key call {
      <li>
        <span>{stop.city.title}</span>
        <small>{words.call_times(desk.plan, k, call)}</small>
        if 0 < call < it.last_call() { <StopLength k={k} train={it} call={call}/> }
      </li>
    }
  </ol>
}

view Times(k: Int) {
  service = desk.plan.railway.services.get(k) else return

  <div class="times">
    <label>
      "Leaves at"
      <select value={service.train.calls[0].departs} on.change={desk.set_departure(k, value)}>
        for minute in departures.allowed(service.train.route(), service.train.stops()) {
          <option value={minute}>{clock.show(minute)}</option>
        }
      </select>
    </label>
    <label>
      "Each stop"
      <select
        value={service.each_stop()}
        on.change={if value is some(minutes) { desk.set_each_stop(k, minutes) }}
      >
        if service.each_stop() is none { <option value="" disabled>"Varies"</option> }
        for minutes in railway.stop_lengths {
          <option value={minutes}>
            "{minutes} min, {(minutes / move_minutes).with_noun("move", "moves")}"
          </option>
        }
      </select>
    </label>
  </div>
}

view StopLength(k: Int, train: Train, call: Int) {
  <select
    aria-label="Stop in {train.calls[call].city.title}"
    value={train.stops()[call - 1]}
    on.change={desk.set_stop(k, call - 1, value)}
  >
    for minutes in railway.stop_lengths { <option value={minutes}>"{minutes} min"</option> }
  </select>
}

view Order(k: Int) {
  live cars = cars_at_departure(k)

  fn reorder(move: sortable.Move<Car>) {
    var order = copy @cars
    move.apply(edit order, car => car)
    desk.set_order(k, order)
  }

  <h3>"Order at departure"</h3>
  <div class="consist">
    <span class="engine" aria-hidden="true">"◀"</span>
    <Sortable
      items={@cars}
      id={car => car}
      name={car => name_of(car)}
      label="Cars, from the front"
      flow={:across}
      on.move={reorder(value)}
    >
      view row(car) {
        <span class="car" style.border-color={color_of(car)}>{code_of(car)}</span>
      }
    </Sortable>
  </div>
  if desk.plan.railway.services.get(k)?.order.is_empty() == false {
    <button class="link" on.click={desk.set_order(k, [])}>"Let the program choose again"</button>
  } else {
    <small class="muted">"Drag the cars to try an order of your own."</small>
  }
}

fn cars_at_departure(k: Int) -> List<Car> {
  it = desk.plan.night.trains.get(k) else return []
  desk.plan.night.cars_of(k, it.calls[0].departs)
}

fn name_of(car: Car) -> Text {
  if desk.plan.journey_of(car) is some(trip) { "{trip.coach.to.title} coach" } else { "Seated car" }
}

fn code_of(car: Car) -> Text { desk.plan.journey_of(car)?.coach.to.code else "seats" }

fn color_of(car: Car) -> Literal {
  trip = desk.plan.journey_of(car) else return "#f2e6c9"
  cast.coach_css(desk.plan, trip)
}
