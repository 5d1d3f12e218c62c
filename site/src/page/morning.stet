// What morning shows: who arrived, who was woken, and who never left.
import icons { Icon }
import ../plan/journey { Journey, Outcome }
import ../rules/continent { City }
import ./evenings
import ./playback
import ./selection
import ./stories

live plan = playback.staged.plan

fn trips_with(outcome: Outcome) -> List<Journey> {
  @plan.journeys.filter(trip => trip.outcome() == outcome)
}

pub view Report() {
  live asleep = trips_with(:asleep).sorted_by(trip => trip.arrival(@plan.night.trains) else 0)

  <article class="details report">
    <h2>"Good morning"</h2>
    <p>{stories.headline(@asleep.size, @plan.journeys.size)}</p>
    <button class="primary" on.click={evenings.begin_next()}>"Next evening"</button>
    <Section title="Woken in the night" trips={trips_with(:woken)}/>
    <Section title="Never left" trips={trips_with(:stays_home)}/>
    <Section title="Arrived asleep" trips={@asleep}/>
  </article>
}

// Its trips all have the same outcome.
view Section(title: Str, trips: [Journey]) {
  outcome = trips.first()?.outcome() else return

  <h3 class={outcome.name}>{title}</h3>
  <ul class="roster">
    for trip in trips key trip.coach.number {
      <li>
        <button class="plain" on.click={selection.choose(trip.coach.number)}>
          <span class="name">{stories.title(trip)}</span>
          <small class={outcome.name}>{stories.epilogue(@plan, trip)}</small>
        </button>
      </li>
    }
  </ul>
}

// The coaches that have come in asleep to a city so far, and those that have been woken there.
pub view Tally(city: City) {
  live asleep = @plan.journeys.count(
    trip => trip.outcome() == :asleep
      and trip.coach.to == city
      and trip.has_arrived(@plan.night.trains, playback.whole_minute)
  )
  live woken = @plan.journeys.count(
    trip => trip.waking(@plan.night.trains) is some((place, minute))
      and place == city
      and minute <= playback.whole_minute
  )

  <span class="tally">
    if @asleep > 0 {
      <b class="asleep" data-city={city.name}><Icon name={icons.moon}/>"{@asleep}"</b>
    }
    if @woken > 0 {
      <b class="woken" data-city={city.name}><Icon name={icons.alarm_clock}/>"{@woken} woken"</b>
    }
  </span>
}
