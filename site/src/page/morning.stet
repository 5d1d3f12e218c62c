// What morning shows: who arrived, who was woken, and who never left.
import icons { Icon }
import ../plan/journey { Journey }
import ../rules/clock
import ../rules/continent { City }
import ./desk
import ./playback
import ./stories

live plan = playback.staged.plan

pub view Report() {
  live asleep = @plan.journeys.filter(trip => trip.fate == :sleeps_through)
  live woken = @plan.journeys.filter(trip => trip.fate is :woken(_, _))
  live stranded = @plan.journeys.filter(trip => trip.chain.is_empty())

  <article class="details report">
    <h2>"Good morning"</h2>
    <p>{stories.headline(@asleep.size, @plan.journeys.size)}</p>
    <button class="primary" on.click={desk.next_evening()}>"Next evening"</button>
    <Section title="Woken in the night" tone="woken" trips={@woken}/>
    <Section title="Never left" tone="stranded" trips={@stranded}/>
    <Section
      title="Arrived asleep"
      tone="asleep"
      trips={@asleep.sorted_by(trip => trip.arrival(@plan.night.trains) else 0)}
    />
  </article>
}

view Section(title: Str, tone: Literal, trips: [Journey]) {
  if trips.is_empty() { return }
  <h3 class={tone}>{title}</h3>
  <ul class="roster">
    for trip in trips key trip.coach.number {
      <li>
        <button class="plain" on.click={desk.choose(trip.coach.number)}>
          <span class="name">{stories.title(trip)}</span>
          <small class={tone}>{stories.epilogue(@plan, trip)}</small>
        </button>
      </li>
    }
  </ul>
}

// The coaches that have come in asleep to a city so far, and those that have been woken there.
pub view Tally(city: City) {
  live asleep = @plan.journeys.count(
    trip => trip.fate == :sleeps_through
      and trip.coach.to == city
      and (trip.arrival(@plan.night.trains) else clock.morning) <= playback.whole_minute
  )
  live woken = @plan.journeys.count(
    trip => trip.waking(@plan.night.trains) is some((place, minute))
      and place == city
      and minute <= playback.whole_minute
  )

  <span class="tally">
    if @asleep > 0 {
      <b class="asleep" data-city={city.name}><Icon name={icons.moon}/>"{@asleep}"</b>
    }
    if @woken > 0 {
      <b class="woken" data-city={city.name}><Icon name={icons.alarm_clock}/>"{@woken} woken"</b>
    }
  </span>
}
