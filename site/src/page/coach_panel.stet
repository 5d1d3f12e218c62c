// The list of through coaches, and the card for one of them.
import ../art/cast
import ../plan/journey { Journey }
import ../rules/clock
import ../rules/night { Ride }
import ./desk
import ./offer_panel { FindAWay }
import ./playback
import ./selection
import ./stories
import ./words

// Those that need help come first.
pub view CoachList() {
  live trips = desk.plan.journeys.sorted_by(trip => trip.outcome() == :asleep)

  if @trips.is_empty() { <p class="muted">"There are no through coaches yet."</p> }
  <ul class="roster">
    for trip in @trips key trip.coach.number {
      <li>
        <button class="plain" on.click={selection.choose(trip.coach.number)}>
          <i class="swatch" style.background-color={cast.coach_css(desk.plan, trip)}></i>
          <span class="name">{stories.title(trip)}</span>
          <small class={trip.outcome().name}>{stories.outlook(desk.plan, trip)}</small>
        </button>
      </li>
    }
  </ul>
  <p class="legend">"Each coach wears the color of the train that should bring it in."</p>
}

pub view CoachCard(trip: Journey) {
  <h2>{stories.title(trip)}</h2>
  <p class="whereabouts">{stories.whereabouts(desk.plan, trip, playback.whole_minute)}</p>
  <p class="verdict {trip.outcome().name}">{stories.verdict(desk.plan, trip)}</p>
  if trip.outcome() != :asleep { <FindAWay trip={trip}/> }
  <ol class="itinerary">
    for k, ride in trip.chain key k {
      <Leg ride={ride}/>
      if k + 1 < trip.chain.size {
        <li class="change">{stories.change_after(desk.plan, trip, k)}</li>
      }
    }
  </ol>
}

view Leg(ride: Ride) {
  train = desk.plan.night.trains.get(ride.train) else return
  (from, to) = (train.calls[ride.joins], train.calls[ride.leaves])
  color = cast.livery_of(desk.plan, ride.train).css

  <li style.border-color={color}>
    <span><time>{clock.show(from.departs)}</time>" {from.city.title}"</span>
    <button class="link" style.color={color} on.click={selection.choose(train.number)}>
      {words.train_name(desk.plan, ride.train)}
    </button>
    <span><time>{clock.show(to.arrives)}</time>" {to.city.title}"</span>
  </li>
}
