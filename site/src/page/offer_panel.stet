// "Find a way" on a coach's card, and the offers that it makes.
import ../plan/changes { Change }
import ../plan/journey { Journey }
import ../plan/offers { Offer }
import ../plan/outcomes { Counts }
import ../plan/planner { Plan }
import ../rules/clock
import ./desk
import ./search
import ./stories
import ./words { train_name }

pub view FindAWay(trip: Journey) {
  // The focus stays here when the button goes.
  <div class="find-a-way" tabindex="-1">
    <p role="status">{status()}</p>
    match search.progress {
      :not_asked | :broken_off => <button on.click={search.begin(trip.coach)}>"Find a way"</button>
      :looking => {}
      :found(best) => for k, offer in best key k { <OfferCard trip={trip} offer={offer} k={k}/> }
    }
  </div>
}

fn status() -> Text {
  match search.progress {
    :not_asked => ""
    :looking => "Looking for a way…"
    :broken_off => "The search couldn't be finished."
    :found([]) => {
      nothing = "Nothing will do. No one change lets it sleep through and leaves nobody worse off."
      if desk.plan.railway.has_free_engine() { nothing } else { "{nothing} No engine is free." }
    }
    :found(best) => "Found {best.size.with_noun("way", "ways")}, with nobody worse off."
  }
}

view OfferCard(trip: Journey, offer: Offer, k: Int) {
  <div
    class="offer"
    tabindex="-1"
    on.pointerenter={search.attend(:pointer, k)}
    on.pointerleave={search.attend(:pointer, none)}
    on.focusin={search.attend(:focus, k)}
    on.focusout={search.attend(:focus, none)}
  >
    <div id="offer-{k}">
      <p>{proposal(desk.plan, offer.change)}</p>
      <p class="muted">{promise(offer.counts)}</p>
      if not offer.helped.is_empty() {
        <p class="asleep">"It also helps {words.listed(offer.helped.map(stories.title))}."</p>
      }
    </div>
    <button
      class="primary small"
      aria-describedby="offer-{k}"
      on.click={desk.take_offer(trip, offer.change)}
    >
      "Do it"
    </button>
  </div>
}

fn proposal(plan: Plan, change: Change) -> Text {
  match change {
    :departure(k, leaves) => {
      now = clock.show(plan.night.trains[k].calls[0].departs)
      "Have the {train_name(plan, k)} leave at {clock.show(leaves)}, instead of {now}."
    }
    :stop_length(k, stop, minutes) => {
      (city, now) = stop_of(plan, k, stop)
      "Have the {train_name(plan, k)} stop {minutes} minutes in {city}, instead of {now}."
    }
    :minutes_moved(k, from, to, minutes) => {
      (city, now) = stop_of(plan, k, min(from, to))
      (next_city, next_now) = stop_of(plan, k, max(from, to))
      gained = if to < from { minutes } else { -minutes }
      "Have the {train_name(plan, k)} stop {now + gained} minutes in {city} and "
        + "{next_now - gained} in {next_city}, instead of {now} and {next_now}."
    }
    :new_train(route, leaves) => {
      (from, to) = (route[0].title, route[route.size - 1].title)
      between = words.listed(route[1..route.size - 1].map(city => Text(city.title)))
      opening = "Run a new train from {from} to {to} at {clock.show(leaves)}"
      if between == "" { "{opening}." } else { "{opening}, by {between}." }
    }
  }
}

// The stop's city, and the length that it has now.
fn stop_of(plan: Plan, train: Int, stop: Int) -> (Text, Int) {
  it = plan.night.trains[train]
  (it.calls[stop + 1].city.title, it.stops()[stop])
}

fn promise(counts: Counts) -> Text {
  "{counts.asleep.with_noun("sleeps", "sleep")} through, {counts.woken} woken, "
    + "{counts.stays_home.with_noun("stays", "stay")} home, {counts.moves.with_noun("move", "moves")}."
}
