// The panel beside the map, in which the timetable is read and changed.
import icons { Icon }
import widgets/tabs
import widgets/toasts
import ../plan/outcomes
import ../rules/continent { City }
import ../rules/yard { Car }
import ./coach_panel { CoachCard, CoachList }
import ./desk
import ./evenings
import ./morning { Report }
import ./playback
import ./selection { Tool }
import ./train_panel { TrainCard, TrainList }

data Entries { from: City = :kerrow, to: City = :ophira, stops: List<City> = [] }

// The form's entries are kept here, so that they last while the report or a card is in its place.
var entries = Entries {}

live shows_report = playback.is_morning and selection.tool == :coaches and selection.chosen is none

pub view Panel() {
  <tabs.Tabs
    id="tools"
    aria-label="Tools"
    items={Tool.all}
    selected={selection.tool}
    on.select={selection.pick_up(value)}
  >
    view label(tool) {
      if tool == :coaches {
        <Icon name={icons.bed}/>"Send coaches"
      } else {
        <Icon name={icons.route}/>"Draw trains"
      }
    }
  </tabs.Tabs>
  <Forecast/>
  <tabs.Panel id="tools" class="sheet">
    if selection.chosen is some(number) {
      <Card number={number} key={number}/>
    } else if @shows_report {
      <Report/>
    } else {
      if selection.tool == :coaches { <CoachList/> } else { <TrainList/> }
      <AddByName/>
      <p class="afresh">
        <button class="ghost small" on.click={desk.clear()}>"Clear the map"</button>
        <button class="ghost small" on.click={desk.start_over()}>"Start over"</button>
      </p>
    }
    if playback.is_morning and not @shows_report {
      <button class="primary small to-report" on.click={selection.pick_up(:coaches)}>
        "Morning report"
      </button>
    }
  </tabs.Panel>
  <footer>
    <label>
      <input
        type="checkbox"
        role="switch"
        checked={desk.plan.railway.arranges_cars}
        on.change={desk.set_arranging(checked)}
      />
      "Arrange the cars to save shunting"
    </label>
    <label>
      <input
        type="checkbox"
        role="switch"
        checked={evenings.has_company}
        on.change={evenings.set_company(checked)}
      />
      "Let other romantics join in"
    </label>
  </footer>
}

view Forecast() {
  live counts = outcomes.count(desk.plan)

  <dl class="forecast" aria-label="Tonight's plan">
    <div class="asleep"><dt>"sleep through"</dt><dd>{@counts.asleep}</dd></div>
    <div class="woken"><dt>"woken"</dt><dd>{@counts.woken}</dd></div>
    <div class="stays_home"><dt>"stay home"</dt><dd>{@counts.stays_home}</dd></div>
    <div><dt>"moves"</dt><dd>{@counts.moves}</dd></div>
  </dl>
}

view Card(number: Car) {
  <article class="details">
    <nav>
      <button class="ghost small" autofocus on.click={selection.close_card()}>
        <Icon name={icons.arrow_left}/>"Back"
      </button>
      <button class="ghost small" on.click={desk.withdraw(number)}>"Withdraw"</button>
    </nav>
    if desk.plan.train_numbered(number) is some(k) { <TrainCard k={k}/> }
    if desk.plan.journey_of(number) is some(trip) { <CoachCard trip={trip}/> }
  </article>
}

// This does what a drag on the map does, for someone who has only a keyboard.
view AddByName() {
  fn add() {
    if selection.tool == :coaches {
      desk.send_coach(@entries.from, @entries.to)
    } else {
      draw_train()
    }

    // Its card opens unless it was refused.
    if selection.chosen is not none { @entries = Entries {} }
  }

  fn draw_train() {
    var route: List<City> = [@entries.from]
    for city in @entries.stops + [@entries.to] {
      route = continent.extended(route, city)
        else return toasts.show("That train would pass a city twice to reach {city.title}.")
    }

    desk.draw_train(route)
  }

  <form class="by-name" on.submit={add()}>
    <CityPicker label="From" city={edit @entries.from}/>
    <CityPicker label="To" city={edit @entries.to}/>
    <button>"Add"</button>
    if selection.tool == :trains {
      <div class="stops" tabindex="-1">
        for k, _ in @entries.stops key k {
          <CityPicker label="Stop {k + 1}" city={edit @entries.stops[k]}/>
        }
        <button
          type="button"
          class="ghost small"
          on.click={@entries.stops.push(@entries.stops.last() else @entries.from)}
        >
          "By way of…"
        </button>
        if not @entries.stops.is_empty() {
          <button type="button" class="ghost small" on.click={_ = @entries.stops.pop()}>
            "One stop fewer"
          </button>
        }
      </div>
    }
  </form>
}

view CityPicker(label: Str, edit city: City) {
  <select aria-label={label} value={edit @city}>
    for choice in City.all.sorted_by(it => it.title) key choice {
      <option value={choice.name}>{choice.title}</option>
    }
  </select>
}
