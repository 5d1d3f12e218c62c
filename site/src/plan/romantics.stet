// The people who ask for trains and coaches when you don't.
import random
import ../rules/clock
import ../rules/continent { City }
import ../rules/yard { Car }
import ./departures
import ./planner { Plan }
import ./railway { Railway }

// Nobody asks for a through coach unless the cities are at least this many kilometers apart.
const distant = 650

// The romantics stop short of the limits, so that there's always room for a visitor's own.
const enough_coaches = 32
const enough_trains = 10

const first_trains: List<(Int, List<City>)> = [
  (clock.at(19, 40), [:port_avel, :brisolle, :orlenne, :ulmenau, :dravna, :ezmerin, :zarakand]),
  (clock.at(20, 30), [:tolmyr, :verezh, :dravna, :ulmenau, :orlenne, :lunedoc, :sarazan]),
  (clock.at(20, 20), [:sarazan, :lunedoc, :calvetta, :ardenz, :belisar, :ezmerin, :ophira]),
  (clock.at(23), [:kerrow, :brisolle, :halvik, :ulmenau, :ileska, :verezh, :tolmyr]),
  (
    clock.at(20, 40),
    [:ophira, :ezmerin, :dravna, :ileska, :ulmenau, :halvik, :brisolle, :port_avel],
  ),
  (clock.at(22, 50), [:marisola, :calvetta, :orlenne, :ulmenau, :skarne]),
  (clock.at(19, 50), [:zarakand, :verezh, :dravna, :ardenz, :calvetta, :marisola]),
]

const first_coaches: List<(City, City)> = [
  (:port_avel, :tolmyr), (:ophira, :skarne), (:lunedoc, :ileska), (:tolmyr, :port_avel),
  (:ezmerin, :brisolle), (:zarakand, :ulmenau), (:ezmerin, :orlenne), (:verezh, :port_avel),
  (:orlenne, :ophira), (:tolmyr, :brisolle), (:port_avel, :verezh), (:zarakand, :skarne),
  (:port_avel, :ophira), (:port_avel, :skarne), (:lunedoc, :verezh), (:sarazan, :tolmyr),
  (:ezmerin, :sarazan), (:tolmyr, :halvik), (:sarazan, :belisar), (:zarakand, :marisola),
  (:kerrow, :skarne), (:zarakand, :port_avel), (:kerrow, :zarakand),
]

// The timetable that a visitor finds. It leaves a little for them to mend.
pub fn first_railway() -> Railway {
  var asked = Railway()
  {
    for (leaves, route) in first_trains { asked.add_train(route, leaves) }
    for (from, to) in first_coaches { asked.add_coach(from, to) }
  } catch _ {
    panic("the first railway is within the limits")
  }

  asked
}

// Someone asks for a coach between two distant cities that have none yet.
pub fn ask_for_a_coach(edit asked: Railway, seed: Int) -> Car? {
  if asked.coaches.size >= enough_coaches { return none }
  var rng = random.new(seed)
  for _ in 0..100 {
    ends = rng.sample(City.all, 2)
    is_new = not asked.coaches.any(coach => coach.from == ends[0] and coach.to == ends[1])
    if is_new and continent.distance(ends[0], ends[1]) >= distant {
      return asked.add_coach(ends[0], ends[1]) catch _ { continue }
    }
  }

  none
}

// Someone draws a train for the coach that has been left at home the longest.
pub fn draw_a_train(edit asked: Railway, last_night: Plan) -> Car? {
  if asked.services.size >= enough_trains { return none }
  coach = (try last_night.journeys.first_where(trip => trip.stays_home())).coach
  route = try continent.shortest_way(coach.from, coach.to)
  asked.add_train(route, departures.suggest(asked, route)) catch _ { none }
}
