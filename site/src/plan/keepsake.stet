// The form in which a browser keeps a railway. It's read back by asking for each train and coach
// again, so nothing that's saved can get past the railway's limits.
import json { Json }
import ../rules/continent { City }
import ../rules/train { even_stops }
import ../rules/yard { Car }
import ./railway { Railway }

// In `order`, a coach is its position in the list of coaches, and none is the seated car.
// `stop_minutes` is the service's `last_each_stop`, under the name that saves have for it.
pub data KeptTrain {
  route: List<Text>,
  leaves: u16,
  stop_minutes: u8,
  livery: u8,
  order: List<Int?>,
  stops: List<u8>? = none,
}

KeptTrain is Json

// Older saves have no `stops`, and each of their stops is `stop_minutes` long.
fn KeptTrain.stops_along(self, route: [City]) -> List<Int> {
  stops = @stops else return even_stops(route, @stop_minutes)
  stops.map(minutes => Int(minutes))
}

pub data KeptCoach { from: Text, to: Text, siding: Int? = none }
KeptCoach is Json

pub data Keepsake { trains: List<KeptTrain>, coaches: List<KeptCoach>, arranges_cars: Bool }
pub Keepsake is Json

pub fn Keepsake.of(asked: Railway) -> Keepsake {
  trains = asked.services.map(service => KeptTrain {
    route: service.train.route().map(city => Text(city.name)),
    leaves: u16(service.train.calls[0].departs),
    stop_minutes: u8(service.last_each_stop),
    livery: u8(service.livery),
    order: service.order.map(car => asked.coaches.find_where(coach => coach.number == car)),
    stops: service.train.stops().map(minutes => u8(minutes)),
  })

  coaches = asked.coaches.map(coach => KeptCoach {
    from: coach.from.name,
    to: coach.to.name,
    siding: coach.siding,
  })

  Keepsake { trains, coaches, arranges_cars: asked.arranges_cars }
}

// It's none if any part of it is no longer allowed.
pub fn Keepsake.restore(self) -> Railway? {
  var asked = Railway(), numbers = List<Car>()
  asked.arranges_cars = @arranges_cars
  for coach in @coaches {
    (from, to) = (try City.from_name(coach.from), try City.from_name(coach.to))
    numbers.push(asked.add_coach(from, to, siding: coach.siding) catch _ { return none })
  }

  for k, train in @trains {
    route = train.route.filter_map(name => City.from_name(name))
    if route.size < train.route.size { return none }
    stops = train.stops_along(route)
    if stops.size != route.size - 2 { return none }
    seated = asked.add_train_stopping(route, train.leaves, stops, livery: train.livery) catch _ {
      return none
    }

    asked.remember_each_stop(k, train.stop_minutes)
    asked.set_order(k, train.order.filter_map(it => if it is some(position) {
      numbers.get(position)
    } else {
      seated
    }))
  }

  asked
}

// Cars are numbered afresh as a railway is read back. This finds a car's new number, so long as the
// later railway is the earlier one with nothing changed but trains or coaches added.
pub fn renumber(car: Car, earlier: Railway, later: Railway) -> Car? {
  var shared = Keepsake.of(later)
  shared.trains.truncate(earlier.services.size)
  shared.coaches.truncate(earlier.coaches.size)
  if shared != Keepsake.of(earlier) { return none }
  if earlier.coaches.find_where(coach => coach.number == car) is some(k) {
    return later.coaches[k].number
  }

  later.services[try earlier.services.find_where(it => it.train.number == car)].train.number
}
