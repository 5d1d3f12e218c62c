// A train or a coach that's being dragged across the map.
import shading { Vec2 }
import ../plan/departures
import ../rules/continent { City }

// A coach's `cities` are its home and the one that it's over, if any. A train's are its route.
pub type Sketch {
  pub readonly is_train: Bool,
  pub readonly cities: List<City>,
  pub readonly pointer: Vec2,
}

pub fn Sketch.new(from: City, pointer: Vec2, is_train: Bool) -> Sketch {
  Sketch { is_train, cities: [from], pointer }
}

// `over` is the city under the pointer.
pub fn Sketch.drag(edit self, pointer: Vec2, over: City?) {
  @pointer = pointer
  if not @is_train { @cities.truncate(1) }
  city = over else return
  if @cities.find(city) is some(k) {
    @cities.truncate(k + 1)
  } else if @is_train {
    @extend_route(city)
  } else {
    @cities.push(city)
  }
}

// The route fills in any cities that the pointer skipped, and stops at what one night allows.
fn Sketch.extend_route(edit self, to: City) {
  longer = continent.extended(@cities, to) else return
  if not departures.for_new_train(longer).is_empty() { @cities = longer }
}
