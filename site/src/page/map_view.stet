// The map's frame: its canvas, the cities' names, and what the pointer does there. A drag from a
// city makes a coach or a train, and any other drag moves the map.
import browser
import graphics
import shading { Vec2 }
import extra/gestures
import ../map/lens { Lens }
import ../map/notes { Notes }
import ../map/picture { Atlas }
import ../map/rails
import ../map/sketch { Sketch }
import ../rules/continent { City }
import ./desk
import ./morning { Tally }
import ./playback
import ./search
import ./selection
import ./station_view

// How near the pointer has to be, in the page's pixels.
const city_reach = 24.0
const car_reach = 10.0

var screen: HTMLCanvasElement? = none
var through = Lens {}
var pointers = gestures.Pointers.new()
var hovered: City? = none
var drawing: Sketch? = none

pub fn draw(atlas: Atlas) {
  canvas = @screen else return
  graphics.resize_to_display(canvas, most_pixels: 3_000_000)
  fit()
  penciled = Notes {
    watched: station_view.watched,
    hovered: @hovered,
    chosen: selection.chosen,
    drawing: @drawing,
    offered: search.penciled_way,
    seconds: F32(playback.seconds),
  }

  atlas.draw(canvas, @through.camera(), playback.staged, penciled, F32(playback.minute))
}

// A new size undoes the zoom, so only this measures the canvas. An event's size has fractions.
fn fit() {
  canvas = @screen else return
  (width, height) = (F64(canvas.client_width), F64(canvas.client_height))
  if width > 0.0 and height > 0.0 and (width, height) != (@through.width, @through.height) {
    @through = Lens { width, height }
  }
}

fn place_of(event: PointerEvent) -> Vec2 { @through.place_under(event.x, event.y) }

fn kilometers(pixels: F64) -> F32 { F32(pixels / @through.pixels_per_kilometer()) }

fn city_under(event: PointerEvent) -> City? {
  rails.city_near(place_of(event), kilometers(city_reach))
}

// A second finger turns a drawing into a pinch.
fn press(event: PointerEvent) {
  if event.button != 0 { return }
  fit()
  @pointers.press(event)
  from = if @pointers.count() == 1 { city_under(event) } else { none }
  @drawing = from.map(city => Sketch(city, place_of(event), selection.tool == :trains))
}

fn move(event: PointerEvent) {
  @hovered = if event.touch { none } else { city_under(event) }
  motion = @pointers.move(event) else return
  (place, over) = (place_of(event), city_under(event))
  if edit @drawing is some(it) { it.drag(place, over) } else { @through.follow(motion) }
}

fn lift(event: PointerEvent) {
  drawn = @drawing.take()
  if @pointers.lift(event) { return tap(event) }
  it = drawn else return
  if it.cities.size < 2 { return }
  if it.is_train { desk.draw_train(it.cities) } else { desk.send_coach(it.cities[0], it.cities[1]) }
}

// A city's own dot wins over the cars that crowd around it.
fn tap(event: PointerEvent) {
  (place, reach) = (place_of(event), kilometers(car_reach))
  car = playback.staged.car_near(place, reach, F32(playback.minute))
  city = if car is none { city_under(event) } else { rails.city_near(place, reach) }
  if city is some(it) { station_view.pin(it) } else { selection.choose(car) }
}

fn cancel(event: PointerEvent) {
  @pointers.cancel(event)
  @drawing = none
}

fn steer(event: KeyEvent) {
  motion = gestures.key(event, @through.width, @through.height) else return
  event.prevent_default()
  @through.follow(motion)
}

fn hint() -> Text {
  it = @drawing else return match selection.tool {
    :coaches => "Drag from one city to a distant one, to send a through coach."
    :trains => "Drag from city to city, to draw a night train."
  }

  if it.cities.size > 1 {
    it.cities.map(city => Text(city.title)).join(" → ")
  } else {
    "From {it.cities[0].title} to …"
  }
}

pub view MapView() {
  <canvas
    id="map"
    role="img"
    aria-label="A map of a continent at night, with trains running between its cities"
    class.over-city={@hovered is not none}
    on.mount={@screen = element}
    on.pointerdown={press(event)}
    on.pointermove={move(event)}
    on.pointerup={lift(event)}
    on.pointercancel={cancel(event)}
    tabindex="0"
    on.keydown={steer(event)}
    on.pointerleave={@hovered = none}
    on.wheel={
      event.prevent_default()
      @through.follow(gestures.wheel(event, always_zooms: true))
    }
  ></canvas>
  for city in City.all key city {
    at = @through.on_screen(rails.place_of(city))
    <span class="city" style.left="{at.x}px" style.top="{at.y}px">
      {city.title}<Tally city={city}/>
    </span>
  }
  <p class="hint">{hint()}</p>
}
