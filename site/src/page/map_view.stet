// The map's frame: its canvas, the cities' names, and the gestures that move it.
import browser
import graphics
import extra/gestures
import ../map/lens { Lens }
import ../map/picture { Atlas }
import ../map/rails
import ../rules/continent { City }
import ./playback

var screen: HTMLCanvasElement? = none
var through = Lens {}
var pointers = gestures.Pointers.new()

pub fn draw(atlas: Atlas) {
  canvas = @screen else return
  graphics.resize_to_display(canvas, most_pixels: 3_000_000)
  (width, height) = (F64(max(canvas.client_width, 1)), F64(max(canvas.client_height, 1)))
  if (width, height) != (@through.width, @through.height) { @through = Lens { width, height } }
  atlas.draw(
    canvas,
    @through.camera(),
    playback.staged,
    F32(playback.minute),
    F32(playback.seconds),
  )
}

pub view MapView() {
  <canvas
    id="map"
    role="img"
    aria-label="A map of a continent at night, with trains running between its cities"
    on.mount={@screen = element}
    on.pointerdown={@pointers.press(event)}
    on.pointermove={if @pointers.move(event) is some(motion) { @through.follow(motion) }}
    on.pointerup={@pointers.lift(event)}
    on.pointercancel={@pointers.cancel(event)}
    on.wheel={
      event.prevent_default()
      @through.follow(gestures.wheel(event, always_zooms: true))
    }
  ></canvas>
  for city in City.all key city {
    at = @through.on_screen(rails.place_of(city))
    <span class="city" style.left="{at.x}px" style.top="{at.y}px">
      if @through.pixels_per_kilometer() < 0.42 { {city.code} } else { {city.title} }
    </span>
  }
}
