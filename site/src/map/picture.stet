// Draws the map, from the sea up.
import browser
import gpu
import graphics { Frame, Texture }
import shading { Camera2d, rgb }
import ../art/marks { Mark }
import ../art/sky { Sky, lamplight }
import ../art/vehicles
import ../rules/continent { City }
import ./land { Weather }
import ./notes { Notes }
import ./rails
import ./survey
import ./towns { Lamp }
import ./traffic { Traffic }
import ./wake

// The parts of the map that never change, and stay on the GPU.
pub type Atlas { land: Texture, lamps: gpu.Buffer<Lamp> }

pub fn Atlas.new() -> Atlas { Atlas { land: survey.make(), lamps: towns.lamps() } }

pub fn Atlas.draw(
  self,
  canvas: HTMLCanvasElement,
  camera: Camera2d,
  traffic: Traffic,
  penciled: Notes,
  minute: F32,
) {
  var frame = Frame.new(canvas)
  pixel_size = camera.size.y / F32(frame.height)
  weather = Weather { minute, seconds: penciled.seconds, pixel_size }
  above = Sky.at(minute)
  stock = traffic.vehicles(minute) + penciled.held()
  spill = gather_light(edit frame, camera, towns.glows() + wake.spill(stock))

  frame.render_to_screen(shading.black, (edit pass) => {
    pass.camera = camera
    pass.fill(pixel => {
      place = pixel.position_2d()
      lamps = pixel.sample(spill, pixel.uv).rgb() * above.darkness()
      land.color_at(place, survey.ground_at(@land, place), weather, lamps)
    })

    towns.draw(edit pass, @lamps, @land, weather)
    ink = lines(above)
      + wake.routes(traffic, above)
      + wake.threads(traffic, minute)
      + penciled.marks(traffic, minute)
      + stations()
    marks.draw(edit pass, ink, :alpha, pixel_size)
    marks.draw(edit pass, wake.halos(stock, above), :add, pixel_size)
    vehicles.draw(edit pass, stock, above.light_on_paint(), pixel_size)
    marks.draw(edit pass, wake.steam(traffic, minute, above), :alpha, pixel_size)
  })
}

// The lamps' light is gathered in a small picture first, so that the land can be lit by it.
fn gather_light(edit frame: Frame, camera: Camera2d, lights: [Mark]) -> Texture {
  (width, height) = (frame.width / 3 + 1, frame.height / 3 + 1)
  frame.render_to_texture(width, height, shading.transparent, (edit pass) => {
    pass.camera = camera
    marks.draw(edit pass, lights, :add, camera.size.y / F32(height))
  })
}

fn lines(above: Sky) -> List<Mark> {
  var all = List<Mark>()
  color = rgb(0.07, 0.085, 0.12).mix(rgb(0.01, 0.01, 0.02), max(above.day, above.twilight))
  for (from, to) in continent.lines { marks.add_path(edit all, rails.curve(from, to), 1.3, color) }

  all
}

fn stations() -> List<Mark> {
  City.all.flat_map(
    city => [
      marks.dot(rails.place_of(city), F32(city.platform) + 3, rgb(0.01, 0.012, 0.03).opaque()),
      marks.ring(rails.place_of(city), F32(city.platform) + 2, 1.4, rgb(0.8, 0.62, 0.32).opaque()),
      marks.dot(rails.place_of(city), F32(city.platform) - 2, rgb(1, 0.85, 0.55).opaque()),
    ].list()
  )
}
