// Draws one station, from the sky forward.
import browser
import graphics { Frame }
import shading { Camera2d, vec2 }
import ../art/marks { Mark }
import ../art/sky { Sky }
import ../art/vehicles
import ../plan/planner { Plan }
import ./backdrop { Setting }
import ./fittings
import ./layout { Layout, spur_end }
import ./passengers
import ./scene { Scene }

const least_sky: F32 = 60
const minutes_between_puffs: F32 = 0.22
const puffs_in_sight = 16

// The whole yard is shown if it can be at a fair size. A narrow window follows the work instead.
pub fn camera(station: Layout, focus: F32, width: F32, height: F32) -> Camera2d {
  whole_width = 2 * (spur_end + 12)
  scale = min(max(width / whole_width, 0.72), height / (station.bottom() + least_sky))
  size = vec2(width, height) / scale
  slack = max(whole_width - size.x, 0) / 2
  Camera2d {
    top_left: vec2(shading.clamp(focus, -slack, slack) - size.x / 2, station.bottom() - size.y),
    size,
  }
}

pub fn draw(
  canvas: HTMLCanvasElement,
  plan: Plan,
  station: Layout,
  now: Scene,
  view: Camera2d,
  minute: F32,
  seconds: F32,
) {
  frame = Frame.new(canvas)
  pixel_size = view.size.y / F32(frame.height)
  above = Sky.at(minute)
  setting = Setting {
    seed: i32(Int(station.city)),
    has_domes: station.city.x > 950,
    minute,
    seconds,
    pixel_size,
  }

  stock = now.stock()
  people = passengers.on_foot(plan, station, minute).flat_map(person => person.marks())
  frame.render_to_screen(shading.black, (edit pass) => {
    pass.camera = view
    pass.fill(pixel => backdrop.color_at(pixel.position_2d(), setting))
    marks.draw(
      edit pass,
      fittings.rails(station, above) + fittings.platforms(station, above),
      :alpha,
      pixel_size,
    )
    marks.draw(edit pass, fittings.lights(station, stock, above), :add, pixel_size)
    for level in 0..station.platform_count {
      marks.draw(edit pass, fittings.bridges(station, level, above), :alpha, pixel_size)
      on_level = stock.filter(it => it.level == level)
      vehicles.draw(edit pass, on_level, above.light_on_paint() * 0.8, pixel_size)
    }

    marks.draw(edit pass, people + steam(plan, station, minute, above), :alpha, pixel_size)
  })
}

// Each puff rises from where its engine was when it came out.
fn steam(plan: Plan, station: Layout, minute: F32, above: Sky) -> List<Mark> {
  var all = List<Mark>()
  newest = (minute / minutes_between_puffs).floor().to_int_clamped(0, 10_000)
  for puff in max(newest - puffs_in_sight + 1, 0)..=newest {
    born = F32(puff) * minutes_between_puffs
    age = shading.saturate((minute - born) / (minutes_between_puffs * F32(puffs_in_sight)))
    for engine in Scene.at(plan, station, born).engines {
      all.push(fittings.puff(engine, age, puff * 2, above))
    }
  }

  all
}
