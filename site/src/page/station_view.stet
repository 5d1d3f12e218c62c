// The station's frame: its canvas, and the names of the trains and coaches that are in it.
import browser
import graphics
import shading { Vec2, vec2 }
import ../art/cast
import ../rules/continent { City }
import ../station/director
import ../station/layout { Layout, Visit }
import ../station/picture
import ../station/scene { Scene }
import ./desk
import ./playback
import ./selection
import ./words

var screen: HTMLCanvasElement? = none
var size = vec2(1100, 240)

pub var watched = City.dravna

// Whether the viewer chose this city. Otherwise the director moves on as it likes.
var is_pinned = false

live plan = playback.staged.plan
live station = Layout(@plan.night, @watched)
live now = Scene.at(@plan, @station, F32(playback.minute))
live camera = picture.camera(@station, @now.focus, @size.x, @size.y)

pub live is_shunting =
  @plan.night.moves_under_way(playback.whole_minute).any(k => @plan.night.moves[k].city == @watched)

pub fn pin(city: City) { (@watched, @is_pinned) = (city, true) }

// The chosen car's position in the timetable. Its number may change when another tab adds to that.
live choice = selection.chosen.map(
  car => (
    desk.plan.train_numbered(car),
    desk.plan.railway.coaches.find_where(it => it.number == car),
  )
)

// Choosing a coach or a train means wanting to follow it.
task unpin_for_choice {
  restart on @choice

  if selection.chosen is not none { @is_pinned = false }
}

// Where the chosen coach's card says that it has arrived. The card tells of the newest plan, which
// may not be on stage yet.
live arrived_in: City? = if selection.chosen is some(car)
    and desk.plan.journey_of(car) is some(trip)
    and trip.has_arrived(desk.plan.night.trains, playback.whole_minute) {
  trip.coach.to
} else {
  none
}

task direct {
  run while not @is_pinned and (@arrived_in is not none or not playback.is_keeping_place)
  restart on playback.whole_minute, selection.chosen, @plan.railway, @arrived_in

  @watched = @arrived_in
    else director.choose(@plan, playback.whole_minute, @watched, followed: selection.chosen)
}

pub fn draw() {
  canvas = @screen else return
  graphics.resize_to_display(canvas, most_pixels: 1_500_000)
  @size = vec2(F32(max(canvas.client_width, 1)), F32(max(canvas.client_height, 1)))
  picture.draw(canvas, @plan, @station, @now, @camera, F32(playback.minute), F32(playback.seconds))
}

fn on_screen(place: Vec2) -> Vec2 { (place - @camera.top_left) * @size / @camera.size }

pub view StationView() {
  <canvas
    id="station"
    role="img"
    aria-label="The platforms and sidings of {@watched.title}"
    on.mount={@screen = element}
  ></canvas>
  for (car, vehicle) in @now.cars key car {
    coach = @plan.journey_of(car)?.coach else continue
    at = on_screen(@now.tag_place(vehicle) else continue)
    <span class="tag" style.left="{at.x}px" style.top="{at.y}px">{coach.to.code}</span>
  }
  for visit in @station.visits key visit.train {
    if visit.is_in_sight(F32(playback.whole_minute)) { <Board visit={visit}/> }
  }
  <header>
    <h2>{@watched.title}</h2>
    <p class="work">{words.news_in(@plan, @watched, playback.whole_minute)}</p>
  </header>
  <div class="camera">
    if @is_pinned {
      <button class="small" on.click={@is_pinned = false}>"Follow the shunting"</button>
    }
    <select aria-label="Station to watch" value={@watched} on.change={pin(value)}>
      for city in City.all.sorted_by(it => it.title) key city {
        <option value={city.name}>{city.title}</option>
      }
    </select>
  </div>
  <div class="curtain" key={@watched}></div>
}

view Board(visit: Visit) {
  call = @plan.night.trains[visit.train].call_at(visit.call.city) else return

  <p class="board" style.top="{on_screen(vec2(0, layout.platform_y(visit.platform))).y}px">
    <b style.color={cast.livery_of(@plan, visit.train).css}>
      {words.train_name(@plan, visit.train)}
    </b>
    <span>" {words.call_times(@plan, visit.train, call)}"</span>
  </p>
}
