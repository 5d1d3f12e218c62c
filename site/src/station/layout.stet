// The tracks of one station, as they're drawn. x is measured from the middle of the platforms, and
// y down from the horizon. Every train is shown heading right.
//
// The platforms' lines run straight through. Below them are the sidings, the first of which goes on
// at each end as a spur. A cut of cars is drawn out onto a spur, and pushed back onto another
// track. On its way it passes under the lines of the nearer platforms, which cross on bridges.
import shading { Vec2, smoothstep, vec2 }
import ../rules/continent { City }
import ../rules/night { Night }
import ../rules/tracks
import ../rules/train { Call }

pub const car_length: F32 = 40

// The tracks curve toward the spurs between these distances from the middle.
pub const points_begin: F32 = 180
pub const points_end: F32 = 335
pub const bridge_end: F32 = 350
pub const spur_end: F32 = 548

// A train is in sight for this long before it stops, and after it starts.
pub const approach_minutes = 14

const platform_pitch: F32 = 31
const siding_pitch: F32 = 24

pub data Visit { train: Int, call: Call, platform: Int }

pub fn Visit.is_in_sight(self, minute: F32) -> Bool {
  F32(@call.arrives - approach_minutes) < minute < F32(@call.departs + approach_minutes)
}

// Only the platforms and sidings that the night uses are shown.
pub type Layout {
  pub readonly city: City,
  pub readonly visits: List<Visit>,
  pub readonly platform_count: Int,
  pub readonly sidings: List<Int>,
}

pub fn Layout.new(night: Night, city: City) -> Layout {
  visits = assign_platforms(night, city)
  all = tracks.sidings_in(city)
  last_used =
    all.find_last_where(k => night.yards.any(stage => not stage.tracks[k].cars.is_empty()))
  platform_count = (visits.map(visit => visit.platform).max() else 0) + 1
  Layout { city, visits, platform_count, sidings: all[..max((last_used else 0) + 1, 2)] }
}

// Each train takes the first platform that's clear.
fn assign_platforms(night: Night, city: City) -> List<Visit> {
  var visits = List<Visit>()
  for train, it in night.trains {
    visits.push(Visit { train, call: it.calls[it.call_at(city) else continue], platform: 0 })
  }

  visits.sort_by(visit => visit.call.arrives)
  var clear_at = List<Int>()
  for edit visit in visits {
    visit.platform = clear_at.find_where(minute => minute <= visit.call.arrives) else clear_at.size
    if visit.platform == clear_at.size { clear_at.push(0) }
    clear_at[visit.platform] = visit.call.departs + 2 * approach_minutes
  }

  visits
}

pub fn platform_y(platform: Int) -> F32 { 29 + F32(platform) * platform_pitch }

pub fn Layout.spur_y(self) -> F32 { platform_y(@platform_count) }

pub fn Layout.bottom(self) -> F32 { @spur_y() + F32(@sidings.size - 1) * siding_pitch + 10 }

pub fn Layout.visit_of(self, train: Int) -> Visit? {
  @visits.first_where(visit => visit.train == train)
}

// Each platform's line, with its curves to the spurs, is a level above the one behind it. Nothing
// crosses the sidings, so they're on the lowest.
pub fn Layout.level_of(self, track: Int) -> Int {
  train = tracks.train_on(track) else return 0
  @visit_of(train)?.platform else panic("that train calls here")
}

pub fn Layout.track_y(self, track: Int) -> F32 {
  if tracks.train_on(track) is not none { return platform_y(@level_of(track)) }
  @spur_y() + F32(track - @sidings[0]) * siding_pitch
}

// A point on the way between the track at `y` and the spurs.
pub fn Layout.toward_spur(self, y: F32, x: F32) -> Vec2 {
  vec2(x, shading.mix(y, @spur_y(), smoothstep(points_begin, points_end, x.abs())))
}
