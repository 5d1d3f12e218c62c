// How an engine makes one move, as a series of strokes in and out of the tracks. Distances here are
// measured outward from the middle of the station, so they serve for either end.
import shading { smoothstep }
import ../rules/night { Move }
import ../rules/tracks
import ../rules/yard { Yard }
import ./layout { car_length, points_end }

// Where an engine with no cars is clear of the points.
pub const clear = points_end + 6

pub type Phase = fetching | drawing_out | pushing_in | leaving

// `coupling` is how far out the engine's inner end is, and `track` is the one that it's lined up
// for.
pub data Pose { phase: Phase, track: Int, coupling: F32 }

data Stroke { phase: Phase, track: Int, from: F32, to: F32 }

// Cars stand in the middle of their track.
pub fn end_of_row(cars: Int) -> F32 { F32(cars) * car_length / 2 }

// `progress` runs from 0 to 1 through the move.
pub fn pose(move: Move, earlier: Yard, later: Yard, progress: F32) -> Pose {
  all = list_strokes(move, earlier, later)
  var left = progress * all.map(stroke => stroke.duration()).sum()
  for stroke in all[..all.size - 1] {
    if left < stroke.duration() { return stroke.pose(left) }
    left -= stroke.duration()
  }

  all[all.size - 1].pose(left)
}

// An engine goes gently when it has sleepers behind it.
fn Stroke.duration(self) -> F32 {
  (@to - @from).abs().sqrt() * (if @phase is :drawing_out | :pushing_in { 1.5 } else { 1 })
}

fn Stroke.pose(self, elapsed: F32) -> Pose {
  coupling = shading.mix(@from, @to, smoothstep(0, @duration(), elapsed))
  Pose { phase: @phase, track: @track, coupling }
}

// The rear is worked by the station's own engine, which waits on its spur. The front is worked by
// the train's, which starts and ends coupled to that train.
fn list_strokes(move: Move, earlier: Yard, later: Yard) -> List<Stroke> {
  (from, to) = (move.shunt.from, move.shunt.to)
  home = if move.shunt.end == :front { some(tracks.of_train(move.train)) } else { none }
  (pick_up, put_down) = (outer_end(earlier, from), outer_end(later, to))
  drawn_out = clear + F32(move.shunt.count) * car_length

  var all = List<Stroke>()
  if home != from {
    if home is some(track) {
      all.push(Stroke { phase: :fetching, track, from: outer_end(earlier, track), to: clear })
    }

    all.push(Stroke { phase: :fetching, track: from, from: clear, to: pick_up })
  }

  all.push(Stroke { phase: :drawing_out, track: from, from: pick_up, to: drawn_out })
  all.push(Stroke { phase: :pushing_in, track: to, from: drawn_out, to: put_down })
  if home != to {
    all.push(Stroke { phase: :leaving, track: to, from: put_down, to: clear })
    if home is some(track) {
      all.push(Stroke { phase: :leaving, track, from: clear, to: outer_end(later, track) })
    }
  }

  all
}

fn outer_end(stage: Yard, track: Int) -> F32 { end_of_row(stage.tracks[track].cars.size) }
