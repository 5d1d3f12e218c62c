// The timetable that the browser keeps. Every tab follows it, or one's next save would throw away
// another's work.
import json
import storage
import ../plan/keepsake { Keepsake }
import ../plan/railway { Railway }
import ./desk

live kept = storage.slot<Keepsake?>("railway", none, on.outside_change: hear_other_tab())

// It's none on a first visit, or if what's saved can't be run.
pub fn load() -> Railway? { @kept.value?.restore() }

pub fn save(asked: Railway) {
  // A timetable that can't be run is set aside, where the slot would put one that it can't read.
  if @kept.value is some(saved) and saved.restore() is none {
    _ = Storage.set(:local, "railway.unread", json.encode(saved))
  }

  @kept.set(Keepsake.of(asked))
}

fn hear_other_tab() {
  if load() is some(asked) { desk.follow_other_tab(asked) }
}
