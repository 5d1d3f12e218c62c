// The search for a way for the coach whose card is open. Workers do it, so the night runs on.
import tasks
import worker
import ../plan/offers { Offer }
import ../plan/railway { Coach, Railway }
import ../rules/continent { City }
import ./desk
import ./selection

// How many changes a worker is given at a time.
const batch_size = 40

pub type Progress = not_asked | looking | found(List<Offer>) | broken_off

data Question { coach: Coach, railway: Railway }

var question: Question? = none
var answer = Progress.not_asked

live is_current =
  @question is some(it) and it.coach.number == selection.chosen and it.railway == desk.plan.railway

// An answer only holds for the card and the timetable that it was asked of.
pub live progress = if @is_current { @answer } else { Progress.not_asked }

pub type Attention = pointer | focus

// The positions of the offers that have the pointer or the focus, with the latest last.
var attended: List<(Attention, Int)> = []

pub live penciled_way: List<City>? = if @progress is :found(best)
    and @attended.last() is some((_, k)) {
  best[k].way
} else {
  none
}

pub fn attend(means: Attention, offer: Int?) {
  @attended.retain(it => it.0 != means)
  if offer is some(k) { @attended.push((means, k)) }
}

pub fn begin(coach: Coach) {
  @attended = []
  (@question, @answer) = (Question { coach, railway: desk.plan.railway }, :looking)
}

// Offers don't come back when the card is opened again, or the change is undone.
task forget {
  run while not @is_current

  @question = none
}

task look {
  run while @progress == :looking

  it = copy @question else return
  found = await tasks.isolated(() => await find(it.railway, it.coach)) catch _ { none }
  @answer = if found is some(best) { :found(best) } else { :broken_off }
}

// It's none if a worker couldn't be started, since any change that it missed might have done.
fn find(asked: Railway, coach: Coach) -> List<Offer>? {
  batches = offers.considered(asked, coach).chunks(batch_size).list().map(batch => batch.list())
  replies = await all_of(batches, batch => await worker.run(() => offers.sift(asked, coach, batch)))
  var sifted = List<Offer>()
  for reply in replies { sifted.extend(try reply) }
  offers.best(asked, sifted)
}
