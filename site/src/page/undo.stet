// The row of changes that can be undone, and the notice that offers to undo the newest.
import widgets/toasts
import ../plan/railway { Railway }
import ./desk
import ./selection

// Undoing an edit leaves a card open, and undoing a removal closes it.
pub data Step { notice: Text, earlier: Railway, keeps_card: Bool }

// These go from the oldest, which came just after the last change that can't be undone.
var row: List<Step> = []

pub fn offer(take step: Step) { @row.push(step) }

// A change that can't be undone has to end the row, or an Undo would throw that change away too.
pub fn end_row() { @row = [] }

// Each Undo that's taken leads to the one before it. They all lapse if the newest does.
task show_newest {
  restart on @row

  var rest = copy @row
  newest = rest.pop() else return
  is_taken = await toasts.show_with_button(newest.notice, "Undo")
  if not is_taken { return end_row() }
  @row = rest
  desk.go_back_to(newest.earlier)
  if newest.keeps_card { selection.close_card_if_gone() } else { selection.close_card() }
}
