// The tool that's in hand, and the card that's open.
import ../rules/yard { Car }
import ./desk

// What a drag on the map makes, and what the panel lists.
pub type Tool = coaches | trains

pub var tool = Tool.coaches

// The number of the coach or the train whose card is open.
pub var chosen: Car? = none

// Whether the tool and the card were opened since the latest morning came, or were only left open.
var is_tool_new = false
var is_card_new = false

pub live is_looking = (@tool == :trains and @is_tool_new) or (@chosen is not none and @is_card_new)

pub fn mark_as_left_open() { (@is_tool_new, @is_card_new) = (false, false) }

pub fn pick_up(picked: Tool) { (@tool, @chosen, @is_tool_new) = (picked, none, true) }

// A car that's been withdrawn can still be tapped while the night winds back, and is ignored.
pub fn choose(number: Car?) {
  close_card()
  car = number else return
  if desk.plan.train_numbered(car) is not none { open_card(:trains, car) }
  if desk.plan.journey_of(car) is not none { open_card(:coaches, car) }
}

fn open_card(its_tool: Tool, car: Car) {
  if @tool != its_tool { pick_up(its_tool) }
  (@chosen, @is_card_new) = (car, true)
}

pub fn close_card() { @chosen = none }

pub fn close_card_if_gone() {
  car = @chosen else return
  if desk.plan.train_numbered(car) is none and desk.plan.journey_of(car) is none { close_card() }
}

// A change to the timetable uses these two. Unlike a person's choice, they don't count as looking.
pub fn set_tool(next: Tool) { @tool = next }

pub fn set_card(car: Car?) { @chosen = car }
