// What each train and car of a plan looks like.
import shading { Rgb, rgb, smoothstep }
import ../plan/journey { Journey }
import ../plan/planner { Plan }
import ../rules/yard { Car }
import ./livery { Livery }
import ./vehicles { Look }

// A coach that stays home has no train's color, in the pictures or in the panel.
const unpainted: Rgb = rgb(0.2, 0.22, 0.26)
const unpainted_css: Literal = "#4a5060"

pub fn livery_of(plan: Plan, train: Int) -> Livery {
  Livery.all[plan.railway.services[train].livery]
}

// A coach wears the color of the train that should bring it in. So a train starts out in many
// colors, and ends the night in one.
fn coach_livery(plan: Plan, journey: Journey) -> Livery? {
  livery_of(plan, (try journey.chain.last()).train)
}

pub fn coach_css(plan: Plan, journey: Journey) -> Literal {
  coach_livery(plan, journey)?.css else unpainted_css
}

pub fn engine(plan: Plan, train: Int) -> Look {
  Look { kind: :engine, paint: livery_of(plan, train).color() }
}

pub fn car(plan: Plan, number: Car, minute: F32) -> Look {
  if plan.train_numbered(number) is some(train) {
    return Look { kind: :seated, paint: livery_of(plan, train).color(), number: i32.wrap(number) }
  }

  journey = plan.journey_of(number) else panic("every car is a train's or a coach's")
  look = Look {
    kind: :sleeper,
    paint: coach_livery(plan, journey)?.color() else unpainted,
    lamps: if journey.stays_home() { 0 } else { 1 },
    drowsy: 0.4 * smoothstep(200, 360, minute) * smoothstep(720, 640, minute),
    number: i32.wrap(number),
  }

  // When the passengers are woken, every lamp flares, and then the coach goes dark.
  (_, woken_at) = journey.waking(plan.night.trains) else return look
  since = minute - F32(woken_at)
  if since < 0 {
    look
  } else {
    Look { ..look, drowsy: 0, lamps: 2 * smoothstep(5, 2, since) }
  }
}
