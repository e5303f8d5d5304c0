// Looks for the one press of a button that would have done the evening most good.
import ./hindsight { TimedCall, closing_scores, outlook }
import ./menu { Course }
import ./pickup { Pickup }
import ./service { Call, Service }
import ./sitting { Sitting }

pub data Advice { press: TimedCall, outlook: Int }

// Returns the call that each Rush, Hold and Send button would make, by table and then in that
// order.
pub fn presses(service: Service) -> List<Call> {
  var calls = List<Call>()
  for ticket in service.tickets {
    table = ticket.table
    if service.can_rush(table) {
      calls.push(:rush(service.rushed_by_pressing(table)))
      if service.can_hold(table) { calls.push(:hold(table, not ticket.is_held)) }
    }

    for course in Course.all {
      if not service.ready_to_leave(Pickup(service.kitchen, table, course)).is_empty() {
        calls.push(:send_now(table, course))
      }
    }
  }

  calls
}

fn outlook_after(service: Service, call: Call) -> Int {
  var pressed = copy service
  pressed.answer(call)
  outlook(pressed).points
}

// Of the presses that are worth something and beat the score, returns the first with the highest
// outlook.
pub fn better_call(played: Sitting) -> Advice? {
  score = closing_scores(played.service).points
  var sitting = Sitting(played.journal.evening, played.journal.seed)
  var best: Advice? = none
  for position, entry in played.journal.entries {
    // A minute's own calls have all been made when the clock is about to move.
    if entry is :tick {
      unpressed = outlook(sitting.service).points
      for call in presses(sitting.service) {
        points = outlook_after(sitting.service, call)
        if points > unpressed and points > (best?.outlook else score) {
          press = TimedCall { position, minute: sitting.service.now(), call }
          best = Advice { press, outlook: points }
        }
      }
    }

    if not sitting.play(entry) { panic("a journal played differently the second time") }
  }

  best
}
