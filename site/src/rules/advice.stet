// Looks for the one press of a button that would have done the evening most good.
import ./hindsight { TimedCall, closing_scores, has_one_outlook, has_outlook, outlook }
import ./menu { Course }
import ./pickup { Pickup }
import ./retake
import ./service { Call, Service }
import ./sitting { Journal, Sitting, after_entry, outcome }

pub data Advice { press: TimedCall, outlook: Int }

// Returns the call that each Rush, Hold and Send button would make, by table and then in that
// order.
pub fn presses(service: Service) -> List<Call> {
  claim every call in result { call is :rush(_) | :hold(_, _) | :send_now(_, _) }

  var calls = List<Call>()
  for ticket in service.tickets {
    table = ticket.table
    if service.can_rush(table) {
      calls.push(:rush(service.rushed_by_pressing(table)))
      if service.can_hold(table) { calls.push(:hold(table, not ticket.is_held)) }
    }

    for course in Course.all {
      if not service.ready_to_leave(Pickup(service.kitchen, table, course)).is_empty() {
        calls.push(:send_now(table, course))
      }
    }
  }

  calls
}

fn outlook_after(moment: Sitting, call: Call) -> Int {
  var pressed = copy moment
  if not pressed.play(:call(call)) { panic("that call has no button") }
  outlook(pressed.service).points
}

// Whether the press, with the calls before it and none after, leads to the score that's promised.
spec fn keeps_its_promise(advice: Advice, journal: Journal) -> Bool {
  0 <= advice.press.position < journal.entries.size
    and outcome(journal.evening, journal.seed, journal.entries[..advice.press.position])
      is some(moment)
    and moment.now() == advice.press.minute
    and after_entry(moment, :call(advice.press.call)) is some(pressed)
    and has_outlook(pressed, advice.outlook)
}

// Of the presses that are worth something and beat the score, returns the first with the highest
// outlook.
pub fn better_call(played: Sitting) -> Advice? {
  claim if result is some(found) { keeps_its_promise(found, played.journal) }
  claim if result is some(found) { found.press.call is not :fire(_) }
  claim if result is some(found) and closing_scores(played.service) returns hers {
    found.outlook > hers.points
  }

  score = closing_scores(played.service).points
  var sitting = Sitting(played.journal.evening, played.journal.seed)
  var best: Advice? = none
  for position, entry in played.journal.entries {
    invariant sitting.journal.entries == played.journal.entries[..position]
    invariant if best is some(found) {
      keeps_its_promise(found, played.journal) and found.outlook > score
    }

    // A minute's own calls have all been made when the clock is about to move.
    if entry is :tick {
      unpressed = outlook(sitting.service).points
      for call in presses(sitting.service) {
        points = outlook_after(sitting, call)
        if points > unpressed and points > (best?.outlook else score) {
          press = TimedCall { position, minute: sitting.service.now(), call }
          best = Advice { press, outlook: points }
        }
      }
    }

    if not sitting.play(entry) { panic("a journal played differently the second time") }
  }

  best
}

// "Try it", and then skipping to closing, scores exactly what was promised.
pub proof fn trying_it_scores_as_promised(played: Sitting) {
  claim if better_call(played) returns advised
      and advised is some(found)
      and tried_to_closing(played, found) returns tried
      and closing_scores(tried.service) returns scores {
    scores.points == found.outlook
  }

  proof has_one_outlook()
}

fn tried_to_closing(played: Sitting, found: Advice) -> Sitting {
  var tried = retake.after_press(played, found.press)
  tried.play_to_end()
  tried
}
