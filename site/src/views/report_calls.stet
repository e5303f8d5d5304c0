// The closing report's list of the calls that were made, and what each was worth.
import ../rules/hindsight { Scores, TimedCall }
import ../rules/retake
import ../rules/sitting { Sitting }
import ../shift
import ../words { clock, name_dish, name_plate, name_rush }
import ./help
import ./labels { TableChip }
import ./retake_picker { RetakePicker }

pub view CallsMade(worths: List<Scores>?, is_looking: Bool) {
  live calls = hindsight.calls_made(shift.played)

  <section class="panel calls" aria-label="Your calls">
    <header>
      <h2>"Your calls"</h2>
      <span role="status">
        if is_looking and not @calls.is_empty() { "Still looking for their worth…" }
      </span>
      <button class="link" on.click={help.open()}>"How this works"</button>
    </header>
    <RetakePicker/>
    if @calls.is_empty() {
      <p>"You made no calls."</p>
    } else {
      <ol class="list">
        for i, made in @calls { <CallLine made={made} worth={worths?.get(i)}/> }
      </ol>
    }
  </section>
}

view CallLine(made: TimedCall, worth: read Scores?) {
  live words = describe(made, shift.played)

  <li>
    <span class="call"><time>{clock(made.minute)}</time>" {@words}"</span>
    if worth is some(found) {
      <b class="worth" class.gain={found.points > 0} class.loss={found.points < 0}>
        {signed(found.points)}
      </b>
      <small class="tables">
        for it in found.tables {
          <span><TableChip table={it.table}/>" {signed(it.points)} "</span>
        }
      </small>
    }
    <button
      class="small"
      aria-label="Try again: {clock(made.minute)} {@words}"
      on.click={shift.open_retake(retake.before(shift.played, made.position))}
    >
      "Try again"
    </button>
  </li>
}

fn signed(points: Int) -> Text {
  if points > 0 { "+{points}" } else if points < 0 { "−{-points}" } else { "0" }
}

fn describe(made: TimedCall, played: Sitting) -> Text {
  match made.call {
    :rush(some(table)) => "Rushed table {table}"
    :rush(none) => "Called off {name_rush(made, played)}"
    :hold(table, true) => "Held table {table}"
    :hold(table, false) => "Lifted table {table}'s hold"
    :fire(id) => "Fired {name_plate(played.service.kitchen.plates[id])}"
    :drop(id) => {
      plate = played.service.kitchen.plates[id]
      verb = if plate.ready_at() is some(at) and at <= made.minute { "Refired" } else { "Dropped" }
      "{verb} {name_plate(plate)}"
    }
    :send_now(table, course) => "Sent table {table}'s {course.name} ahead"
    :sell_out(dish) => "Sold out of {name_dish(dish)}"
    :put_back(dish) => "Put {name_dish(dish)} back"
  }
}
