// The closing report's suggestion of a better call.
import worker
import ../rules/advice { Advice }
import ../rules/hindsight { TimedCall }
import ../shift
import ./labels { clock }
import ./report_calls { name_rush }

type Search = looking | done(Advice?)

pub view BetterCall() {
  var search = Search.looking

  // This stops when the report goes, so its figures can't reach another.
  task look {
    played = shift.played
    @search = await worker.run(() => Search.done(advice.better_call(played)))
      else :done(advice.better_call(played))
  }

  <section class="panel advice" aria-label="A better call">
    <h2>"A better call"</h2>
    <p role="status">
      match @search {
        :looking => "Still looking for a better call…"
        :done(
          none
        ) => "There's no better call. No one Rush, Hold or Send would have beaten your score."
        :done(some(found)) => {
          <b>
            "{suggest(found.press)} at {clock(found.press.minute)}, for a score of {found.outlook}."
          </b>
          " That keeps your calls up to then, and leaves out any later ones."
        }
      }
    </p>
  </section>
}

fn suggest(press: TimedCall) -> Text {
  match press.call {
    :rush(some(table)) => "Rush table {table}"
    :rush(none) => "Call off {name_rush(press, shift.played)}"
    :hold(table, true) => "Hold table {table}"
    :hold(table, false) => "Lift table {table}'s hold"
    :send_now(table, course) => "Send table {table}'s {course.name} ahead"
    :drop(_) | :sell_out(_) | :put_back(_) => panic("only a rush, a hold or a send is advised")
  }
}
