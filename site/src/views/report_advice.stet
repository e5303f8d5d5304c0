// The closing report's suggestion of a better call.
import ../rules/advice { Advice }
import ../rules/hindsight { TimedCall }
import ../rules/retake
import ../shift
import ../words { clock, name_rush }

// A search fails if its code can't be fetched, as when the network has gone since the page opened.
pub type Search = looking | failed | done(Advice?)

pub view BetterCall(search: Search, on.retry) {
  <section class="panel advice" aria-label="A better call">
    <h2>"A better call"</h2>
    <p role="status">
      match search {
        :failed => "The page couldn't load what it needs to go over your calls."
        :looking => "Still looking for a better call…"
        :done(none) => {
          "There's no better call. With your later calls left out, no one Rush, Hold or Send would "
          "have both won points and beaten your score."
        }
        :done(some(found)) => {
          <b>
            "{suggest(found.press)} at {clock(found.press.minute)}, for a score of {found.outlook}."
          </b>
          " That keeps your calls up to then, and leaves out any later ones."
        }
      }
    </p>
    if search is :done(some(found)) {
      <button
        class="primary"
        on.click={shift.open_retake(retake.after_press(shift.played, found.press))}
      >
        "Try it"
      </button>
    }
    if search is :failed { <button on.click={on.retry()}>"Look again"</button> }
  </section>
}

fn suggest(press: TimedCall) -> Text {
  match press.call {
    :rush(some(table)) => "Rush table {table}"
    :rush(none) => "Call off {name_rush(press, shift.played)}"
    :hold(table, true) => "Hold table {table}"
    :hold(table, false) => "Lift table {table}'s hold"
    :send_now(table, course) => "Send table {table}'s {course.name} ahead"
    :fire(_) | :drop(_) | :sell_out(_) | :put_back(_) =>
      panic("only a rush, a hold or a send is advised")
  }
}
