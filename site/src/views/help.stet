// How to play, and the keys.
import widgets/dialog
import widgets/shortcuts { Command }
import ../rules/heat
import ../rules/party
import ../rules/review { Complaint }
import ../shift

type Shortcut = pause | next_minute | help

const commands: List<Command<Shortcut>> = [
  Command { id: :pause, label: "Pause or resume", keys: "p" },
  Command { id: :next_minute, label: "Go on one minute", keys: "n" },
  Command { id: :help, label: "Show this help", keys: "?" },
]

var is_open = false
var listener = shortcuts.Listener()

pub fn open() {
  shift.set_running(false)
  @is_open = true
}

// After closing there's no clock to drive.
live offered = commands.filter(it => it.id == :help or not shift.service.is_over())

pub fn hear_key(event: KeyEvent) {
  shortcut = @listener.press(event, @offered) else return
  match shortcut {
    :pause => shift.set_running(not shift.is_running)
    :next_minute => shift.next_minute()
    :help => open()
  }
}

// A short note for the opening minutes, while the rail has room for it.
pub view Briefing() {
  <aside>
    <h2>"The cooks follow the plan. You make the calls."</h2>
    <p>
      <b>"Rush"</b>" a table that can't wait, "<b>"hold"</b>" the mains of slow eaters, and "
      <b>"send"</b>
      " plates ahead before they go cold. To cause trouble, press anything that's cooking and "
      <b>"drop"</b>" it."
    </p>
    <button class="small" on.click={open()}>"Tell me more"</button>
  </aside>
}

pub view Help() {
  if @is_open {
    <dialog.Dialog class="help" aria-label="How to play" on.close={@is_open = false}>
      <h2 tabindex="-1" autofocus>"How to run the pass"</h2>
      <Calls/>
      <Reading/>
      <Scoring/>
      <AfterClosing/>
      <shortcuts.Sheet commands={@offered}/>
      <button class="primary" on.click={@is_open = false}>"Yes, chef"</button>
    </dialog.Dialog>
  }
}

view Calls() {
  <dl class="calls">
    <dt>"Rush"</dt>
    <dd>"One table at a time gets first pick of the stations. What's cooking stays put."</dd>
    <dt>"Hold"</dt>
    <dd>
      "Slow eaters take {party.lingering_minutes} more minutes over their starters, and mains can't leave until those are cleared. A hold allows for that."
    </dd>
    <dt>"Fire"</dt>
    <dd>
      "Press a dish's planned time on its ticket, or Tab to it and press Enter, to start it now. The rest are replanned around it, and it may go cold. It needs room for each of its steps, so only a time in a box can be fired."
    </dd>
    <dt>"Send"</dt>
    <dd>
      "Plates on the pass go ahead of the rest. One that has waited {heat.cold_after} minutes is cold, and will come back."
    </dd>
    <dt>"Drop"</dt>
    <dd>"Press a dish at a station or on the pass to bin it. Its remake takes another portion."</dd>
    <dt>"Sell out"</dt>
    <dd>
      "No more of that dish is started, and guests choose again. It can spare a swamped grill."
    </dd>
  </dl>
}

view Reading() {
  <p>
    "A plate is marked "<b>"going cold"</b>
    " if it'll be ready {heat.cold_after} minutes or more before its course is out, and "
    <b>"cold"</b>
    " once it has waited that long. A Rush button says how many plates it "<b>"spoils"</b>
    ", and its tip names those and any that it saves."
  </p>
  <p>
    "Point at a ticket, or Tab into it, to pick out its bars in the plan. Tab to the plan, and the "
    <b>"arrow keys"</b>" move among its bars and show their times."
  </p>
}

view Scoring() {
  costs = Complaint.all.map(it => "{it.points} for a {it.one}").join(", ")

  <p>
    "Each table starts with {review.full_marks} points, and takes off {costs}. "
    "A critic takes off double, and a table in a hurry takes off triple for lateness."
  </p>
}

view AfterClosing() {
  <p>
    "The closing report goes over your calls. A moment's "<b>"outlook"</b>
    " is what you'd score with no more calls from there, and a call's "<b>"worth"</b>
    " is how much it changed that. Beside it are the tables whose scores it changed. The "
    <b>"better call"</b>
    " is the one Rush, Hold or Send that would have scored most, with your later calls left out, of those that both win points and beat your score."
  </p>
  <p>
    <b>"Try again"</b>" goes back to just before a call, and "<b>"Try it"</b>
    " makes the better call for you. You can also pick a minute, and go back to before its calls. Each opens a "
    <b>"retake"</b>
    " with the same guests, which never sets a best score. Tab reaches them all, and the arrow keys pick the minute."
  </p>
}
