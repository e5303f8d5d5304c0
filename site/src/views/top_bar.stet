// The clock and its controls, and how the evening is going.
import icons { Icon }
import widgets/dialog
import widgets/menus
import ../rules/review
import ../shift
import ../words { clock }
import ./help
import ./labels { EveningName }

const speeds = [1, 2, 4]

action leave() {
  skip if running

  shift.set_running(false)
  if await dialog.confirm("Leave this service?", detail: "It won't be kept.", accept: "Walk out") {
    shift.go_home()
  }
}

action skip_to_closing() {
  skip if running

  shift.set_running(false)
  detail = "The kitchen will finish the evening with no more calls from you."
  if await dialog.confirm("Skip to the report?", detail: detail, accept: "Let it run") {
    shift.skip_to_closing()
  }
}

pub view TopBar() {
  live reviews = review.reviews(shift.service)

  <header class="top-bar">
    <h1><EveningName played={shift.played}/></h1>
    <p class="clock" role="timer">{clock(shift.service.now())}</p>
    <Controls/>
    <p class="progress">
      <span>"{@reviews.size} of {shift.service.parties.size} tables done"</span>
      if review.mean_score(@reviews) is some(score) { <strong>"Score {score}"</strong> }
    </p>
    <menus.Menu class="ghost icon" aria-label="More">
      view label() { <Icon name={icons.menu}/> }
      <menus.MenuItem on.click={help.open()}>"How to play"</menus.MenuItem>
      <menus.MenuItem on.click={skip_to_closing()}>"Skip to closing"</menus.MenuItem>
      <menus.MenuItem on.click={leave()}>"Leave"</menus.MenuItem>
    </menus.Menu>
  </header>
}

view Controls() {
  <div class="controls">
    <button
      class="play"
      autofocus
      class.primary={not shift.is_running}
      on.click={shift.set_running(not shift.is_running)}
    >
      <Icon name={if shift.is_running { icons.pause } else { icons.play }}/>
      if shift.is_running { "Pause" } else if shift.service.now() == 0 { "Start" } else { "Resume" }
    </button>
    <button on.click={shift.next_minute()}>"+1 min"</button>
    <div class="segmented" role="group" aria-label="Speed">
      for speed in speeds {
        <button aria-pressed={shift.speed == speed} on.click={shift.set_speed(speed)}>
          "{speed}×"
        </button>
      }
    </div>
  </div>
}
