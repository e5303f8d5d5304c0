// Stet's tooltips keep the words that they opened with, but what a rush or a hold would do changes
// as the clock runs. So this closes one that's no longer true. A press or a key closes it anyway.
import widgets/tooltips
import ../shift

pub view Tips() {
  var times_closed = 0

  task close_if_stale {
    restart on shift.service.now()

    await next_draw()
    (shown, _) = Window.find("[role=tooltip]", "").first() else return

    // The pointer and the focus may be on two buttons, and the tip describes only one.
    current = Window.find("[data-tip][aria-describedby]:is(:hover, :focus)", "data-tip")
    if not current.any(((tip, _)) => tip == shown) { @times_closed += 1 }
  }

  <tooltips.Tooltips key={@times_closed}/>
}
