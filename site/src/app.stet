// A kitchen screen on which an expediter practices a dinner service.
import site
import widgets/dialog
import widgets/toasts
import ./kept
import ./rules/menu { Station }
import ./shift
import ./views/focus
import ./views/help { Help }
import ./views/log { RunningLog }
import ./views/pantry { Pantry }
import ./views/pass { Pass }
import ./views/rail { Rail }
import ./views/report { Report }
import ./views/stations { StationPanel }
import ./views/timeline { Timeline }
import ./views/tips { Tips }
import ./views/top_bar { TopBar }
import ./views/welcome { Welcome }

const config = site.Config { wasm: ["site/src/second_guess"] }

type Screen = welcome | kitchen | report

live screen: Screen = if not shift.is_at_work {
  :welcome
} else if shift.service.is_over() {
  :report
} else {
  :kitchen
}

task open_at_top {
  restart on @screen

  Window.scroll_to("top")
}

view Page() {
  if kept.is_stale { return }

  <main
    id="top"
    class="dark"
    tabindex="-1"
    on.keydown={
      focus.hear_key(event)
      if @screen != :welcome { help.hear_key(event) }
    }
    on.focusin={focus.hear_focus()}
  >
    match @screen {
      :welcome => <Welcome/>
      :kitchen => <KitchenScreen/>
      :report => <Report/>
    }
    <Help/>
    <dialog.ConfirmDialog/>
    <toasts.ToastList class.over-plan={@screen == :kitchen}/>
    <Tips/>
  </main>
}

view KitchenScreen() {
  <div class="kitchen">
    <TopBar/>
    <Rail/>
    <div class="line">
      for station in Station.all { <StationPanel station={station}/> }
      <Pass/>
    </div>
    <div class="office">
      <Timeline/>
      <RunningLog/>
      <Pantry/>
    </div>
  </div>
}
