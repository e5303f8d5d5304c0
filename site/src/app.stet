// A kitchen screen on which an expediter practices a dinner service.
import widgets/dialog
import widgets/toasts
import widgets/tooltips
import ./rules/menu { Station }
import ./shift
import ./views/log { RunningLog }
import ./views/pantry { Pantry }
import ./views/pass { Pass }
import ./views/rail { Rail }
import ./views/stations { StationPanel }
import ./views/timeline { Timeline }
import ./views/top_bar { TopBar }
import ./views/welcome { Welcome }

view Page() {
  <main class="dark" tabindex="-1">
    if shift.is_at_work { <KitchenScreen/> } else { <Welcome/> }
    <dialog.ConfirmDialog/>
    <toasts.ToastList/>
    <tooltips.Tooltips/>
  </main>
}

view KitchenScreen() {
  <div class="kitchen">
    <TopBar/>
    <Rail/>
    <div class="line">
      for station in Station.all { <StationPanel station={station}/> }
      <Pass/>
    </div>
    <div class="office">
      <Timeline/>
      <RunningLog/>
      <Pantry/>
    </div>
  </div>
}
