import widgets/toasts
import widgets/tooltips
import ./rules/menu { Station }
import ./views/log { RunningLog }
import ./views/pantry { Pantry }
import ./views/pass { Pass }
import ./views/rail { Rail }
import ./views/stations { StationPanel }
import ./views/timeline { Timeline }
import ./views/top_bar { TopBar }

view Page() {
  <main class="dark kitchen">
    <TopBar/>
    <Rail/>
    <div class="line">
      for station in Station.all { <StationPanel station={station}/> }
      <Pass/>
    </div>
    <div class="office">
      <Timeline/>
      <RunningLog/>
      <Pantry/>
    </div>
    <toasts.ToastList/>
    <tooltips.Tooltips/>
  </main>
}
