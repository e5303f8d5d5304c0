import widgets/tooltips
import ./views/rail { Rail }
import ./views/timeline { Timeline }
import ./views/top_bar { TopBar }

view Page() {
  <main class="dark kitchen">
    <TopBar/>
    <Rail/>
    <Timeline/>
    <tooltips.Tooltips/>
  </main>
}
