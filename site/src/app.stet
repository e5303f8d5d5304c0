import widgets/tooltips
import ./views/rail { Rail }
import ./views/top_bar { TopBar }

view Page() {
  <main class="dark kitchen">
    <TopBar/>
    <Rail/>
    <tooltips.Tooltips/>
  </main>
}
