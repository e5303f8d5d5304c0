import ./views/rail { Rail }
import ./views/top_bar { TopBar }

view Page() {
  <main class="dark kitchen">
    <TopBar/>
    <Rail/>
  </main>
}
