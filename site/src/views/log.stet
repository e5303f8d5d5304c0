// The latest things to have happened, newest first.
import ../news
import ../shift
import ../words { clock }

const lines_shown = 6

pub view RunningLog() {
  live incidents = shift.service.incidents

  <section class="panel log" aria-label="What's happened">
    <ol>
      for i in reverse max(0, @incidents.size - lines_shown)..@incidents.size {
        incident = @incidents.get(i) else continue
        <li class.bad={news.is_bad(incident)}>
          <time>{clock(incident.at)}</time>" {news.describe(incident)}"
        </li>
      }
    </ol>
  </section>
}
