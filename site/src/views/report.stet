// The closing report: how the evening went, and what held it up.
import worker
import ../rules/heat
import ../rules/hindsight { Scores }
import ../rules/review { Cause, Review }
import ../rules/sitting { seed_count }
import ../second_guess
import ../shift
import ../words { clock }
import ./labels { EveningName }
import ./report_advice { BetterCall, Search }
import ./report_calls { CallsMade }
import ./report_table { ReportTable }

pub view Report() {
  live reviews = review.reviews(shift.service)
  live score = hindsight.closing_scores(shift.service).points
  live unattended = hindsight.outlook(shift.tonight.open(shift.seed)).points
  var worths: List<Scores>? = none
  var search = Search.looking

  // This stops when the report goes, so its figures can't reach another.
  task go_over_calls {
    run while @search is :looking

    journal = shift.played.journal
    @worths = await worker.run(() => second_guess.worths(journal))
    found = await worker.run(() => Search.done(second_guess.better_call(journal)))
    @search = if @worths is none { :failed } else { found else :failed }
  }

  <div class="report">
    <header>
      <p class="score" style.--score={@score}><b>"{@score}"</b>" of {review.full_marks}"</p>
      <hgroup>
        <h1 tabindex="-1" autofocus>
          <EveningName played={shift.played}/>" closed at {clock(shift.service.now())}"
        </h1>
        if shift.played.journal.last_score is some(last) {
          <p class="comparison">{compare(@score, last)}</p>
        }
        <p class="verdict">{verdict(@score, @unattended)}</p>
      </hgroup>
      <div class="row">
        <button class="primary" on.click={shift.begin(shift.tonight, shift.seed)}>
          "Same guests again"
        </button>
        <button on.click={shift.begin(shift.tonight, Random.below(seed_count))}>
          "New guests"
        </button>
        <button class="ghost" on.click={shift.go_home()}>"Other evenings"</button>
      </div>
    </header>
    <div class="summary">
      <Totals reviews={@reviews}/>
      <Causes ranked={review.rank_causes(@reviews.flat_map(it => it.delays))}/>
    </div>
    <BetterCall search={@search} on.retry={@search = :looking}/>
    <ReportTable reviews={@reviews}/>
    <CallsMade worths={@worths} is_looking={@worths is none and @search is :looking}/>
  </div>
}

fn verdict(score: Int, unattended: Int) -> Text {
  if score == unattended { return "Left alone, the kitchen would have scored the same." }
  points = (score - unattended).abs().with_noun("point", "points")
  effect = if score > unattended { "won" } else { "cost" }
  "Left alone, the kitchen would have scored {unattended}. Your calls {effect} {points}."
}

test verdict {
  90, 84 => "Left alone, the kitchen would have scored 84. Your calls won 6 points."
  83, 84 => "Left alone, the kitchen would have scored 84. Your calls cost 1 point."
}

fn compare(score: Int, last: Int) -> Text {
  if score == last { return "That's the same as last time." }
  points = (score - last).abs().with_noun("point", "points")
  "That's {points} {if score > last { "better" } else { "worse" }} than last time."
}

view Totals(reviews: [Review]) {
  plates = shift.service.kitchen.plates
  served = plates.filter(plate => plate.served_at is not none)
  hot = served.count(plate => heat.warmth(heat.minutes_waited(plate, shift.service.now())) == :hot)
  wasted = plates.count(plate => plate.end?.fate is some(:binned | :sent_back))

  <dl class="panel">
    <div>
      <dt>"Tables on time"</dt>
      <dd>"{reviews.count(it => it.fared() is :on_time)} of {reviews.size}"</dd>
    </div>
    <div><dt>"Plates served hot"</dt><dd>"{hot} of {served.size}"</dd></div>
    <div><dt>"Portions wasted"</dt><dd>"{wasted}"</dd></div>
  </dl>
}

view Causes(ranked: [(Cause, Int)]) {
  <section class="panel causes">
    <h2>"What made tables late"</h2>
    if ranked.first() is some((_, most)) {
      for (cause, minutes) in ranked key cause {
        <p class="tone-{cause.name}">
          <span>"{cause.label} "</span>
          <i style.--share={F64(minutes) / F64(most)}></i>
          "{minutes} min"
        </p>
      }
    } else {
      <p>"No course went out late."</p>
    }
  </section>
}
