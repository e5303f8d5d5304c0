// The first screen, which shows the idea and offers the evenings.
import ../records
import ../rules/evening { Evening }
import ../rules/menu { Dish, Station }
import ../shift
import ../words { clock }
import ./food { Plated }

table blurb(choice: Evening) -> Str {
  :early       => "A short service, with time to learn what each call does."
  :friday      => "A full book, butterfingers on the line, and a critic who wants steak."
  :short_grill => "Two burners are out. Someone has to wait, and you decide who."
}

pub view Welcome() {
  <div class="welcome">
    <div class="hero">
      <div>
        <h1>"Kitchen Pass " <em>"on Friday"</em></h1>
        <p>
          "You're the expediter. The screen times every dish backward, so that a table's plates "
          "finish together. Then the grill fills up, a steak hits the floor, and the calls are yours."
        </p>
      </div>
      <Diagram/>
    </div>
    <div class="evenings">
      for choice in Evening.all { <Choice choice={choice}/> }
    </div>
  </div>
}

view Diagram() {
  finish = Int(Dish.steak.minutes)

  <figure class="panel diagram" style.--minutes={finish}>
    for dish in [Dish.steak, :risotto, :salmon, :fish] {
      <div class="recipe">
        <span class="name" style.--span={dish.minutes}>
          <time>{clock(finish - dish.minutes)}</time>" {dish.label}"
        </span>
        for step in dish.steps() key step.from {
          <span class="step tone-{step.station.name}" style.--span={step.to - step.from}>
            {step.station.label}
          </span>
        }
        <svg viewBox="-28 -28 56 56" aria-hidden="true"><Plated dish={dish}/></svg>
      </div>
    }
    <figcaption>"Four starts, one finish: all out at {clock(finish)}."</figcaption>
  </figure>
}

view Choice(choice: Evening) {
  <article class="panel choice">
    <h3>
      {choice.title}
      if records.best(choice) is some(score) { <span class="badge primary">"Best {score}"</span> }
    </h3>
    <p>{blurb(choice)}</p>
    <p class="facts">
      <span>"{choice.tables} tables"</span>
      for station in Station.all {
        <span class="tone-{station.name}">
          "{station.label} ×{evening.room(choice).at(station)}"
        </span>
      }
    </p>
    <button class.primary={choice == :early} on.click={shift.begin(choice, choice.seed)}>
      "Work {choice.title}"
    </button>
  </article>
}
