// The closing report's row for each table.
import fields
import extra/data_table { column }
import ../rules/review { Cause, Complaint, Review }
import ./labels { TableChip }
import ./rail { kind_label }

data Row {
  table: Int,
  kind: Text,
  was_on_time: Bool,
  late: Int,
  delays: List<Cause>,
  coolest: Int?,
  said: Text,
  score: Int,
}

Row is fields.Fields

fn row_for(it: Review) -> Row {
  Row {
    table: it.party.table,
    kind: kind_label(it.party.kind),
    was_on_time: it.was_on_time(),
    late: it.delays.size,
    delays: it.delays,
    coolest: it.coolest,
    said: list_complaints(it.complaints),
    score: it.score(),
  }
}

fn list_complaints(complaints: [Complaint]) -> Text {
  if complaints.is_empty() { return "None" }
  Complaint.all
    .filter(kind => complaints.has(kind))
    .map(kind => complaints.count(it => it == kind).with_noun(kind.one, kind.many))
    .join(", ")
}

pub view ReportTable(reviews: [Review]) {
  live columns = [
    column("table", "Table", cell_class: "card-top"),
    column("late", "Held up by"),
    column("said", "Complaints", sortable: false, cell_class: "wrap"),
    column("coolest", "Coolest plate"),
    column("score", "Score"),
  ]
  live rows = reviews.map(row_for)
  live longest = @rows.map(row => row.late).max() else 0
  live table = data_table.table(@rows, row => "{row.table}", @columns, default_sort: "table")

  <data_table.Table table={@table} label="Each table's dinner" class="reviews">
    view cell(row, field) {
      match field {
        "table" => <span><TableChip table={row.table}/>" {row.kind}"</span>
        "late" if row.coolest is none and row.late == 0 => "Never served"
        "late" => <Holdups row={row} longest={@longest}/>
        "coolest" => if row.coolest is some(degrees) { "{degrees}°" } else { "–" }
        else => "{@table.cell_text(row, field)}"
      }
    }
  </data_table.Table>
}

view Holdups(row: Row, longest: Int) {
  ranked = review.rank_causes(row.delays)

  <span class="holdups" class.punctual={row.was_on_time}>
    <span class="meter">
      for (cause, minutes) in ranked key cause {
        <i class="tone-{cause.name}" style.width="{100 * minutes / longest}%"></i>
      }
    </span>
    if row.was_on_time {
      "On time"
    } else if ranked.is_empty() {
      "Not all served"
    } else {
      {ranked.map(((cause, minutes)) => "{cause.label} {minutes} min").join(", ")}
    }
  </span>
}
