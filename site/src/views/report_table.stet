// The closing report's row for each table.
import fields
import extra/data_table { column }
import ../rules/review { Cause, Complaint, Fared, Review }
import ../words { kind_label }
import ./labels { TableChip }

data Row {
  table: Int,
  kind: Text,
  fared: Fared,
  // The minutes that it was late, by which the column that says how it fared is sorted.
  late: Int,
  coolest: Int?,
  said: Text,
  score: Int,
}

Row is fields.Fields

fn row_for(it: Review) -> Row {
  Row {
    table: it.party.table,
    kind: kind_label(it.party.kind),
    fared: it.fared(),
    late: it.delays.size,
    coolest: it.coolest,
    said: list_complaints(it.complaints),
    score: it.score(),
  }
}

fn list_complaints(complaints: [Complaint]) -> Text {
  if complaints.is_empty() { return "None" }
  Complaint.all
    .filter(kind => complaints.has(kind))
    .map(kind => complaints.count(it => it == kind).with_noun(kind.one, kind.many))
    .join(", ")
}

pub view ReportTable(reviews: [Review]) {
  live columns = [
    column("table", "Table", cell_class: "card-top"),
    column("late", "Held up by"),
    column("said", "Complaints", sortable: false, cell_class: "wrap"),
    column("coolest", "Coolest plate"),
    column("score", "Score"),
  ]
  live rows = reviews.map(row_for)
  live longest = @rows.map(row => row.late).max() else 0
  live table = data_table.table(@rows, row => "{row.table}", @columns, default_sort: "table")

  <data_table.Table table={@table} label="Each table's dinner" class="reviews">
    view cell(row, field) {
      match field {
        "table" => <span><TableChip table={row.table}/>" {row.kind}"</span>
        "late" => <HowItFared fared={row.fared} longest={@longest}/>
        "coolest" => if row.coolest is some(degrees) { "{degrees}°" } else { "–" }
        else => "{@table.cell_text(row, field)}"
      }
    }
  </data_table.Table>
}

view HowItFared(fared: Fared, longest: Int) {
  match fared {
    :on_time => <Holdups longest={longest} is_punctual={true}>"On time"</Holdups>
    :late(causes) => <Holdups longest={longest} causes={causes}>{list_causes(causes)}</Holdups>
    :not_all_served => <Holdups longest={longest}>"Not all served"</Holdups>
    :never_served => "Never served"
  }
}

fn list_causes(causes: [(Cause, Int)]) -> Text {
  causes.map(((cause, minutes)) => "{cause.label} {minutes} min").join(", ")
}

// Draws a meter of the minutes that each cause took, beside some words.
view Holdups(
  children: view(),
  longest: Int,
  causes: [(Cause, Int)] = [],
  is_punctual: Bool = false,
) {
  <span class="holdups" class.punctual={is_punctual}>
    <span class="meter">
      for (cause, minutes) in causes key cause {
        <i class="tone-{cause.name}" style.width="{100 * minutes / longest}%"></i>
      }
    </span>
    children()
  </span>
}
