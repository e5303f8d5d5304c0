// How tables and evenings are labeled and colored, wherever they appear.
import ../rules/sitting { Sitting }

// Stepping round the color wheel by the golden angle keeps neighboring tables far apart.
pub fn hue(table: Int) -> Int { table * 137 % 360 }

pub view TableChip(table: Int) {
  <b class="table-chip" style.--hue={hue(table)}>"T{table}"</b>
}

pub view EveningName(played: Sitting) {
  {played.journal.evening.title}
  if played.is_retake() { " " <span class="badge primary retake">"Retake"</span> }
}
