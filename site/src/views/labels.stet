// How times, tables and evenings are written and colored, wherever they appear.
import ../rules/sitting { Sitting }

const opening_hour = 7

pub fn clock(minute: Int) -> Text {
  "{(opening_hour - 1 + minute / 60) % 12 + 1}:{(minute % 60).zero_pad(2)}"
}

test clock {
  0   => "7:00"
  65  => "8:05"
  300 => "12:00"
  360 => "1:00"
}

// Stepping round the color wheel by the golden angle keeps neighboring tables far apart.
pub fn hue(table: Int) -> Int { table * 137 % 360 }

pub view TableChip(table: Int) {
  <b class="table-chip" style.--hue={hue(table)}>"T{table}"</b>
}

pub view EveningName(played: Sitting) {
  {played.journal.evening.title}
  if played.is_retake() { " " <span class="badge primary retake">"Retake"</span> }
}
