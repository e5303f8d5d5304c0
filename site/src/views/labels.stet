// How times and tables are written and colored, wherever they appear.

const opening_hour = 7

pub fn clock(minute: Int) -> Text {
  "{(opening_hour - 1 + minute / 60) % 12 + 1}:{(minute % 60).zero_pad(2)}"
}

test clock {
  0   => "7:00"
  65  => "8:05"
  300 => "12:00"
  360 => "1:00"
}

// Stepping round the color wheel by the golden angle keeps neighboring tables far apart.
pub fn hue(table: Int) -> Int { table * 137 % 360 }

pub view TableChip(table: Int) {
  <b class="table-chip" style.--hue={hue(table)}>"T{table}"</b>
}
