// The service that's being played, and the clock that drives it.
import widgets/toasts
import ./kept
import ./news
import ./rules/evening { Evening }
import ./rules/service { Call }
import ./rules/sitting { Entry, Seed, Sitting }

const real_ms_per_minute = 4000.0

// A hidden tab gets no frames, so a longer gap than this counts as a pause.
const longest_frame_ms = 250.0

pub var played = Sitting(:early, Evening.early.seed)
pub live tonight = @played.journal.evening
pub live seed = @played.journal.seed
pub live service = @played.service

pub var is_at_work = false
pub var is_running = false
pub var speed = 1

// How much of the current minute has gone, from 0 to 1. Only the animations use it.
pub var fraction = 0.0

// The tables whose tickets have the pointer and the focus.
var pointed_at: Int? = none
var focused_on: Int? = none
var has_focus_moved_last = false

// The table whose bars are picked out.
pub live spotlight = if @has_focus_moved_last {
  if_on_rail(@focused_on) else if_on_rail(@pointed_at)
} else {
  if_on_rail(@pointed_at) else if_on_rail(@focused_on)
}

// A ticket that leaves the rail can't report that the pointer or the focus has left it.
fn if_on_rail(table: Int?) -> Int? {
  @service.tickets.first_where(ticket => ticket.table == table)?.table
}

task reopen {
  @played = kept.reopen() else return
  @is_at_work = true
}

pub fn begin(chosen: Evening, guests_seed: Seed) { open(Sitting(chosen, guests_seed)) }

pub fn open_retake(take retaken: Sitting) {
  dismiss_toasts()
  open(retaken)
}

// Stet's toasts have no call that takes one away, so this presses their buttons.
pub fn dismiss_toasts() {
  buttons = ".toast button"
  for i in reverse 0..Window.find(buttons, "").size { Window.click_match(buttons, i) }
}

fn open(take opened: Sitting) {
  @played = opened
  kept.save(@played)
  @is_at_work = true
  @is_running = false
  @fraction = 0.0
  (@pointed_at, @focused_on) = (none, none)
}

pub fn go_home() {
  (@is_at_work, @is_running) = (false, false)
  kept.forget()
}

// A ticket can slide under a pointer that's at rest, so entering one doesn't count as a move.
pub fn point_at(table: Int?) { @pointed_at = table }
pub fn note_pointer_move() { @has_focus_moved_last = false }
pub fn focus_on(table: Int?) { (@focused_on, @has_focus_moved_last) = (table, true) }

pub fn call(made: Call) { play(:call(made)) }
pub fn set_running(should_run: Bool) { @is_running = should_run }
pub fn set_speed(chosen: Int) { @speed = chosen }

fn play(entry: Entry) {
  if @played.play(entry) { kept.save(@played) }
}

pub fn skip_to_closing() {
  @played.play_to_end()
  kept.save(@played)
}

pub fn next_minute() {
  @fraction = 0.0
  tick()
}

// Plays a minute, and announces any bad news that it brings.
fn tick() {
  known = @service.incidents.size
  play(:tick)
  bad = @service.incidents[known..].filter(news.is_bad)
  if not bad.is_empty() {
    toasts.show(bad.map(news.describe).join(" "), kind: :warning)
  }
}

task keep_time {
  run while @is_running and not @service.is_over()

  var last_frame = await Window.next_frame()
  loop {
    frame = await Window.next_frame()
    @fraction += min(frame - last_frame, longest_frame_ms) * F64(@speed) / real_ms_per_minute
    last_frame = frame
    if @fraction >= 1.0 {
      @fraction -= 1.0
      tick()
    }
  }
}
