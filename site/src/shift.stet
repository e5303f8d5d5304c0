// The service that's being played, and the clock that drives it.
import ./announcements
import ./kept
import ./rules/evening { Evening }
import ./rules/service { Call }
import ./rules/sitting { Entry, Seed, Sitting }
import ./spotlight

const real_ms_per_minute = 4000.0

// A hidden tab gets no frames, so a longer gap than this counts as a pause.
const longest_frame_ms = 250.0

pub var played = Sitting(:early, Evening.early.seed)
pub live tonight = @played.journal.evening
pub live seed = @played.journal.seed
pub live service = @played.service

pub var is_at_work = false
pub var is_running = false
pub var speed = 1

// How much of the current minute has gone, from 0 to 1. Only the animations use it.
pub var fraction = 0.0

task reopen {
  @played = kept.reopen() else return
  @is_at_work = true
}

pub fn begin(chosen: Evening, guests_seed: Seed) { open(Sitting(chosen, guests_seed)) }

pub fn open_retake(take retaken: Sitting) {
  announcements.dismiss_toasts()
  open(retaken)
}

fn open(take opened: Sitting) {
  @played = opened
  kept.save(@played)
  @is_at_work = true
  @is_running = false
  @fraction = 0.0
  spotlight.clear()
}

pub fn go_home() {
  (@is_at_work, @is_running) = (false, false)
  kept.forget()
}

pub fn call(made: Call) { play(:call(made)) }
pub fn set_running(should_run: Bool) { @is_running = should_run }
pub fn set_speed(chosen: Int) { @speed = chosen }

fn play(entry: Entry) {
  if @played.play(entry) { kept.save(@played) }
}

pub fn skip_to_closing() {
  @played.play_to_end()
  kept.save(@played)
}

pub fn next_minute() {
  @fraction = 0.0
  tick()
}

fn tick() {
  known = @service.incidents.size
  play(:tick)
  announcements.tell_bad_news(@service.incidents[known..])
}

task keep_time {
  run while @is_running and not @service.is_over()

  var last_frame = await Window.next_frame()
  loop {
    frame = await Window.next_frame()
    @fraction += min(frame - last_frame, longest_frame_ms) * F64(@speed) / real_ms_per_minute
    last_frame = frame
    if @fraction >= 1.0 {
      @fraction -= 1.0
      tick()
    }
  }
}
