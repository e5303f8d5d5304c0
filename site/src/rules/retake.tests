import ./advice
import ./evening { Evening }
import ./samples { played_with, random_moments, skip_from }
import ./sitting { Seed }

test "a retake is the service as it stood, before any call or at any minute" (
  evening: Evening,
  seed: Seed,
  pick: u16,
) {
  set_time_limit(120s)
  moments = random_moments(evening, seed)
  played = moments[moments.size - 1]
  position = Int(pick) % played.journal.entries.size
  expect before(played, position).service == moments[position].service

  minute = Int(pick) % played.service.now()
  opened = at_minute(played, minute)
  expect opened.service == moments.first_where(it => it.service.now() == minute)?.service
  expect opened.journal.last_score == skip_from(played).0
  expect Sitting.from_text(opened.to_text()) == opened
}

test "trying the better call and skipping to closing scores what was promised" (seed: Seed) {
  set_time_limit(120s)
  played = random_moments(:early, seed).last() else panic("no moments")
  if advice.better_call(played) is some(found) {
    opened = after_press(played, found.press)
    expect opened.service.now() == found.press.minute and skip_from(opened).0 == found.outlook
  }
}

test "a retake of a retake is compared with the retake" {
  var second =
    after_press(played_with(:early, []), TimedCall { position: 20, minute: 20, call: :rush(5) })
  second.play_to_end()
  expect second.journal.last_score == 84 and at_minute(second, 0).journal.last_score == 95
}
