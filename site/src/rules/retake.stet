// The ways to open a service that has closed again, at an earlier moment.
import ./hindsight { TimedCall, closing_scores }
import ./sitting { Journal, Sitting }

// Opens after the first `position` entries of the journal, without the rest.
pub fn before(played: Sitting, position: Int) -> Sitting {
  journal = Journal {
    ..played.journal,
    entries: played.journal.entries[..position],
    last_score: closing_scores(played.service).points,
  }

  sitting.replay(journal) else panic("a journal played differently the second time")
}

// Opens as the minute begins, before any of its calls.
pub fn at_minute(played: Sitting, minute: Int) -> Sitting {
  require 0 <= minute < played.service.now()

  var position = 0, now = 0
  while now < minute {
    if played.journal.entries[position] is :tick { now += 1 }
    position += 1
  }

  before(played, position)
}

// Opens with a call just made.
pub fn after(played: Sitting, press: TimedCall) -> Sitting {
  var opened = before(played, press.position)
  if not opened.play(:call(press.call)) { panic("that call had no button") }
  opened
}
