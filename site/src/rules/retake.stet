// The ways to open a service that has closed again, at an earlier moment.
import ./hindsight { TimedCall, closing_scores }
import ./sitting { Entry, Journal, Sitting }

// Opens after the first `position` entries of the journal, without the rest.
pub fn before(played: Sitting, position: Int) -> Sitting {
  claim result.journal.evening == played.journal.evening
    and result.journal.seed == played.journal.seed
  claim result.journal.entries == played.journal.entries[..position]
  claim if closing_scores(played.service) returns last { result.journal.last_score == last.points }

  journal = Journal {
    ..played.journal,
    entries: played.journal.entries[..position],
    last_score: closing_scores(played.service).points,
  }

  sitting.replay(journal) else panic("a journal played differently the second time")
}

// Opens as the minute begins, before any of its calls.
pub fn at_minute(played: Sitting, minute: Int) -> Sitting {
  require 0 <= minute < played.service.now()
  claim result.service.now() == minute and result.journal.entries.last() is not some(:call(_))
  claim has_led_to(result, played) and result.is_retake()

  var position = 0, now = 0
  while now < minute {
    invariant now == played.journal.entries[..position].count(entry => entry is :tick)
    invariant if now == minute and position > 0 { played.journal.entries[position - 1] is :tick }

    if played.journal.entries[position] is :tick { now += 1 }
    position += 1
  }

  before(played, position)
}

// Opens with a call just made.
pub fn after_press(played: Sitting, press: TimedCall) -> Sitting {
  claim result.journal.entries
    == played.journal.entries[..press.position] + [Entry.call(press.call)]
  claim result.is_retake()

  var opened = before(played, press.position)
  if not opened.play(:call(press.call)) { panic("that call had no button") }
  opened
}

// Whether playing on from one sitting could have made the other.
spec fn has_led_to(earlier: Sitting, later: Sitting) -> Bool {
  earlier.journal.evening == later.journal.evening
    and earlier.journal.seed == later.journal.seed
    and earlier.journal.entries.size <= later.journal.entries.size
    and earlier.journal.entries == later.journal.entries[..earlier.journal.entries.size]
}

// A retake has exactly the history that the service had at that moment.
pub proof fn opens_as_it_stood(moment: Sitting, played: Sitting) {
  claim if has_led_to(moment, played)
      and before(played, moment.journal.entries.size) returns opened {
    identical(opened.service, moment.service) and opened.is_retake()
  }
}
