// A service, with a journal of all that has been done to it. There's no chance in a service, so its
// journal is enough to make it again.
import json { Json }
import ./evening { Evening }
import ./service { Call, Service, closes_as }

pub const seed_count = 1_000_000
pub type Seed = Int where 0 <= it < seed_count

pub type Entry = tick | call(Call)

pub type Score = Int where 0 <= it <= 100

pub data Journal {
  evening: Evening,
  seed: Seed,
  entries: List<Entry>,
  // In a retake, the score of the service that it was directly taken from.
  last_score: Score? = none,
}

pub Journal is Json { is_saved = true }

pub type Sitting { pub readonly journal: Journal, pub readonly service: Service }
  // Nothing happens to the service that its journal leaves out, or has in another order.
  claim identical(outcome(@journal.evening, @journal.seed, @journal.entries), some(@service))
  claim @service.now() == @journal.entries.count(entry => entry is :tick)

pub spec fn outcome(evening: Evening, seed: Seed, entries: [Entry]) -> Service? {
  last = entries.last() else return opened(evening, seed)
  after_entry(try outcome(evening, seed, entries[..entries.size - 1]), last)
}

// Only the claims use these two. To a proof, their results are none if they don't return.
fn opened(evening: Evening, seed: Seed) -> Service? { evening.open(seed) }

pub fn after_entry(service: Service, entry: Entry) -> Service? {
  if not makes_sense(entry, service) { return none }
  var next = copy service
  match entry {
    :tick => next.tick()
    :call(call) => next.answer(call)
  }

  next
}

pub fn Sitting.new(evening: Evening, seed: Seed, last_score: Score? = none) -> Sitting {
  Sitting {
    journal: Journal { evening, seed, entries: [], last_score },
    service: evening.open(seed),
  }
}

pub fn Sitting.is_retake(self) -> Bool { @journal.last_score is not none }

// Plays a minute or answers a call, and writes it down, unless it makes no sense at this point.
pub fn Sitting.play(edit self, entry: Entry) -> Bool {
  claim result == makes_sense(entry, old @service)
  claim if result {
    identical(after_entry(old @service, entry), some(@service))
  } else {
    identical(self, old self)
  }

  if not makes_sense(entry, @service) { return false }
  match entry {
    :tick => @service.tick()
    :call(call) => @service.answer(call)
  }

  @journal.entries.push(entry)
  true
}

pub fn Sitting.play_to_end(edit self) {
  claim closes_as(old @service, @service)

  while @play(:tick) {
    invariant every closed: Service {
      if closes_as(@service, closed) { closes_as(old @service, closed) }
    }
  }
}

// Nothing happens after closing. A call may come too late, but not before there's a button for it.
// A fire that would start nothing is left out, so that the report never lists it as made.
fn makes_sense(entry: Entry, service: Service) -> Bool {
  not service.is_over() and match entry {
    :call(:rush(some(table)) | :hold(table, _) | :send_now(table, _)) =>
      service.parties.any(it => it.table == table and it.arrives_at <= service.now())
    :call(:drop(id)) => service.kitchen.plates.get(id)?.started_at is not none
    :call(:fire(id)) => service.can_fire(id)
    :call(:rush(none) | :sell_out(_) | :put_back(_)) | :tick => true
  }
}

pub fn Sitting.to_text(self) -> Text { json.encode(@journal) }

// Returns none if the text is unreadable, or no service could have had that journal.
pub fn Sitting.from_text(text: Str) -> Sitting? { replay(try json.try_decode<Journal>(text)) }

pub fn replay(journal: Journal) -> Sitting? {
  claim if result is some(sitting) {
    identical(sitting.journal, journal)
  } else {
    outcome(journal.evening, journal.seed, journal.entries) is none
  }

  var sitting = Sitting(journal.evening, journal.seed, last_score: journal.last_score)
  for i, entry in journal.entries {
    invariant sitting.journal.entries == journal.entries[..i]

    proof nonsense_stays_nonsense(journal.evening, journal.seed, journal.entries, i + 1)
    if not sitting.play(entry) { return none }
  }

  sitting
}

// Reloading never changes a service, at any moment and any number of times.
pub proof fn reopens_as_it_was(sitting: Sitting) {
  claim if Sitting.from_text(sitting.to_text()) returns reopened {
    identical(reopened, some(sitting))
  }
}

proof fn nonsense_stays_nonsense(evening: Evening, seed: Seed, entries: [Entry], count: Int) {
  require 0 <= count <= entries.size
  claim if outcome(evening, seed, entries[..count]) is none {
    outcome(evening, seed, entries) is none
  }

  if count < entries.size {
    nonsense_stays_nonsense(evening, seed, entries[..entries.size - 1], count)
  }
}
