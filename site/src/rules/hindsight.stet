// What each of the expediter's calls turned out to be worth, found by playing the evening out from
// just before it and just after it.
import ./review
import ./service { Call, Service, closes_as, closes_one_way }
import ./sitting { Sitting }

pub data TablePoints { key table: Int, points: Int }

// The evening's score, and each table's own in order. It's also the difference between two of
// those.
pub data Scores { points: Int, tables: List<TablePoints> }

pub fn closing_scores(closed: Service) -> Scores {
  reviews = review.reviews(closed)
  Scores {
    points: review.mean_score(reviews) else panic("no table has finished"),
    tables: reviews.map(it => TablePoints { table: it.party.table, points: it.score() }),
  }
}

// Returns the scores that the report would give if no more calls were made.
pub fn outlook(service: Service) -> Scores {
  claim has_outlook(service, result.points)

  var closed = copy service
  closed.play_to_end()
  closing_scores(closed)
}

pub spec fn has_outlook(service: Service, points: Int) -> Bool {
  any closed: Service { closes_as(service, closed) and score_of(closed) == points }
}

pub proof fn has_one_outlook() {
  claim every service: Service {
    every one: Service {
      every points: Int {
        if closes_as(service, one) and has_outlook(service, points) { score_of(one) == points }
      }
    }
  }

  prove every service: Service {
    every one: Service {
      every other: Service {
        if closes_as(service, one) and closes_as(service, other) { identical(one, other) }
      }
    }
  } by {
    closes_one_way(service, one, other)
  }
}

// Only the claims use this. To a proof, its result is none if it doesn't return.
fn score_of(closed: Service) -> Int? { closing_scores(closed).points }

// Leaves out the tables whose score is the same in both.
fn Scores.less(self, before: Scores) -> Scores {
  changes = List.filled_by(@tables.size, i => TablePoints {
    table: @tables[i].table,
    points: @tables[i].points - before.tables[i].points,
  })

  Scores { points: @points - before.points, tables: changes.filter(it => it.points != 0) }
}

// Returns the worth of each call, in the order that they were made.
pub fn worths(played: Sitting) -> List<Scores> {
  // They add up exactly to her score less the left-alone score.
  claim if played.service.is_over()
      and played.journal.evening.open(played.journal.seed) returns opening
      and outlook(opening) returns alone
      and closing_scores(played.service) returns hers {
    result.sum(worth => worth.points) == hers.points - alone.points
  }

  claim result.size == played.journal.entries.count(entry => entry is :call(_))

  var sitting = Sitting(played.journal.evening, played.journal.seed)
  var before = outlook(sitting.service), found = List<Scores>()
  proof has_one_outlook()
  spec first = before.points
  for i, entry in played.journal.entries {
    invariant sitting.journal.evening == played.journal.evening
      and sitting.journal.seed == played.journal.seed
    invariant sitting.journal.entries == played.journal.entries[..i]
    invariant has_outlook(sitting.service, before.points)
    invariant found.sum(worth => worth.points) == before.points - first

    if not sitting.play(entry) { panic("a journal played differently the second time") }

    // A minute that passes leaves the outlook as it was.
    if entry is :tick { continue }
    after = outlook(sitting.service)
    found.push(after.less(before))
    before = after
  }

  prove identical(sitting.service, played.service)
  prove if played.service.is_over() { closes_as(played.service, played.service) }
  prove if played.service.is_over() { score_of(played.service) == before.points }
  found
}

// A call at its moment, which is after `position` entries of a journal.
pub data TimedCall { key position: Int, minute: Int, call: Call }

pub fn calls_made(played: Sitting) -> List<TimedCall> {
  var minute = 0, made = List<TimedCall>()
  for position, entry in played.journal.entries {
    match entry {
      :tick => minute += 1
      :call(call) => made.push(TimedCall { position, minute, call })
    }
  }

  made
}

// Returns the table that the latest rush before a moment was for, unless it was called off.
pub fn rushed_before(played: Sitting, position: Int) -> Int? {
  for entry in reverse played.journal.entries[..position] {
    if entry is :call(:rush(table)) { return table }
  }

  none
}
