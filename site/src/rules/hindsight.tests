import ./evening { Evening }
import ./samples { played_with, random_moments, skip_from }
import ./sitting { Seed }

fn figures(evening: Evening, calls: [(Int, Call)]) -> List<(Int, List<(Int, Int)>)> {
  worths(played_with(evening, calls))
    .map(worth => (worth.points, worth.tables.map(it => (it.table, it.points))))
}

test "an evening that's left alone has no worths" {
  expect figures(:early, []) == []
  expect outlook(Evening.early.open(7)).points == 84
}

test "a call's worth depends on the calls before it, even in the same minute" {
  rush: (Int, Call) = (20, :rush(5))
  hold: (Int, Call) = (20, :hold(4, true))
  expect figures(:early, [rush, hold]) == [(11, [(5, 36), (6, 27)]), (-2, [(4, -12)])]
  expect figures(:early, [hold, rush]) == [(9, [(4, -12), (5, 36), (6, 27)]), (0, [])]
}

test "a call that's worth nothing may still move points between tables" {
  found = figures(:short_grill, [(0, :sell_out(:steak)), (20, :put_back(:steak))])
  expect found.map(it => it.0) == [10, 0]
  expect found[1].1 == [(5, -9), (6, 8), (8, -6), (9, 1), (10, 5)]
}

test "a worth is the change in what skipping to closing would score" (
  evening: Evening,
  seed: Seed,
) {
  set_time_limit(120s)
  moments = random_moments(evening, seed)
  played = moments[moments.size - 1]
  var expected = List<Scores>()
  for i, entry in played.journal.entries {
    if entry is :tick { continue }
    (before, after) = (skip_from(moments[i]), skip_from(moments[i + 1]))
    var tables = List<TablePoints>()
    for table in 1..=evening.tables {
      points =
        (after.1.get(table) else panic("no table")) - (before.1.get(table) else panic("no table"))
      if points != 0 { tables.push(TablePoints { table, points }) }
    }

    expected.push(Scores { points: after.0 - before.0, tables })
  }

  expect worths(played) == expected
  expect expected.sum(it => it.points) == skip_from(played).0 - skip_from(moments[0]).0
}
