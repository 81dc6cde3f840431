import ./wiring { Wiring }

test "a hunt is entered once it has been run, and not while it's at its marks" {
  var book = Logbook()
  book.record(Hunt(Wiring.straight_aim()))
  expect book.entries.is_empty()
  book.record(Hunt.played_out(Wiring.straight_aim()))
  score = Score { tags: 1, ticks: 214 }
  expect book.entries == [Entry { number: 1, blueprint: "bearing.steering.100.5", score }]
}

test "a full book keeps its best entry and the latest ones" {
  var book = Logbook()
  for run in 1..=20 {
    book.enter("wiring {run}", Score { tags: if run == 2 { 5 } else { 1 } })
  }

  expect book.entries.map(it => it.number) == [2, 10, 11, 12, 13, 14, 15, 16, 17, 18, 19, 20]
}

test "no score that was ever recorded beats the book's best" (scores: List<Score>) {
  var book = Logbook()
  for run, score in scores { book.enter("wiring {run}", score) }
  expect scores.all(score => book.best() is some(best) and not score.beats(best.score))
}

test "the earlier of two equal runs is the best, and the oldest goes once it's beaten" {
  var book = Logbook()
  for run in 1..=13 { book.enter("wiring {run}", Score { tags: 1, ticks: 200 }) }
  expect book.best()?.number == 1 and book.entries[1].number == 3
  book.enter("quicker", Score { tags: 1, ticks: 199 })
  expect book.best()?.number == 14 and book.entries[0].number == 3
}

test "running a wiring again puts a wrong score right, and keeps its place" {
  var book = Logbook()
  book.enter("first", Score { tags: 5, ticks: 500 })
  book.enter("second", Score { tags: 2, ticks: 400 })
  book.enter("first", Score { tags: 1, ticks: 214 })
  expect book.entries.map(it => (it.number, it.score.tags)) == [(1, 1), (2, 2)]
}
