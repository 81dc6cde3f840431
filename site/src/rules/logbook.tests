test "a full book keeps its best entry and the latest ones" {
  var book = Logbook()
  for run in 1..=20 {
    book.record("wiring {run}", Score { tags: if run == 2 { 5 } else { 1 } })
  }

  expect book.entries.map(it => it.number) == [2, 10, 11, 12, 13, 14, 15, 16, 17, 18, 19, 20]
}

test "no score that was ever recorded beats the book's best" (scores: List<Score>) {
  var book = Logbook()
  for run, score in scores { book.record("wiring {run}", score) }
  expect scores.all(score => book.best() is some(best) and not score.beats(best.score))
}
