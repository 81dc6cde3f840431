import ./helpers { wired }
import ./wiring { Wire, Wiring }

const no_tags = Score {}

test "a hunt is entered once it has been run, and not while it's at its marks" {
  var book = Logbook()
  book.record(Hunt(Wiring.straight_aim()))
  expect book.entries.is_empty()
  book.record(Hunt.played_out(Wiring.straight_aim()))
  (score, herd) = (Score { tags: 1, ticks: 214 }, Score { tags: 2, ticks: 367 })
  expect book.entries == [Entry { number: 1, blueprint: "bearing.steering.100.5", score, herd }]
}

test "a full book keeps its best entry and the latest ones" {
  var book = Logbook()
  for run in 1..=20 {
    book.enter("wiring {run}", Score { tags: if run == 2 { 5 } else { 1 } }, no_tags)
  }

  expect book.entries.map(it => it.number) == [2, 10, 11, 12, 13, 14, 15, 16, 17, 18, 19, 20]
}

test "no tagging score that was ever recorded beats either best" (scores: List<(Score, Score)>) {
  var book = Logbook()
  for run, (heats, herd) in scores { book.enter("wiring {run}", heats, herd) }
  for (heats, herd) in scores {
    if heats.tags > 0 {
      expect book.best(:heats) is some(best) and not heats.beats(best.score)
    }

    if herd.tags > 0 {
      expect book.best(:herd) is some(best) and not herd.beats(best.herd)
    }
  }
}

// Run 1 is the best for the heats, and run 2 for the herd.
fn full_book() -> Logbook {
  var book = Logbook()
  for run in 1..=12 {
    (heats, herd) = (if run == 1 { 4 } else { 1 }, if run == 2 { 4 } else { 1 })
    book.enter("wiring {run}", Score { tags: heats }, Score { tags: herd })
  }

  book
}

test "a full book drops its oldest run that's neither best, once the new run is counted" {
  (heats, herd, dropped) = each((1, 1, 3), (4, 4, 3), (5, 1, 1), (1, 5, 2), (5, 5, 1))
  var book = full_book()
  book.enter("newest", Score { tags: heats }, Score { tags: herd })
  expect book.entries.map(it => it.number)
    == List.filled_by(13, at => at + 1).filter(it => it != dropped)
}

test "a run that tagged nobody isn't a best, and isn't kept as one" {
  var book = Logbook()
  for run in 1..=13 { book.enter("wiring {run}", no_tags, no_tags) }
  expect book.best(:heats) is none and book.best(:herd) is none and book.entries[0].number == 2
}

test "the earlier of two equal runs is the best, and the oldest goes once it's beaten" {
  var book = Logbook()
  for run in 1..=13 {
    book.enter("wiring {run}", Score { tags: 1, ticks: 200 }, no_tags)
  }

  expect book.best(:heats)?.number == 1 and book.entries[1].number == 3
  book.enter("quicker", Score { tags: 1, ticks: 199 }, no_tags)
  expect book.best(:heats)?.number == 14 and book.entries[0].number == 3
}

test "running a wiring again puts a wrong score right, and keeps its place" {
  var book = Logbook()
  book.enter("first", Score { tags: 5, ticks: 500 }, no_tags)
  book.enter("second", Score { tags: 2, ticks: 400 }, no_tags)
  book.enter("first", Score { tags: 1, ticks: 214 }, no_tags)
  expect book.entries.map(it => (it.number, it.score.tags)) == [(1, 1), (2, 2)]
}

fn run_of(number: Int, blueprint: Str, tags: Int = 1, ticks: Int = 214) -> Entry {
  herd = if tags == 0 { Score {} } else { Score { tags: 2, ticks: 367 } }
  Entry { number, blueprint, score: Score { tags, ticks }, herd }
}

fn saved(entries: List<Entry>) -> Text { "\{\"entries\":{json.encode(entries)}}" }

test "a book of real runs reads back as it was saved" (wires: List<Wire>) {
  var book = Logbook()
  book.record(Hunt.played_out(wired(wires.map(it => Wire {
    ..it,
    strength: it.strength / 10 * 10,
  }))))

  expect Logbook.read(json.encode(book)) == book
}

test "a saved book isn't read if it's cut short, too long, out of order or has a run twice" {
  thirteen = List.filled_by(13, at => run_of(at + 1, "size.speed.{at * 10}.5"))
  twelve = saved(thirteen[..12])
  expect Logbook.read(twelve)?.entries.size == 12

  text = each(
    twelve.first_bytes(200),
    saved(thirteen),
    saved([run_of(2, ""), run_of(1, "size.speed.10.5")]),
    saved([run_of(1, ""), run_of(1, "size.speed.10.5")]),
    saved([run_of(1, ""), run_of(2, "")]),
  )
  expect Logbook.read(text) is none
}

test "an entry whose wires the board couldn't have made is left out, and the others are kept" {
  damaged = run_of(4, each("smell.tail.100.5", "size.speed.10.5~bearing.steering.100.5"))
  (before, after) = (run_of(3, "bearing.steering.100.5"), run_of(5, "", tags: 0, ticks: 0))
  expect Logbook.read(saved([before, damaged, after]))?.entries == [before, after]
}

test "a wrong saved score is put right, however wrong it is" {
  (tags, ticks) =
    each((7, 214), (-1, 214), (Int.max_value(), 214), (1, -1), (1, 501), (6, 0), (1, 213))
  damaged = run_of(4, "bearing.steering.100.5", tags: tags, ticks: ticks)
  expect Logbook.read(saved([damaged]))?.entries == [run_of(4, "bearing.steering.100.5")]
}

test "a herd's score that's missing, as in an old save, or wrong, is the one that the wires earn" {
  herd = each("", `,"herd":{"tags":6,"ticks":1}`)
  entry = `{"number":4,"blueprint":"bearing.steering.100.5","score":{"tags":1,"ticks":214}` + herd
  expect Logbook.read(`{"entries":[` + entry + "}]}")?.entries
    == [run_of(4, "bearing.steering.100.5")]
}

test "a book with an absurd run number is numbered again, and can still be added to" {
  number = each(Int.max_value(), 0, -7)
  var book = Logbook.read(saved([run_of(number, "")])) else panic("it should be readable")
  book.enter("size.speed.10.5", no_tags, no_tags)
  expect book.entries.map(it => it.number) == [1, 2]
}
