// The wirings that a player has tried, and how each did.
import json { Json }
import ./blueprint { parse, write }
import ./hunt { Hunt, Score }

const max_entries = 12

// A saved book that has counted past this starts again from 1, long before a number could overflow.
const max_number = 1_000_000_000

pub data Entry { number: Int, blueprint: Text, score: Score }
pub Entry is Json

// The oldest entry is first.
pub type Logbook { pub readonly entries: List<Entry> = [] }
  claim @entries.size <= 12
  // allow(slow-guard): a reader has already refused more than twelve entries.
  claim every later in 0..@entries.size {
    every earlier in 0..later {
      @entries[earlier].number < @entries[later].number
        and @entries[earlier].blueprint != @entries[later].blueprint
    }
  }

pub Logbook is Json

pub fn Logbook.new() -> Logbook { Logbook {} }

// Reads a saved book, leaving out any entry whose wires the board couldn't have made. A saved score
// may be damaged, or from another version of the page, so each wiring is run again.
pub fn Logbook.read(text: Str) -> Logbook? {
  claim if result is some(book) {
    every entry in book.entries { is_earned(entry) }
  }

  claim if json.try_decode<Logbook>(text) is some(saved) {
    result is some(book) and every entry in saved.entries {
      if is_as_written(entry.blueprint) {
        any kept in book.entries { kept.blueprint == entry.blueprint }
      }
    }
  }

  var book = try json.try_decode<Logbook>(text)
  book.entries.retain(entry => is_as_written(entry.blueprint))
  book.entries = book.entries.map(scored_afresh)
  if not book.entries.all(entry => 1 <= entry.number <= max_number) {
    book.entries =
      List.filled_by(book.entries.size, at => Entry { ..book.entries[at], number: at + 1 })
  }

  book
}

// Whether the entry's score is the one that its wires get.
spec fn is_earned(entry: Entry) -> Bool {
  parse(entry.blueprint) is some(wiring) and entry.score == Hunt.played_out(wiring).score()
}

fn scored_afresh(entry: Entry) -> Entry {
  wiring = parse(entry.blueprint) else panic("an unreadable blueprint should have been left out")
  Entry { ..entry, score: Hunt.played_out(wiring).score() }
}

fn is_as_written(blueprint: Str) -> Bool {
  parse(blueprint) is some(wiring) and write(wiring) == blueprint
}

// The earliest entry that no other beats.
pub fn Logbook.best(self) -> Entry? {
  claim (result is none) == @entries.is_empty()
  claim if result is some(best) {
    @entries.has(best) and every other in @entries { not other.score.beats(best.score) }
  }

  var leader = try @entries.first()
  for entry in @entries {
    if entry.score.beats(leader.score) { leader = entry }
  }

  leader
}

// This is the only way in, so an entry's wires and its score are those of one finished hunt.
pub fn Logbook.record(edit self, hunt: Hunt) {
  claim if hunt.is_over() {
    any entry in @entries {
      entry.blueprint == write(hunt.wiring) and entry.score == hunt.score()
    }
  } else {
    identical(self, old self)
  }

  claim every entry in @entries {
    (old @entries).has(entry)
      or (entry.blueprint == write(hunt.wiring) and entry.score == hunt.score())
  }

  claim if old @best() is some(best) {
    @entries.has(best) or hunt.score().beats(best.score) or best.blueprint == write(hunt.wiring)
  }

  // No other run is lost while there's room, and a full book loses just one of its two oldest.
  spec is_new = every entry in old @entries { entry.blueprint != write(hunt.wiring) }
  claim every at, entry in old @entries {
    @entries.has(entry)
      or entry.blueprint == write(hunt.wiring)
      or (is_new and old @entries.size == 12 and at < 2)
  }

  claim @entries.size >= old @entries.size

  if hunt.is_over() { @enter(write(hunt.wiring), hunt.score()) }
}

// A wiring always scores the same, so it's only entered once. A full book makes room by forgetting
// its oldest entry that isn't the best.
fn Logbook.enter(edit self, blueprint: Str, score: Score) {
  spec is_new = every entry in old @entries { entry.blueprint != blueprint }
  claim any entry in @entries { entry.blueprint == blueprint and entry.score == score }
  claim @entries.size == if is_new { min(old @entries.size + 1, 12) } else { old @entries.size }

  // No other entry is made up or altered, and none is lost while there's room.
  claim every entry in @entries { entry.blueprint == blueprint or (old @entries).has(entry) }
  claim if not is_new or old @entries.size < 12 {
    every entry in old @entries { entry.blueprint == blueprint or @entries.has(entry) }
  }

  // The best stays until it's beaten, and only one of the two oldest can go.
  claim if old @best() is some(best) {
    best.blueprint == blueprint or score.beats(best.score) or @entries.has(best)
  }

  claim every at, entry in old @entries { at < 2 or not is_new or @entries.has(entry) }

  if @entries.find_where(entry => entry.blueprint == blueprint) is some(at) {
    @entries[at].score = score
    return
  }

  number = (@entries.last()?.number else 0) + 1
  if @entries.size == max_entries {
    is_oldest_best = @best() == @entries[0] and not score.beats(@entries[0].score)
    _ = @entries.remove(if is_oldest_best { 1 } else { 0 })
  }

  @entries.push(Entry { number, blueprint, score })
}
