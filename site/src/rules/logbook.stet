// The wirings that a player has tried, and how each did.
import json { Json }
import ./blueprint { parse, write }
import ./hunt { Hunt }
import ./score { Score }

const max_entries = 12

// A saved book that has counted past this starts again from 1, long before a number could overflow.
const max_number = 1_000_000_000

// `score` is the heats'. A save from before the herd has no `herd`, and gets one as it's read.
pub data Entry { number: Int, blueprint: Text, score: Score, herd: Score = Score {} }
pub Entry is Json

pub type Contest = heats | herd

pub fn Entry.score_in(self, contest: Contest) -> Score {
  if contest == :heats { @score } else { @herd }
}

// The oldest entry is first.
pub type Logbook { pub readonly entries: List<Entry> = [] }
  claim @entries.size <= 12
  // allow(slow-guard): a reader has already refused more than twelve entries.
  claim every later in 0..@entries.size {
    every earlier in 0..later {
      @entries[earlier].number < @entries[later].number
        and @entries[earlier].blueprint != @entries[later].blueprint
    }
  }

pub Logbook is Json

pub fn Logbook.new() -> Logbook { Logbook {} }

// Reads a saved book, leaving out any entry whose wires the board couldn't have made. A saved score
// may be damaged, or from another version of the page, so each wiring is run again.
pub fn Logbook.read(text: Str) -> Logbook? {
  claim if result is some(book) {
    every entry in book.entries { is_earned(entry) }
  }

  claim if json.try_decode<Logbook>(text) is some(saved) {
    result is some(book) and every entry in saved.entries {
      if is_as_written(entry.blueprint) {
        any kept in book.entries { kept.blueprint == entry.blueprint }
      }
    }
  }

  var book = try json.try_decode<Logbook>(text)
  book.entries.retain(entry => is_as_written(entry.blueprint))
  book.entries = book.entries.map(scored_afresh)
  if not book.entries.all(entry => 1 <= entry.number <= max_number) {
    book.entries =
      List.filled_by(book.entries.size, at => Entry { ..book.entries[at], number: at + 1 })
  }

  book
}

// Whether the entry's scores are the ones that its wires get.
spec fn is_earned(entry: Entry) -> Bool {
  parse(entry.blueprint) is some(wiring)
    and entry.score == Hunt.played_out(wiring).score()
    and entry.herd == Hunt.played_out(wiring).herd.score()
}

fn scored_afresh(entry: Entry) -> Entry {
  wiring = parse(entry.blueprint) else panic("an unreadable blueprint should have been left out")
  hunt = Hunt.played_out(wiring)
  Entry { ..entry, score: hunt.score(), herd: hunt.herd.score() }
}

fn is_as_written(blueprint: Str) -> Bool {
  parse(blueprint) is some(wiring) and write(wiring) == blueprint
}

// The earliest entry that no other beats. A run that tagged nobody isn't a best.
pub fn Logbook.best(self, contest: Contest) -> Entry? {
  claim (result is none) == every entry in @entries { entry.score_in(contest).tags <= 0 }
  claim if result is some(best) {
    any at in 0..@entries.size { @entries[at] == best and is_best(@entries, at, contest) }
  }

  @entries[try best_among(@entries, contest)]
}

spec fn is_best(entries: [Entry], at: Int, contest: Contest) -> Bool {
  require 0 <= at < entries.size

  score = entries[at].score_in(contest)
  score.tags > 0
    and (every earlier in 0..at { score.beats(entries[earlier].score_in(contest)) })
    and every later in at..entries.size { not entries[later].score_in(contest).beats(score) }
}

fn best_among(entries: [Entry], contest: Contest) -> Size? {
  claim (result is none) == every entry in entries { entry.score_in(contest).tags <= 0 }
  claim if result is some(best) { best < entries.size }
  claim every at in 0..entries.size { (result == at) == is_best(entries, at, contest) }

  if entries.is_empty() { return none }
  var leader: Size = 0
  for at, entry in entries {
    if entry.score_in(contest).beats(entries[leader].score_in(contest)) { leader = at }
  }

  if entries[leader].score_in(contest).tags > 0 { leader } else { none }
}

// This is the only way in, so an entry's wires and its scores are those of one finished hunt.
pub fn Logbook.record(edit self, hunt: Hunt) {
  claim if hunt.is_over() {
    any entry in @entries { is_of(entry, hunt) }
  } else {
    identical(self, old self)
  }

  claim every entry in @entries { (old @entries).has(entry) or is_of(entry, hunt) }

  // Each best stays until it's beaten.
  claim if old @best(:heats) is some(best) {
    @entries.has(best) or hunt.score().beats(best.score) or best.blueprint == write(hunt.wiring)
  }

  claim if old @best(:herd) is some(best) {
    @entries.has(best) or hunt.herd.score().beats(best.herd) or best.blueprint == write(hunt.wiring)
  }

  // No other run is lost while there's room, and a full book loses just one of its three oldest.
  spec is_new = every entry in old @entries { entry.blueprint != write(hunt.wiring) }
  claim every at, entry in old @entries {
    @entries.has(entry)
      or entry.blueprint == write(hunt.wiring)
      or (is_new and old @entries.size == 12 and at < 3)
  }

  claim @entries.size
    == if hunt.is_over() and is_new { min(old @entries.size + 1, 12) } else { old @entries.size }

  if hunt.is_over() { @enter(write(hunt.wiring), hunt.score(), hunt.herd.score()) }
}

spec fn is_of(entry: Entry, hunt: Hunt) -> Bool {
  entry.blueprint == write(hunt.wiring)
    and entry.score == hunt.score()
    and entry.herd == hunt.herd.score()
}

// A wiring always scores the same, so it's only entered once. A full book makes room by forgetting
// an entry.
fn Logbook.enter(edit self, blueprint: Str, score: Score, herd: Score) {
  if @entries.find_where(entry => entry.blueprint == blueprint) is some(at) {
    @entries[at] = Entry { ..@entries[at], score, herd }
    return
  }

  newest = Entry { number: (@entries.last()?.number else 0) + 1, blueprint, score, herd }
  if @entries.size == max_entries { _ = @entries.remove(entry_to_drop(@entries + [newest])) }
  @entries.push(newest)
}

// Where the oldest entry that's neither best is.
fn entry_to_drop(entries: [Entry]) -> Size {
  require entries.size >= 3

  claim result < 3 and not is_best(entries, result, :heats) and not is_best(entries, result, :herd)
  claim every at in 0..result { is_best(entries, at, :heats) or is_best(entries, at, :herd) }

  (heats, herd) = (best_among(entries, :heats), best_among(entries, :herd))
  if heats != 0 and herd != 0 { 0 } else if heats != 1 and herd != 1 { 1 } else { 2 }
}
