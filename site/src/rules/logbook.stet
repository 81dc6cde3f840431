// The wirings that a player has tried, and how each did.
import json { Json }
import ./hunt { Score }

const max_entries = 12

pub data Entry { number: Int, blueprint: Text, score: Score }
pub Entry is Json

// The oldest entry is first.
pub type Logbook { pub readonly entries: List<Entry> = [] }
pub Logbook is Json

pub fn Logbook.new() -> Logbook { Logbook {} }

// The earliest entry that no other beats.
pub fn Logbook.best(self) -> Entry? {
  @entries.first_where(entry => not @entries.any(other => other.score.beats(entry.score)))
}

// A wiring always scores the same, so it's only entered once. A full book makes room by forgetting
// its oldest entry that isn't the best.
pub fn Logbook.record(edit self, blueprint: Str, score: Score) {
  if @entries.any(entry => entry.blueprint == blueprint) { return }
  @entries.push(Entry { number: (@entries.last()?.number else 0) + 1, blueprint, score })
  if @entries.size > max_entries {
    oldest = if @best() == @entries[0] { 1 } else { 0 }
    _ = @entries.remove(oldest)
  }
}
