// Which wirings have to be kept because they haven't been run. The logbook has no place for them.
import ./blueprint { parse }
import ./wiring { Wiring }

// A wiring is kept from the moment that it's `fitted`, so it needs no rescue when it's saved over.
// A change by hand lets it go, unless it's also kept because it was `replaced` on some board.
pub type Reason = fitted | replaced

pub data Kept { reason: Reason, blueprint: Text }

// A tab names each wiring that it adds or drops, and never writes the whole shelf, since it may not
// have heard what the others have put there.
pub data Restock { adds: List<Kept>, drops: List<Kept> }

// One tab's save of the wiring on its board. The one that it saves over may be another tab's.
pub data Save {
  on_board: Text,
  was_on_board: Text?,
  is_by_hand: Bool,
  saved_over: Text?,
  logged: List<Text>,
}

// `seen` is the shelf as this tab knows it, however far out of date.
pub fn Save.restock(self, seen: [Kept]) -> Restock {
  spec edited = if @is_by_hand { @was_on_board } else { none }

  // Nothing is lost: not the new wiring, the ones that it replaces, or any on the shelf.
  claim @logged.has(@on_board) or result.adds.has(Kept { reason: :fitted, blueprint: @on_board })
  claim if @was_on_board is some(blueprint) and not @is_by_hand and blueprint != @on_board {
    @logged.has(blueprint) or result.adds.has(Kept { reason: :replaced, blueprint })
  }

  claim if @saved_over is some(blueprint) and blueprint != edited {
    @logged.has(blueprint) or any kept in seen + result.adds { kept.blueprint == blueprint }
  }

  claim every gone in result.drops {
    @logged.has(gone.blueprint)
      or gone.blueprint == if gone.reason == :fitted { edited } else { some(@on_board) }
  }

  claim every gone in result.drops { not result.adds.has(gone) }

  // Nothing is made up, or kept for no reason.
  claim every kept in result.adds {
    not @logged.has(kept.blueprint)
      and (kept == Kept { reason: :fitted, blueprint: @on_board }
        or (kept.blueprint != edited
          and (kept.blueprint == @was_on_board or kept.blueprint == @saved_over)))
  }

  claim every kept in seen {
    if not result.drops.has(kept) {
      not @logged.has(kept.blueprint)
        and kept != Kept { reason: :replaced, blueprint: @on_board }
        and (kept.reason == :replaced or kept.blueprint != edited or kept.blueprint == @on_board)
    }
  }

  var adds = List<Kept>()

  // Whoever saved last should have shelved that wiring, but this tab only trusts what it has seen.
  if @saved_over is some(blueprint)
      and blueprint != @was_on_board
      and not seen.any(it => it.blueprint == blueprint) {
    adds.push(Kept { reason: :fitted, blueprint })
  }

  if @was_on_board is some(blueprint) and not @is_by_hand {
    adds.push(Kept { reason: :replaced, blueprint })
  }

  adds.push(Kept { reason: :fitted, blueprint: @on_board })
  Restock { adds: adds.filter(it => not @lets_go(it)), drops: seen.filter(it => @lets_go(it)) }
}

fn Save.lets_go(self, kept: Kept) -> Bool {
  if @logged.has(kept.blueprint) { return true }
  if kept.blueprint == @on_board { return kept.reason == :replaced }
  kept.reason == :fitted and @is_by_hand and kept.blueprint == @was_on_board
}

// Another tab that has this board's wiring lets it go when the player changes it there, so this tab
// has to put it back. The result is none if there's nothing to do.
pub fn hold_on(on_board: Text, logged: [Text], seen: [Kept]) -> Restock? {
  kept = Kept { reason: :fitted, blueprint: on_board }
  if logged.has(on_board) or seen.has(kept) { return none }
  Restock { adds: [kept], drops: [] }
}

// The spares are the wirings that "Set aside" lists, each once. The current one is on the shelf
// too, but it isn't a spare, since nothing has taken its place.
pub fn spares_on(shelf: [Kept], current: Text?) -> List<Wiring> {
  Set.of(shelf.map(it => it.blueprint)).filter(it => it != current).filter_map(it => parse(it))
}
