// Which wirings have to be kept because they haven't been run. The logbook has no place for them.

// A wiring is kept from the moment that it's `fitted`, so it needs no rescue when it's saved over.
// A change by hand lets it go, unless it's also kept because it was `replaced` on some board.
pub type Reason = fitted | replaced

pub data Spare { reason: Reason, blueprint: Text }

// One tab's save of `fitted`. `held` was on its board until now, and `latest` is what it saves
// over, which may be another tab's.
pub data Save { fitted: Text, held: Text?, is_by_hand: Bool, latest: Text?, logged: List<Text> }

// A tab names each spare that it adds or drops, and never writes the whole shelf, since it may not
// have heard what the others have put there.
pub data Restock { adds: List<Spare>, drops: List<Spare> }

// `seen` is the shelf as this tab knows it, however far out of date.
pub fn Save.restock(self, seen: [Spare]) -> Restock {
  spec edited = if @is_by_hand { @held } else { none }

  // Nothing is lost: not the new wiring, the ones that it replaces, or any on the shelf.
  claim @logged.has(@fitted) or result.adds.has(Spare { reason: :fitted, blueprint: @fitted })
  claim if @held is some(blueprint) and not @is_by_hand and blueprint != @fitted {
    @logged.has(blueprint) or result.adds.has(Spare { reason: :replaced, blueprint })
  }

  claim if @latest is some(blueprint) and blueprint != edited {
    @logged.has(blueprint) or any kept in seen + result.adds { kept.blueprint == blueprint }
  }

  claim every gone in result.drops {
    @logged.has(gone.blueprint)
      or gone.blueprint == if gone.reason == :fitted { edited } else { some(@fitted) }
  }

  claim every gone in result.drops { not result.adds.has(gone) }

  // Nothing is made up, or kept for no reason.
  claim every kept in result.adds {
    not @logged.has(kept.blueprint)
      and (kept == Spare { reason: :fitted, blueprint: @fitted }
        or (kept.blueprint != edited and (kept.blueprint == @held or kept.blueprint == @latest)))
  }

  claim every kept in seen {
    if not result.drops.has(kept) {
      not @logged.has(kept.blueprint)
        and kept != Spare { reason: :replaced, blueprint: @fitted }
        and (kept.reason == :replaced or kept.blueprint != edited or kept.blueprint == @fitted)
    }
  }

  var adds = List<Spare>()

  // An older version of the page saved its wiring without putting it on the shelf.
  if @latest is some(blueprint)
      and blueprint != @held
      and not seen.any(it => it.blueprint == blueprint) {
    adds.push(Spare { reason: :fitted, blueprint })
  }

  if @held is some(blueprint) and not @is_by_hand {
    adds.push(Spare { reason: :replaced, blueprint })
  }

  adds.push(Spare { reason: :fitted, blueprint: @fitted })
  Restock { adds: adds.filter(it => not @lets_go(it)), drops: seen.filter(it => @lets_go(it)) }
}

fn Save.lets_go(self, spare: Spare) -> Bool {
  if @logged.has(spare.blueprint) { return true }
  if spare.blueprint == @fitted { return spare.reason == :replaced }
  spare.reason == :fitted and @is_by_hand and spare.blueprint == @held
}
