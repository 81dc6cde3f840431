// Wirings that were saved over before they'd been run. The logbook has no place for them.
import json { Json }

pub type Shelf { pub readonly blueprints: List<Text> = [] }
pub Shelf is Json

pub fn Shelf.new() -> Shelf { Shelf {} }

// Takes in the blueprint that's being saved over. One that's `accounted_for` needs no place here.
pub fn Shelf.restock(edit self, replaced: Text?, accounted_for: [Text]) {
  // Nothing is lost.
  claim every kept in old @blueprints { @blueprints.has(kept) or accounted_for.has(kept) }
  claim if replaced is some(kept) { @blueprints.has(kept) or accounted_for.has(kept) }

  // Nothing is made up, or kept for no reason.
  claim every kept in @blueprints {
    ((old @blueprints).has(kept) or kept == replaced) and not accounted_for.has(kept)
  }

  if replaced is some(newest) and not @blueprints.has(newest) { @blueprints.push(newest) }
  @blueprints.retain(it => not accounted_for.has(it))
}

test "a shelf keeps its order, and has each blueprint once" {
  var shelf = Shelf()
  for replaced in ["a", "b", "c", "a"] { shelf.restock(replaced, ["b"]) }
  expect shelf.blueprints == ["a", "c"]
}
