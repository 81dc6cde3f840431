// Saving the board's wiring, so that no link, Refit or other tab loses one that hasn't been run.
import storage
import ./history
import ./rules/blueprint
import ./rules/shelf { Save, hold_on, spares_on }
import ./rules/wiring { Wiring }
import ./stored_shelf { stored_shelf }

live slot = storage.slot("wiring", blueprint.write(Wiring.straight_aim()))

// The wiring that was saved last in any tab, which the page opens with.
pub live last_saved = if @slot.found is some(text) { blueprint.parse(text) } else { none }

// The blueprint of this tab's own board, which it remembers across a link or a reload. It's none
// while nothing has been saved, since nobody has worked on the first cheetah.
var on_this_board = if @last_saved is none { none } else { Storage.get(:session, "board") }

live shelf = stored_shelf(on.outside_change: hear_other_tab())
live logged = history.book.entries.map(it => it.blueprint)

// What "Set aside" lists. After a save that failed, the wiring that was saved last is a spare too.
pub live spares = spares_on(
  @shelf.kept,
  if @shelf.has_failed { @on_this_board } else { @last_saved.map(blueprint.write) },
)

// The page will open with this wiring, unless the one that it saves over couldn't be kept.
pub fn save(wiring: Wiring, is_by_hand: Bool) {
  shelve(wiring, is_by_hand: is_by_hand)
  if not @shelf.has_failed { @slot.set(blueprint.write(wiring)) }
}

// Keeps the wiring that's now on this board, and any that it takes the place of.
pub fn shelve(wiring: Wiring, is_by_hand: Bool = false) {
  @slot.read_again()
  on_board = blueprint.write(wiring)
  change = Save {
    on_board,
    was_on_board: @on_this_board,
    is_by_hand,
    saved_over: @last_saved.map(blueprint.write),
    logged: @logged,
  }

  @shelf.apply(change.restock(@shelf.kept))
  _ = Storage.set(:session, "board", on_board)
  @on_this_board = on_board
}

fn hear_other_tab() {
  on_board = @on_this_board else return
  if hold_on(on_board, @logged, @shelf.kept) is some(restock) { @shelf.apply(restock) }
}
