// The proof that a save, a link or a logbook's entry gives back the wires that it was made from.
part of blueprint

pub proof fn reads_back(wiring: Wiring) {
  require every wire in wiring.wires { wire.strength % 10 == 0 }

  claim parse(write(wiring)) is some(found)
    and is_permutation(found.wires, wiring.wires)
    and found.focus == wiring.focus
    and found.searches == wiring.searches

  spec sorted = in_order(wiring)
  if sorted.size > 0 {
    is_spelled(sorted)
    prove fits_the_board(sorted)
  }
}

proof fn is_spelled(wires: [Wire]) {
  require 1 <= wires.size <= 6

  claim spells(wires.map(spelling).join("~").parts('~'), wires)

  spec last = wires[wires.size - 1]
  spec rest = wires[..wires.size - 1]
  prove not spelling(last).has('~')
  if rest.size > 0 { is_spelled(rest) }
}
