import ./helpers { wired }

test "a blueprint reads back as the same wires and switches" (
  wires: List<Wire>,
  focus: Focus,
  searches: Bool,
) {
  wiring = wired(wires.map(wire => Wire { ..wire, strength: wire.strength / 10 * 10 }))
    .with_focus(focus)
    .with_search(searches)
  read_back = parse(write(wiring)) else panic("it should be readable")
  expect read_back.wires.size == wiring.wires.size and read_back.focus == focus
  expect read_back.searches == searches
  expect wiring.wires.all(wire => read_back.wires.has(wire))
  expect write(wired(wiring.wires.reversed()).with_focus(focus).with_search(searches))
    == write(wiring)
}

test "a blueprint with no focus means Nearest, and any other focus goes first" {
  (text, wiring) = each(
    ("bearing.steering.100.5", Wiring.straight_aim()),
    ("locked_on~bearing.steering.100.5", Wiring.straight_aim().with_focus(:locked_on)),
    ("straight_ahead", Wiring().with_focus(:straight_ahead)),
  )
  expect parse(text) == wiring and write(wiring) == text
}

test "Search is off unless a blueprint says so, after any focus" {
  searcher = Wiring.straight_aim().with_search(true)
  (text, wiring) = each(
    ("search~bearing.steering.100.5", searcher),
    ("locked_on~search~bearing.steering.100.5", searcher.with_focus(:locked_on)),
    ("search", Wiring().with_search(true)),
    ("straight_ahead~search", Wiring().with_focus(:straight_ahead).with_search(true)),
  )
  expect parse(text) == wiring and write(wiring) == text
}

test "a blueprint can't make a cheetah that the board couldn't" {
  seven =
    Signal.all.map(it => "{it.name}.tail.10.5").join("~") + "~size.speed.10.5~drift.speed.10.5"
  text = each(
    "drift.tail.210.5",
    "drift.tail.105.5",
    "drift.tail.100.0",
    "drift.tail.100",
    "smell.tail.100.5",
    "drift.tail.100.5~drift.tail.100.5",
    "locked~drift.tail.100.5",
    "locked_on~straight_ahead",
    "locked_on~drift.tail.100",
    "search~search",
    "search~drift.tail.100",
    "drift.tail.100.5~search",
    seven[..],
  )
  expect parse(text) is none
}
