import ./helpers { wired }

test "a blueprint reads back as the same wires" (wires: List<Wire>) {
  wiring = wired(wires.map(wire => Wire { ..wire, strength: wire.strength / 10 * 10 }))
  read_back = parse(write(wiring)) else panic("it should be readable")
  expect read_back.wires.size == wiring.wires.size
  expect wiring.wires.all(wire => read_back.wires.has(wire))
  expect write(wired(wiring.wires.reversed())) == write(wiring)
}

test "a blueprint can't make a cheetah that the board couldn't" {
  seven =
    Signal.all.map(it => "{it.name}.tail.10.5").join("~") + "~size.speed.10.5~drift.speed.10.5"
  text = each(
    "drift.tail.210.5",
    "drift.tail.105.5",
    "drift.tail.100.0",
    "drift.tail.100",
    "smell.tail.100.5",
    "drift.tail.100.5~drift.tail.100.5",
    seven[..],
  )
  expect parse(text) is none
}
