fn standing(gazelle: Gazelle, x: F64, y: F64) -> Member {
  Member { ..Member(gazelle), body: Runner(Vector { x, y }, 0.0) }
}

// Runs the herd on, with a cheetah that's too far behind for anyone to dodge.
fn left_alone(herd: List<Member>, ticks: Int) -> List<Member> {
  far_behind = Runner(Vector { x: -500.0, y: 0.0 }, 0.0)
  var now = copy herd
  for tick in 0..ticks { now = now.map(it => it.run(tick, far_behind, now)) }
  now
}

test "a stray heads back to the others, and they run on together" (stray: Gazelle) {
  (x, y) = each((0.0, 25.0), (0.0, -25.0), (25.0, 0.0), (-25.0, 0.0))
  herd =
    Gazelle.all.map(it => if it == stray { standing(it, x, y) } else { standing(it, 0.0, 0.0) })
  later = left_alone(herd, 1000)
  for other in later {
    expect (other.body.position - later[Int(stray)].body.position).length() < 12.0
    expect other.body.velocity().x > 6.0
  }
}

test "a tagged gazelle winds down to a stop, and nobody waits for her" {
  [hook, dash] = left_alone([standing(:hook, 0.0, 0.0), standing(:dash, 0.0, 2.0)], 100)
    else panic("there are two")
  later = left_alone([Member { ..hook, tagged_at: 100 }, dash], 150)
  expect later[0].body.speed < 0.001
  expect 1.0 < (later[0].body.position - hook.body.position).length() < 4.0
  expect later[1].body.speed.is_near(7.5, 0.01) and later[1].body.heading == 0.0
}

test "a gazelle is tagged at a meter and no further, and keeps her first tag" {
  cheetah = Runner(Vector {}, 0.0)
  expect standing(:fibber, -1.001, 0.0).met_by(cheetah, 7).tagged_at is none
  expect standing(:fibber, -1.0, 0.0).met_by(cheetah, 7).met_by(cheetah, 9).tagged_at == 7
}
