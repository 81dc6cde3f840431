fn running_at(pace: F64) -> Runner {
  var runner = Runner(Vector {}, 0.0)
  for _ in 0..500 { runner = runner.stride(:grass, pace, 0.0) }
  runner
}

test "at twice the speed, the tightest turn is half as quick" {
  expect running_at(7.0).stride(:grass, 7.0, 3.0).turn_rate.is_near(2.0, 1e-6)
  expect running_at(14.0).stride(:grass, 14.0, 3.0).turn_rate.is_near(1.0, 1e-6)
}

test "dust gives less of a turn than grass" {
  expect running_at(12.0).stride(:dust, 12.0, -3.0).turn_rate.is_near(-0.5, 1e-6)
}

test "speeding up takes grip from a turn that would have held" {
  steady = running_at(12.0).stride(:grass, 12.0, 1.0).push
  expect steady.sideways.is_near(12.0, 1e-6) and not steady.is_skidding

  // Efforts of 9 and 12 make 15, of which grass gives 14.
  sprinting = running_at(12.0).stride(:grass, 18.0, 1.0).push
  expect sprinting.forward.is_near(8.4, 1e-6) and sprinting.sideways.is_near(11.2, 1e-6)
  expect sprinting.is_skidding and sprinting.load().is_near(1.0, 1e-9)
}

test "velocity never changes faster than the surface allows" (orders: List<(Surface, u8, i8)>) {
  var runner = Runner(Vector {}, 0.0)
  for (surface, pace, turn) in orders {
    for _ in 0..20 {
      next = runner.stride(surface, F64(pace) / 10.0, F64(turn) / 10.0)
      expect (next.velocity() - runner.velocity()).length() <= surface.grip * 0.02 + 1e-9
      expect next.speed >= 0.0
      runner = next
    }
  }
}
