// The tallest pile that survives the same jolt on each of several ticks, and the rocking after it.
fn tallest_safe_pile(jolt: Int, ticks: Int) -> Int {
  var sway = Sway {}, boxes = 20
  for tick in 0..600 {
    sway.advance(if tick < ticks { jolt } else { 0 })
    while sway.topples(boxes) { boxes -= 1 }
  }

  boxes
}

test "the rougher the ride, the fewer boxes she can keep" {
  one_kick = tallest_safe_pile(900, 1)
  braking_from_half_speed = tallest_safe_pile(63, 32)
  braking_from_top_speed = tallest_safe_pile(63, 64)
  crash = tallest_safe_pile(5000, 1)
  expect [one_kick, braking_from_half_speed, braking_from_top_speed, crash] == [7, 3, 2, 0]
}

test "the pile leans back as the ladder speeds up" {
  var sway = Sway {}
  sway.advance(400)
  expect [sway.lean(0), sway.lean(1), sway.lean(2)] == [0, -780, -1170]
}

test "she steadies herself after any jolt" (jolt: i16) {
  var sway = Sway {}
  sway.advance(jolt)
  for _ in 0..900 { sway.advance(0) }

  // A pull of 1 is rounded away, so she may rest a fraction of a pixel from upright.
  expect sway.speed == 0 and sway.offset.abs() < 2 * spring_softness
}

test "braking in taps saves a pile of four, which steady braking would spill" {
  var sway = Sway {}
  for tick in 0..600 {
    is_tapping = tick < 128 and tick / 8 % 2 == 0
    sway.advance(if is_tapping { 63 } else { 0 })
    expect not sway.topples(4)
  }
}
