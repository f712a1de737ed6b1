test "every fault starts small, and then swings widely" {
  fault = each(Fault.all)
  slips = List.filled_by(50, age => fault.slip_at(age))
  expect slips[0] <= 2 and slips.max() == some(12)
}

test "a fault keeps changing shape after its start has scrolled away" (age: u16) {
  fault = each(Fault.all)
  slips = List.filled_by(64, later => fault.slip_at(Int(age) + later))
  expect slips.any(slip => slip <= 2) and slips.has(12)
}

// At how many of their 32 ticks two stretches of a fault differ by 150 ms or more.
fn clear_differences(slips: [Slip], first: Int, second: Int) -> Int {
  var count = 0
  for tick in 0..32 {
    if slip_step * (slips[first + tick] - slips[second + tick]).abs() >= 150ms { count += 1 }
  }

  count
}

test "at any age, eight-second stretches that begin 4 to 16 seconds apart clearly differ" (
  age: u32,
) {
  fault = each(Fault.all)
  slips = List.filled_by(96, later => fault.slip_at(Int(age) + later))
  for gap in 16..=64 { expect clear_differences(slips, 0, gap) >= 8 }
}
