fn street_for(seed: u32) -> Street {
  var rng = random.new(seed)
  Street.new(edit rng)
}

test "the timekeeper's beat reaches every other house" (seed: u32) {
  street = street_for(seed)
  expect street.follower_count(street.timekeeper) == 19
}

test "no house follows itself, or one of its own followers" (seed: u32, a: House, b: House) {
  street = street_for(seed)
  expect not (street.follows(a, b) and street.follows(b, a))
}

test "a seed always lays out the same street, and another seed doesn't" {
  expect street_for(1) == street_for(1)
  expect street_for(1) != street_for(2)
}

expect is_nearby(0, 1) and is_nearby(0, 5) and is_nearby(5, 0) and not is_nearby(0, 6)
