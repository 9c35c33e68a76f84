import random

test worn_speed {
  4096, 0      => 4096
  4096, 5000   => 4318
  4096, 50_000 => 4912
  4096, 65_535 => 4915
}

test "new cells vary by more than 5,000 cycles of wear would change them" {
  var rng = random.new(1)
  speeds = List.filled_by(4000, _ => F64(natural_speed(128, u32.wrap(rng.next()))))
  mean = speeds.sum() / 4000.0
  deviation = (speeds.sum(speed => (speed - mean).powi(2)) / 4000.0).sqrt()
  expect 4070.0 < mean < 4120.0
  expect 0.075 < deviation / mean < 0.085
}

test "a typical cell flips after about 100 microseconds, in one pulse or in many" {
  var rng = random.new(2)
  expect reads_blank(pulsed(0, 4096, 85, u32.wrap(rng.next())), u32.wrap(rng.next()))
  expect not reads_blank(pulsed(0, 4096, 125, u32.wrap(rng.next())), u32.wrap(rng.next()))

  var charge: Charge = 0
  for _ in 0..102 { charge = pulsed(charge, 4096, 1, u32.wrap(rng.next())) }
  expect 118 <= charge <= 138
}

test "a cell at the threshold flickers" {
  expect reads_blank(128, 0) and not reads_blank(128, u32.max_value())
}
