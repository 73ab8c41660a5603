fn has_power(peak: Peak, size: u32, energy: u64) -> Bool {
  var meter = PowerMeter(peak)
  meter.push(Cycle { size, energy })
}

test has_power {
  1000, 20, 10_000_000              => true  // This is the usual wave.
  1000, 20, 2_000_000               => true
  1000, 20, 1_999_999               => false
  1000, 21, 2_000_000               => false
  64, 14, 5735                      => true
  64, 14, 5734                      => false
  69, 21, 9999                      => true
  69, 21, 9998                      => false  // A fifth is 9,998.1, so it has to be rounded just once.
  32_767, 20_000, 2_147_352_578_000 => true
  32_767, 20_000, 2_147_352_577_999 => false
}

test "a cycle that wasn't steady had no power" {
  var meter = PowerMeter(1000)
  expect not meter.push(none)
}

// Returns how many of the cycles counted.
fn PowerMeter.run(edit self, cycles: Int, is_good: Bool) -> Int {
  cycle = Cycle { size: 20, energy: if is_good { 10_000_000 } else { 0 } }
  var counted = 0
  for _ in 0..cycles { counted += Int(@push(cycle)) }
  counted
}

test "a short gap costs only its own cycles, and a long one 48 more" {
  (gap, lost_after) = each((0, 0), (6, 0), (7, 2), (29, 46), (30, 48), (10_000, 48))
  var meter = PowerMeter(1000)
  expect meter.run(100, true) == 100
  expect meter.run(gap, false) == 0
  expect meter.run(100, true) == 100 - lost_after
}

test "a line that misses a crossing every 12 cycles is believed for good" {
  var meter = PowerMeter(1000)
  for _ in 0..1000 { expect meter.run(2, false) + meter.run(10, true) == 10 }
}

test "short bursts of good cycles on a dead line never add up" {
  good = each(2, 20, 48)
  var meter = PowerMeter(1000)
  _ = meter.run(30, false)
  for _ in 0..1000 {
    expect meter.run(good, true) + meter.run(good / 2, false) == 0
  }
}
