fn has_power(peak: Peak, size: u32, energy: u64) -> Bool {
  var meter = PowerMeter(peak)
  meter.push(Cycle { size, energy })
}

test has_power {
  1000, 20, 10_000_000              => true  // This is the usual wave.
  1000, 20, 2_000_000               => true
  1000, 20, 1_999_999               => false
  1000, 21, 2_000_000               => false
  64, 14, 5735                      => true
  64, 14, 5734                      => false
  32_767, 20_000, 2_147_352_578_000 => true
  32_767, 20_000, 2_147_352_577_999 => false
}

test "a cycle that wasn't steady had no power" {
  var meter = PowerMeter(1000)
  expect not meter.push(none)
}
