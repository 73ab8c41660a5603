import ./generator { Generator }

const peak = 20_000

// A tick, and the position of the sample that caused it.
data Found { at: Int, steady: Cycle? }

fn scan_all(sample_rate: Int, samples: [i16], chunk_size: Int = 1 << 30) -> List<Found> {
  var clock = CycleClock(u32(sample_rate), peak), found = List<Found>(), at = 0
  while at < samples.size {
    end = min(at + chunk_size, samples.size)
    if clock.scan(samples[at..end]) is some(tick) {
      at += tick.samples_used
      found.push(Found { at: at - 1, steady: tick.steady })
    } else {
      at = end
    }
  }

  found
}

// The wave starts on a crossing and ends just short of one, so it has one tick fewer than cycles.
fn wave(sample_rate: Int, hertz: F64, cycles: Size) -> List<i16> {
  var generator = Generator(sample_rate, peak, hertz)
  generator.noise = 200
  generator.idle(cycles)
}

fn is_steady(found: Found) -> Bool { found.steady is not none }

test "each cycle is counted once, at any frequency and sample rate" {
  sample_rate = each(1000, 1920, 8000)
  found = scan_all(sample_rate, wave(sample_rate, each(50.0, 54.3, 60.0, 66.1, 70.0), 100))
  expect found.size == 99
  expect found[20..].all(is_steady)
}

test "a full-scale wave at the highest sample rate has the right energy" {
  samples = List.filled_by(400_000, at => if at % 20_000 < 10_000 { i16(32_767) } else { -32_768 })
  found = scan_all(1_000_000, samples)
  expect found.size == 19
  expect found[18].steady
    == Cycle { size: 20_000, energy: 10_000 * (32_767 * 32_767 + 32_768 * 32_768) }
}

test "the clock follows a drifting generator" {
  var generator = Generator(2000, peak), samples = List<i16>()
  for hertz in [50.0, 70.0, 60.0] {
    generator.target_hertz = hertz
    samples.append(generator.idle(500))
  }

  found = scan_all(2000, samples)
  expect found.size == 1499 and found[1..].all(is_steady)
}

test "a gap in the wave is bridged, wherever it starts and ends" {
  (hertz, period) = each((50.0, 42), (60.0, 35), (70.0, 30))
  whole = wave(2100, hertz, 50)
  for start in 30 * period..31 * period by 2 {
    for size in 1..10 * period by 9 {
      var samples = copy whole
      samples[start..start + size].fill(0)
      found = scan_all(2100, samples)
      expect found.size == 49 and found[45..].all(is_steady)
    }
  }
}

test "a spike of either sign doesn't change the count" {
  spike = each(i16(32_767), -32_768)
  whole = wave(1920, 60.0, 20)
  for at in 320..352 {
    var samples = copy whole
    samples[at] = spike
    expect scan_all(1920, samples).size == 19
  }
}

test "the clock gets back in step after a jump to any phase" {
  whole = wave(3840, 60.0, 40)
  for gap in 0..64 {
    found = scan_all(3840, whole[..640] + List.filled(640 + gap, i16(0)) + whole[640..])
    expect found.last_items(25).all(is_steady)
  }
}

test "a wave is counted from two fifths of the usual height, and dead below three tenths" {
  sample_rate = each(1000, 3840)
  hertz = each(50, 60, 70)
  (height, ticks_a_second) = each((8000, hertz), (6000, 60))
  for gap in 0..sample_rate / 50 {
    var low = Generator(sample_rate, height, F64(hertz))
    samples = List.filled(sample_rate + gap, i16(0)) + low.idle(3 * hertz)
    found = scan_all(sample_rate, samples).filter(tick => tick.at >= samples.size - 2 * sample_rate)
    expect (found.size - 2 * ticks_a_second).abs() <= 1
    expect found.any(is_steady) == (height == 8000)
  }
}

test "a dead or stuck line ticks at the steady wave's mean frequency, and is never steady" {
  samples = wave(2000, 50.0, 100) + List.filled(20_000, each(i16(0), 2500, 32_767, -32_768))
  found = scan_all(2000, samples).filter(tick => tick.at > 4010)
  expect 499 <= found.size <= 501 and not found.any(is_steady)
}

// The same rules, a sample at a time, and with each cycle's samples kept.
fn plain_scan(sample_rate: Int, samples: [i16]) -> List<Found> {
  var found = List<Found>(), cycle = List<Int>()
  var period = sample_rate * 256 / 60, began = -256, was_seen = false, was_steady = false
  var rise_deadline = -1, carried = 0, mean_power = 4096
  var period_total = 24 * period, was_sound = false
  for at, sample in samples {
    elapsed = at * 256 - began
    margin = if was_steady { period / 4 } else { period / 2 }
    if elapsed < period - margin {
      rise_deadline = -1
    } else if sample < -peak / 8 {
      rise_deadline = at + period / 1024 + 1
    }

    energy = carried + cycle.sum(v => v * v)
    usual = elapsed / 256 * peak * peak / 2
    power = min(4096 * energy / usual, 3 * 4096)
    is_live = energy >= usual / 9 and mean_power >= 4096 / 9
    if sample > peak / 8 and not is_live { rise_deadline = -1 }
    if sample > peak / 8 and at <= rise_deadline {
      was_steady = was_seen and (elapsed - period).abs() <= period / 16 + 256
      measured = Cycle { size: u32(cycle.size), energy: u64(energy) }
      found.push(Found { at, steady: if was_steady { measured } else { none } })
      is_sound = was_steady and 4 * power >= 3 * mean_power
      if is_sound and was_sound {
        slack = period / 64 + 32
        period_total += period - period_total / 24
        period_total = period_total.clamp(24 * (period - slack), 24 * (period + slack))
      }

      was_sound = is_sound
      if was_seen { period += (elapsed - period) / 8 }
      period = period.clamp(sample_rate * 256 / 70, sample_rate * 256 / 50)
      (began, was_seen, rise_deadline) = (at * 256, true, -1)
      (carried, mean_power) = (0, (7 * mean_power + power) / 8)
      cycle.clear()
    } else if elapsed >= period + margin {
      found.push(Found { at, steady: none })
      (carried, mean_power) =
        (energy / if was_steady { 5 } else { 3 }, (7 * mean_power + power) / 8)
      (began, was_seen, was_steady, was_sound) = (began + period, false, false, false)
      if not is_live { period = period_total / 24 }
      cycle.clear()
      continue
    }

    cycle.push(sample)
  }

  found
}

type Stretch = waves(u8, u8) | level(i16, u8) | any_samples(List<i16>)

test "the clock agrees with a plain version, in chunks of any size" (
  stretches: List<Stretch>,
  extra_rate: u8,
  chunk_size: u8,
) {
  sample_rate = 1000 + 7 * Int(extra_rate)
  var samples = List<i16>()
  for stretch in stretches {
    samples.append(match stretch {
      :waves(speed, cycles) => wave(sample_rate, 40.0 + F64(speed % 45), cycles % 32)
      :level(value, size) => List.filled(size, value)
      :any_samples(values) => values
    })
  }

  expect scan_all(sample_rate, samples, Int(chunk_size) + 1) == plain_scan(sample_rate, samples)
}
