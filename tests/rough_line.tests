// The listener as a user sees it, on the kind of wave that a small generator really makes. Each
// test tries one fault, and noise_limits.tests draws lines that have several at once.
import math { tau }

import ../powerline { Settings }
import ./line { Line, lead_cycles, marks_of, order_2s, rota_2s, settings_for }

const settings = settings_for(3, max_pause_seconds: 30, min_heating_seconds: 1)

// The samples in a cycle at 60 Hz.
const period = 32

// Expects just one pause, of 120 cycles. Each end of it may be a sample early or late.
fn expect_2s_pause(line: Line, chosen: Settings = settings, hertz: F64 = 60.0) {
  [off, on] = line.switches(chosen) else panic("there should be one pause")
  expect (F64(on - off) - 120.0 * F64(line.sample_rate) / hertz).abs() <= 2.0
}

test "an order is obeyed at any frequency and sample rate" {
  hertz = each(50.0, 53.7, 60.0, 64.9, 70.0)
  expect_2s_pause(
    Line(each(1000, 1013, 1920, 8000), hertz: hertz).broadcast([order_2s]),
    hertz: hertz,
  )
}

test "a pause counts cycles, though the frequency swings through it and its command" {
  (first, second) = each((50.0, 70.0), (70.0, 50.0))
  command = each(order_2s, rota_2s)
  var line = Line(hertz: first)
  line.generator.target_hertz = second
  line = line.broadcast([command], cycles_after: 1)
  line.generator.target_hertz = each(first, second)
  line.idle(130)

  // A crossing is seen within two samples of the start of its cycle.
  start = lead_cycles + marks_of(command).size + 1
  [off, on] = line.switches(settings) else panic("there should be one pause")
  expect 0 <= off - line.start_of(start) <= 2 and 0 <= on - line.start_of(start + 120) <= 2
}

test "the wave may be half or one and a half times its usual height" {
  expect_2s_pause(Line(height: each(10_000, 30_000)).broadcast([order_2s]))
}

test "the highest sample rate works too" {
  [off, on] =
    Line(1_000_000).broadcast([order_2s]).switches(settings) else panic("there should be one pause")

  // Noise of 1% of the peak moves a crossing by up to 27 samples.
  expect (on - off - 2_000_000).abs() <= 54
}

test "the lowest peak is enough" {
  expect_2s_pause(Line(height: 64).broadcast([order_2s]), Settings { ..settings, peak: 64 })
}

test "one and a half times the usual height has to fit in a sample" {
  (peak, is_heard) = each((21_844, true), (26_000, false))
  line = Line(height: peak * 3 / 2).broadcast([order_2s])
  chosen = Settings { ..settings, peak: i16(peak) }
  if is_heard { expect_2s_pause(line, chosen) } else { expect line.switches(chosen).is_empty() }
}

test "the sensor may be wired backward, be off center, or clip" {
  (gain, offset) = each((-1, 0), (1, 2000), (1, -2000), (-1, 2000))
  limit = each(32_767, 19_000)
  var line = Line().broadcast([order_2s])
  for edit sample in line.samples {
    sample = i16((gain * Int(sample)).clamp(-limit, limit) + offset)
  }

  expect_2s_pause(line)
}

test "harmonics don't hide the marks" {
  shift = each(0.0, 1.0, 2.0, 4.0)
  var line = Line().broadcast([order_2s])
  for at in 0..line.samples.size {
    angle = tau * F64(at) / F64(period)
    extra = 1600.0 * (3.0 * angle + shift).sin() + 1000.0 * (5.0 * angle + shift).sin()
    line.samples[at] += i16(extra.to_int() else panic("a sine is finite"))
  }

  expect_2s_pause(line)
}

test "a load may be switched on in the middle of an order" {
  whole = Line().broadcast([order_2s])
  for start in 300 * period..312 * period by 13 {
    var line = copy whole
    for edit sample in line.samples[start..] { sample -= sample / 10 }
    expect_2s_pause(line)
  }
}

test "a command survives up to four missed crossings in a row, and its pause ends on time" {
  (command, missed) = (each(order_2s, rota_2s), each(1..=4))
  whole = Line().broadcast([command])
  size = marks_of(command).size

  // This covers the flag, a rota's preamble and the end closely, and samples the rest.
  for cycle in 0..size {
    if 132 <= cycle < size - 12 and cycle % 37 != 0 { continue }
    var line = copy whole
    line.miss_crossings(lead_cycles + cycle, missed)
    [off, on] = line.switches(settings) else panic("there should be one pause")
    expect 0 <= on - line.start_of(lead_cycles + size + 1 + 120) <= 2

    // If the crossing that starts the pause is itself bridged, it's counted half a period late.
    delay = if cycle + missed > size + 1 { period / 2 } else { 0 }
    expect (on - off + delay - 120 * period).abs() <= 2
  }
}

test "a command survives a missed crossing in every one of its slots" {
  (command, flag_start) = each((order_2s, 0), (rota_2s, 4))
  var line = Line().broadcast([command])
  for cycle in flag_start..marks_of(command).size by 12 {
    line.miss_crossings(lead_cycles + cycle, 1)
  }

  expect_2s_pause(line)
}
