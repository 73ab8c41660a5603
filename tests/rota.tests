// Rotas as a user sees them.
import ../generator { Generator }
import ../helpers { three_groups }
import ../powerline { Listener, Order, Rota, Settings, marks_for, marks_for_rota, rota_cycles }
import ./installed { read_as_installed }

test "a sender is refused a rota that's outside the limits" {
  rota = each(
    Rota { ..three_groups, groups: 1 },
    Rota { ..three_groups, off_at_once: 3 },
    Rota { ..three_groups, first_group: 254 },
    Rota { ..three_groups, turn_seconds: 0 },
    Rota { ..three_groups, age_seconds: 120 },
    Rota { ..three_groups, rounds: 9, turn_seconds: 3600 },
    Rota { ..three_groups, rounds: Int.max_value(), turn_seconds: Int.max_value() },
    Rota { ..three_groups, groups: Int.min_value() },
  )

  expect marks_for_rota(rota) is none
}

test "a sender gets marks for a rota that's just within them" {
  rota = each(
    Rota { ..three_groups, first_group: 253 },
    Rota { ..three_groups, age_seconds: 119 },
    Rota { ..three_groups, rounds: 8, turn_seconds: 3600 },
  )

  expect marks_for_rota(rota) is not none
}

// That's under 25 seconds by the wall clock too, even at 50 Hz.
expect rota_cycles == 18 * 60

const usual = Settings {
  group: 1,
  max_pause_seconds: 600,
  min_heating_seconds: 10,
  sample_rate: 1920,
  peak: 20_000,
}

// Times are from the rota's start. The wave begins a minute earlier, so that heaters are warm by
// then.
const warm_up = 60 * 60

// Whether each cycle on the line is marked.
type Line { marks: List<Bool> }

fn line_with(rota: Rota, seconds: Int = 160) -> Line {
  var line = Line { marks: List.filled(warm_up + 60 * seconds, false) }
  line.send_rota(rota, rota.age_seconds)
  line
}

// Sends a command so that it takes effect at this second, which is one cycle after it ends.
fn Line.send(edit self, command: [Bool], second: Int, cycles_early: Int = 0) {
  end = warm_up + 60 * second - cycles_early - 1
  expect not @marks[end - command.size..end].has(true)
  @marks[end - command.size..end].copy_from(command)
}

fn Line.send_rota(edit self, rota: Rota, second: Int, cycles_early: Int = 0) {
  @send(marks_for_rota(rota) else panic("the rota is within the limits"), second, cycles_early)
}

// Returns the samples of each cycle.
fn Line.wave(self, final_hertz: F64 = 60.0) -> List<List<i16>> {
  var generator = Generator(1920, 20_000), cycles = List<List<i16>>()
  generator.noise = 200
  for at, is_marked in @marks {
    generator.target_hertz = 60.0 + (final_hertz - 60.0) * F64(at) / F64(@marks.size)
    cycles.push(generator.play([is_marked]))
  }

  cycles
}

// Returns the cycles in which the heater goes off and comes back on, and expects that it ends up
// on.
fn pause_cycles(wave: [List<i16>], settings: Settings) -> List<(Int, Int)> {
  var listener = Listener(settings), changes = List<Int>()
  for at, samples in wave {
    listener.feed(samples, decision => {
      expect decision.is_on == (changes.size % 2 == 1)
      changes.push(at - warm_up)
    })
  }

  expect changes.size % 2 == 0
  List.filled_by(changes.size / 2, n => (changes[2 * n], changes[2 * n + 1]))
}

// The same in seconds, which have to be right to the cycle.
fn pauses(wave: [List<i16>], group: u8, settings: Settings = usual) -> List<(Int, Int)> {
  pause_cycles(wave, Settings { ..settings, group }).map(((off, on)) => {
    expect off % 60 == 0 and on % 60 == 0
    (off / 60, on / 60)
  })
}

fn expect_usual_turns(wave: [List<i16>]) {
  expect pauses(wave, 1) == [(0, 20), (60, 80)]
  expect pauses(wave, 2) == [(20, 40), (80, 100)]
  expect pauses(wave, 3) == [(40, 60), (100, 120)]
}

test "three groups take turns, to the cycle, even while the wave drifts" {
  line = line_with(three_groups)
  wave = line.wave(each(60.0, 54.0))
  expect_usual_turns(wave)
  expect pauses(wave, 0).is_empty() and pauses(wave, 4).is_empty()
  expect read_as_installed(line.marks).is_empty()
}

test "consecutive turns make one pause" {
  wave = line_with(Rota { ..three_groups, off_at_once: 2 }).wave()
  expect pauses(wave, 1) == [(0, 20), (40, 80), (100, 120)]
  expect pauses(wave, 2) == [(0, 40), (60, 100)]
  expect pauses(wave, 3) == [(20, 60), (80, 120)]
}

test "a late copy joins the turns, and stale ones after it change nothing" {
  var line = line_with(Rota { ..three_groups, age_seconds: 30 }, 280)
  line.send_rota(three_groups, 70)
  line.send_rota(three_groups, 150)
  wave = line.wave()
  expect pauses(wave, 1) == [(60, 80)]
  expect pauses(wave, 2) == [(30, 40), (80, 100)]
}

test "a turn that's longer than the maximum is broken by the minimum heating time" {
  wave = line_with(Rota { ..three_groups, groups: 2, turn_seconds: 60, rounds: 1 }).wave()
  expect pauses(wave, 1, Settings { ..usual, max_pause_seconds: 25 }) == [(0, 25), (35, 60)]
}

test "a heater that's owed heating starts its pause late, and ends it on time" {
  expect pauses(line_with(three_groups).wave(), 1, Settings { ..usual, min_heating_seconds: 50 })
    == [(0, 20), (70, 80)]
}

test "a heater that gets no heating takes no more turns" {
  var wave = line_with(three_groups).wave()
  for edit samples in wave[warm_up + 10 * 60..] { samples.fill(0) }
  expect pauses(wave, 1, Settings { ..usual, min_heating_seconds: each(10, 50) }) == [(0, 20)]
}

test "the turns run on through a dead line" {
  var wave = line_with(three_groups).wave()
  for edit samples in wave[warm_up + 10 * 60..warm_up + 45 * 60] { samples.fill(0) }
  expect_usual_turns(wave)
}

test "an order works during a rota, unless a turn's pause starts in the same cycle" {
  (second, expected): (Int, List<(Int, Int)>) =
    each((20, [(20, 35), (45, 60), (100, 120)]), (40, [(40, 60), (100, 120)]))

  var line = line_with(three_groups)
  line.send(marks_for(Order { group: 3, serial: 1, pause_seconds: 15 }), second)
  expect pauses(line.wave(), 3) == expected
}

test "a rota of no rounds cancels the old one, but a pause under way keeps its end" {
  var line = line_with(three_groups)
  line.send_rota(Rota { ..three_groups, serial: 2, rounds: 0 }, 30)
  wave = line.wave()
  expect pauses(wave, 1) == [(0, 20)]
  expect pauses(wave, 2) == [(20, 40)]
  expect pauses(wave, 3).is_empty()
}

test "a rota for other groups cancels nothing" {
  var line = line_with(three_groups)
  line.send_rota(Rota { ..three_groups, serial: 2, rounds: 0, first_group: 4 }, 30)
  expect_usual_turns(line.wave())
}

test "a turn doesn't start in the cycle when its rota is canceled" {
  var line = line_with(three_groups)
  line.send_rota(Rota { ..three_groups, serial: 2, rounds: 0 }, 20)
  expect pauses(line.wave(), 2).is_empty()
}

test "a new rota is taken up in a pause, and doesn't extend it" {
  var line = line_with(three_groups)
  line.send_rota(
    Rota { ..three_groups, serial: 2, first_group: 2, turn_seconds: 40, rounds: 1 },
    30,
  )
  expect pauses(line.wave(), 2) == [(20, 40), (50, 70)]
}

test "a restart forgets the rota, until a copy comes" {
  var line = line_with(three_groups)
  expect pause_cycles(line.wave()[warm_up..], usual).is_empty()
  line.send_rota(Rota { ..three_groups, age_seconds: 65 }, 65)
  expect pause_cycles(line.wave()[warm_up..], usual) == [(65 * 60 - warm_up, 80 * 60 - warm_up)]
}

// With this alone, group 1 is off from 0 and 180, group 2 from 60 and 240, and group 3 from 120 and
// 300, for a minute each time.
const minute_turns = Rota { ..three_groups, turn_seconds: 60 }

// That rota, and then a copy for each pair of an age and the second when it takes effect.
fn line_with_copies(copies: [(Int, Int)]) -> Line {
  var line = line_with(minute_turns, 370)
  for (age_seconds, second) in copies {
    line.send_rota(Rota { ..minute_turns, age_seconds }, second)
  }

  line
}

test "a listener that catches up has the same turns as one that only heard the copy" {
  var line = line_with_copies([(50, 30)])
  if each(false, true) { line.marks[..warm_up].fill(false) }
  wave = line.wave()
  expect pauses(wave, 2) == [(40, 100), (220, 280)]
  expect pauses(wave, 3) == [(100, 160), (280, 340)]
}

test "skipped turns aren't made up, and a turn is joined late" {
  wave = line_with_copies([(130, 30)]).wave()
  expect pauses(wave, 2) == [(140, 200)]
  expect pauses(wave, 3) == [(30, 80), (200, 260)]
}

test "a listener catches up by a single cycle" {
  var line = line_with_copies([])
  line.send_rota(Rota { ..minute_turns, age_seconds: 30 }, 30, cycles_early: 1)
  expect pause_cycles(line.wave(), Settings { ..usual, group: 2 })
    == [(60 * 60 - 1, 120 * 60 - 1), (240 * 60 - 1, 300 * 60 - 1)]
}

test "copies that are level or behind change nothing, and don't restart the rota" {
  var line = line_with(minute_turns, 770)
  for (age_seconds, second) in [(30, 30), (20, 50), (0, 400)] {
    line.send_rota(Rota { ..minute_turns, age_seconds }, second)
  }

  expect pauses(line.wave(), 2) == [(60, 120), (240, 300)]
}

test "a later copy is judged by the count that has caught up" {
  (last_age, expected) = each((80, [(100, 160), (280, 340)]), (95, [(95, 155), (275, 335)]))
  expect pauses(line_with_copies([(50, 30), (50, 50), (last_age, 70)]).wave(), 3) == expected
}

test "a rota with the same serial that differs in more than its age changes nothing" {
  ahead = Rota { ..minute_turns, age_seconds: 50 }
  other = each(
    Rota { ..ahead, rounds: 1 },
    Rota { ..ahead, rounds: 3 },
    Rota { ..ahead, turn_seconds: 30 },
    Rota { ..ahead, off_at_once: 2 },
    Rota { ..ahead, groups: 4 },
    Rota { ..ahead, first_group: 2 },
  )

  var line = line_with(minute_turns, 560)
  line.send_rota(other, 30)
  expect pauses(line.wave(), 2) == [(60, 120), (240, 300)]
}

test "after a generator runs down, a copy brings a listener level with one that was restarted" {
  rota = Rota { ..three_groups, groups: 2, turn_seconds: 900, rounds: 1 }
  var until_power = line_with(rota, 10).wave()
  for cycle in 1..=55 {
    var slowing = Generator(1920, 20_000, 60.0 - 10.0 * F64(cycle) / 55.0)
    until_power.push(slowing.idle(1))
  }

  until_power.push(List.filled(600 * 1920, i16(0)))

  // The power returns 50 s before the copy takes effect.
  var line = Line { marks: List.filled(warm_up + 60 * 350, false) }
  is_copy_sent = each(true, false)
  if is_copy_sent { line.send_rota(Rota { ..rota, age_seconds: 661 }, 0) }
  since_power = line.wave()[warm_up - 50 * 60..]

  settings = Settings { ..usual, group: 2 }
  var kept_going = Listener(settings)
  for samples in until_power {
    kept_going.feed(samples, _ => panic("it isn't its turn yet"))
  }

  if is_copy_sent {
    expect first_cycle_off(kept_going, since_power) == (50 + 239) * 60
    expect first_cycle_off(Listener(settings), since_power) == (50 + 239) * 60
  } else {
    expect first_cycle_off(kept_going, since_power) is some(cycle)
      and 75 <= cycle / 60 - (50 + 239) <= 100
  }
}

fn first_cycle_off(take listener: Listener, wave: [List<i16>]) -> Int? {
  for at, samples in wave {
    listener.feed(samples, _ => {})
    if not listener.is_heater_on() { return at }
  }

  none
}

test "a catch-up brings the end of a turn's pause forward, so that the handover is still exact" {
  wave = line_with_copies([(50, 30)]).wave()
  expect pauses(wave, 1) == [(0, 40), (160, 220)]
  expect pauses(wave, 2)[0].0 == 40
}

test "a catch-up past the turn ends its pause at once, and the minimum heating time follows" {
  (age, expected) = each(
    (60, [(0, 30), (150, 210)]),
    (130, [(0, 30), (80, 140)]),
    (175, [(0, 30), (40, 95)]),
    (359, [(0, 30)]),
  )

  expect pauses(line_with_copies([(age, 30)]).wave(), 1) == expected
}

test "a catch-up into a later turn doesn't extend a pause, nor let it outlast that turn" {
  (age, expected) = each((180, [(0, 60), (70, 90)]), (230, [(0, 40)]))
  expect pauses(line_with_copies([(age, 30)]).wave(), 1) == expected
}

test "a catch-up doesn't extend a pause that was cut to the maximum" {
  expect pauses(line_with_copies([(25, 20)]).wave(), 1, Settings { ..usual, max_pause_seconds: 30 })
    == [(0, 30), (40, 55), (175, 205), (215, 235)]
}

test "a pause doesn't outlast the last round, when a catch-up brings that forward" {
  expect pauses(line_with_copies([(359, 320)]).wave(), 3) == [(120, 180), (300, 321)]
}

test "an order's pause keeps its end through a catch-up" {
  var line = line_with_copies([(70, 40)])
  line.send(marks_for(Order { group: 3, serial: 1, pause_seconds: 50 }), 15)
  expect pauses(line.wave(), 3) == [(15, 65), (90, 150), (270, 330)]
}

test "a replaced rota's pause keeps its end when a listener catches up with the new one" {
  newer = Rota { ..minute_turns, serial: 2, rounds: 1, age_seconds: 70 }
  var line = line_with(minute_turns)
  line.send_rota(newer, 20)
  line.send_rota(Rota { ..newer, age_seconds: 100 }, 40)
  expect pauses(line.wave(), 1) == [(0, 60)]
}

test "a new rota doesn't give a pause back the time that a catch-up cut from it" {
  var line = line_with_copies([(35, 20)])
  line.send_rota(Rota { ..minute_turns, serial: 2, rounds: 0 }, 40)
  expect pauses(line.wave(), 1) == [(0, 45)]
}

// README.md gives this as a limit.
test "an earlier rota runs again after a newer one, even if it had ended" {
  once = Rota { ..three_groups, rounds: 1 }
  var line = line_with(once, 200)
  line.send_rota(Rota { ..once, serial: 2, rounds: 0 }, 80)
  line.send_rota(once, 100)
  expect pauses(line.wave(), 2) == [(20, 40), (120, 140)]
}

test "a copy with the age of the last second ends a rota for a listener that's behind" {
  wave = line_with_copies([(359, 30)]).wave()
  expect pauses(wave, 1) == [(0, 30)]
  expect pauses(wave, 2).is_empty()
  expect pauses(wave, 3) == [(30, 31)]
}
