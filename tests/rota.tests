// Rotas as a user sees them.
import ../helpers { three_groups }
import ../powerline { Order, Rota, marks_for_rota, rota_cycles }
import ./installed { read_as_installed }
import ./line { Command, Line, settings_for }

test "a sender is refused a rota that's outside the limits" {
  rota = each(
    Rota { ..three_groups, groups: 1 },
    Rota { ..three_groups, off_at_once: 3 },
    Rota { ..three_groups, first_group: 254 },
    Rota { ..three_groups, turn_seconds: 0 },
    Rota { ..three_groups, age_seconds: 120 },
    Rota { ..three_groups, rounds: 9, turn_seconds: 3600 },
    Rota { ..three_groups, rounds: Int.max_value(), turn_seconds: Int.max_value() },
    Rota { ..three_groups, groups: Int.min_value() },
  )

  expect marks_for_rota(rota) is none
}

test "a sender gets marks for a rota that's just within them" {
  rota = each(
    Rota { ..three_groups, first_group: 253 },
    Rota { ..three_groups, age_seconds: 119 },
    Rota { ..three_groups, rounds: 8, turn_seconds: 3600 },
  )

  expect marks_for_rota(rota) is not none
}

// That's under 25 seconds by the wall clock too, even at 50 Hz.
expect rota_cycles == 18 * 60

// The rota, and then each later command at its second. Times are from the rota's start.
fn line_with(rota: Rota, later: [(Int, Command)] = [], until: Int = 160) -> Line {
  var line = Line(first_second: -60)
  line.send_at(rota.age_seconds, :rota(rota))
  for (second, command) in later { line.send_at(second, command) }
  line.idle_until(until)
  line
}

fn expect_usual_turns(line: Line) {
  expect line.pause_seconds(settings_for(1)) == [(0, 20), (60, 80)]
  expect line.pause_seconds(settings_for(2)) == [(20, 40), (80, 100)]
  expect line.pause_seconds(settings_for(3)) == [(40, 60), (100, 120)]
}

test "three groups take turns, to the cycle, even while the wave drifts" {
  marks = line_with(three_groups).marks
  drift = each(0.0, -6.0)
  var line = Line(first_second: -60)
  for at, is_marked in marks {
    line.generator.target_hertz = 60.0 + drift * F64(at) / F64(marks.size)
    line.play([is_marked])
  }

  expect_usual_turns(line)
  expect line.switches(settings_for(0)).is_empty() and line.switches(settings_for(4)).is_empty()
  expect read_as_installed(marks).is_empty()
}

test "consecutive turns make one pause" {
  line = line_with(Rota { ..three_groups, off_at_once: 2 })
  expect line.pause_seconds(settings_for(1)) == [(0, 20), (40, 80), (100, 120)]
  expect line.pause_seconds(settings_for(2)) == [(0, 40), (60, 100)]
  expect line.pause_seconds(settings_for(3)) == [(20, 60), (80, 120)]
}

test "a late copy joins the turns, and stale ones after it change nothing" {
  stale = Command.rota(three_groups)
  line = line_with(Rota { ..three_groups, age_seconds: 30 }, [(70, stale), (150, stale)], 280)
  expect line.pause_seconds(settings_for(1)) == [(60, 80)]
  expect line.pause_seconds(settings_for(2)) == [(30, 40), (80, 100)]
}

test "a turn that's longer than the maximum is broken by the minimum heating time" {
  line = line_with(Rota { ..three_groups, groups: 2, turn_seconds: 60, rounds: 1 })
  expect line.pause_seconds(settings_for(1, max_pause_seconds: 25)) == [(0, 25), (35, 60)]
}

test "a heater that's owed heating starts its pause late, and ends it on time" {
  expect line_with(three_groups).pause_seconds(settings_for(1, min_heating_seconds: 50))
    == [(0, 20), (70, 80)]
}

test "an order works during a rota, unless a turn's pause starts in the same cycle" {
  (second, expected): (Int, List<(Int, Int)>) =
    each((20, [(20, 35), (45, 60), (100, 120)]), (40, [(40, 60), (100, 120)]))

  order = Order { group: 3, serial: 1, pause_seconds: 15 }
  expect line_with(three_groups, [(second, :order(order))]).pause_seconds(settings_for(3))
    == expected
}

test "a short order can cost nearly a whole turn, since the minimum heating time follows it" {
  var line = Line(2000, noise_percent: 0, first_second: -660)
  line.send_at(0, :rota(Rota { ..three_groups, groups: 2, turn_seconds: 600, rounds: 1 }))
  line.send_at(595, :order(Order { group: 2, serial: 1, pause_seconds: 1 }))
  line.idle_until(1900)
  settings = settings_for(2, max_pause_seconds: 600, min_heating_seconds: 600)
  line.expect_pauses(settings, [(595, 596), (1196, 1200)], within: 1.0)
}

const no_rounds = Rota { ..three_groups, serial: 2, rounds: 0 }

test "a rota of no rounds cancels the old one, but a pause under way keeps its end" {
  line = line_with(three_groups, [(30, :rota(no_rounds))])
  expect line.pause_seconds(settings_for(1)) == [(0, 20)]
  expect line.pause_seconds(settings_for(2)) == [(20, 40)]
  expect line.switches(settings_for(3)).is_empty()
}

test "a rota for other groups cancels nothing" {
  expect_usual_turns(line_with(three_groups, [(30, :rota(Rota { ..no_rounds, first_group: 4 }))]))
}

test "a turn doesn't start in the cycle when its rota is canceled" {
  expect line_with(three_groups, [(20, :rota(no_rounds))]).switches(settings_for(2)).is_empty()
}

test "a new rota is taken up in a pause, and doesn't extend it" {
  newer = Rota { ..three_groups, serial: 2, first_group: 2, turn_seconds: 40, rounds: 1 }
  expect line_with(three_groups, [(30, :rota(newer))]).pause_seconds(settings_for(2))
    == [(20, 40), (50, 70)]
}

test "a listener that starts in a rota takes no turns until a copy comes" {
  is_copy_sent = each(false, true)
  var line = Line()
  if is_copy_sent {
    line.send_at(65, :rota(Rota { ..three_groups, age_seconds: 65 }))
  }

  line.idle_until(160)
  expect line.pause_seconds(settings_for(1)) == if is_copy_sent { [(65, 80)] } else { [] }
}

// With this alone, group 1 is off from 0 and 180, group 2 from 60 and 240, and group 3 from 120 and
// 300, for a minute each time.
const minute_turns = Rota { ..three_groups, turn_seconds: 60 }

fn aged(age_seconds: Int) -> Command { :rota(Rota { ..minute_turns, age_seconds }) }

// That rota and the later commands, until it has ended.
fn minute_turns_with(later: [(Int, Command)]) -> Line { line_with(minute_turns, later, until: 370) }

test "a listener that catches up has the same turns as one that only heard the copy" {
  var line = Line(first_second: -60)
  if each(true, false) { line.send_at(0, aged(0)) }
  line.send_at(30, aged(50))
  line.idle_until(370)
  expect line.pause_seconds(settings_for(2)) == [(40, 100), (220, 280)]
  expect line.pause_seconds(settings_for(3)) == [(100, 160), (280, 340)]
}

test "skipped turns aren't made up, and a turn is joined late" {
  line = minute_turns_with([(30, aged(130))])
  expect line.pause_seconds(settings_for(2)) == [(140, 200)]
  expect line.pause_seconds(settings_for(3)) == [(30, 80), (200, 260)]
}

test "a listener catches up by a single cycle" {
  var line = line_with(minute_turns, until: 0)
  line.send_at(30, aged(30), cycles_early: 1)
  line.idle_until(370)
  expect line.pause_cycles(settings_for(2))
    == [(60 * 60 - 1, 120 * 60 - 1), (240 * 60 - 1, 300 * 60 - 1)]
}

test "copies that are level or behind change nothing, and don't restart the rota" {
  line = line_with(minute_turns, [(30, aged(30)), (50, aged(20)), (400, aged(0))], until: 770)
  expect line.pause_seconds(settings_for(2)) == [(60, 120), (240, 300)]
}

test "a later copy is judged by the count that has caught up" {
  (last_age, expected) = each((80, [(100, 160), (280, 340)]), (95, [(95, 155), (275, 335)]))
  line = minute_turns_with([(30, aged(50)), (50, aged(50)), (70, aged(last_age))])
  expect line.pause_seconds(settings_for(3)) == expected
}

test "a listener that's ahead is put right by a new serial number, and not by a copy" {
  (serial, expected) = each((1, [(90, 150), (270, 330)]), (2, [(120, 180), (300, 360)]))
  var line = Line(2000, noise_percent: 0, first_second: -60)
  line.send_at(0, aged(0))
  line.send_at(20, aged(50))
  line.send_at(40, :rota(Rota { ..minute_turns, serial, age_seconds: 40 }))
  line.idle_until(600)
  line.expect_pauses(settings_for(3), expected, within: 1.0)
}

test "a rota with the same serial that differs in more than its age changes nothing" {
  ahead = Rota { ..minute_turns, age_seconds: 50 }
  other = each(
    Rota { ..ahead, rounds: 1 },
    Rota { ..ahead, rounds: 3 },
    Rota { ..ahead, turn_seconds: 30 },
    Rota { ..ahead, off_at_once: 2 },
    Rota { ..ahead, groups: 4 },
    Rota { ..ahead, first_group: 2 },
  )

  line = line_with(minute_turns, [(30, :rota(other))], until: 560)
  expect line.pause_seconds(settings_for(2)) == [(60, 120), (240, 300)]
}

test "a catch-up brings the end of a turn's pause forward, so that the handover is still exact" {
  line = minute_turns_with([(30, aged(50))])
  expect line.pause_seconds(settings_for(1)) == [(0, 40), (160, 220)]
  expect line.pause_seconds(settings_for(2))[0].0 == 40
}

test "a catch-up past the turn ends its pause at once, and the minimum heating time follows" {
  (age, expected) = each(
    (60, [(0, 30), (150, 210)]),
    (130, [(0, 30), (80, 140)]),
    (175, [(0, 30), (40, 95)]),
    (359, [(0, 30)]),
  )

  expect minute_turns_with([(30, aged(age))]).pause_seconds(settings_for(1)) == expected
}

test "a catch-up into a later turn doesn't extend a pause, nor let it outlast that turn" {
  (age, expected) = each((180, [(0, 60), (70, 90)]), (230, [(0, 40)]))
  expect minute_turns_with([(30, aged(age))]).pause_seconds(settings_for(1)) == expected
}

test "a catch-up doesn't extend a pause that was cut to the maximum" {
  expect minute_turns_with([(20, aged(25))]).pause_seconds(settings_for(1, max_pause_seconds: 30))
    == [(0, 30), (40, 55), (175, 205), (215, 235)]
}

test "a pause doesn't outlast the last round, when a catch-up brings that forward" {
  expect minute_turns_with([(320, aged(359))]).pause_seconds(settings_for(3))
    == [(120, 180), (300, 321)]
}

test "an order's pause keeps its end through a catch-up" {
  order = Order { group: 3, serial: 1, pause_seconds: 50 }
  expect minute_turns_with([(15, :order(order)), (40, aged(70))]).pause_seconds(settings_for(3))
    == [(15, 65), (90, 150), (270, 330)]
}

test "a replaced rota's pause keeps its end when a listener catches up with the new one" {
  newer = Rota { ..minute_turns, serial: 2, rounds: 1, age_seconds: 70 }
  ahead = Rota { ..newer, age_seconds: 100 }
  line = line_with(minute_turns, [(20, :rota(newer)), (40, :rota(ahead))])
  expect line.pause_seconds(settings_for(1)) == [(0, 60)]
}

test "a new rota doesn't give a pause back the time that a catch-up cut from it" {
  canceled = Rota { ..minute_turns, serial: 2, rounds: 0 }
  expect minute_turns_with([(20, aged(35)), (40, :rota(canceled))]).pause_seconds(settings_for(1))
    == [(0, 45)]
}

// README.md gives this as a limit.
test "an earlier rota runs again after a newer one, even if it had ended" {
  once = Rota { ..three_groups, rounds: 1 }
  line = line_with(once, [(80, :rota(no_rounds)), (100, :rota(once))], until: 200)
  expect line.pause_seconds(settings_for(2)) == [(20, 40), (120, 140)]
}

test "a copy with the age of the last second ends a rota for a listener that's behind" {
  line = minute_turns_with([(30, aged(359))])
  expect line.pause_seconds(settings_for(1)) == [(0, 30)]
  expect line.switches(settings_for(2)).is_empty()
  expect line.pause_seconds(settings_for(3)) == [(30, 31)]
}
