import ./helpers { RotaSeed, is_turn, three_groups }
import ./rota { Rota }

fn following(rota: Rota, group: u8) -> Turns {
  var turns = Turns()
  _ = turns.take_up(rota, group)
  turns
}

fn Turns.run(edit self, cycles: Int) {
  for _ in 0..cycles { @count_cycle() }
}

// The seconds from this one until the group's consecutive turns end.
fn seconds_to_pause(rota: Rota, group: Int, from: Int) -> Int {
  var second = from
  while is_turn(rota, group, second) { second += 1 }
  second - from
}

test "there are no turns before the first rota" { expect Turns().cycles_to_pause() is none }

test "every cycle of every shape of rota is in the right turn" {
  groups = each(2..=16)
  for off_at_once in 1..groups {
    rota = Rota { ..three_groups, groups, off_at_once, turn_seconds: 1 }
    for group in 0..groups + 2 {
      var turns = following(rota, u8(group))
      for second in 0..3 * groups {
        seconds = seconds_to_pause(rota, group, second)
        for cycle in 0..60 {
          expect turns.cycles_to_pause()
            == if seconds > 0 { u32(60 * seconds - cycle) } else { none }
          turns.count_cycle()
        }
      }
    }
  }
}

test "a rota of any age is joined in the right turn" (seed: RotaSeed, place: u8) {
  rota = seed.rota()
  group = rota.first_group + Int(place) % rota.groups
  seconds = seconds_to_pause(rota, group, rota.age_seconds)
  expect following(rota, u8(group)).cycles_to_pause()
    == if seconds > 0 { u32(60 * seconds) } else { none }
}

test "listeners that catch different copies keep the same turns" {
  var early = following(three_groups, 2)
  early.run(30 * 60)
  expect early == following(Rota { ..three_groups, age_seconds: 30 }, 2)
}

test "a copy that's ahead by a cycle or more leaves a listener as if it had only heard that" {
  copied = Rota { ..three_groups, age_seconds: 70 }
  var turns = following(three_groups, 1)
  turns.run(each(0, 100, 4199))
  _ = turns.take_up(copied, 1)
  expect turns == following(copied, 1)
}

test "a copy that's level or behind changes nothing, even after the rota has ended" {
  (cycles, age_seconds) =
    each((0, 0), (100, 0), (4200, 70), (4201, 70), (7200, each(0, 70, 119)), (10_000, each(0, 70)))

  var turns = following(three_groups, 1)
  turns.run(cycles)
  before = turns
  _ = turns.take_up(Rota { ..three_groups, age_seconds }, 1)
  expect turns == before
}

test "a different rota with the last one's serial changes nothing, even after that has ended" {
  other = each(
    Rota { ..three_groups, first_group: 0 },
    Rota { ..three_groups, groups: 2 },
    Rota { ..three_groups, off_at_once: 2 },
    Rota { ..three_groups, turn_seconds: 19 },
    Rota { ..three_groups, rounds: each(1, 3) },
  )

  var turns = following(three_groups, 1)
  turns.run(each(0, 100, 7200, 10_000))
  before = turns
  length = other.rounds * other.groups * other.turn_seconds
  _ = turns.take_up(Rota { ..other, age_seconds: each(0, min(70, length - 1), length - 1) }, 1)
  expect turns == before
}

test "a listener catches up by any amount, and any number of times" (
  seed: RotaSeed,
  place: u8,
  ages: List<u32>,
) {
  rota = seed.rota()
  group = u8(rota.first_group + Int(place) % rota.groups)
  var turns = following(rota, group), greatest = rota.age_seconds
  for age in ages {
    copied = RotaSeed { ..seed, age }.rota()
    _ = turns.take_up(copied, group)
    greatest = max(greatest, copied.age_seconds)
    expect turns == following(Rota { ..rota, age_seconds: greatest }, group)
  }
}

test "a rota for other groups is ignored, and so is its serial" {
  var turns = following(three_groups, 3)
  _ = turns.take_up(Rota { ..three_groups, serial: 2, first_group: each(0, 4) }, 3)
  expect turns == following(three_groups, 3)
  _ = turns.take_up(Rota { ..three_groups, serial: 2, first_group: 3 }, 3)
  expect turns.cycles_to_pause() == 1200
}

test "any other rota replaces the old one, and one of no rounds cancels it" {
  var turns = following(Rota { ..three_groups, serial: 0 }, 1)
  expect turns.cycles_to_pause() == 1200
  _ = turns.take_up(Rota { ..three_groups, serial: 255, turn_seconds: 7 }, 1)
  expect turns.cycles_to_pause() == 420
  _ = turns.take_up(Rota { ..three_groups, serial: 0, rounds: 0 }, 1)
  for _ in 0..7200 {
    expect turns.cycles_to_pause() is none
    turns.count_cycle()
  }
}
