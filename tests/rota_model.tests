// A listener against a slow model of one, which is written from README.md and NOTES.md.
import random

import ../helpers { is_turn }
import ../powerline { Order, Rota, Seconds, Settings }
import ./line { Command, Line, marks_of, settings_for }

// Few values make copies and overlaps common.
type Few = Int where 0 <= it <= 3
type Short = u16 where 1 <= it <= 30

data SmallRota {
  serial: Few,
  first_group: Few,
  groups: Few,
  off: u8,
  turn: Short,
  rounds: Few,
  age: u16,
}

type Sending =
  | order(Few, Few, Short)
  | rota(SmallRota)
  | again(u16)
  | damaged(SmallRota, u16)
  | wait(Short)
  | slip(Few)
  | outage(Short)

type Sendings = List<Sending> where it.size <= 12

fn SmallRota.rota(self) -> Rota {
  groups = 2 + @groups
  Rota {
    serial: @serial,
    first_group: @first_group,
    groups,
    off_at_once: 1 + Int(@off) % (groups - 1),
    turn_seconds: @turn,
    rounds: @rounds,
    age_seconds: Int(@age) % max(@rounds * groups * Int(@turn), 1),
  }
}

// The cycles in which the heater is switched, given the cycle in which each command takes effect,
// and whether the one before each could count as heating.
fn model(settings: Settings, heard: Map<Int, Command>, had_power: [Bool]) -> List<Int> {
  group = Int(settings.group)
  longest_pause = 60 * Int(settings.max_pause_seconds)
  var followed: Rota? = none, began = 0, last_obeyed: Order? = none

  var back_on = 0, is_rotas_pause = false, switches = List<Int>(), heated = 0, last_heated = 0
  for now in 0..had_power.size {
    if now > back_on and had_power[now] { (heated, last_heated) = (heated + 1, now) }
    if now - last_heated > longest_pause { heated = 0 }
    if heard.get(now) is some(:rota(rota))
        and rota.first_group <= group < rota.first_group + rota.groups {
      ageless = Rota { ..rota, age_seconds: 0 }
      if followed?.serial != rota.serial {
        (followed, began, is_rotas_pause) = (ageless, now - 60 * rota.age_seconds, false)
      } else if followed == ageless and 60 * rota.age_seconds > now - began {
        began = now - 60 * rota.age_seconds

        // The rota's own pause now ends in the first cycle that isn't the group's turn.
        var end = now
        while end < back_on and is_turn(rota, group, (end - began) / 60) { end += 1 }
        if is_rotas_pause { back_on = min(back_on, end) }
      }
    }

    if heated >= 60 * Int(settings.min_heating_seconds) {
      var end = now
      while followed is some(rota) and is_turn(rota, group, (end - began) / 60) { end += 1 }
      is_rotas_pause = end > now
      if end == now
          and heard.get(now) is some(:order(order))
          and order.group == group
          and last_obeyed != order {
        (end, last_obeyed) = (now + 60 * Int(order.pause_seconds), order)
      }

      if end > now { (back_on, heated) = (min(end, now + longest_pause), 0) }
    }

    was_on = switches.size % 2 == 0
    if was_on != (now >= back_on) { switches.push(now) }
  }

  switches
}

test "a listener agrees with the model, on any mix of rotas, orders, copies, damage and outages" (
  sendings: Sendings,
  max_pause_seconds: Short,
  min_heating_seconds: Short,
) {
  expect_agreement(sendings, max_pause_seconds, min_heating_seconds)
}

// Few of those pauses last long enough for a copy to arrive in them. Here most commands are copies
// that are a little ahead, and the pauses are long.
test "a listener agrees with the model when it catches up in a pause" (
  seed: u32,
  min_heating_seconds: Short,
) {
  var rng = random.new(seed), age = 0
  off = u8(rng.below(3))
  small = SmallRota { serial: 0, first_group: 1, groups: 2, off, turn: 30, rounds: 3, age: 0 }
  var sendings: List<Sending> = [:rota(small)]
  for _ in 0..11 {
    age += rng.below(60)
    match rng.below(6) {
      0 => sendings.push(:order(1 + 2 * rng.below(2), rng.below(4), 30))
      1 => sendings.push(:rota(SmallRota { ..small, serial: rng.below(4), age: u16(age) }))
      else => sendings.push(:again(u16(age)))
    }
  }

  expect_agreement(sendings, u16(20 + rng.below(80)), min_heating_seconds)
}

// Sends a command, and notes the cycle in which it takes effect.
fn send(edit line: Line, edit heard: Map<Int, Command>, command: Command) {
  line.send(command)
  heard[line.now() + 1] = command
}

fn expect_agreement(sendings: [Sending], max_pause_seconds: Seconds, min_heating_seconds: Seconds) {
  var line = Line(1020), heard = Map<Int, Command>(), last_sent: SmallRota? = none
  var outages = List<(Int, Int)>()
  line.idle(60)
  for sending in sendings {
    match sending {
      :order(group, serial, pause_seconds) => {
        order = Order { group: u8(group), serial: u8(serial), pause_seconds }

        // This makes it take whole seconds, so that it often falls on the start of a turn.
        line.idle(52)
        send(edit line, edit heard, :order(order))
      }
      :rota(small) => {
        send(edit line, edit heard, :rota(small.rota()))
        last_sent = small
      }
      :again(age) => if last_sent is some(small) {
        send(edit line, edit heard, :rota(SmallRota { ..small, age }.rota()))
      }
      :damaged(small, place) => {
        var marks = marks_of(:rota(small.rota()))
        bit = 120 + 12 * (Int(place) % 80)
        for at in bit..bit + 12 by 2 { marks[at] = not marks[at] }
        line.play(marks)
      }
      :wait(seconds) => line.idle(60 * Int(seconds))
      :slip(cycles) => line.idle(cycles)
      :outage(seconds) => {
        // It has a second of plain wave on either side, so that it hides no marks.
        outages.push((line.now() + 60, line.now() + 60 + 60 * Int(seconds)))
        line.idle(60 * (Int(seconds) + 2))
      }
    }
  }

  line.idle(60 * 60)

  // The clock's first whole cycle is the wave's second. After an outage it's the third, and 48 good
  // cycles don't count.
  var had_power = List.filled_by(line.now(), now => now >= 2)
  for (start, end) in outages {
    line.samples[line.start_of(start)..line.start_of(end)].fill(0)
    had_power[start..end + 3 + 48].fill(false)
  }

  for group in [u8(1), 3] {
    settings = settings_for(group, max_pause_seconds, min_heating_seconds)
    expect line.switches(settings).map(at => line.cycle_at(at)) == model(settings, heard, had_power)
  }
}
