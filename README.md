# powerline
This package lets a village's water-line heaters take turns, so that they don't overload its
generator. A sender marks slow commands on the alternating current. At each heater, you feed a
`Listener` chunks of voltage samples, and it tells you when to turn the heater off and on. It uses
integers, no heap and 96 bytes of state. The code is invented, and has only met a simulated line.

There are two commands. An *order* asks one group of heaters for one pause. A *rota* sets the turns
of up to 16 groups for up to a day, and their listeners follow it by themselves. A heater's own
maximum pause and minimum heating time come before either.

A listener counts the wave's cycles as its clock, so **a second is 60 cycles,** as on a plug-in
clock. To watch a whole village, run `stet run demo/main.stet`.

## Installing a listener
In your project, run `stet add PATH/TO/THIS/FOLDER village/powerline`. This program prints `on`,
`off` and `on`.

```stet
import village/powerline { Listener, Order, Settings }
import village/powerline/generator { Generator }

fn set_relay(is_on: Bool) { Console.print(if is_on { "on" } else { "off" }) }

fn main() {
  var listener = Listener(Settings {
    group: 3,
    max_pause_seconds: 600,
    min_heating_seconds: 10,
    sample_rate: 2000,
    peak: 20_000,
  })

  set_relay(listener.is_heater_on())

  // A simulated line stands in for your converter.
  var line = Generator(sample_rate: 2000, peak: 20_000)
  samples = line.send(Order { group: 3, serial: 1, pause_seconds: 5 }) + line.idle(400)

  for chunk in samples.chunks(256) { listener.feed(chunk, decision => set_relay(decision.is_on)) }
}
```
- **Turn the relay on when you make a listener.** The heater starts on, and `feed` reports only
  changes. A decision's `at` is the sample in the chunk at which the heater changed.
- **Keep feeding it, even when the line is dead.** The samples are its only clock.
- Samples are `i16`s centered on 0, at 1,000 to 1,000,000 a second. bench/main.stet decodes a day of
  them at 2,000 a second in about 0.2 s on a server's core.
- `peak` is the wave's usual height. The wave may drift from 50 to 70 Hz, and from half to one and a
  half times `peak`. Clipping hides the marks, so that whole range needs a `peak` of at most 21,844.
  Noise hides them too, so check the line against [Rough lines](#rough-lines).
- **Leave a margin in the maximum.** A pause of 10 minutes lasts 12 at 50 Hz, and a faulty sensor or
  a generator that slows to 34 Hz could make that 17 to 19. An [outage](#outages) can add more.
- **Leave a margin in the minimum too.** A fast wave could cut 10 minutes of heating to just over 7.
  And a steady wave counts as heating in full from a fifth of the usual power, which is 45% of the
  usual height, so a long brownout just above that heats poorly.

## Sending commands
`marks_for(order)` and `marks_for_rota(rota)` say which cycles to mark. To mark one, lower its first
half by 8%. An order takes about 10 seconds to send and a rota takes 18, and either takes effect one
cycle after it ends. Noise can spoil a command, so send a few copies.

- Anyone who can mark the wave can give commands.
- **You can't call off a pause,** even by canceling its rota. After a mistake, only the maximum
  protects the pipe.

### Orders
- **Change `serial` for each new order, and finish its copies before you send that group another.**
  A listener remembers only the last order that it obeyed, and only until it restarts. So A, B and
  then a late copy of A give three pauses, each after the minimum heating time.
- Orders work during a rota, but one that takes effect just as a turn's pause starts is refused. A
  short order can cost a whole turn, since the minimum heating time follows any pause.
- Listeners from before rotas ignore those, and still need orders.

### Rotas
This program prints that group 2 is off from 20 to 40 s, and from 80 to 100 s. Group 1 has the turns
before those, and group 3 has the ones after.

```stet
import village/powerline { Listener, Rota, Settings, marks_for_rota }
import village/powerline/generator { Generator }

fn main() {
  rota = Rota {
    serial: 1,
    first_group: 1,
    groups: 3,
    off_at_once: 1,
    turn_seconds: 20,
    rounds: 2,
    age_seconds: 0,
  }

  marks = marks_for_rota(rota) else {
    Log.line("that rota is outside the limits")
    return
  }

  var listener = Listener(Settings {
    group: 2,
    max_pause_seconds: 600,
    min_heating_seconds: 10,
    sample_rate: 2000,
    peak: 20_000,
  })

  var line = Generator(sample_rate: 2000, peak: 20_000)
  listener.feed(line.play(marks) + line.idle(1), _ => {})
  listener.feed(line.idle(130 * 60), decision => {
    Console.print("{if decision.is_on { "on" } else { "off" }} at {decision.at / 2000} s")
  })
}
```

| Field | `marks_for_rota` returns none unless it's |
|-|-|
| `serial` | 0 to 255 |
| `first_group`, `groups` | 2 to 16 consecutive groups, all within 0 to 255 |
| `off_at_once` | at least one, and not all |
| `turn_seconds` | 1 to 3,600 |
| `rounds` | 0 to 255, and at most 86,400 s in all. A round has a turn for each group |
| `age_seconds` | less than the rota's length, or 0 |

- The first turn pauses the first group and those after it, as many as are off at once. Each later
  turn moves that along by one, and wraps. A group's consecutive turns make one pause. A heater's
  own limits can start that late or cut it, which shifts no turns.
- **Repeat a rota with its current age,** for listeners that missed it or forgot it in a restart.
  The age runs from the rota's start until the copy takes effect, and nothing else may differ. Start
  each copy a multiple of 60 cycles after the first, and all listeners keep the same turns, to
  the cycle.
- A listener that's behind a copy by a cycle or more *catches up*. It doesn't make up the turns that
  it skips, and it joins late any turn that it lands in. One that's ahead ignores the copy, which
  may just be old. So if a copy's age was too great, send the rota with a new serial number.
- **Change `serial` for each new rota,** and keep your count when you restart. A listener remembers
  the last rota's number until its own restart, however long ago that rota ended, and ignores a
  different rota that has it. Any other number replaces the rota, so an earlier one that's sent
  again runs again, even if it had ended.
- A rota of 0 rounds cancels the old one. A listener ignores a rota that leaves its group out, and
  goes on with the one that it has. So to drop a group, cancel its rota first.

## Outages
**Pauses and turns run on through an outage, but it doesn't count as heating.** A heater that goes
without heat for longer than its maximum owes its whole minimum again. So does a new listener, which
may have been restarted in a pause. After a blackout that restarts them all, the village can't shed
any heater for that long.

**A shorter outage doesn't count against a pause,** and a turn's pause can start in it. So a pipe
can go without heat for twice the maximum, and longer if the power is still off when that pause
ends. An outage is timed in cycles too, so it seems shorter after the generator has run down.

When the power comes back in a rota, a sender should take two steps, in this order.
1. **Send a few copies with the current age,** which includes the outage. A generator runs down
   before it dies, so listeners that kept going have counted slowly, and these bring them level with
   any that were restarted. If the rota has ended, give the copies the age of its last second.
2. **Then send it with a new serial number and its current age,** if listeners may be ahead. Some
   can be a little ahead after any outage, and all can be if the generator sped up before it died.
   If this came first, a listener that was behind and paused would keep the old end of its pause.

On a dead line, a listener counts at the wave's mean frequency over its last half second or so. If
the wave had been steady for a few seconds, **ten minutes without power shift its turns by at most
2 s,** wherever in a cycle it's cut. The limit is 3 s with fewer than 2,000 samples a second, if the
wave was over 5 Hz from 60. The error grows in proportion to the outage. The dead line may have all
of these:
- Noise whose deviation is up to 15% of `peak`.
- Ringing at any frequency, which starts no higher than the wave, and has a time constant of up to
  20 ms.
- A spike as the power fails, and up to one a second after that, of up to 1.5 times `peak`.

A wave under 30% of the usual height counts as dead, since it can't be told from such noise. One of
40% or more is counted, and one in between may be. Noise or hum with more than a ninth of the usual
power can pass for a wave, and throw the count out by minutes. A steady hum with a fifth of it would
even count as heating.

## What's proved
These rules are in proved.stet. They hold for any settings and any samples, with a relay that starts
on and then follows the listener's decisions.

Their times are **in cycles as the listener counts them.** It isn't proved that its count keeps up
with the wave, or with other listeners. After a generator has run down, or beyond the limits on this
page, its turns and the end of its last round can be minutes out.
- Once the heater has had its minimum of powered cycles, it goes off in its group's turn. Outside
  its turns, it goes off for a good order for its group, unless that's a copy of the last one
  obeyed. Nothing else turns it off.
- That minimum is counted afresh after each pause, and whenever more than the maximum has passed
  without a powered cycle. Nothing else starts it again.
- The heater stays off until its consecutive turns end, or for as long as was ordered, and at most
  for the maximum. Only catching up with the rota that paused it can move that end, and only to an
  earlier cycle: where its turns now end, or at once if it's no longer its turn. The pause of an
  order, or of a rota that has been replaced, keeps its end.
- A listener takes up a good rota just when that includes its group, and has another serial number
  than the last one taken up. It does so even while it's paused or owed heating, and counts on from
  the rota's age, with or without power.
- It catches up just when a good copy of that rota is ahead of its count, and then counts like a
  listener that has heard only the copy. No rota with that serial number moves it back, or restarts
  the rota once it has ended.
- A pause that starts in a turn stays within the group's turns in that rota, so it never outlasts
  the last round. The other pauses add up to no more than good orders for its group asked. A copy of
  an order adds nothing, as long as no different order for its group comes between.
- Every change of the heater is reported, at the same sample whatever the size of the chunks. No
  samples make `feed` panic, loop forever or allocate, unless your closure does.

Two rules hold in real time, as long as you keep feeding samples at `sample_rate`.
- No pause lasts more than 1.86 times the maximum, even with a faulty sensor.
- Before each pause, the heater is on for at least 72% of the minimum. Its samples in that time have
  at least the energy that a fifth of the usual power would give in that 72%.

The rest say what marks, powered cycles and good commands are. Those about commands are in proofs/.
- A *steady* cycle had crossings at both its ends, which the clock judged to be a period apart. A
  cycle is a mark just when it and its neighbors are steady, and it has 4% to 25% less energy than
  each, give or take rounding.
- A *powered* cycle is steady, lasts at least 12 ms and has a fifth of the usual power. In an
  unbroken run of such cycles, all but the first 48 are sure to count.
- A *good* command spells [the code](#the-code) with the right CRC, and with values that a sender
  could have sent. It has three of the flag's marks, one in every bit and in any key, none out of
  place and no later flag. An order also has the flag's last mark, or two of the last bit's.
- `marks_for` and `marks_for_rota` spell that code, and no numbers make `marks_for_rota` panic.
  Their marks are read whatever came before them, even if those of eight cycles in a row are lost,
  or if there are only as many as the code says are enough.
- Lost marks alone never make another good command. If a line carries only whole orders and rotas,
  with any gaps between them, each is read only at the end of its own command. So a rota is never a
  good order, which is all that listeners from before rotas were proved to read.

The proofs stop at the samples, and can't tell whether those show what the heater really gets. They
also take the crossings and the period as the clock finds them, and the CRC as the code works it
out. So they don't promise that a command on a real wave is heard, or that a pause lasts as long in
real time as was asked.

## What's only tested
- The clock finds a real wave's crossings, so that its cycles are steady and its marks get through.
  This is tested with drift, noise, harmonics, clipping, dropouts and a reversed sensor, and against
  a plain version.
- The limits for rough lines and dead ones are tested on lines that are drawn at those limits,
  mostly at 1,000 to 2,500 samples a second, with a few at up to 1,000,000.
- Noise on a dead line or a very low wave doesn't count as heating, apart from a few cycles at
  first. This rests on odds, and is tested with Gaussian noise of any loudness at 1,000 to 2,500
  samples a second.
- The CRC is CRC-16/EN-13757, over the fields in the order below. It catches any five flipped bits,
  and any flips within 16 bits, and the tests cover every such case.
- Each of a rota's limits is tested on both sides, and the size of the state is measured.
- The reader from before rotas, of which the tests keep a copy, ignores them and reads the same
  orders as today's.

Tests of a whole listener are in powerline.tests and tests/, and play their lines through
tests/line.tests. To check everything, run `stet prove` and `stet test`.

## Fine print
### Rough lines
Within these limits, good commands are obeyed and pauses keep their length. They're fractions of the
wave's height at the time, and hold for any `peak`, height, frequency and sample rate.

| Roughness | Limit | Higher limits |
|-|-|-|
| Ripple: the height of an added sine | 0.5% | 1%, as below |
| Flicker: how high or low a cycle is | 0.5% | |
| Evenly drawn noise: its most either way | 1% | |
| Gaussian noise: its deviation | 0.5% | 1.5% from 8,000 samples a second. 5% at just 48,000, on a wave no higher than `peak` |

- The kinds share one allowance, so half the limit of ripple leaves half the limit of noise.
- Ripple may be 1% on a wave no lower than `peak`, at 2,000 samples a second or more. At fewer, that
  also needs a steady 60 Hz wave with no missed crossings, and a ripple of up to 30 Hz, or of 45 to
  500 Hz.
- Rounding is noise too, and the table is for a wave that's at least 1,000 high, in the samples'
  units. From 200 to 999, halve its limits. A lower wave has to be clean, and one under 64 also
  needs 2,000 samples a second or more.
- The random noise is drawn afresh for each sample, so count anything slower as ripple. It can still
  be unlucky. At worst, with 5% of Gaussian noise, about one dropout in 1,000 adds a cycle to the
  count, and so spoils a command that's under way.
- **A rougher line needs filtering** before it's sampled. Ripple of 2% or flicker of 1.1% looks like
  marks, and can spoil every copy. Random noise can also make the clock count falling crossings,
  once it has missed one, as a deviation of 10% does at 48,000 samples a second. While that lasts,
  no command is read, a pause can end in half its time, and a rota runs ahead.

### The code
| Part | Cycles, where M is a mark |
|-|-|
| Flag | `M........M..........M........M..` |
| 0 | `M...M...M...` |
| 1 | `..M...M...M.` |
| Key | `.M...M...M..` |

An order takes 608 cycles: the flag, and then 48 bits, highest first. Those are the group (8), the
serial number (8), the pause in seconds (16, and not 0) and a CRC-16/EN-13757 of those.

A rota takes 1,080 cycles: 4 plain ones, the flag, 36 plain ones, the key, 36 more plain ones and
then 80 bits. Those are the serial number (8), the first group (8), the number of groups less one
(4), how many are off (4), the turn's length (12), the rounds (8), the age (20) and the same CRC.

A command survives up to four missed crossings in a row, but a stray mark from its flag on spoils
it. Three of the flag's marks are enough, with one of each bit's and one of any key's. An order has
two exceptions. If its flag loses its last mark, its last bit needs two. And if its first bit loses
its first mark, what's left may look like a later flag, and the order is dropped.

**A checksum can't catch all damage.** Damage that neatly rewrites six or more bits can spell
another good command, and so can the start of one command joined to the end of another. About one in
65,536 wholly random words has a good CRC. The limits on a pause still hold if that happens.
