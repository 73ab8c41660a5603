# powerline
Switches one water-line heater by slow commands that are marked on a generator's alternating
current, so that a village's heaters can take turns. You feed it chunks of voltage samples, and it
tells you when to turn the heater off and on. It counts the wave's cycles as its clock, and uses
integers, no heap and 96 bytes of state. The code is invented, and has only met a simulated line.

## Using it
Add it with `stet add PATH/TO/THIS/FOLDER village/powerline`.

```stet
import village/powerline { Listener, Order, Settings }
import village/powerline/generator { Generator }

fn set_relay(is_on: Bool) { Console.print(if is_on { "on" } else { "off" }) }

fn main() {
  var listener = Listener(Settings {
    group: 3,
    max_pause_seconds: 600,
    min_heating_seconds: 10,
    sample_rate: 2000,
    peak: 20_000,
  })

  // `feed` reports only changes, so the relay has to be set once at the start.
  set_relay(listener.is_heater_on())

  // A simulated line stands in for your converter.
  var line = Generator(sample_rate: 2000, peak: 20_000)
  samples = line.send(Order { group: 3, serial: 1, pause_seconds: 5 }) + line.idle(400)

  for chunk in samples.chunks(256) { listener.feed(chunk, decision => set_relay(decision.is_on)) }
}
```
This prints `on`, `off` and `on`. For a whole village, run `stet run demo/main.stet`.

- **Turn the relay on when you make a listener.** The heater starts on, and no decision says so. A
  relay that starts off, or was left off by a restart, would otherwise stay off.
- `is_heater_on()` gives the heater's state, and a decision's `at` is the sample in the chunk at
  which it changed.
- **A second is 60 cycles,** as on a plug-in clock, so times stretch by a fifth at 50 Hz.
- Heating counts only while there's a steady wave with a fifth of the usual power or more.
- **After a long outage, a heater heats first.** Once more than its maximum pause has passed without
  a cycle that counts as heating, it owes its whole minimum again, before any order or turn.
- **Keep feeding it when the line is dead.** The samples are its only clock.
- Samples are `i16`s centered on 0, at 1,000 to 1,000,000 a second, and `peak` is the wave's usual
  height. The wave may drift from 50 to 70 Hz, and from half to one and a half times `peak`.
- Clipping hides the marks, so that whole range needs a `peak` of at most 21,844. Noise hides them
  too, so keep it within the limits under [Rough lines](#rough-lines).
- A sender calls `marks_for(order)`. It should send each order a few times, and change `serial` for
  each new one. It should finish one order's copies before it sends that group another, or a late
  copy is obeyed again. Anyone who can mark the wave can give orders.

bench/main.stet decodes a day of samples at 2,000 a second in about 0.2 s on a server's core.

## Rotas
An order asks one group for one pause. A rota sets the turns of up to 16 consecutive groups for up
to a day, and their listeners follow it by themselves.

```stet
import village/powerline { Listener, Rota, Settings, marks_for_rota }
import village/powerline/generator { Generator }

fn main() {
  rota = Rota {
    serial: 1,
    first_group: 1,
    groups: 3,
    off_at_once: 1,
    turn_seconds: 20,
    rounds: 2,
    age_seconds: 0,
  }

  marks = marks_for_rota(rota) else {
    Log.line("that rota is outside the limits")
    return
  }

  var listener = Listener(Settings {
    group: 2,
    max_pause_seconds: 600,
    min_heating_seconds: 10,
    sample_rate: 2000,
    peak: 20_000,
  })

  var line = Generator(sample_rate: 2000, peak: 20_000)
  listener.feed(line.play(marks) + line.idle(1), _ => {})
  listener.feed(line.idle(130 * 60), decision => {
    Console.print("{if decision.is_on { "on" } else { "off" }} at {decision.at / 2000} s")
  })
}
```
Group 2 is off from 20 to 40 s and from 80 to 100 s. Group 1 has the turns before those, and group 3
the ones after.

| Field | `marks_for_rota` returns none unless it's |
|-|-|
| `serial` | 0 to 255 |
| `first_group`, `groups` | 2 to 16 groups, all within 0 to 255 |
| `off_at_once` | at least one, and not all |
| `turn_seconds` | 1 to 3,600 |
| `rounds` | 0 to 255, and at most 86,400 s in all. A round has a turn for each group |
| `age_seconds` | less than the rota's length, or 0 |

- The first turn pauses the first group and those after it, as many as are off at once. Each later
  turn moves that along by one, and wraps. A group's consecutive turns make one pause.
- A heater's own limits come first, so a pause can start late or be cut. That shifts no turns.
- **Repeat a rota with its current age,** for listeners that missed it or were restarted. The age
  runs from the rota's start until the copy takes effect, one cycle after it ends. Start each copy a
  multiple of 60 cycles after the first, and all listeners keep the same turns, to the cycle. The
  command takes just 18 seconds, so a copy that directly follows another is 18 older.
- **After an outage, send a few copies with the current age,** which includes the outage. A
  generator runs down before it dies, so listeners that kept going have counted slowly. Each one
  that's behind a copy by a cycle or more catches up, and then agrees with those that were
  restarted. The copy has to say the same as the rota, but for its age. If the rota has ended by
  then, give the copies the age of its last second.
- **Send those copies before any new serial number.** A listener that's behind and paused would
  otherwise keep the old end of its pause.
- A listener that catches up doesn't make up the turns that it skips. If it's paused for a turn, it
  comes back on once it's no longer its turn, and never later than it would have. An order's pause
  keeps its end, and so does that of a rota that has been replaced.
- **Nothing else calls off a pause,** not even canceling its rota. After a mistaken rota or order,
  only the maximum protects the pipe.
- **Change `serial` for each new rota.** It then replaces the old one, though a pause under way
  keeps its end. One of 0 rounds cancels it.
- A listener ignores a rota that leaves its group out, and goes on with the one that it has. So to
  drop a group, cancel its rota first.
- Orders work during a rota, but one that takes effect just as a turn's pause starts is refused.
- **A short order can cost a whole turn,** since the minimum heating time follows any pause.
- Listeners from before rotas ignore them, and still need orders.

## Limits
- **Times count cycles.** A pause of 10 minutes lasts 12 at 50 Hz, and a faulty sensor or a
  generator that slows to 34 Hz could make that 17 to 19. A fast wave could cut 10 minutes of
  heating to just over 7. Choose the maximum and the minimum with those margins.
- **Only the last order obeyed is remembered,** and only until a restart. So A, B and then a late
  copy of A give three pauses, each after the minimum heating time.
- **Only a rota like the last one taken up is a copy.** It can only make a listener catch up, and
  changes nothing once that one has ended. An earlier rota that's sent again is new, so it replaces
  the current one, and runs again even if it had ended.
- **The last rota's serial number is remembered until a restart,** however long ago it ended. A
  different rota with that number is ignored, so a sender has to keep its count when it restarts.
- **A listener that has run ahead still needs a new serial number,** since a copy that's behind it
  may just be an old one. Some can be a little ahead after any [outage](#outages). So can all of
  them, if the generator sped up before it died, or a copy's age was too great. Send the rota with a
  new serial number and its current age to put those right.
- **A new listener heats first,** since it may have been restarted in a pause. After a blackout that
  restarts them all, the village can't shed any heater for the minimum heating time.
- **A checksum can't catch all damage.** Damage that neatly rewrites six or more bits can spell
  another good command. So can the start of one command joined to the end of another. Lost marks
  alone never can.
- **A fifth of the usual power counts as heating** in full, which is a wave of 45% of the usual
  height. A long brownout just above that heats poorly, so choose the minimum with that margin.

### Outages
On a dead line, a listener counts at the wave's mean frequency over its last half second or so. If
the wave had been steady for a few seconds, **ten minutes without power shift its turns by at most
2 s,** wherever in a cycle it's cut. That's the error in measuring the frequency, so it grows in
proportion to the outage. With fewer than 2,000 samples a second, the limit is 3 s if the wave was
over 5 Hz from 60. The dead line may have all of these:
- Noise whose deviation is up to 15% of `peak`.
- Ringing at any frequency, which starts no higher than the wave, and has a time constant of up to
  20 ms.
- A spike as the power fails, and up to one a second after that, of up to 1.5 times `peak`.

**A wave under 30% of the usual height counts as dead,** since it can't be told from such noise. One
of 40% or more is counted, and one in between may be. Noise or hum with more than a ninth of the
usual power can pass for a wave, and throw the count out by minutes.

An outage is timed in cycles too, so it seems shorter after the generator has run down. Until it
passes the maximum, it changes nothing, and a turn's pause can start in it. So a pipe can go without
heat for twice the maximum, and longer if the power is still off when that pause ends.

### Rough lines
Within these limits, good commands are obeyed and pauses keep their length. They're fractions of the
wave's height at the time, and hold for any `peak`, height, frequency and sample rate.

| Roughness | Limit | Higher limits |
|-|-|-|
| Ripple: the height of an added sine | 0.5% | 1%, as below |
| Flicker: how high or low a cycle is | 0.5% | |
| Evenly drawn noise: its most either way | 1% | |
| Gaussian noise: its deviation | 0.5% | 1.5% from 8,000 samples a second. 5% at just 48,000, on a wave no higher than `peak` |

- **Ripple may be 1%** on a wave no lower than `peak`, at 2,000 samples a second or more. At fewer,
  that also needs a steady 60 Hz wave with no missed crossings, and a ripple of up to 30 Hz, or of
  45 to 500 Hz.
- **Rounding is noise too.** The table is for a wave that's at least 1,000 high, in the samples'
  units. From 200 to 999, halve its limits. A lower wave has to be clean, and one under 64 also
  needs 2,000 samples a second or more.
- **The kinds share one allowance.** Half the limit of ripple leaves half the limit of noise.
- The random noise is drawn afresh for each sample. Count anything slower as ripple.
- Random noise can still be unlucky, so send copies. At worst, with 5% of Gaussian noise, about one
  dropout in 1,000 adds a cycle to the count, and so spoils a command that's under way.
- **A rougher line needs filtering** before it's sampled. Ripple of 2% or flicker of 1.1% looks like
  marks, and can spoil every copy. Random noise can also make the clock count falling crossings,
  once it has missed one, as a deviation of 10% does at 48,000 samples a second. While that lasts,
  no command is read, a pause can end in half its time, and a rota runs ahead.

## The code
A mark lowers the first half of a cycle by 8%. An order takes 608 cycles, or about 10 seconds: a
flag, and then 48 bits, highest first.

| Part | Cycles, where M is a mark |
|-|-|
| Flag | `M........M..........M........M..` |
| 0 | `M...M...M...` |
| 1 | `..M...M...M.` |
| Key | `.M...M...M..` |

The bits are the group (8), the serial number (8), the pause in seconds (16, and not 0) and a
CRC-16/EN-13757 of those. Three of the flag's marks and one of each bit's are enough, with two
exceptions. If the flag loses its last mark, the last bit needs two. And if the first bit loses its
first mark, what's left may look like a later flag, and the command is dropped. A command survives
up to four missed crossings in a row. A mark in any other place spoils it.

A rota takes 1,080 cycles: 4 plain ones, the flag, 36 plain ones, the key, 36 more plain ones and
then 80 bits. Those are the serial number (8), the first group (8), the number of groups less one
(4), how many are off (4), the turn's length (12), the rounds (8), the age (20) and the same CRC.
Three of the flag's marks, one of the key's and one of each bit's are always enough. It survives the
same missed crossings, and a stray mark from its flag on spoils it.

## What's proved
These hold for a `Listener` with any settings and any samples, and a relay that starts on and then
follows its decisions. They're stated in proved.stet.

**Pauses, turns and ages are in cycles as the listener counts them.** It isn't proved that its count
keeps up with the wave, or with other listeners. After a generator has run down, or beyond the
limits above, it can be minutes out, and so can its turns and the end of its last round.
- Once the heater has had its minimum of powered cycles, it goes off in its group's turn. Outside
  its turns, it goes off for a good order for its group, unless that's a copy of the last one
  obeyed. Nothing else turns it off.
- That minimum is counted afresh after each pause, and whenever more than the maximum has passed
  without a powered cycle. Nothing else starts it again.
- It stays off until its consecutive turns end, or for as long as was ordered, and at most for the
  maximum. Only catching up with the rota that paused it can move that end, and only to an earlier
  cycle: where its turns now end, or at once if it's no longer its turn.
- A listener takes up a good rota just when that includes its group, and has another serial number
  than the last one taken up. It counts on from the rota's age, with or without power.
- It catches up just when a good copy of that rota has an age that's ahead of its count. It then
  counts like a listener that has heard only the copy. No rota with that serial number moves it
  back, or restarts the rota once it has ended.
- A pause that starts in a turn stays within the group's turns in that rota, so it never outlasts
  the last round. Until the rota is replaced, it also stays within them after a catch-up.
- The other pauses add up to no more than good orders for its group asked. A copy of an order adds
  nothing, as long as no different order for its group comes between.
- The size of the chunks makes no difference, to the decisions or to where they fall.
- Every change of the heater is reported. No samples make `feed` panic, loop forever or allocate,
  unless your closure does.

These two hold in real time, as long as you keep feeding samples at `sample_rate`.
- No pause lasts more than 1.86 times the maximum, even with a faulty sensor.
- Before each pause, the heater is on for at least 72% of the minimum. Its samples in that time have
  at least the energy that a fifth of the usual power would give in that 72%.

These say what a good command, a mark and a powered cycle are.
- A good order is a flag, and then 576 cycles that spell 48 bits with the right CRC, with a mark
  in every bit, none out of place and no later flag. It has the flag's last mark, or two of the last
  bit's.
- A good rota is a flag, and then 1,044 cycles that spell the key and 80 bits with the right CRC,
  with a mark in the key and in every bit, and none out of place. A sender could have sent those
  bits.
- `marks_for` spells the code above, and its marks are read whatever came before them, even if those
  of eight cycles in a row are lost. Three of the flag's marks and one of each bit's are also
  enough, if they include the flag's last and the first bit's first.
- The same goes for `marks_for_rota`, with any three of the flag's marks and one of the key's and
  each bit's. No numbers make it panic.
- Lost marks alone never make another good command. If a line carries only whole orders and rotas,
  with any gaps between them, each is read only at the end of its own command. So a rota is never a
  good order, which is all that listeners from before rotas were proved to read.
- A *steady* cycle had crossings at both its ends, which the clock judged to be a period apart. A
  cycle is a mark just when it and its neighbors are steady, and it has 4% to 25% less energy than
  each, give or take rounding.
- A powered cycle is steady, lasts at least 12 ms and has a fifth of the usual power. In an unbroken
  run of such cycles, all but the first 48 are sure to count.

The proofs stop at the samples, and can't tell whether those show what the heater really gets. They
also take the crossings and the period as the clock finds them, and the CRC as the code works it
out. So they don't promise that a command on a real wave is heard, or that a pause lasts as long in
real time as was asked.

## What's only tested
- That the clock finds a real wave's crossings, so that its cycles are steady and its marks get
  through. This is tested with drift, noise, harmonics, clipping, dropouts and a reversed sensor,
  and against a plain version.
- That commands are obeyed and pauses keep their length on a rough line. This is tested on lines
  that are drawn at the limits above, mostly at 1,000 to 2,500 samples a second.
- That the clock keeps time on a dead line, and where a low wave counts as dead. This is tested with
  drawn noise, ringing and spikes at those rates, and with fixed ones at 48,000 and 1,000,000.
- That noise on a dead line or a very low wave doesn't count as heating, apart from a few cycles at
  first. This rests on odds, and is tested with Gaussian noise of any loudness at 1,000 to 2,500
  samples a second. A steady hum with a fifth of the usual power would count.
- That the CRC is CRC-16/EN-13757, with the fields in the order above, and catches any five flipped
  bits, and any flips within 16 bits, in an order or a rota. The tests cover every such case of
  flips. No check can catch all damage: about one in 65,536 wholly random words has a good CRC, and
  the limits on a pause still hold if one does.
- That the limits on a rota are those in the table. Each is tested on both sides.
- That the reader from before rotas, of which the tests keep a copy, ignores them and reads the same
  orders as today's.
- The size of the state.
