# powerline
Switches one water-line heater by slow commands that are marked on a generator's alternating
current, so that a village's heaters can take turns. You feed it chunks of voltage samples, and it
tells you when to turn the heater off and on. It counts the wave's cycles as its clock, and uses
integers, no heap and 88 bytes of state. The code is invented, and has only met a simulated line.

## Using it
Add it with `stet add PATH/TO/THIS/FOLDER village/powerline`.

```stet
import village/powerline { Listener, Order, Settings }
import village/powerline/generator { Generator }

fn main() {
  var listener = Listener(Settings {
    group: 3,
    max_pause_seconds: 600,
    min_heating_seconds: 10,
    sample_rate: 2000,
    peak: 20_000,
  })

  // A simulated line stands in for your converter.
  var line = Generator(sample_rate: 2000, peak: 20_000)
  samples = line.send(Order { group: 3, serial: 1, pause_seconds: 5 }) + line.idle(400)

  for chunk in samples.chunks(256) {
    listener.feed(chunk, decision => Console.print(if decision.is_on { "on" } else { "off" }))
  }
}
```
This prints `off`, and then `on`. For a whole village, run `stet run demo/main.stet`.

- The heater starts on, and owes its minimum heating time. `is_heater_on()` gives its state, and a
  decision's `at` is the sample in the chunk at which it changed.
- **A second is 60 cycles,** as on a plug-in clock, so times stretch by a fifth at 50 Hz.
- **Keep feeding it when the line is dead.** The samples are its only clock.
- Samples are `i16`s centered on 0, at 1,000 to 1,000,000 a second, and `peak` is the wave's usual
  height. The wave may drift from 50 to 70 Hz, and from half to one and a half times `peak`.
- A sender calls `marks_for(order)`. It should send each order a few times, and change `serial` for
  each new one. Anyone who can mark the wave can give orders.

bench/main.stet decodes a day of samples at 2,000 a second in about 0.2 s on a server's core.

## The code
A mark lowers the first half of a cycle by 8%. A command takes 608 cycles, or about 10 seconds: a
flag, and then 48 bits, highest first.

| Part | Cycles, where M is a mark |
|-|-|
| Flag | `M........M..........M........M..` |
| 0 | `M...M...M...` |
| 1 | `..M...M...M.` |

The bits are the group (8), the serial number (8), the pause in seconds (16, and not 0) and a
CRC-16/EN-13757 of those. Three of the flag's marks and one of each bit's are enough, unless the first
bit loses its first mark and what's left looks like a later flag. A command survives up to four
missed crossings in a row. A mark in any other place spoils it.

## What's proved
- Whatever orders are heard, no pause has more cycles than the maximum, and the heater then gets its
  minimum of powered cycles before the next.
- Whatever the samples are, the clock counts a cycle at least every 30 ms plus one sample. So even a
  faulty sensor can't stretch a pause to twice the maximum in real time.
- An order changes nothing if it's for another group, comes in a pause or the heating time after it,
  or is a copy of the last one obeyed. Any other starts a pause of its length, cut to the maximum.
- However often one order is repeated, the heater is off for no longer in all than it asked, as long
  as no different order for its group comes between.
- An order is read only when the last 576 cycles spell its 48 bits, CRC included, with a mark in
  every bit and none out of place.
- Every change of the heater is reported. No samples make `feed` panic, loop forever or allocate,
  unless your closure does.

## What's only tested
- Finding crossings and marks in the samples, and judging which cycles had power. This is tested
  with drift, noise, harmonics, clipping, dropouts and a reversed sensor, and the clock against a
  plain version.
- That good commands are read, and that `feed` passes each cycle and order on to the parts above.
- That the CRC catches any five flipped bits, and any flips within 16 bits. The tests cover every
  such case. No check can catch all damage: about one in 65,536 wholly random words has a good CRC,
  and the limits on a pause still hold if one does.
- The size of the state.
