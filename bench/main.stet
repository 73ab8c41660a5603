// Times a listener on a day of samples, in which it's ordered to pause every two minutes.
import ../generator { Generator }
import ../powerline { Listener, Order, SampleRate, Settings, command_cycles }

const peak = 20_000

fn time_a_day(sample_rate: SampleRate, chunk_size: Size) {
  var generator = Generator(sample_rate, peak), samples = List<i16>()
  generator.noise = 200

  // These four minutes are replayed, so the two orders alternate and neither is a copy.
  for serial in [u8(1), 2] {
    samples.append(generator.idle(55 * 60 - command_cycles))
    samples.append(generator.send(Order { group: 1, serial, pause_seconds: 60 }))
    samples.append(generator.idle(65 * 60))
  }

  var listener = Listener(Settings {
    group: 1,
    max_pause_seconds: 60,
    min_heating_seconds: 30,
    sample_rate,
    peak,
  })

  var pauses = 0
  start = Clock.monotonic()
  for _ in 0..360 {
    for chunk in samples.chunks(chunk_size) {
      listener.feed(chunk, decision => if not decision.is_on { pauses += 1 })
    }
  }

  took = Clock.monotonic() - start
  each_ns = took.float_seconds() * 1e9 / F64(360 * samples.size)
  Console.print(
    "{sample_rate} samples a second in chunks of {chunk_size}: "
      + "{pauses} of 720 pauses in {took}, or {each_ns.to_fixed(2)} ns a sample"
  )
}

fn main() {
  time_a_day(2000, 1)
  time_a_day(2000, 256)
  time_a_day(48_000, 256)
}
