// Three water lines share one generator, and take turns to pause, first by orders and then by a
// rota. The times are seconds where a real village would use minutes.
import ../generator { Generator }
import ../powerline { Listener, Order, Rota, Settings, marks_for_rota }

const sample_rate = 2000
const peak = 20_000

// The timeline has a character for each two seconds.
const samples_per_column = 2 * sample_rate

type WaterLine { name: Text, listener: Listener, timeline: Text = "" }
type Village { lines: List<WaterLine>, samples_heard: Int = 0 }

fn water_line(name: Str, group: u8) -> WaterLine {
  settings = Settings { group, max_pause_seconds: 30, min_heating_seconds: 20, sample_rate, peak }
  WaterLine { name, listener: Listener(settings) }
}

// Feeds every listener the same wave, in small chunks as a converter would.
fn Village.hear(edit self, story: Str, samples: [i16]) {
  Console.print("{time_at(@samples_heard)}  {story}")
  for chunk in samples.chunks(128) {
    start = @samples_heard
    @samples_heard += chunk.size
    for edit line in @lines {
      line.listener.feed(chunk, decision => {
        state = if decision.is_on { "on" } else { "off" }
        Console.print("{time_at(start + decision.at)}      {line.name} heater {state}")
      })

      if line.timeline.size < @samples_heard / samples_per_column {
        line.timeline.add(if line.listener.is_heater_on() { "#" } else { "." })
      }
    }
  }
}

fn time_at(sample: Int) -> Text {
  "{(F64(sample) / F64(sample_rate)).to_fixed(1).pad_start(5)} s"
}

// Returns the wave with the given number of samples missing from its middle.
fn with_dropout(take samples: List<i16>, size: Size) -> List<i16> {
  middle = samples.size / 2
  samples[middle..middle + size].fill(0)
  samples
}

fn send_rota(edit generator: Generator, rota: Rota) -> List<i16> {
  generator.play(marks_for_rota(rota) else panic("the village's rota is within the limits"))
}

fn main() {
  var village = Village {
    lines: [water_line("school", 1), water_line("clinic", 2), water_line("washeteria", 3)],
  }

  var generator = Generator(sample_rate, peak)
  generator.noise = 200
  village.hear("The heaters start, and owe 20 s of heat.", generator.idle(15 * 60))

  school = Order { group: 1, serial: 1, pause_seconds: 20 }
  village.hear("The school is told to pause for 20 s.", generator.send(school))
  village.hear("A copy is sent, which adds nothing.", generator.send(school))

  clinic = Order { group: 2, serial: 2, pause_seconds: 20 }
  village.hear(
    "The clinic's order loses half a second, and is ignored.",
    with_dropout(generator.send(clinic), sample_rate / 2),
  )

  generator.target_hertz = 54.0
  village.hear(
    "Its copy gets through, despite a sag to 54 Hz and missed crossings.",
    with_dropout(generator.send(clinic), sample_rate / 20),
  )

  generator.target_hertz = 60.0
  washeteria = Order { group: 3, serial: 3, pause_seconds: 3600 }
  village.hear(
    "The washeteria is told to pause for an hour, but its maximum is 30 s.",
    generator.send(washeteria) + generator.idle(15 * 60),
  )

  generator.peak = 0.0
  village.hear("The generator stalls, and the pause still ends.", generator.idle(20 * 60))
  generator.peak = F64(peak)
  village.hear("The power is back.", generator.idle(10 * 60))

  rota = Rota {
    serial: 1,
    first_group: 1,
    groups: 3,
    off_at_once: 1,
    turn_seconds: 10,
    rounds: 2,
    age_seconds: 0,
  }

  village.hear(
    "One rota gives all three two rounds of 10 s turns.",
    send_rota(edit generator, rota),
  )
  village.hear(
    "A copy is sent with its age, for anyone who missed it.",
    send_rota(edit generator, Rota { ..rota, age_seconds: 18 }),
  )

  village.hear("Nothing more is sent, and the turns go on.", generator.idle(50 * 60))

  Console.print("")
  for line in village.lines { Console.print("{line.name.pad_end(10)}  {line.timeline}") }
}
