import ../generator { Generator }
import ../order { Order }

// The rules in proved.stet would say little if the observer never saw a command or any power.
test "an observer sees a real wave's cycles, power and command" {
  order = Order { group: 9, serial: 1, pause_seconds: 5 }
  var line = Generator(2000, 20_000), seen = List<Seen>()
  var observer = Observer(Settings {
    group: 3,
    max_pause_seconds: 30,
    min_heating_seconds: 1,
    sample_rate: 2000,
    peak: 20_000,
  })

  for sample in line.idle(30) + line.send(order) + line.idle(3) {
    if observer.push(sample) is some(cycle) { seen.push(cycle) }
  }

  // The first crossing only starts a cycle, and the last cycle hasn't ended.
  expect seen.size == 640 and seen.count(cycle => cycle.had_power) == 639
  expect seen.filter_map(cycle => cycle.command) == [:order(order)]
}
