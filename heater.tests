const policy = Policy { group: 3, max_pause_seconds: 10, min_heating_seconds: 4 }

fn order_for(group: u8, serial: u8, pause_seconds: Seconds) -> Order {
  Order { group, serial, pause_seconds }
}

fn Heater.run(edit self, cycles: Int, had_power: Bool = true) {
  for _ in 0..cycles { @count_cycle(had_power) }
}

fn warm_heater() -> Heater {
  var heater = Heater(policy)
  heater.run(240)
  heater
}

// Runs until the heater is on, and returns how many cycles that took.
fn Heater.finish_pause(edit self, had_power: Bool = true) -> Int {
  var cycles = 0
  while not @is_on() {
    @count_cycle(had_power)
    cycles += 1
  }

  cycles
}

test "a pause is as long as was ordered, up to the maximum, with or without power" {
  (seconds, cycles) = each((1, 60), (9, 540), (10, 600), (11, 600), (65_535, 600))
  var heater = warm_heater()
  heater.consider(order_for(3, 1, u16(seconds)))
  expect heater.finish_pause(had_power: each(true, false)) == cycles
}

test "the longest pause and heating time are counted in full" {
  var heater = Heater(Policy { group: 3, max_pause_seconds: 65_535, min_heating_seconds: 65_535 })
  heater.run(3_932_099)
  heater.consider(order_for(3, 1, 65_535))
  expect heater.is_on()
  heater.run(1)
  heater.consider(order_for(3, 1, 65_535))
  expect heater.finish_pause() == 3_932_100
}

test "an order for another group is ignored" {
  var heater = warm_heater()
  heater.consider(order_for(each(0, 2, 4, 255), 1, 5))
  expect heater.is_on()
}

test "the minimum heating time comes first after a start, and after each pause" {
  var heater = Heater(policy)
  for serial in [u8(1), 2] {
    heater.run(239)
    heater.consider(order_for(3, serial, 5))
    expect heater.is_on()

    // The order wasn't obeyed, so its next copy can be.
    heater.run(1)
    expect heater.is_on()
    heater.consider(order_for(3, serial, 5))
    expect heater.finish_pause() == 300
  }
}

test "an outage doesn't count as heating" {
  // An outage that's over the maximum would wipe out any heat that was wrongly counted in it.
  var heater = Heater(policy)
  heater.run(each(1, 600, 1000), had_power: false)
  heater.run(239)
  heater.consider(order_for(3, 1, 5))
  expect heater.is_on()
}

test "neither a copy nor a new order extends a pause" {
  var heater = warm_heater()
  heater.consider(order_for(3, 1, 5))
  heater.run(100)
  heater.consider(order_for(3, each(1, 2), 5))
  expect heater.finish_pause() == 200
}

test "a late copy doesn't start the pause again, even after other groups' orders" {
  var heater = warm_heater()
  heater.consider(order_for(3, 1, 5))
  heater.run(10_000)
  heater.consider(order_for(4, 2, 5))
  heater.consider(order_for(3, 1, 5))
  expect heater.is_on()
}

test "a heater owes its whole minimum again just when its maximum has passed without heat" {
  heated = each(240, 100)
  (cold, owed) = each((600, 240 - heated), (601, 240), (100_000, 240))
  var heater = Heater(policy)
  heater.run(heated)
  heater.run(cold, had_power: false)
  expect heater.cycles_left == owed
}

test "short outages don't add up, if a cycle heats between them" {
  var heater = warm_heater()
  for _ in 0..3 {
    heater.run(600, had_power: false)
    heater.run(1)
  }

  heater.consider(order_for(3, 1, 5))
  expect not heater.is_on()
}
