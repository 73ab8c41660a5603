import ../helpers { RotaSeed, is_turn }

// The rules in proved.stet are only as right as this account of the turns.
test "a calendar has the turns that the tests' own rule gives" (seed: RotaSeed, later: u16) {
  rota = seed.rota()
  for group in max(rota.first_group - 1, 0)..=min(rota.first_group + rota.groups, 255) {
    calendar = Calendar { group: u8(group) }.after(Seen { had_power: true, command: :rota(rota) })
    for cycles in [0, 59, 60, Int(later), 60 * Int(later)] {
      expect calendar.is_turn(cycles) == is_turn(rota, group, rota.age_seconds + cycles / 60)
    }
  }
}
