// Rotas as a user sees them.
import ../helpers { three_groups }
import ../powerline { Rota, marks_for_rota, rota_cycles }

test "a sender is refused a rota that's outside the limits" {
  rota = each(
    Rota { ..three_groups, groups: 1 },
    Rota { ..three_groups, off_at_once: 3 },
    Rota { ..three_groups, first_group: 254 },
    Rota { ..three_groups, turn_seconds: 0 },
    Rota { ..three_groups, age_seconds: 120 },
    Rota { ..three_groups, rounds: 9, turn_seconds: 3600 },
    Rota { ..three_groups, rounds: Int.max_value(), turn_seconds: Int.max_value() },
    Rota { ..three_groups, groups: Int.min_value() },
  )

  expect marks_for_rota(rota) is none
}

test "a sender gets marks for a rota that's just within them" {
  rota = each(
    Rota { ..three_groups, first_group: 253 },
    Rota { ..three_groups, age_seconds: 119 },
    Rota { ..three_groups, rounds: 8, turn_seconds: 3600 },
  )

  expect marks_for_rota(rota) is not none
}

// That's under 25 seconds by the wall clock too, even at 50 Hz.
expect rota_cycles == 18 * 60
