import /tests/plain { DistanceRules }

test offset {
  270, 186, 360 => -4
  272, 209, 353 => -5  // Halves round away from zero.
  353, 209, 272 => 5
  202, 258, 282 => -8  // These two are limited.
  600, 599, 0   => 8
  300, 100, 300 => 0
  100, 200, 200 => 0  // These two have no slope to divide by.
  100, 300, 200 => 0
}

type LocalCost = u16 where it <= 600

test "any offset is the plain one" (below: LocalCost, own: LocalCost, above: LocalCost) {
  expect offset(below, own, above) == plain.offset(below, own, above)
}

fn rules_of(ruler: Ruler) -> DistanceRules {
  Ruler { focal_length, baseline, max_distance, shift_correction } = ruler
  DistanceRules { focal_length, baseline, max_distance, shift_correction }
}

test "any distance is the plain one" (ruler: Ruler, fine: FineShift) {
  expect ruler.distance(fine) == plain.distance(fine, rules_of(ruler))
}

test "so is that of each fine shift, for ordinary and extreme cameras" {
  ruler = Ruler {
    focal_length: each(1, 500_000, 718_856, 100_000_000),
    baseline: each(1, 50_020, 120_000, 10_000_000),
    max_distance: each(1, 20_000, 65_534),
    shift_correction: each(-1024, -16, 0, 7, 1024),
  }

  for fine in List.filled_by(1024, i => i) + [16 * 65_530] {
    expect ruler.distance(fine) == plain.distance(fine, rules_of(ruler))
  }
}

test "a distance is rounded before it's compared with the largest" {
  ruler = Ruler {
    focal_length: 100_000,
    baseline: 655_344,
    max_distance: 65_534,
    shift_correction: 0,
  }

  expect ruler.distance(16) == 65_534
  expect Ruler { ..ruler, baseline: each(655_345, 655_360, 655_370) }.distance(16) == far_distance
}
