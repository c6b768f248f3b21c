// A slow, plain matcher that the tests compare the library with. It works in Ints, keeps everything
// in lists, and calls nothing of the library's.

pub data Picture { width: Int, height: Int, pixels: List<u8> }

pub fn Picture.at(self, x: Int, y: Int) -> u8 { @pixels[y * @width + x] }

// Says whether each pixel of the 5 by 5 window around (x, y) is darker than its center.
pub fn pattern(picture: Picture, x: Int, y: Int) -> List<Bool> {
  var darker = List<Bool>()
  for dy in -2..=2 {
    for dx in -2..=2 {
      if dx != 0 or dy != 0 { darker.push(picture.at(x + dx, y + dy) < picture.at(x, y)) }
    }
  }

  darker
}

// A number for each shift in view at each pixel that has a pattern, by the pixel's (x, y).
pub type Volume = Map<(Int, Int), List<Int>>

// Counts the neighbors on which each left pixel differs from the right pixel at each shift.
pub fn costs(left: Picture, right: Picture, shift_count: Int) -> Volume {
  var volume = Volume()
  for y in 2..left.height - 2 {
    var right_patterns = Map<Int, List<Bool>>()
    for x in 2..left.width - 2 {
      right_patterns[x] = pattern(right, x, y)
      here = pattern(left, x, y)
      var row = List<Int>()
      for shift in 0..shift_count {
        there = right_patterns.get(x - shift) else break
        var differences = 0
        for i, is_darker in here { differences += Int(is_darker != there[i]) }
        row.push(differences)
      }

      volume[(x, y)] = row
    }
  }

  volume
}

// Adds up the path costs of all eight directions, as in Hirschmüller's semi-global matching.
pub fn totals(volume: Volume, step: Int, jump: Int) -> Volume {
  var sums = Volume()
  for pixel, row in volume { sums[pixel] = List.filled(row.size, 0) }
  for (dx, dy) in [(1, 0), (-1, 0), (0, 1), (0, -1), (1, 1), (-1, -1), (1, -1), (-1, 1)] {
    for (start_x, start_y), _ in volume {
      if volume.has((start_x - dx, start_y - dy)) { continue }
      var x = start_x, y = start_y, path = List<Int>()
      while volume.get((x, y)) is some(row) {
        path = extend_path(path, row, step, jump)
        edit sum = sums.get((x, y)) else panic("every pixel has a sum")
        for shift, cost in path { sum[shift] += cost }
        (x, y) = (x + dx, y + dy)
      }
    }
  }

  sums
}

fn extend_path(take before: List<Int>, row: [Int], step: Int, jump: Int) -> List<Int> {
  lowest = before.min() else 0

  // A shift that has just come into view starts level with the best.
  while before.size < row.size { before.push(lowest) }
  List.filled_by(row.size, shift => {
    var cheapest = min(before[shift], lowest + jump)
    for neighbor in [shift - 1, shift + 1] {
      if before.get(neighbor) is some(cost) { cheapest = min(cheapest, cost + step) }
    }

    row[shift] + cheapest - lowest
  })
}

pub data Match { shift: Int, confidence: Int }

// Returns the lowest cost of the shifts that are more than a pixel from this one.
fn lowest_apart(by_shift: [Int], shift: Int) -> Int? {
  var others = List<Int>()
  for other, cost in by_shift {
    if (other - shift).abs() > 1 { others.push(cost) }
  }

  others.min()
}

// Returns the cheapest shift, if it's the only one, with its lead over those more than a pixel
// away.
fn winner(by_shift: [Int]) -> Match? {
  best = try by_shift.min()
  if by_shift.count(total => total == best) > 1 { return none }
  shift = try by_shift.find(best)
  rival = try lowest_apart(by_shift, shift)
  Match { shift, confidence: rival - best }
}

// Returns what both views pick for the left pixel (x, y), given every pixel's totals.
pub fn reported(sums: Volume, x: Int, y: Int, min_confidence: Int) -> Match? {
  left = try winner(try sums.get((x, y)))
  var right_totals = List<Int>()
  loop {
    shift = right_totals.size
    total = sums.get((x - left.shift + shift, y))?.get(shift) else break
    right_totals.push(total)
  }

  right = try winner(right_totals)
  if right.shift != left.shift { return none }
  if left.confidence < min_confidence or right.confidence < min_confidence { return none }
  Match { shift: left.shift, confidence: min(left.confidence, right.confidence) }
}

// Returns a shift's cost at the pixel nearest to (x, y) that has one.
fn nearest_cost(left: Picture, volume: Volume, x: Int, y: Int, shift: Int) -> Int {
  nearest = (x.clamp(2 + shift, left.width - 3), y.clamp(2, left.height - 3))
  volume.get(nearest)?.get(shift) else panic("the shift is in view somewhere")
}

// Returns the lead of a shift's cheaper pair over the pairs that it isn't in, if there are any.
fn pair_lead(local_costs: [Int], shift: Int) -> Int? {
  var own = List<Int>(), others = List<Int>()
  for lower in 0..local_costs.size - 1 {
    cost = local_costs[lower] + local_costs[lower + 1]
    if [lower, lower + 1].has(shift) { own.push(cost) } else { others.push(cost) }
  }

  (try others.min()) - (try own.min())
}

// Returns the support of a shift at the left pixel (x, y), or none if it has no alternative.
pub fn support(left: Picture, volume: Volume, x: Int, y: Int, shift: Int) -> Int? {
  var local_costs = List.filled(try volume.get((x, y))?.size, 0), shades = Set<u8>()
  for v in y - 2..=y + 2 {
    for u in x - 2..=x + 2 {
      shades.add(left.at(u, v))
      for d in 0..local_costs.size { local_costs[d] += nearest_cost(left, volume, u, v, d) }
    }
  }

  rival = try lowest_apart(local_costs, shift)
  if shades.size == 1 {
    0
  } else {
    min(rival - local_costs[shift], try pair_lead(local_costs, shift))
  }
}

// Returns the brightest less the darkest of the 15 pixels of a row that are centered on (x, y).
pub fn contrast(left: Picture, x: Int, y: Int) -> Int {
  var shades = List<Int>()
  for u in x - 7..=x + 7 {
    if 0 <= u < left.width { shades.push(left.at(u, y)) }
  }

  shades.sort()
  shades[shades.size - 1] - shades[0]
}

pub data Rules {
  shift_count: Int,
  step: Int,
  jump: Int,
  min_confidence: Int,
  min_support: Int = 0,
  min_contrast: Int = 0,
}

// Returns what's reported for each pixel of the left picture, row by row.
pub fn matches(left: Picture, right: Picture, rules: Rules) -> List<Match?> {
  volume = costs(left, right, rules.shift_count)
  sums = totals(volume, rules.step, rules.jump)
  List.filled_by(left.pixels.size, i => {
    (x, y) = (i % left.width, i / left.width)
    found = try reported(sums, x, y, rules.min_confidence)
    if contrast(left, x, y) < rules.min_contrast { return none }
    if rules.min_support == 0 { return found }
    lead = try support(left, volume, x, y, found.shift)
    if lead >= rules.min_support { found } else { none }
  })
}

// Returns a shift's local cost at the left pixel (x, y), or none if the pixel doesn't choose from
// it.
pub fn local_cost(left: Picture, volume: Volume, x: Int, y: Int, shift: Int) -> Int? {
  if volume.get((x, y))?.get(shift) is none { return none }
  var sum = 0
  for v in y - 2..=y + 2 {
    for u in x - 2..=x + 2 { sum += nearest_cost(left, volume, u, v, shift) }
  }

  sum
}

// Returns the sixteenths to add to a shift, given its local cost and those on either side.
pub fn offset(below: Int, own: Int, above: Int) -> Int {
  divisor = max(below, above) - own
  if divisor <= 0 { return 0 }
  (F64(8 * (below - above)) / F64(divisor)).round().to_int_clamped(-8, 8)
}

pub fn fine_shift(left: Picture, volume: Volume, x: Int, y: Int, shift: Int) -> Int {
  around = [shift - 1, shift, shift + 1].filter_map(d => local_cost(left, volume, x, y, d))
  [below, own, above] = around else return 16 * shift
  16 * shift + offset(below, own, above)
}

// Counts the other pixels of the 5 by 5 around (x, y) whose shift is within 1 of its own.
pub fn neighbors(shifts: [Int?], width: Int, x: Int, y: Int) -> Int {
  own = shifts[y * width + x] else return 0
  var count = 0
  for v in y - 2..=y + 2 {
    for u in x - 2..=x + 2 {
      other = shifts[v * width + u] else continue
      if (u, v) != (x, y) and (other - own).abs() <= 1 { count += 1 }
    }
  }

  count
}

pub data DistanceRules {
  focal_length: Int,
  baseline: Int,
  max_distance: Int,
  min_neighbors: Int = 0,
  shift_correction: Int = 0,
}

pub fn distance(fine: Int, rules: DistanceRules) -> Int {
  sum = fine + rules.shift_correction
  if sum <= 0 { return 65_535 }
  (dividend, divisor) = (16 * rules.focal_length * rules.baseline, 1_000_000 * sum)
  rounded = max(dividend / divisor + Int(2 * (dividend % divisor) >= divisor), 1)
  if rounded > rules.max_distance { 65_535 } else { rounded }
}

// Returns the distance of each pixel of the left picture, row by row.
pub fn distances(left: Picture, right: Picture, rules: Rules, more: DistanceRules) -> List<Int> {
  volume = costs(left, right, rules.shift_count)
  shifts = matches(left, right, rules).map(pixel => pixel?.shift)
  List.filled_by(shifts.size, i => {
    (x, y) = (i % left.width, i / left.width)
    shift = shifts[i] else return 0
    if neighbors(shifts, left.width, x, y) < more.min_neighbors { return 0 }
    distance(fine_shift(left, volume, x, y, shift), more)
  })
}
