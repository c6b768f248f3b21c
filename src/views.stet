// Picks a shift for each pixel of the left view and of the right, and reports those that both views
// pick clearly. The views share their totals: left pixel x at a shift is the same match as right
// pixel x - shift at that shift.

part proofs/views, proofs/rows

import ./grid { Grid, Position, block_size }
import ./model { Model, beats_all }

// The shift of a pixel that has none. No real shift is this large.
pub const unknown_shift: u16 = 65_535

// With a minimum of 0, a tie would be reported.
pub type Confidence = u16 where it >= 1

// Stands for the total of a shift that's out of view. It's more than any real one.
pub const absent: u16 = 65_535

// Totals and shifts take two bytes, so a vector holds half a block of them.
const half_block = block_size / 2
type Lanes = [u16; half_block]

// A pixel's lowest total, and its rival's. The rival is the cheapest shift that ties with the
// winner or is more than a pixel from it, and its total is `absent` if there's none.
data Choice { total: u16, rival: u16 }

spec fn is_rival(shift: Int, own: Int, winner: Int, best: Int) -> Bool {
  (shift - winner).abs() > 1 or (shift != winner and own == best)
}

// How clearly a choice won. A winner that had no rival hasn't beaten anything.
fn Choice.lead(self) -> u16 {
  if @rival != absent and @rival > @total { @rival - @total } else { 0 }
}

spec fn wins_by(choice: Choice, margin: Int) -> Bool {
  choice.rival != absent and choice.total + margin <= choice.rival
}

// Returns how sure a match is, given the choices of its left and right pixels, or none if it
// mustn't be reported. The right pixel has chosen this very match if it has the same total and no
// tie.
fn verdict(left: Choice, right: Choice, min_confidence: Confidence) -> u16? {
  claim (result is not none)
    == (left.total == right.total
      and wins_by(left, min_confidence)
      and wins_by(right, min_confidence))
  claim if result is some(confidence) { confidence == min(left.rival, right.rival) - left.total }

  confidence = min(left.lead(), right.lead())
  if left.total == right.total and confidence >= min_confidence { confidence } else { none }
}

// A row's tally has these planes, each with a 16-bit number for every pixel. A right pixel meets
// its shifts one at a time, from the largest down, and keeps the latest total, the lowest of the
// earlier ones, and its rival so far. Its planes are mirrored, like its patterns.
const latest_plane = 0
const earlier_plane = 1
const rival_plane = 2
const left_total_plane = 3
const plane_count = 4

inline fn place(grid: Grid, plane: Int, pixel: Int) -> Int {
  2 * (plane * grid.plane_size() + pixel)
}

pub inline fn tally_size(grid: Grid) -> Int { place(grid, plane_count, 0) }

// Gets ready for a row, by making every total absent.
pub fn begin_row(edit tally: [u8]) {
  claim every byte in tally { byte == 0xff }

  tally.fill(0xff)
}

// Shows the totals of the left pixel x to both views. A row's pixels have to come from right to
// left. `down` and `up` are the two sweeps' penalties. The left view's shift and rival are kept in
// `shifts` and `confidences` until the row is cross-checked.
pub inline fn observe(
  grid: Grid,
  x: Position,
  costs: [u8],
  down: [u8],
  up: [u8],
  edit tally: [u8],
  edit shifts: [u16],
  edit confidences: [u16],
) {
  require x < grid.columns, tally.size == tally_size(grid)
  require costs.size == grid.lanes(), down.size == grid.lanes(), up.size == grid.lanes()
  require shifts.size == grid.columns, confidences.size == grid.columns
  claim shifts[x] < grid.shifts_in_view(x)
  claim every other in 0..shifts.size { other == x or shifts[other] == (old shifts)[other] }

  // Given the model's totals, both views' choices take in one more pixel.
  spec before = Row { tally: old tally, shifts: old shifts, rivals: old confidences }
  claim every model: Model, y: Int {
    if model.has_pixel(x, y)
        and totals_in_view(grid, x, costs, down, up) == model.left_totals(x, y)
        and before.is_observed(model, grid, x + 1, y) {
      Row { tally, shifts, rivals: confidences }.is_observed(model, grid, x, y)
    }
  } by {
    observes_another_pixel(model, grid, x, y, before, Row { tally, shifts, rivals: confidences })
  }

  (winner, choice) = choose(grid, x, costs, down, up, edit tally)
  spec shown = tally
  tally.store_le16(place(grid, left_total_plane, x), choice.total)
  prove every i in 0..tally.size / 2 {
    number_at(tally, i)
      == if i == left_total_plane * grid.plane_size() + x {
        choice.total
      } else {
        number_at(shown, i)
      }
  }

  shifts[x] = winner
  confidences[x] = choice.rival
}

// Returns the left view's shift and choice for pixel x, and passes its totals to the right view.
inline fn choose(
  grid: Grid,
  x: Position,
  costs: [u8],
  down: [u8],
  up: [u8],
  edit tally: [u8],
) -> (u16, Choice) {
  require x < grid.columns, tally.size == tally_size(grid)
  require costs.size == grid.lanes(), down.size == grid.lanes(), up.size == grid.lanes()

  // The winner is the cheapest shift, and the rival is the cheapest that ties with it or is more
  // than a pixel from it.
  spec pixel_totals = totals_in_view(grid, x, costs, down, up)
  claim result.0 < grid.shifts_in_view(x)
  claim is_choice(pixel_totals, result.0, result.1.total, result.1.rival)
  claim is_shown(grid, grid.columns - 1 - x, grid.lanes(), pixel_totals, old tally, tally)

  var leaders = Leaders {}
  in_view = u16(grid.shifts_in_view(x))
  for half in 0..2 * grid.blocks {
    invariant every k in 0..half_block {
      shift = leaders.shift[k]
      shift < in_view
        and leaders.lowest[k] <= leaders.second[k]
        and (leaders.lowest[k] == absent
          or (shift < half * half_block
            and shift % half_block == k
            and pixel_totals[shift] == leaders.lowest[k]))
    }

    invariant every d in 0..min(half * half_block, in_view) {
      k = d % half_block
      leaders.lowest[k] <= pixel_totals[d]
        and (leaders.shift[k] == d or leaders.second[k] <= pixel_totals[d])
    }

    invariant every k in 0..half_block {
      leaders.second[k] == absent or any d in 0..pixel_totals.size {
        d % half_block == k
          and d != leaders.shift[k]
          and d < half * half_block
          and pixel_totals[d] == leaders.second[k]
      }
    }

    invariant is_shown(
      grid,
      grid.columns - 1 - x,
      half * half_block,
      pixel_totals,
      old tally,
      tally,
    )

    at = half * half_block
    var shifts = [u16(0); half_block], totals = [u16(0); half_block]
    for k in 0..half_block { shifts[k] = u16(at) + u16(k) }
    for k in 0..half_block {
      total = total_of(costs[at + k], down[at + k], up[at + k])
      totals[k] = if shifts[k] < in_view { total } else { absent }
    }

    prove every k in 0..half_block { totals[k] == (pixel_totals.get(at + k) else Int(absent)) }
    leaders.add(shifts, totals)
    show_right_view(grid, grid.columns - 1 - x + at, totals, edit tally)
  }

  leaders.choice()
}

// For each lane, its lowest total so far, that total's shift, and its second lowest total.
type Leaders {
  lowest: Lanes = [absent; half_block],
  shift: Lanes = [0; half_block],
  second: Lanes = [absent; half_block],
}

inline fn Leaders.add(edit self, shifts: Lanes, totals: Lanes) {
  claim every k in 0..half_block {
    before = old self
    if totals[k] < before.lowest[k] {
      @lowest[k] == totals[k]
        and @shift[k] == shifts[k]
        and @second[k] == min(before.second[k], before.lowest[k])
    } else {
      @lowest[k] == before.lowest[k]
        and @shift[k] == before.shift[k]
        and @second[k] == min(before.second[k], totals[k])
    }
  }

  for k in 0..half_block {
    @shift[k] = if totals[k] < @lowest[k] { shifts[k] } else { @shift[k] }
    @second[k] = min(@second[k], max(@lowest[k], totals[k]))
    @lowest[k] = min(@lowest[k], totals[k])
  }
}

// Picks the winner from among the lanes. It and its neighbors are all in different lanes, so a lane
// whose lowest total can't be the rival offers its second lowest.
inline fn Leaders.choice(self) -> (u16, Choice) {
  claim any k in 0..half_block { @shift[k] == result.0 and @lowest[k] == result.1.total }
  claim every k in 0..half_block {
    @lowest[k] >= result.1.total and result.1.rival <= @offer(k, result.0, result.1.total)
  }

  claim any k in 0..half_block { result.1.rival == @offer(k, result.0, result.1.total) }

  best = least(@lowest)
  var winners = [u16(0); half_block], rivals = [u16(0); half_block]
  for k in 0..half_block {
    winners[k] = if @lowest[k] == best { @shift[k] } else { unknown_shift }
  }

  winner = least(winners)
  for k in 0..half_block {
    distance = max(@shift[k], winner) - min(@shift[k], winner)
    reach: u16 = if @lowest[k] == best { 0 } else { 1 }
    rivals[k] = if distance <= reach { @second[k] } else { @lowest[k] }
  }

  (winner, Choice { total: best, rival: least(rivals) })
}

spec fn Leaders.offer(self, k: Int, winner: Int, best: Int) -> Int {
  require 0 <= k < half_block

  if is_rival(@shift[k], @lowest[k], winner, best) { @lowest[k] } else { @second[k] }
}

inline fn least(numbers: Lanes) -> u16 {
  claim every k in 0..half_block { result <= numbers[k] }
  claim any k in 0..half_block { result == numbers[k] }

  var lowest = u16.max_value()
  for k in 0..half_block { lowest = min(lowest, numbers[k]) }
  lowest
}

// A shift's cost on all eight paths. Each path has the patterns' cost and a penalty of its own.
inline fn total_of(cost: u8, down: u8, up: u8) -> u16 { 8 * u16(cost) + u16(down) + u16(up) }

// Gives the next total to each of the right pixels that start at `mirrored`.
inline fn show_right_view(grid: Grid, mirrored: Size, totals: Lanes, edit tally: [u8]) {
  proved require tally.size == tally_size(grid), mirrored + half_block <= grid.plane_size()
  claim is_shown(grid, mirrored, half_block, totals[..].map(total => Int(total)), old tally, tally)

  latest = load_totals(tally, place(grid, latest_plane, mirrored))
  var earlier = load_totals(tally, place(grid, earlier_plane, mirrored))
  var rival = load_totals(tally, place(grid, rival_plane, mirrored))
  for k in 0..half_block {
    best = min(earlier[k], latest[k])
    is_beside_winner = (latest[k] < earlier[k]) & (latest[k] < totals[k])
    challenger = if is_beside_winner { absent } else { totals[k] }
    rival[k] = if totals[k] < best { earlier[k] } else { min(rival[k], challenger) }
    earlier[k] = best
  }

  store_totals(totals, place(grid, latest_plane, mirrored), edit tally)
  store_totals(earlier, place(grid, earlier_plane, mirrored), edit tally)
  store_totals(rival, place(grid, rival_plane, mirrored), edit tally)
}

inline fn load_totals(tally: [u8], at: Size) -> Lanes {
  proved require at % 2 == 0
  claim every k in 0..half_block { result[k] == number_at(tally, at / 2 + k) }

  var totals = [u16(0); half_block]
  for k in 0..half_block { totals[k] = tally.load_le16(at + 2 * k) }
  totals
}

inline fn store_totals(totals: Lanes, at: Size, edit tally: [u8]) {
  proved require at % 2 == 0
  claim every i in 0..tally.size / 2 {
    k = i - at / 2
    number_at(tally, i) == if 0 <= k < half_block { totals[k] } else { number_at(old tally, i) }
  }

  for k in 0..half_block { tally.store_le16(at + 2 * k, totals[k]) }
}

// Finishes a row whose pixels have all been observed, leaving each with its shift and confidence.
pub fn cross_check(
  grid: Grid,
  min_confidence: Confidence,
  tally: [u8],
  edit shifts: [u16],
  edit confidences: [u16],
) {
  require tally.size == tally_size(grid)
  require shifts.size == grid.columns, confidences.size == grid.columns
  proved require every x in 0..grid.columns { shifts[x] < grid.shifts_in_view(x) }

  // A row that was shown the model's totals gets the model's picks.
  spec row = Row { tally, shifts: old shifts, rivals: old confidences }
  claim every model: Model, x: Position, y: Int {
    if x < grid.columns
        and row.is_observed(model, grid, 0, y)
        and model.min_confidence == min_confidence {
      model.is_pick(x, y, shifts[x], confidences[x])
    }
  } by {
    verdict_is_pick(model, grid, x, y, row, shifts[x], confidences[x])
  }

  for x in 0..grid.columns {
    invariant every u in 0..x {
      row.is_verdict(grid, u, min_confidence, shifts[u], confidences[u])
    }

    left = Choice {
      total: tally.load_le16(place(grid, left_total_plane, x)),
      rival: confidences[x],
    }

    right = right_choice(grid, x - shifts[x], tally)
    match verdict(left, right, min_confidence) {
      some(confidence) => confidences[x] = confidence
      none => (shifts[x], confidences[x]) = (unknown_shift, 0)
    }
  }
}

inline fn right_choice(grid: Grid, x: Position, tally: [u8]) -> Choice {
  mirrored = grid.columns - 1 - x
  latest = tally.load_le16(place(grid, latest_plane, mirrored))
  earlier = tally.load_le16(place(grid, earlier_plane, mirrored))
  Choice { total: min(latest, earlier), rival: tally.load_le16(place(grid, rival_plane, mirrored)) }
}
