// Describes each view's choice, and how a right pixel's is built up in the tally.

part of views

// Whether a choice has the lowest of some totals, which is the winner's, and exactly its rival's.
spec fn is_choice(totals: [Int], winner: Int, best: Int, rival: Int) -> Bool {
  opaque

  if not 0 <= winner < totals.size { return false }
  is_lowest = every d in 0..totals.size {
    best <= totals[d] < absent and if is_rival(d, totals[d], winner, best) { rival <= totals[d] }
  }

  is_real = any d in 0..totals.size { is_rival(d, totals[d], winner, best) and totals[d] == rival }
  totals[winner] == best and is_lowest and (rival == absent or is_real)
}

spec fn number_at(tally: [u8], index: Int) -> Int {
  opaque

  if 0 <= index < tally.size / 2 { tally.load_le16(2 * index) } else { absent }
}

// What the tally has for one right pixel.
spec data Track { latest: Int, earlier: Int, rival: Int }

spec fn track_at(grid: Grid, tally: [u8], mirrored: Int) -> Track {
  Track {
    latest: number_at(tally, latest_plane * grid.plane_size() + mirrored),
    earlier: number_at(tally, earlier_plane * grid.plane_size() + mirrored),
    rival: number_at(tally, rival_plane * grid.plane_size() + mirrored),
  }
}

spec fn left_total_at(grid: Grid, tally: [u8], x: Int) -> Int {
  number_at(tally, left_total_plane * grid.plane_size() + x)
}

spec fn Track.best(self) -> Int { min(@earlier, @latest) }

spec fn Track.next(self, total: Int) -> Track {
  opaque

  challenger = if @latest < @earlier and @latest < total { Int(absent) } else { total }
  rival = if total < @best() { @earlier } else { min(@rival, challenger) }
  Track { latest: total, earlier: @best(), rival }
}

// Whether the `count` right pixels from `start` have each been shown their total, or `absent` if
// they have none, and the rest of the tally is as it was.
spec fn is_shown(
  grid: Grid,
  start: Int,
  count: Int,
  totals: [Int],
  before: [u8],
  after: [u8],
) -> Bool {
  every at in 0..grid.plane_size() {
    (was, d) = (track_at(grid, before, at), at - start)
    now = if 0 <= d < count { was.next(totals.get(d) else Int(absent)) } else { was }
    track_at(grid, after, at) == now
      and left_total_at(grid, after, at) == left_total_at(grid, before, at)
  }
}

// A right pixel's track, once it has met the shifts from the largest down to `from`.
spec fn tracked(totals: [Int], from: Int) -> Track {
  opaque

  decreases max(totals.size - from, 0)

  if not 0 <= from < totals.size {
    return Track { latest: absent, earlier: absent, rival: absent }
  }

  tracked(totals, from + 1).next(totals[from])
}

spec fn leader(totals: [Int], from: Int) -> Int {
  require 0 <= from < totals.size
  decreases totals.size - from
  claim from <= result < totals.size
  claim every d in from..totals.size { totals[result] <= totals[d] }

  if from == totals.size - 1 { return from }
  rest = leader(totals, from + 1)
  if totals[from] < totals[rest] { from } else { rest }
}

proof fn tracks_the_best(totals: [Int], from: Int) {
  require 0 <= from < totals.size, every d in 0..totals.size { totals[d] < absent }
  decreases totals.size - from

  spec track = tracked(totals, from)
  claim track.latest == totals[from], track.best() == totals[leader(totals, from)]
  claim track.earlier
    == if from + 1 < totals.size { totals[leader(totals, from + 1)] } else { absent }

  if from + 1 < totals.size { tracks_the_best(totals, from + 1) }
}

proof fn tracks_the_rival(totals: [Int], from: Int) {
  require 0 <= from < totals.size, every d in 0..totals.size { totals[d] < absent }
  decreases totals.size - from

  spec winner = leader(totals, from)
  spec rival = tracked(totals, from).rival
  claim every d in from..totals.size {
    if is_rival(d, totals[d], winner, totals[winner]) { rival <= totals[d] }
  }

  claim rival == absent or any d in from..totals.size {
    is_rival(d, totals[d], winner, totals[winner]) and totals[d] == rival
  }

  if from + 1 < totals.size {
    tracks_the_best(totals, from + 1)
    tracks_the_rival(totals, from + 1)
  }
}

// A right pixel that has met all of its shifts has made the right choice.
proof fn track_ends_in_choice(totals: [Int]) {
  require totals.size > 0, every d in 0..totals.size { totals[d] < absent }
  claim is_choice(totals, leader(totals, 0), tracked(totals, 0).best(), tracked(totals, 0).rival)

  tracks_the_best(totals, 0)
  tracks_the_rival(totals, 0)
}

pub spec fn totals_in_view(
  grid: Grid,
  x: Position,
  costs: [u8],
  down: [u8],
  up: [u8],
) -> List<Int> {
  require costs.size == grid.lanes(), down.size == grid.lanes(), up.size == grid.lanes()

  range_list(0, grid.shifts_in_view(x)).map(d => 8 * costs[d] + down[d] + up[d])
}
