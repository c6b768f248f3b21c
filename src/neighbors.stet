// Takes back the distances of pixels that too few of those around them agree with, since a lone
// pixel is likely to be wrong.

import ./model { neighbor_count }
import ./ruler { unknown_distance }
import ./views { unknown_shift }

// How far a neighborhood reaches from its center.
const reach = 2
const window_size = 2 * reach + 1

// The center's place in its neighborhood, in reading order.
const center_place = window_size * window_size / 2

pub type NeighborCount = u16 where it < window_size * window_size

// The pixels at each end of a frame whose neighborhoods would run off it.
pub inline fn margin(width: Size) -> Int { reach * width + reach }

// Makes a pixel's distance unknown if it has too few neighbors. The frame is taken as one long row.
// That only miscounts for pixels within two of an edge, which have no distance to lose.
pub simd fn drop_lone(
  width: Size,
  min_neighbors: NeighborCount,
  shifts: [u16],
  edit distances: [u16],
) {
  require distances.size == shifts.size
  claim every i in 0..shifts.size {
    is_inside = margin(width) <= i < shifts.size - margin(width)
    is_lone = is_inside and neighbor_count(shifts, width, i) < min_neighbors
    distances[i] == if is_lone { unknown_distance } else { (old distances)[i] }
  }

  for i in margin(width)..shifts.size - margin(width) {
    distances[i] = if count(shifts, width, i) < min_neighbors {
      unknown_distance
    } else {
      distances[i]
    }
  }
}

// Counts the other pixels of a neighborhood whose shift is within 1 of its center's.
inline fn count(shifts: [u16], width: Size, center: Size) -> u16 {
  require margin(width) <= center < shifts.size - margin(width)
  claim result == neighbor_count(shifts, width, center)

  own = shifts[center]
  var found: u16 = 0
  for place in 0..window_size * window_size {
    other = shifts[center + (place / window_size - reach) * width + place % window_size - reach]
    is_near = max(own, other) - min(own, other) <= 1
    found += u16((place != center_place) & (other != unknown_shift) & is_near)
  }

  found
}
