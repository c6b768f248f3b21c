// Takes back the distances of pixels that too few of those around them agree with, since a lone
// pixel is likely to be wrong.

import ./model { neighbor_count }
import ./ruler
import ./views

// How far a neighborhood reaches from its center.
const reach = 2
const window_size = 2 * reach + 1

pub type NeighborCount = u16 where it < window_size * window_size

// Makes a pixel's distance unknown if it has too few neighbors. The frame is taken as one long row.
// That only miscounts for pixels within two of an edge, which have no distance to lose.
pub simd fn drop_lone(
  width: Size,
  min_neighbors: NeighborCount,
  shifts: [u16],
  edit distances: [u16],
) {
  require distances.size == shifts.size
  claim every i in 0..shifts.size {
    is_inside = reach * width + reach <= i < shifts.size - reach * width - reach
    is_lone = is_inside and neighbor_count(shifts, width, i) < min_neighbors
    distances[i] == if is_lone { ruler.unknown } else { (old distances)[i] }
  }

  margin = reach * width + reach
  for i in margin..shifts.size - margin {
    distances[i] = if count(shifts, width, i) < min_neighbors {
      ruler.unknown
    } else {
      distances[i]
    }
  }
}

// Counts the other pixels of a neighborhood whose shift is within 1 of its center's.
inline fn count(shifts: [u16], width: Size, center: Size) -> u16 {
  require reach * width + reach <= center < shifts.size - reach * width - reach
  claim result == neighbor_count(shifts, width, center)

  own = shifts[center]
  var found: u16 = 0
  for place in 0..window_size * window_size {
    other = shifts[center + (place / window_size - reach) * width + place % window_size - reach]
    is_near = max(own, other) - min(own, other) <= 1
    found += u16((place != 12) & (other != views.unknown) & is_near)
  }

  found
}
