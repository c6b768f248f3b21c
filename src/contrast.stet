// Takes back the shifts of pixels whose own row is plain. Only a change along a row can show a
// shift, so the patterns of a level rope are just those of whatever is above and below it.

import ./census { radius }
import ./model { spans }
import ./views { unknown_shift }

// How far a pixel's stretch of its row reaches to each side.
const reach = 7

// The stretches of this many pixels at each end of the grid's rows are cut short by the image.
const cut_short = reach - radius

// Makes each pixel of one of the grid's rows unknown if it has less than the minimum contrast.
// `row` is the left image's whole row, with its border.
pub simd fn drop_plain(min_contrast: u8, row: [u8], edit shifts: [u16], edit confidences: [u16]) {
  require row.size == shifts.size + 2 * radius, confidences.size == shifts.size
  claim every x in 0..shifts.size {
    if spans(row[max(x - cut_short, 0)..min(x + radius + reach + 1, row.size)], min_contrast) {
      shifts[x] == (old shifts)[x] and confidences[x] == (old confidences)[x]
    } else {
      shifts[x] == unknown_shift and confidences[x] == 0
    }
  }

  // The stretches in the middle are all one size, so that loop is vectorized.
  from = min(cut_short, shifts.size)
  to = max(shifts.size - cut_short, from)
  for x in 0..from {
    stretch = row[..min(x + radius + reach + 1, row.size)]
    drop_if_plain(stretch, min_contrast, edit shifts[x], edit confidences[x])
  }

  for x in from..to {
    stretch = row[x - cut_short..][..2 * reach + 1]
    drop_if_plain(stretch, min_contrast, edit shifts[x], edit confidences[x])
  }

  for x in to..shifts.size {
    drop_if_plain(row[x - cut_short..], min_contrast, edit shifts[x], edit confidences[x])
  }
}

inline fn drop_if_plain(stretch: [u8], min_contrast: u8, edit shift: u16, edit confidence: u16) {
  require stretch.size > 0
  claim if spans(stretch, min_contrast) {
    shift == old shift and confidence == old confidence
  } else {
    shift == unknown_shift and confidence == 0
  }

  var darkest = stretch[0], brightest = stretch[0]
  for at, shade in stretch {
    invariant every i in 0..at { darkest <= stretch[i] <= brightest }
    invariant stretch.has(darkest), stretch.has(brightest)

    (darkest, brightest) = (min(darkest, shade), max(brightest, shade))
  }

  is_plain = brightest - darkest < min_contrast
  shift = if is_plain { unknown_shift } else { shift }
  confidence = if is_plain { 0 } else { confidence }
}
