# Figures
These measurements go with [README.md](README.md). No real camera's images have been tried.

Unless a table says otherwise, its frames are simulated, are 640 by 480, and have a noise of 4. The noise is the most gray levels that the sensor adds or takes. The cameras have a focal length of 500 pixels and are 12 cm apart, 64 shifts are tried, and the other settings are the defaults. A shift is wrong if it's over a pixel from the true one, and so is its distance.

## Time and memory
These are the best times for hosts/c/bench.c's scene, on one core of a shared EPYC. On a busy machine, a frame has taken up to twice as long.

| Frame | Workspace | Call | With AVX-512 | With AVX2 only | Those two with `min_support` 0 |
|-|-|-|-|-|-|
| 640 by 480, 64 shifts | 20 MB | Match | 22 ms | 24 ms | 19 and 20 ms |
| | | Measure | 24 ms | 27 ms | 22 and 24 ms |
| 1280 by 720, 128 shifts | 119 MB | Match | 104 ms | 125 ms | 81 and 93 ms |
| | | Measure | 111 ms | 133 ms | 98 and 108 ms |

## How accurate distances are
Each cell has the share of the frame that gets a distance, the median error, and the error that 95% are within.

| Textured surface | Noise 4 | Noise 16 | Noise 32 |
|-|-|-|-|
| A wall at 1.0 m (shift 60.3) | 88%, 1 and 3 mm | 65%, 2 and 6 mm | 11%, 3 and 10 mm |
| At 2.0 m (30.3) | 93%, 3 and 12 mm | 69%, 8 and 24 mm | 11%, 12 and 41 mm |
| At 3.9 m (15.3) | 95%, 12 and 45 mm | 70%, 29 and 95 mm | 12%, 45 and 163 mm |
| At 8.2 m (7.3) | 97%, 57 and 202 mm | 72%, 129 and 430 mm | 12%, 202 and 753 mm |
| A floor, from 12 to 1.1 m | 89%, 4 and 71 mm | 59%, 9 and 154 mm | 8%, 14 and 239 mm |

The error grows with the square of the distance. At 18.2 m with a noise of 4, the two errors are 280 and 1,018 mm. Whole shifts would miss the wall at 8.2 m by 352 mm. Less of a wall is found when it's midway between two shifts, such as 70% at 7.5.

## Repeating packs
These packs repeat every 40.5 pixels, and are at 1.2 m (shift 50.5) but for the last row.

| Share that gets a wrong distance | Reads as | By default | With `min_support` 80 |
|-|-|-|-|
| *From column 65 on, where all 64 shifts are in view* | | | |
| With a noise of 4 | 6 m | 0.3% | 0.0% |
| With a noise of 1 | 6 m | 2.2% | 0.0% |
| With a noise of 16 | 6 m | 2.8% | 0.0% |
| Speckled with dots of one pixel, and with no lens blur | 6 m | 53% | 29% |
| *Where the true shift isn't among those that a pixel chooses from* | | | |
| Columns 12 to 51, at the left edge | 6 m | 90% | 89% |
| The whole frame, with the packs too near, at 0.85 m (shift 70.5) | 2 m | 93% | 92% |

Of 200 walls with random periods from 5 to 60 and shifts from 3 to 62, the worst is 0.4% wrong from column 65 on. Of 63 that are midway between two shifts, with a repeat at a whole one, the worst is 1.3%.

A `min_support` of 80 suits only clean images. It finds 90% of an ordinary wall at 8.2 m with a noise of 4, and 24% with a noise of 16.

## Stripes, small things and chance matches
| Share of pixels | By default | With `min_support` 0 |
|-|-|-|
| *Stripes that get a wrong shift* | | |
| A wall at shift 30.6, with a stripe every 9.4 pixels | under 0.01% | 83% |
| A striped crate in front of a wall | 1.0% | 48% |
| *Small things that get the shift of the wall behind them* | | |
| A box of 8 by 8 pixels | 8% | 94% |
| A post that's 4 pixels wide | 2.0% | 35% |
| A 32 by 32 box that's nearer than the largest shift | 2.7% | 36% |
| An 8-pixel post that only the left camera sees | 8% | 30% |
| *Areas with nothing to match that get a shift* | | |
| 8 by 8 pixels of wall that are hidden from the right camera | 28% | 100% |
| A wall that's nearer than the largest shift | 0.07% | 0.17% |
| A noisy blank wall | none | none |
| That wall with `min_contrast` 0 | under 0.01% | 0.02% |
| With that and only 8 shifts | 0.3% | 1.1% |
| With that and only 4 shifts | 6.4% | 9.6% |

In a trial of 200 walls, with stripes 5 to 30 pixels apart and random shifts, the average was 0.1% wrong and the worst 1.3%.

## Rows that aren't aligned
These are the median distances of two walls at 8,219 mm, and the shares of the frame that get a distance.

| The right image is low by | A straight grain that rises one row in four columns | An ordinary texture |
|-|-|-|
| Nothing | 8,276 mm, 41% | 8,276 mm, 97% |
| A twentieth of a row | 8,421 mm, 48% | 8,276 mm, 97% |
| A tenth | 8,727 mm, 48% | 8,276 mm, 97% |
| Half a row | 11,429 mm, 42% | 8,205 mm, 90% |
| A whole row | 18,462 mm, 41% | 8,276 mm, 24% |

## Low cameras
A floor's shift is 5 in the top row, and grows with each row. This much of the top 90 rows gets a distance that isn't wrong.

| The cameras' height | Growth in each row | By default | With `min_confidence` 50 |
|-|-|-|-|
| 0.6 m | 0.2 | 86% | 90% |
| 0.4 m | 0.3 | 53% | 81% |
| 0.3 m | 0.4 | 8% | 58% |
| 0.2 m | 0.6 | 0% | 14% |

## What `min_support` costs
This is how much of the frame gets its shift, for a textured wall and for a floor.

| Noise | `min_support` 0 | 1 | 20 | 40 |
|-|-|-|-|-|
| 4 | 97% and 89% | 97% and 89% | 97% and 89% | 97% and 89% |
| 8 | 97% and 87% | 97% and 87% | 97% and 86% | 96% and 85% |
| 16 | 97% and 76% | 95% and 74% | 91% and 70% | 82% and 60% |
| 32 | 87% and 40% | 58% and 29% | 40% and 20% | 21% and 11% |

Lowering it lets wrong shifts back in. The repeating packs are 7% wrong at 20. The striped wall is 0.3% wrong at 20, 2% at 10 and 9% at 1.

## What `min_contrast` removes
| Noise | `min_contrast` | A plain rope at 1.5 m, 2 rows high, that reads as the wall | A textured wall at 8.2 m that's found |
|-|-|-|-|
| 4 | 9 | none | 97% |
| 8 | 9 | 80% | 95% |
| 8 | 17 | none | 95% |
| 16 | 9 | 52% | 72% |
| 16 | 33 | none | 71% |

## What `min_neighbors` removes
| What still gets a distance | `min_neighbors` 0 | 3 | 6 | 12 | 18 |
|-|-|-|-|-|-|
| *Pixels with a wrong shift, with a noise of 4* | | | | | |
| A wall at shift 30.6, with a stripe every 9.4 pixels | 3 | 0 | 0 | 0 | 0 |
| A wall that's nearer than the largest shift | 219 | 35 | 8 | 0 | 0 |
| A striped crate in front of a wall | 368 | 368 | 368 | 324 | 30 |
| *Good pixels, as a share of the frame* | | | | | |
| The floor, with a noise of 4 | 88.9% | 88.8% | 88.8% | 88.5% | 87.6% |
| With a noise of 16 | 59.6% | 59.5% | 59.2% | 54.7% | 35.1% |
| With a noise of 32 | 10.9% | 10.0% | 8.2% | 3.2% | 0.5% |
