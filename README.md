# streaks
Finds stars and debris streaks in a camera's picture, one row at a time, without keeping the picture. Vector comparisons turn each row into runs of lit pixels. Runs that touch, even at a corner, are joined, and each finished shape is judged as a star, a streak or a speck. The shapes are those that a flood fill of the whole picture would find.

Add it to a Stet program with `stet add PATH/TO/THIS/FOLDER local/streaks`.

```stet
import local/streaks { Finder, Finding, Pixel, Settings }

fn show(finding: Finding) {
  match finding {
    :shape(shape) => match shape.kind {
      :star => Console.print("star at {shape.center.x}, {shape.center.y}")
      :streak(a, b) => Console.print("streak from {a.x}, {a.y} to {b.x}, {b.y}, {shape.length} long")
      :speck => {}
    }
    :incomplete(rows) => Console.print("shapes may be missing in rows {rows.first} to {rows.last}")
  }
}

fn main() {
  bad_pixels: List<Pixel> = [Pixel { x: 7, y: 0 }]
  var finder = Finder.new(Settings { width: 8, faint: 3, bright: 8, max_runs: 4, bad_pixels })

  rows: [[u16; 8]; 4] = [
    [9, 5, 0, 0, 4, 0, 1, 9],
    [5, 4, 1, 0, 0, 0, 0, 0],
    [0, 1, 0, 2, 0, 1, 0, 0],
    [0, 3, 4, 4, 8, 4, 4, 3],
  ]

  for row in rows {
    for finding in finder.add_row(row) { show(finding) }
  }

  for finding in finder.finish() { show(finding) }
}
```
```text
star at 0.5, 0.5
streak from 1, 3 to 7, 3, 6 long
```
demo/ is a fuller program, with a simulated camera: `stet build demo/main.stet -o tmp/demo && tmp/demo`.

## Using it
| Call | What it does |
|-|-|
| `Finder.new(settings)` | Checks the settings, and allocates the whole workspace. |
| `add_row(row)` | Takes the next row of 16-bit pixels, and returns what ended in the row before. The next call reuses that list. It fails if the row isn't `width` long. |
| `finish()` | Returns what reaches the last row. The finder is then ready for another picture. |

| Setting | Meaning |
|-|-|
| `width` | Pixels in a row. A picture can have up to 2^30 columns and 2^30 rows. |
| `faint`, `bright` | Shapes are made of pixels that are at least `faint`, and kept only if one is at least `bright`. |
| `max_runs` | The most runs in one row, faint noise included. The workspace takes about 350 bytes for each, plus 72 for every 64 columns, and 2 for each bad pixel (10 if they're very sparse). So 256 runs at a width of 4,096 take 96 KB, and 5,000 bad pixels take 10 more. With half the width, rounded up, it never fills. |
| `bad_pixels`, `bad_columns` | These count as dark. |
| `criteria` | A streak is at least `min_streak_length` long (5), and `min_streak_elongation` times as long as it's thick (3). Any other shape is a star if it has `min_star_pixels` (4), and otherwise a speck. |

A shape has a `kind`, a `pixel_count`, `bounds`, a `center` and a `length`, and a streak has its two ends. The pixel in column x and row y is centered on (x, y), counting from 0. The center is the mean of the pixels' positions, and isn't weighted by brightness, so a small star's can be off by about half a pixel. Things that touch are one shape.

**If a row has more than `max_runs` runs,** the rest of that row is given up, with every shape that touches that part. You get `:incomplete(rows)`, which covers all the rows of those shapes, once the last of them has ended. Every shape that you do get is still whole and exact.

## Speed
These are milliseconds for a picture of 4,096 by 4,096 pixels, on one core of a shared AMD EPYC with AVX-512. Just reading one from memory takes 1 to 1.5 ms there. With only AVX2, add 0.5 to 1 ms.

bench/stream.stet streams noisy skies with 20 streaks, 300 specks, 5,000 bad pixels and 8 bad columns.

| `faint`, in standard deviations above the background | 2,000 stars | 8,000 | 14,000 | 20,000 |
|-|-|-|-|-|
| 2 | 1.5 | 1.7 | 2.0 | 2.4 |
| 2.5 | 1.5 | 1.6 | 1.8 | 2.1 |
| 3 | 1.5 | 1.6 | 1.7 | 2.0 |

bench/main.stet has harder cases. With `faint` at 1 standard deviation a sky takes 15 ms, and a checkerboard, which has the most runs possible, takes 110. Each call costs at least 20 ns, which matters for rows of a few hundred pixels or fewer.

Rows are read fastest if they lie end to end in memory, since the finder asks the processor to fetch what follows each one.

## What's proved and what's tested
**Proved:**
- Adding a row or finishing a picture never loops forever, and in native code it never allocates memory.
- A row is refused exactly when it has the wrong width or the picture has 2^30 rows already, and a refused row changes nothing.
- Each comparison of 32 pixels marks just those that reach the faint threshold, and just those that reach the bright one. Putting those marks together into runs is only tested.

**Only tested:**
- Shapes, pixel counts, bounds and centers match a plain flood fill, bad pixels are left out, and only shapes with a bright pixel are kept. The tests use generated noise, and check counts and bounds on every picture of 5 by 3 lit or dark pixels. A script checks known answers on pictures of up to 16,384 by 16,384.
- Every call returns exactly what a plain version that holds the whole picture does, in the same order. The tests use generated noise, simulated skies, rows of up to 300,000 pixels and row numbers of up to 2^30. That covers the shortcuts: faint noise that touches nothing is dropped early, and a shape's sums are kept in floats for as long as those are exact.
- A full workspace invents no shape, and loses none outside the rows that it names.
- Disks are judged as stars, and painted streaks of 20 to 80 pixels, at any angle, as streaks, with their ends within 1.5 pixels.

**Checked at run time:** the indexes and sums that the compiler couldn't prove safe. A bug there would panic.
