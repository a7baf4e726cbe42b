# streaks
Finds stars and debris streaks in a camera's picture, one row at a time, without keeping the picture. Vector comparisons turn each row into runs of lit pixels. Runs that touch, even at a corner, are joined, and each finished shape is judged as a star, a streak, a tangle (such as streaks that cross) or a speck. The shapes are those that a flood fill of the whole picture would find. It can bridge known bad pixels, and says how much of each shape it guessed.

Add it to a Stet program with `stet add PATH/TO/THIS/FOLDER local/streaks`. That takes a minute or two, since it checks the proofs, and so does your first `stet prove` or `stet release`. Those prove again what the package needs in order not to panic, and `stet prove deps` proves all that's claimed of its calls.

```stet
import local/streaks { Finder, Finding, Pixel, Settings }

fn show(finding: Finding) {
  match finding {
    :shape(shape) => match shape.kind {
      :star => Console.print("star at {shape.center.x}, {shape.center.y}, peak {shape.peak}")
      :streak(a, b) => Console.print("streak from {a.x}, {a.y} to {b.x}, {b.y}, {shape.length} long")
      :tangle => Console.print("tangle around {shape.center.x}, {shape.center.y}, with no one track")
      :speck => {}
    }
    :incomplete(rows) => Console.print("shapes may be missing in rows {rows.first} to {rows.last}")
  }
}

fn main() {
  bad_pixels: List<Pixel> = [Pixel { x: 7, y: 0 }]
  var finder = Finder.new(Settings { width: 8, faint: 3, bright: 8, max_runs: 4, bad_pixels })

  rows: [[u16; 8]; 4] = [
    [9, 5, 0, 0, 4, 0, 1, 9],
    [5, 4, 1, 0, 0, 0, 0, 0],
    [0, 1, 0, 2, 0, 1, 0, 0],
    [0, 3, 4, 4, 8, 4, 4, 3],
  ]

  for row in rows {
    for finding in finder.add_row(row) { show(finding) }
  }

  for finding in finder.finish() { show(finding) }
}
```
```text
star at 0.5, 0.5, peak 9
streak from 1, 3 to 7, 3, 6 long
```
demo/ is a fuller program, with a simulated camera: `stet build demo/main.stet -o tmp/demo && tmp/demo`.

## Using it
| Call | What it does |
|-|-|
| `Finder.new(settings)` | Checks the settings, and allocates the whole workspace. |
| `add_row(row)` | Takes the next row of 16-bit pixels, and returns what ended in the row before. The next call reuses that list. It fails if the row isn't `width` long. |
| `finish()` | Returns what reaches the last row. The finder is then ready for another picture. |

| Setting | Meaning |
|-|-|
| `width` | Pixels in a row. A picture can have up to 2^30 columns and 2^30 rows. |
| `faint`, `bright` | Shapes are made of pixels that are at least `faint`, and kept only if one is at least `bright`. |
| `max_runs` | The most runs in one row after bridging, faint noise included. The workspace takes about 440 bytes for each, plus 216 for every 64 columns, and 2 for each bad pixel (10 if they're very sparse). So 256 runs at a width of 4,096 take 128 KB, and 5,000 bad pixels take 10 more. `Finder.new` first sorts the bad pixels, which briefly takes about 16 bytes each. With half the width, rounded up, it never fills. |
| `bad_pixels`, `bad_columns` | Unless they're bridged, these count as dark, so a bad column cuts a streak that crosses it. Each part is judged alone, and one with no bright pixel is dropped. A sliver that's cut off a star can be judged a streak. |
| `max_bridge` | The widest gap of bad pixels to reach across (0). It can't be below 0, has no upper limit, and doesn't affect the workspace's size. |
| `criteria` | A streak is at least `min_streak_length` long (5), and `min_streak_elongation` times as long as it's thick (3), and its spread is at most `max_streak_spread` times its thickness (1). A shape that fails only the last of those is a tangle. Any other shape is a star if it has `min_star_pixels` (4), and otherwise a speck. |

A shape has a `kind`, a `pixel_count`, a `bridged_count`, a `peak`, `bounds`, a `center` and a `length`, and a streak has its two ends. The pixel in column x and row y is centered on (x, y), counting from 0. The center is the mean of the pixels' positions, and isn't weighted by brightness, so a small star's can be off by about half a pixel.

**A shape's `peak`** is the highest value that the camera sent for any of its good pixels. It's a `u16`, just as it was sent, with no background taken off, and is always at least `bright`. Bridged pixels are left out, so a known hot pixel can't make a star look saturated. Every kind of shape has a peak, and it plays no part in judging the kind.

**Set `max_bridge`** so that a bad column needn't cut a streak or a star. A *gap* is a whole stretch of bad pixels side by side in one row, from bad columns and bad pixels alike. It's *bridged* if it's at most `max_bridge` wide, and the good pixels just left and right of it are both at least `faint`. Its pixels then count as faint ones, never as bright, whatever the camera sent. A shape's `bridged_count` says how many of its pixels were guessed in that way.

Set it to the width of your widest band of neighboring bad columns, which is 1 if no two are side by side. Add 1 if a bad pixel lies beside that band, since it widens the gap in its row. Leave out any defect that's too wide to guess across, because nobody knows what a bad pixel would have shown:
- Bridging only looks along a row. A streak that isn't lit on both sides of a gap in any one row is still cut, as a thin, steep one can be. A gap that reaches a side of the picture is never bridged.
- Two separate objects on either side of a gap become one shape.

**A tangle** is long and thin but isn't one line, so it has no ends. Things that touch are one shape, and the finder doesn't try to separate them, so a tangle may well hold debris. A shape's *spread* is the root mean square distance of its pixels' centers from its best-fitting line. Its *thickness* is its pixel count divided by one more than its length. A thick bar's spread is about 0.3 of its thickness. `max_streak_spread` can be from 0 to infinity, which gives no tangles.

One simple rule can't catch everything. With the defaults:
- Streaks that cross at a very shallow angle can pass as one streak. Two of 200 by 3 pixels that cross in their middles are a streak at 10 degrees, and a tangle at 15. Shorter or thicker ones need a wider angle, and those under about 14 times as long as they're thick can pass at any. Very short ones, such as two of 20 by 3, can even be judged a star.
- A short streak that crosses a much longer one, such as 40 pixels across 1,000, can pass as part of it. The ends that you get are then near the long one's.
- A streak that runs over stars can be a tangle if they're much wider than it's thick, even if it's long. One of 200 by 1 pixels through a star 11 across is, and so is one of 70 by 1 that grazes three stars 6 across on alternate sides.
- A streak that ends on a star can have a wrong end and a wrong track, since its ends are the whole shape's. One of 100 by 3 pixels that ends on the side of a star 17 across has an end 12 pixels off, and a track 4 degrees off. A lower `max_streak_spread` makes a tangle of more such shapes, as 0.5 does of that one.
- A short streak on a large star can be judged a star or a tangle. One of 100 by 3 pixels through a star 65 across is a star.

**A shape on the picture's edge** is judged by the part that's inside, since one picture can't show what lies outside it. So a star there often comes as a streak. One that's 9 pixels across, with only 3 of its rows inside, is a streak 8 long. A real streak that leaves the picture ends at the edge too. A shape touches:
- the left edge if `bounds.left` is 0, and the right if `bounds.right` is `width - 1`. If the outermost columns are bad ones, compare with the first and last good ones instead.
- the top if `bounds.top` is 0, and the bottom if `bounds.bottom` is the last row. Those on the last row are just the ones that `finish()` returns, so you needn't know the height.

**The criteria go by the `length` that you're given.** That's the distance between a shape's ends, which are found from its best-fitting line. A slanted shape's can be a little less than the distance between its end pixels, so leave a margin: set `min_streak_length` somewhat below the shortest streak that you need. The pixels (0, 0), (1, 1), (2, 2), (3, 2) and (4, 3) end exactly 5 apart, but their `length` is 4.93, so by default they're a star.

**Raise `min_streak_length`** if your skies are crowded and false alarms cost you more than missing slow debris. The default favors finding short streaks, so it also takes some stars that touch each other, or noise, for streaks: about 7 in a simulated sky of 2,000 stars, and 200 in one of 20,000. A limit of 20 leaves almost none, but debris that moves less than that is then a star.

**If a row has more than `max_runs` runs,** the rest of that row is given up, with every shape that touches that part. You get `:incomplete(rows)`, which covers all the rows of those shapes, once the last of them has ended. Every shape that you do get is still whole and exact.

## Speed
These are milliseconds for a picture of 4,096 by 4,096 pixels, on one core of a shared AMD EPYC with AVX-512, before bridging and peaks were added. Their costs are below. Just reading one from memory takes 1 to 1.5 ms there. With only AVX2, add 0.5 to 1 ms.

bench/stream.stet streams noisy skies with 20 streaks, 300 specks, 5,000 bad pixels and 8 bad columns.

| `faint`, in standard deviations above the background | 2,000 stars | 8,000 | 14,000 | 20,000 |
|-|-|-|-|-|
| 2 | 1.6 | 1.8 | 2.1 | 2.5 |
| 2.5 | 1.6 | 1.6 | 1.9 | 2.2 |
| 3 | 1.6 | 1.6 | 1.8 | 2.1 |

bench/main.stet has harder cases. With `faint` at 1 standard deviation a sky takes 15 ms, and a checkerboard, which has the most runs possible, takes 115. Each call costs at least 20 ns, which matters for rows of a few hundred pixels or fewer. Measuring a spread takes about 100 ns, and is only done for streaks and tangles.

**Bridging** was timed in turns with the version before it, on a shared Intel Xeon with AVX-512, where the table's skies take 3.2 to 5.3 ms. With a `max_bridge` of 0 they take up to 3% longer than they did. Setting it to 1 adds about 2% more, and at most 4%, or 0.2 ms. The sky at 1 standard deviation takes 6% longer with 0 and 9% with 1, and the checkerboard 12% and 24%. To time it yourself, give bench/stream.stet a `max_bridge` as its argument.

**Peaks** were timed in turns with the version before them, on a shared Intel Xeon with AVX-512, where the table's skies took 2.7 to 4.6 ms. Those of 2,000 and 8,000 stars take 4 to 7% longer, and the more crowded ones 5 to 11%, which is 0.1 to 0.5 ms. With only AVX2 it's 6 to 12%. The sky at 1 standard deviation takes about 9% longer, and the checkerboard 15%. The finder copies just the stretches of 64 columns that have a bright pixel, so long, bright runs cost the most: a picture that's all lit takes 4.3 ms instead of 1.9, and more if it's all bright. Peaks add 2 bytes to the workspace for each column and 28 for each run, which is 15 of the 128 KB above.

Rows are read fastest if they lie end to end in memory, since the finder asks the processor to fetch what follows each one.

## What's proved and what's tested
Which shapes you get is proved, with their counts, bounds and peaks. Their kinds, centers, lengths and ends are only tested, as is the order of a call's findings. So it isn't proved that a streak is called a streak.

**Proved,** of `add_row` and `finish`, for any settings that `Finder.new` accepts and any picture, however many the finder has finished before. The claims are in proved.stet.
- Every shape that you get is one that a flood fill finds in the whole picture with its bridged pixels lit, and has the same pixel count and bounds. You get it once, from the call after its last row.
- Every shape that you get has a bright pixel. Every shape that has one is either given to you, or has all its rows within one incomplete range.
- A bad pixel is lit if its gap is bridged (see "Set `max_bridge`"), and dark otherwise. It's never bright. What the camera sends for it doesn't change which shapes you get, or their counts, bounds or peaks.
- A shape's `bridged_count` is exactly the number of bad pixels in it. With a `max_bridge` of 0, no shape has any.
- A shape's `peak` is the highest value that was sent for any of its good pixels, and is at least `bright`.
- If the workspace has room, every shape that you get without bridging lies whole within one that you get with it. A shape whose `bridged_count` is 0 has the same pixels either way.
- Rows are only reported as incomplete if one of them has more than `max_runs` runs after bridging. That never happens if `max_runs` is at least half the width, rounded up.
- A row is refused exactly when it has the wrong width or the picture has 2^30 rows already, and a refused row changes nothing.
- Neither call loops forever, and neither can panic, apart from the one check at the end of this page.
- In native code, neither call allocates memory. The system may still wait to supply the workspace's pages until they're first used, as Linux does.

Three smaller things are proved too:
- `Finder.new` refuses a `max_bridge` below 0, and a `max_streak_spread` that's NaN or below 0.
- In the rule that gives a shape its kind, `max_streak_spread` can only turn a streak into a tangle, and never does if that's infinity. That nothing else depends on the limit is only tested.
- A shape is measured from sums over its pixels, which are kept in floats until a large picture needs 128-bit integers. Until then, the sums are small enough for floats to hold exactly. That's proved of a copy of their formulas (internal/exactness.stet). It's only tested that the code gets the same sums, and changes to integers in time.

**Only tested:**
- Centers are the mean of a plain flood fill's pixels. The sums match calculus on the largest boxes that floats are used for, and a script checks known answers on pictures of up to 16,384 by 16,384.
- Every call returns exactly what a plain version that holds the whole picture does, in every float and in the same order. The tests use generated noise, simulated skies, rows of up to 300,000 pixels and row numbers of up to 2^30. That version has the same formulas for the ends and the kind, but measures the spread from each pixel's own distance to the line.
- The values of bad pixels change no float, kind or order either, and a shape whose `bridged_count` is 0 has the same floats and kind as without bridging. The workspace is the same size for any `max_bridge`. Those are tested on generated noise and sensors.
- How far a pixel is above `bright` changes nothing but peaks: no float, kind or order. That's tested on generated noise and sensors.
- Disks are judged as stars, and painted streaks of 20 to 80 pixels and 1.5 to 6 thick, at any angle, as streaks, with their ends within 1.5 pixels.
- A shape whose `length`, as you're given it, just meets the criteria is a streak if it's straight enough, and one that just misses them isn't. That's tested on painted clutter, and on level, upright and diagonal shapes down to the last rows.
- A shape whose spread is exactly at the limit is a streak, and one that's 0.00002 pixel over it is a tangle. That's tested on painted clutter, and on level, upright and diagonal shapes down to the last rows. Spreads are right to a millionth of a pixel on slanted bands of up to a billion pixels long.
- At any angle, a painted streak of 60 to 80 pixels and 1.5 to 4 thick that runs over up to three stars 3 to 6 across stays a streak exactly if its spread is within the limit, which all but a few of the thinnest are. Its ends are within 3 pixels, unless the stars pull its best-fitting line more than 1.5 pixels from a true end. Two of 80 to 90 pixels and 1.5 to 2.5 thick, whose middle thirds cross at 30 degrees or more, are a tangle.
- Ends are as near to the best-fitting line and the outermost pixels as NOTES.md says, on thick streaks, crossed ones and noise. That test shares no formula with the code.
- A program that adds the package can be proved and released. slow/release.sh tries that with the example above, and with a program that uses every setting and call. It takes about ten minutes, so `stet test --scripts` doesn't run it.

**Checked at run time:** that each float sum fits in an Int when the sums change to integers. That's the package's one call of `panic`, and only a bug could reach it.
