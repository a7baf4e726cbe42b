# streaks
This Stet package finds stars and debris streaks in a camera's picture. It's meant for a computer that can't store the picture, such as a debris removal craft's, so it takes one row at a time and works in a fixed amount of memory.

Pixels that are lit and touch, even at a corner, make one *shape*. The shapes are just those that a flood fill of the whole picture would find. When a shape ends, you're told where it is, how large it is, and which of four kinds it is:
- A *streak* is long, thin and straight, as a moving object leaves it. You get its two ends.
- A *tangle* is as long and thin but isn't one line, as when two streaks cross. It has no ends, but may well hold debris.
- A *star* is any other shape of at least a few pixels.
- A *speck* is smaller than that, and is usually noise that you can ignore.

The kind comes from one simple rule, so read [Limits](#limits) before you rely on it.

## Finding what's in a picture
Make a program, and add the package to it.
```sh
stet new sky tool empty
cd sky
stet add PATH/TO/THIS/FOLDER local/streaks
```
Then put this in src/main.stet. It makes a `Finder`, gives it each row in turn, and finishes the picture.
```stet
import local/streaks { Finder, Finding, Pixel, Settings }

fn show(finding: Finding) {
  match finding {
    :shape(shape) => match shape.kind {
      :star => Console.print("star at {shape.center.x}, {shape.center.y}, peak {shape.peak}")
      :streak(a, b) => Console.print("streak from {a.x}, {a.y} to {b.x}, {b.y}, {shape.length} long")
      :tangle => Console.print("tangle around {shape.center.x}, {shape.center.y}, with no one track")
      :speck => {}
    }
    :incomplete(rows) => Console.print("shapes may be missing in rows {rows.first} to {rows.last}")
  }
}

fn main() {
  bad_pixels: List<Pixel> = [Pixel { x: 7, y: 0 }]
  var finder = Finder.new(Settings { width: 8, faint: 3, bright: 8, max_runs: 4, bad_pixels })

  rows: [[u16; 8]; 4] = [
    [9, 5, 0, 0, 4, 0, 1, 9],
    [5, 4, 1, 0, 0, 0, 0, 0],
    [0, 1, 0, 2, 0, 1, 0, 0],
    [0, 3, 4, 4, 8, 4, 4, 3],
  ]

  for row in rows {
    for finding in finder.add_row(row) { show(finding) }
  }

  for finding in finder.finish() { show(finding) }
}
```
`stet run src/main.stet` prints this. The 4 in the first row is left out because nothing bright touches it, and the last 9 there because it's a known bad pixel.
```text
star at 0.5, 0.5, peak 9
streak from 1, 3 to 7, 3, 6 long
```
Adding the package takes a minute or two, since that checks its proofs. So can your first `stet prove` or `stet release`, which proves again what the package needs in order not to panic. `stet prove deps` proves all that's claimed of its calls.

demo/ is a fuller program, with a simulated camera. To run it from this folder, use `stet build demo/main.stet -o tmp/demo && tmp/demo`.

## Calls and settings
| Call | What it does |
|-|-|
| `Finder.new(settings)` | It checks the settings, and allocates all the memory that the finder will use, which is called its *workspace*. |
| `add_row(row)` | It takes the next row of 16-bit pixels, and returns what ended in the row before. The next call reuses that list. It fails if the row isn't `width` long. |
| `finish()` | It returns what reaches the last row. The finder is then ready for another picture. |

| Setting | Meaning |
|-|-|
| `width` | This is the number of pixels in a row. |
| `faint`, `bright` | A pixel is lit if it's at least `faint`. A shape is kept only if one of its pixels is at least `bright`. |
| `max_runs` | A *run* is a stretch of lit pixels in one row, and this is the most that the workspace holds for a row. They're counted after bridging, and faint noise counts too. With half the width, rounded up, it never fills. |
| `bad_pixels`, `bad_columns` | These count as dark unless they're bridged, whatever the camera sends. There are none by default. |
| `max_bridge` | This is the widest gap of bad pixels to reach across. It's 0 by default, can't be below 0, and has no upper limit. |
| `criteria` | These decide each shape's kind. |

### What you get
Each finding is `:shape(shape)` or `:incomplete(rows)`.

A shape has a `kind`, a `pixel_count`, a `bridged_count`, a `peak`, `bounds`, a `center` and a `length`. The pixel in column x and row y is centered on (x, y), counting from 0. The center is the mean of the pixels' positions. The length is the distance between the shape's ends, which are found from its best-fitting line.

The `peak` is the highest value that the camera sent for any of the shape's good pixels. It's a `u16`, just as it was sent, with no background taken off, and is always at least `bright`. Bridged pixels are left out, so a known hot pixel can't make a star look saturated. Every kind of shape has a peak, and it plays no part in judging the kind.

If a row has more than `max_runs` runs, the rest of that row is given up, with the whole of every shape that touches that part. You get `:incomplete(rows)`, which covers all the rows of those shapes, once the last of them has ended. Every shape that you do get is still whole and exact.

### How a kind is decided
A shape's *thickness* is its pixel count divided by one more than its length. Its *spread* is the root mean square distance of its pixels' centers from its best-fitting line. A thick bar's spread is about 0.3 of its thickness. The defaults of the `criteria` are in brackets here.
1. A shape is long and thin if it's at least `min_streak_length` long (5), and one more than its length is at least `min_streak_elongation` times its thickness (3).
2. Such a shape is a streak if its spread is at most `max_streak_spread` times its thickness (1), and otherwise a tangle. That limit can be from 0 to infinity, which gives no tangles.
3. Any other shape is a star if it has at least `min_star_pixels` (4), and otherwise a speck.

### Bridging bad pixels
Set `max_bridge` so that a bad column needn't cut a streak or a star. A *gap* is a whole stretch of bad pixels side by side in one row, from bad columns and bad pixels alike. It's *bridged* if it's at most `max_bridge` wide, and the good pixels just left and right of it are both at least `faint`. Its pixels then count as faint ones in every way, and never as bright, whatever the camera sent. A shape's `bridged_count` says how many of its pixels were guessed in that way.

Set it to the width of your widest band of neighboring bad columns, which is 1 if no two are side by side. Add 1 if a bad pixel lies beside that band, since it widens the gap in its row. Leave out any defect that's too wide to guess across, because nobody knows what a bad pixel would have shown.

## Limits
The examples here use the default criteria. Most of them are tests in tests/limits.tests.

### Size and memory
- A picture can have up to 2^30 columns and 2^30 rows.
- The workspace takes about 440 bytes for each of `max_runs`, plus 216 for every 64 columns, and 2 for each bad pixel (10 if they're very sparse). So 256 runs at a width of 4,096 take 128 KB, and 5,000 bad pixels take 10 more. `max_bridge` doesn't affect that. `Finder.new` first sorts the bad pixels, which briefly takes about 16 bytes each.
- **A full row loses its right side first.** Runs are taken from the left, and all that's right of the first one that doesn't fit is given up, dark pixels included. So faint noise at the left can cost you a streak at the right, even one that only lies in the next row. You're told which rows are incomplete, but not what was in them.

### Debris that isn't given as a streak of its own
- **Blinking debris comes as stars,** since parts that don't touch are judged alone. A track of 200 by 3 pixels that's dark for 2 columns in every 10 is 20 stars and no streak.
- **Streaks that cross can pass as one streak, or as a star.** Things that touch are one shape, and the finder doesn't try to separate them. Two of 200 by 3 pixels that cross in their middles are a streak at 10 degrees, and a tangle at 15. Shorter or thicker ones need a wider angle, and those under about 14 times as long as they're thick can pass at any. Very short ones can be a star, as two that are 3 pixels wide are if they make an X in a square of 15 by 15.
- **A short streak that crosses a much longer one can pass as part of it,** as 40 pixels across 1,000 do. The ends that you get are then near the long one's.
- **A streak that runs over stars can be a tangle** if they're much wider than it's thick, even if it's long. One of 200 by 1 pixels through a star 11 across is, and so is one of 70 by 1 that grazes three stars 6 across on alternate sides.
- **A short streak on a large star can be a star or a tangle.** One of 100 by 3 pixels through a star 65 across is a star.
- **A slanted streak can measure a little short.** The criteria go by the `length` that you're given, which can be less than the distance between the end pixels. The pixels (0, 0), (1, 1), (2, 2), (3, 2) and (4, 3) end exactly 5 apart, but their `length` is 4.93, so they're a star. Set `min_streak_length` somewhat below the shortest streak that you need.

### Streaks and stars that aren't what they seem
- **Stars that touch each other, or noise, can be a streak.** The default favors finding short streaks, since missed debris costs more than a false alarm. It gives about 7 false ones in a simulated sky of 2,000 stars, and 200 in one of 20,000. A `min_streak_length` of 20 leaves almost none, but debris that moves less than that is then a star.
- **A thin ring, or a star with long spikes, can be a tangle,** or a streak if its spread is within the limit.
- **A streak that ends on a star can have a wrong end and a wrong track,** since its ends are the whole shape's. One of 100 by 3 pixels that ends on the side of a star 17 across has an end 12 pixels off, and a track 4 degrees off. A lower `max_streak_spread` makes a tangle of more such shapes, as 0.5 does of that one.
- **A dazzled picture is one huge star,** because a star has no largest size. A picture of 1,280 by 960 that's all 65535 is a star of 1,228,800 pixels. So check `pixel_count` if you choose stars by their `peak`.
- **A center isn't weighted by brightness,** so a small star's can be off by about half a pixel.

### The picture's edge
**A shape on the edge is judged by the part that's inside,** since one picture can't show what lies outside it. So a star there often comes as a streak. One that's 9 pixels across, with only 3 of its rows inside, is a streak 8 long. A real streak that leaves the picture ends at the edge too. You can tell from its bounds:
- A shape touches the left edge if `bounds.left` is 0, and the right if `bounds.right` is `width - 1`. If the outermost columns are bad ones, compare with the first and last good ones instead.
- It touches the top if `bounds.top` is 0, and the bottom if `bounds.bottom` is the last row. Those on the last row are just the ones that `finish()` returns, so you needn't know the height.

### Bad pixels
- **A bad column cuts what crosses it, unless it's bridged.** Each part is judged alone, and one with no bright pixel is dropped. A sliver that's cut off a star can be a streak, as the right side of a star 9 across is if the second column from its middle is bad.
- **Bridging only looks along a row.** A streak that isn't lit on both sides of a gap in any one row is still cut, as a thin, steep one can be. A gap that reaches a side of the picture is never bridged.
- **A bridge can join two separate objects.** Two stars of 4 by 3 pixels on either side of a bridged column are one streak.
- **A bad pixel can hide a star's true peak.** A star of 3 by 3 pixels at 20, whose middle is 65535 but is a bad pixel, has a `peak` of 20. Without bridging its `bridged_count` is 0, so nothing hints that it may have saturated. If the bad pixel was its only bright one, the star is dropped, even with bridging.

## Speed
A noisy sky of 4,096 by 4,096 pixels takes about 4 to 6 milliseconds. The times here are in milliseconds for that many pixels, on one core of an Intel Xeon with AVX-512. Each is the best of eight runs of the benchmark, because the machine is shared, and a busy run can take twice as long.

bench/stream.stet streams skies with 20 streaks, 300 specks, 5,000 bad pixels and 8 bad columns. Here `faint` is given in standard deviations of the noise above the background.

| `faint` | 2,000 stars | 8,000 | 14,000 | 20,000 |
|-|-|-|-|-|
| 3 | 3.9 | 4.1 | 4.5 | 5.0 |
| 2.5 | 3.9 | 4.5 | 4.9 | 5.3 |
| 2 | 4.0 | 4.8 | 5.2 | 5.9 |

A `max_bridge` of 1 changes those by less than one run differs from another. bench/main.stet has harder cases.

| Picture | Time |
|-|-|
| Every pixel lit | 5.2 |
| A sky with `faint` at 1 | 24 |
| A sky in rows of 64 pixels | 11 |
| A sky in rows of 8 pixels | 54 |
| Four million separate bright dots | 140 |
| A checkerboard, which has the most runs possible | 149 |

Each call costs about 20 ns or more, which is why narrow rows are slow. Rows are read fastest if they lie end to end in memory, since the finder asks the processor to fetch what follows each one.

To time your own machine, use `stet build bench/stream.stet -o tmp/stream && tmp/stream`. It takes a `max_bridge` as its argument.

## What's proved and what's tested
Which shapes you get is proved, with their counts, bounds and peaks. Their kinds, centers, lengths and ends are only tested, as is the order of a call's findings. So it isn't proved that a streak is called a streak.

**These are proved** of `add_row` and `finish`, for any settings that `Finder.new` accepts and any picture, however many the finder has finished before. The claims are in proved.stet.
- Every shape that you get is one that a flood fill finds in the whole picture with its bridged pixels lit, and has the same pixel count and bounds. You get it once, from the call after its last row.
- Every shape that you get has a bright pixel. Every shape that has one is either given to you, or has all its rows within one incomplete range.
- A bad pixel is lit if its gap is bridged (see "Bridging bad pixels"), and dark otherwise. It's never bright. What the camera sends for it doesn't change which shapes you get, or their counts, bounds or peaks.
- A shape's `bridged_count` is exactly the number of bad pixels in it. With a `max_bridge` of 0, no shape has any.
- A shape's `peak` is the highest value that was sent for any of its good pixels, and is at least `bright`.
- If the workspace has room, every shape that you get without bridging lies whole within one that you get with it. A shape whose `bridged_count` is 0 has the same pixels either way.
- Rows are only reported as incomplete if one of them has more than `max_runs` runs after bridging. That never happens if `max_runs` is at least half the width, rounded up.
- A row is refused exactly when it has the wrong width or the picture has 2^30 rows already, and a refused row changes nothing.
- Neither call loops forever, and neither can panic, apart from the one check at the end of this page.
- In native code, neither call allocates memory. The system may still wait to supply the workspace's pages until they're first used, as Linux does.

Three smaller things are proved too:
- `Finder.new` refuses a `max_bridge` below 0, and a `max_streak_spread` that's NaN or below 0.
- In the rule that gives a shape its kind, `max_streak_spread` can only turn a streak into a tangle, and never does if it's infinity. That nothing else depends on the limit is only tested.
- A shape is measured from sums over its pixels, which are kept in floats until a large picture needs 128-bit integers. Until then, the sums are small enough for floats to hold exactly. That's proved of a copy of their formulas (internal/exactness.stet). It's only tested that the code gets the same sums, and changes to integers in time.

**These are only tested:**
- Centers are the mean of a plain flood fill's pixels. The sums match calculus on the largest boxes that floats are used for, and a script checks known answers on pictures of up to 16,384 by 16,384.
- Every call returns exactly what a plain version that holds the whole picture does, in every float and in the same order. The tests use generated noise, simulated skies, rows of up to 300,000 pixels and row numbers of up to 2^30. That version has the same formulas for the ends and the kind, but measures the spread from each pixel's own distance to the line.
- The values of bad pixels change no float, kind or order either, and a shape whose `bridged_count` is 0 has the same floats and kind as without bridging. The workspace is the same size for any `max_bridge`. Those are tested on generated noise and sensors.
- How far a pixel is above `bright` changes nothing but peaks: no float, kind or order. That's tested on generated noise and sensors.
- Disks are judged as stars, and painted streaks of 20 to 80 pixels and 1.5 to 6 thick, at any angle, as streaks, with their ends within 1.5 pixels.
- A shape whose `length`, as you're given it, just meets the criteria is a streak if it's straight enough, and one that just misses them isn't. That's tested on painted clutter, and on level, upright and diagonal shapes down to the last rows.
- A shape whose spread is exactly at the limit is a streak, and one that's 0.00002 pixel over it is a tangle. That's tested on painted clutter, and on level, upright and diagonal shapes down to the last rows. Spreads are right to a millionth of a pixel on slanted bands of up to a billion pixels long.
- At any angle, a painted streak of 60 to 80 pixels and 1.5 to 4 thick that runs over up to three stars 3 to 6 across stays a streak exactly if its spread is within the limit, which all but a few of the thinnest are. Its ends are within 3 pixels, unless the stars pull its best-fitting line more than 1.5 pixels from a true end. Two of 80 to 90 pixels and 1.5 to 2.5 thick, whose middle thirds cross at 30 degrees or more, are a tangle.
- Ends are as near to the best-fitting line and the outermost pixels as NOTES.md says, on thick streaks, crossed ones and noise. That test shares no formula with the code.
- A program that adds the package can be proved and released. slow/release.sh tries that with the example above, and with a program that uses every setting and call. It takes about ten minutes, so `stet test --scripts` doesn't run it.

**One thing is checked at run time,** which is that each float sum fits in an Int when the sums change to integers. That's the package's one call of `panic`, and only a bug could reach it.
