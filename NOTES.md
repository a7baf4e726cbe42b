# Notes

## Rules that must always hold
1. Every shape that I'm given is one that a flood fill finds in the whole picture with its bridged pixels lit, with the same pixel count, and I'm given it once.
2. A shape is kept if it has a bright pixel, and never otherwise.
3. What the camera sends for a known bad pixel never changes anything that I'm told. A bad pixel never makes a shape bright, and unless it's bridged, it never adds to a shape or joins two.
4. No shape goes missing without my being told: all of its rows are reported as incomplete. That only happens if the workspace filled.
5. Once the finder is made, it takes no more memory, whatever the camera sends.
6. A shape that's long and thin enough by my criteria is a streak if it's as near to one straight line as my `max_streak_spread` asks, and a tangle if it isn't. That holds whatever objects made it, however long it is and wherever it lies, and a streak's ends are where it ends. The limit on spread decides nothing else: it never changes which shapes I get, or anything else about them.
7. A row that's refused leaves the picture as it was.
8. No guess is hidden. A shape's `bridged_count` is exactly the number of bad pixels in it.
9. If the workspace has room, bridging only joins. Every shape that I get without it lies whole within one that I get with it, and a shape whose `bridged_count` is 0 is exactly as it would be without it.
10. A shape's `peak` is the value of one of its own pixels, and is at least `bright`. It decides nothing: it never changes which findings I get, from which call or in what order, or anything else about them.
11. A program that adds the package as README.md says can be proved and released.

## Other rules that a user would notice
- A call returns its findings from left to right, by the leftmost run in each one's last row.
- A full row is always reported as incomplete, even if nothing in it was bright. Two incomplete ranges can overlap.
- A shape that exactly meets the criteria is a streak. So that rounding can't change that, it's judged as if it were 0.00001 pixel longer than its `length`, and as if its spread were 0.00001 pixel less. The thickness that its spread is compared with comes from its `length` as given.
- A streak's ends are in no particular order. Each is where its best-fitting line crosses its outermost column, row or diagonal, whichever of those is most nearly square to the line. One that would be outside its bounds is moved to the nearest point on them, and so off the line. If no line fits best, as in a square, any line through the center may be used.
- The ends are only as exact as the shape is thin. If all its pixels are within d of the line, an end on the line is within 0.42 d of level with the outermost pixel. One that was moved is within 1.2 d of level, and of the line.
- A mirror image may differ in length, and rarely in kind, when its axis is an exact tie.
- A bad pixel that's named more than once, as a pixel or by its column, counts once.
- A bad pixel or column outside the width is refused, as is a bad pixel in a row that no picture can have. Any other below the picture's last row has no effect.
- A `max_bridge` below 0 is refused with `:negative_bridge_limit`, a `max_streak_spread` below 0 with `:negative_spread_limit`, and a criterion that's NaN with `:criterion_is_nan`.
