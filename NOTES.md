# Notes

## Open questions about the spec
None.

## Rules that must always hold
1. Every shape that I'm given is one that a flood fill finds in the whole picture with its bridged pixels lit, with the same pixel count, and I'm given it once.
2. A shape is kept if it has a bright pixel, and never otherwise.
3. A known bad pixel never makes a shape bright. Unless it's bridged, it never adds to a shape or joins two.
4. No shape goes missing without my being told: all of its rows are reported as incomplete. That only happens if the workspace filled.
5. Once the finder is made, it takes no more memory, whatever the camera sends.
6. A shape that's long, thin and straight enough by my criteria is a streak, whatever objects made it, however long it is and wherever it lies. It's never passed off as a star, a tangle or noise, and its ends are where it ends.
7. A row that's refused leaves the picture as it was.
8. A shape that's further from one straight line than my `max_streak_spread` allows is never given to me as a streak.
9. That limit decides only between streak and tangle. It never changes which shapes I get, or anything else about them.
10. What the camera sends for a bad pixel never changes anything that I'm told.
11. No guess is hidden. A shape's `bridged_count` is exactly the number of bad pixels in it.
12. If the workspace has room, bridging only joins. Every shape that I get without it lies whole within one that I get with it, and a shape whose `bridged_count` is 0 is exactly as it would be without it.
13. A shape's `peak` is the value of one of its own pixels, and is at least `bright`.
14. The peak decides nothing. It never changes which findings I get, from which call or in what order, or anything else about them.
15. A program that adds the package as README.md says can be proved and released.

## Other rules that a user would notice
- Pixels that meet at a corner touch.
- A gap is a whole stretch of bad pixels side by side in one row, whether they're named as columns or as pixels, and however often. It's bridged, whole, if it's at most `max_bridge` wide and the good pixels just left and right of it are both at least `faint`. One that reaches a side of the picture never is.
- A bridged pixel counts as a faint one in every way, and is never bright. Any other bad pixel counts as dark.
- `max_bridge` is 0 by default, and has no upper limit. One below 0 is refused with `:negative_bridge_limit`.
- Runs are counted for `max_runs` after bridging.
- Every kind of shape has a `peak`: the highest value that the camera sent for any of its good pixels, just as it was sent. Bridged pixels don't count. An incomplete range has none.
- The caller sets the criteria. `min_streak_length` is 5 by default, since missed debris costs more than a false alarm.
- Every row of a lost shape is named as incomplete, and not only the row that filled the workspace. No part of that shape is reported.
- A call returns its findings from left to right, by the leftmost run in each one's last row.
- Specks with a bright pixel are reported, and it's for the caller to ignore them.
- The criteria go by a shape's `length`, and not by the distance between its end pixels. A shape that exactly meets them is a streak. So that rounding can't change that, it's judged as if it were 0.00001 pixel longer than its `length`, and as if its spread were 0.00001 pixel less. The thickness that its spread is compared with comes from its `length` as given.
- A `max_streak_spread` below 0 is refused with `:negative_spread_limit`, and NaN with `:criterion_is_nan`.
- A full row is always reported as incomplete, even if nothing in it was bright. Two incomplete ranges can overlap.
- A streak's ends are in no particular order. Each is where its best-fitting line crosses its outermost column, row or diagonal, whichever of those is most nearly square to the line. One that would be outside its bounds is moved to the nearest point on them, and so off the line.
- So the ends are only as exact as the shape is thin. If all its pixels are within d of the line, an end on the line is within 0.42 d of level with the outermost pixel. One that was moved is within 1.2 d of level, and of the line. If no line fits best, as in a square, any line through the center may be used.
- A mirror image may differ in length, and rarely in kind, when its axis is an exact tie.
- A thin ring, or a star with long spikes, can be judged a tangle, or a streak if its spread is within the limit.
- A bad pixel or column outside the width is refused, as is a bad pixel in a row that no picture can have. Any other below the picture's last row has no effect.
