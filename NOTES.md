# Notes

## Open questions about the spec
- **Should things that touch be told apart?** We keep them as one shape with one pair of ends, as a flood fill does. So streaks that cross can get ends that are on neither of them, which happened to about half of them in simulated skies with the benchmark's 20. A streak of 100 by 3 pixels through a star 65 across is judged a star. The alternative is a fourth kind, for a shape that's far from any one line.

## Rules that must always hold
1. Every shape that I'm given is one that a flood fill of the whole picture finds, with the same pixel count, and I'm given it once.
2. A shape is kept if it has a bright pixel, and never otherwise.
3. A known bad pixel never adds to a shape, joins two shapes or makes one bright.
4. No shape goes missing without my being told: all of its rows are reported as incomplete. That only happens if the workspace filled.
5. Once the finder is made, it takes no more memory, whatever the camera sends.
6. A long, thin streak that touches no other object and isn't cut by bad pixels is never passed off as a star or as noise, and its ends are where it ends.
7. A row that's refused leaves the picture as it was.

## Other rules that a user would notice
- Pixels that meet at a corner touch.
- A bad pixel counts as dark, and no shape is bridged across it.
- The caller sets the criteria. `min_streak_length` is 5 by default, since missed debris costs more than a false alarm.
- Every row of a lost shape is named as incomplete, and not only the row that filled the workspace. No part of that shape is reported.
- A call returns its findings from left to right, by the leftmost run in each one's last row.
- Specks with a bright pixel are reported, and it's for the caller to ignore them.
- A shape that exactly meets the criteria is a streak. So that rounding can't change that, it's judged as if it were 0.00001 pixel longer than its `length`.
- A full row is always reported as incomplete, even if nothing in it was bright. Two incomplete ranges can overlap.
- A streak's ends are in no particular order. Each is where its best-fitting line crosses its outermost column, row or diagonal, whichever of those is most nearly square to the line. One that would be outside its bounds is moved to the nearest point on them, and so off the line.
- So the ends are only as exact as the shape is thin. If all its pixels are within d of the line, an end on the line is within 0.42 d of level with the outermost pixel. One that was moved is within 1.2 d of level, and of the line. If no line fits best, as in a square, any line through the center may be used.
- A mirror image may differ in length, and rarely in kind, when its axis is an exact tie.
- A thin ring, or a star with long spikes, can be judged a streak.
- A shape that's cut off by the picture's edge is judged by the part that's inside.
- A bad pixel or column outside the width is refused, as is a bad pixel in a row that no picture can have. Any other below the picture's last row has no effect.
