# Notes

## Open questions about the spec
- **Do pixels that meet only at a corner touch?** We say yes, since a thin slanted streak would otherwise fall apart into specks.
- **Does a bad pixel break a shape?** We count it as dark, so a bad column cuts a streak in two. Each part has its own ends, and one with no bright pixel is dropped. A sliver that's cut off a star can be judged a streak. Bridging the gap would mend those, but would no longer match a plain flood fill.
- **Should things that touch be told apart?** We keep them as one shape with one pair of ends, as a flood fill does. So streaks that cross can get ends that are on neither of them, which happened to about half of them in simulated skies with the benchmark's 20. A streak of 100 by 3 pixels through a star 65 across is judged a star. The alternative is a fourth kind, for a shape that's far from any one line.
- **What tells a star from a streak or a speck?** The spec gives no numbers, so the caller can set them. A speck has few pixels, a streak is long and thin, and the rest are stars. Our defaults favor finding short streaks, so they also take some stars that touch each other, or noise, for streaks: about 7 in a simulated sky of 2,000 stars, and 200 in one of 20,000. A `min_streak_length` of 20 would leave almost none, but would miss slow debris.
- **Which rows are incomplete?** We name every row of every shape that may have been lost, and not only the row that filled the workspace. No part of such a shape is reported.

## Rules that must always hold
1. Every shape that I'm given is one that a flood fill of the whole picture finds, with the same pixel count, and I'm given it once.
2. A shape is kept if it has a bright pixel, and never otherwise.
3. A known bad pixel never adds to a shape, joins two shapes or makes one bright.
4. No shape goes missing without my being told: all of its rows are reported as incomplete. That only happens if the workspace filled.
5. Once the finder is made, it takes no more memory, whatever the camera sends.
6. A long, thin streak that touches no other object and isn't cut by bad pixels is never passed off as a star or as noise, and its ends are where it ends.
7. A row that's refused leaves the picture as it was.

## Other rules that a user would notice
- A call returns its findings from left to right, by the leftmost run in each one's last row.
- Specks with a bright pixel are reported, and it's for the caller to ignore them.
- A shape that exactly meets the criteria is a streak. So that rounding can't change that, it's judged as if it were 0.00001 pixel longer than its `length`.
- A full row is always reported as incomplete, even if nothing in it was bright. Two incomplete ranges can overlap.
- A streak's ends are in no particular order. Each is where its best-fitting line crosses its outermost column, row or diagonal, whichever of those is most nearly square to the line. In a tie it can be either, so a mirror image can then differ in length, and rarely in kind. One that would be outside its bounds is moved to the nearest point on them, and so off the line.
- So the ends are only as exact as the shape is thin. If all its pixels are within d of the line, an end on the line is within 0.42 d of level with the outermost pixel. One that was moved is within 1.2 d of level, and of the line. If no line fits best, as in a square, any line through the center may be used.
- A thin ring, or a star with long spikes, can be judged a streak.
- A shape that's cut off by the picture's edge is judged by the part that's inside.
- A bad pixel or column outside the width is refused, as is a bad pixel in a row that no picture can have. Any other below the picture's last row has no effect.
