# Notes

## Open questions about the spec
- **Do pixels that meet only at a corner touch?** We say yes, since a thin slanted streak would otherwise fall apart into specks.
- **Does a bad pixel break a shape?** We count it as dark, so a bad column cuts a streak in two. Bridging it would no longer match a plain flood fill.
- **What tells a star from a streak or a speck?** The spec gives no numbers, so the caller can set them. A speck has few pixels, a streak is long and thin, and the rest are stars.
- **Which rows are incomplete?** We name every row of every shape that may have been lost, and not only the row that filled the workspace. No part of such a shape is reported.

## Rules that must always hold
1. Every shape that I'm given is one that a flood fill of the whole picture finds, with the same pixel count, and I'm given it once.
2. A shape is kept if it has a bright pixel, and never otherwise.
3. A known bad pixel never adds to a shape, joins two shapes or makes one bright.
4. No shape goes missing without my being told: all of its rows are reported as incomplete. That only happens if the workspace filled.
5. Once the finder is made, it takes no more memory, whatever the camera sends.
6. A moving object's streak isn't passed off as a star or as noise, and its ends are where the streak ends.
7. A row that's refused leaves the picture as it was.
