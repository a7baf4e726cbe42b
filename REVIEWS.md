# Reviews

## 2027-01-08, of b56655d
**No bug was found in the program.** README.md promised too much of streaks over small stars, which is the second question below.

### What was tried
All of it went through a separate program that added the package with `stet add`.
- 61,000 generated pictures, with 1.28 million findings, against a model written for this review. Counts, peaks, bounds, centers, ends, kinds, incomplete rows, order and the call that returns each all agreed, with and without AVX-512. They mixed noise, streaks, bad pixels, bridges, full rows, refused rows and reuse of a finder, at widths of 1 to a million. About half lay at the row where the sums change to integers.
- Rows of 2^30 lit pixels with a hot bridged column, and a picture of 2^30 rows with streaks in its last ones. One row more was refused.
- Combs, nested rings, every other column bridged, and repeated bad pixels, each at three sizes. The time grew about in step with the input.
- Each setting at and past its limits, thresholds of 0, an empty picture, a finder copied in mid-picture, and edits to the returned list.

### For the owner to decide
These all follow the rules as written, but could hurt a user. `faint` is 3, `bright` is 8, lit pixels are 9 and the criteria are the defaults. Ranges include both ends.

1. **Should short streaks that cross be flagged?** Take an X across a square of n by n, each arm being the pixels within one column of a diagonal. Either arm alone is a streak. With n = 15 the X is a *star*, so two pieces of debris go unnoticed. With n = 17 it's a streak from (0, 8) to (16, 8), a track that neither took. Likewise, 40 by 3 pixels across 1,000 by 3, or two of 200 by 3 at 10 degrees, come as one streak.
2. **Should a thin streak lose its ends to the stars that it runs over?** Light row 10 of columns 0 to 69, and disks of radius 3 at (15, 7), (35, 13) and (55, 7). That's a tangle, as rule 8 requires of a spread of 2.47 and a thickness of 2.2, but README.md said that it stays a streak. So is 200 by 1 through one star 11 across, and 1,000 by 3 through one 35 across. The test "a streak that runs over small stars stays a streak, at any angle" draws a tangle for 2 of the first million seeds, 522220 and 671791, so it can fail.
3. **Should a shape say that it was cut by the picture's edge or a bad pixel?** A star of radius 4.5 centered on (50, -2) is a streak 8 long. At (50, 50), with column 52 bad and no bridging, it's a star and a streak 6 long.
4. **Should bridging reach across rows too?** Light (i, i) for i from 0 to 199 at 5, with only (0, 0) bright, and make column 3 bad. Even with `max_bridge` 1, all that comes is a speck of 3 pixels. One bad pixel cuts a thin upright streak in two, and a dead row cuts a thick one.
5. **Should a shape say that its peak may be too low?** A star of 3 by 3 at 20, whose middle is 65535 and a bad pixel, has peak 20. Without bridging its `bridged_count` is 0, so nothing hints that it may have saturated. If the other eight are 5, it's dropped, even with bridging. This bears on the open question in NOTES.md.
6. **Are these false streaks acceptable?** Two stars of 4 by 3 on either side of a bridged column are one, and so is a star 7 across with a spike 41 long.
7. **Should `Finder.new` touch all of its memory?** Nothing is allocated later, but Linux only supplies a page when it's first used. At a width of a million, the process held 1.5 MB after `Finder.new` and 5.6 MB after bright rows, and then grew no more. That matters to rule 5 only on a system that overcommits.

The gap about mirror images is small. Of 40,000 small shapes, 182 changed length when mirrored or transposed, and one of those changed kind. All were exact ties.
