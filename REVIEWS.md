# Reviews
The bug below is fixed. The owner has settled questions 1 to 12, and the program's answers stand.

## 2027-01-08, of b56655d
**No bug was found in the program.** README.md promised too much of streaks over small stars, which is the second question below.

### What was tried
All of it went through a separate program that added the package with `stet add`.
- 61,000 generated pictures, with 1.28 million findings, against a model written for this review. Counts, peaks, bounds, centers, ends, kinds, incomplete rows, order and the call that returns each all agreed, with and without AVX-512. They mixed noise, streaks, bad pixels, bridges, full rows, refused rows and reuse of a finder, at widths of 1 to a million. About half lay at the row where the sums change to integers.
- Rows of 2^30 lit pixels with a hot bridged column, and a picture of 2^30 rows with streaks in its last ones. One row more was refused.
- Combs, nested rings, every other column bridged, and repeated bad pixels, each at three sizes. The time grew about in step with the input.
- Each setting at and past its limits, thresholds of 0, an empty picture, a finder copied in mid-picture, and edits to the returned list.

### For the owner to decide
These all follow the rules as written, but could hurt a user. `faint` is 3, `bright` is 8, lit pixels are 9 and the criteria are the defaults. Ranges include both ends.

1. **Should short streaks that cross be flagged?** Take an X across a square of n by n, each arm being the pixels within one column of a diagonal. Either arm alone is a streak. With n = 15 the X is a *star*, so two pieces of debris go unnoticed. With n = 17 it's a streak from (0, 8) to (16, 8), a track that neither took. Likewise, 40 by 3 pixels across 1,000 by 3, or two of 200 by 3 at 10 degrees, come as one streak.
2. **Should a thin streak lose its ends to the stars that it runs over?** Light row 10 of columns 0 to 69, and disks of radius 3 at (15, 7), (35, 13) and (55, 7). That's a tangle, as rule 8 requires of a spread of 2.47 and a thickness of 2.2, but README.md said that it stays a streak. So is 200 by 1 through one star 11 across, and 1,000 by 3 through one 35 across. The test "a streak that runs over small stars stays a streak, at any angle" draws a tangle for 2 of the first million seeds, 522220 and 671791, so it can fail.
3. **Should a shape say that it was cut by the picture's edge or a bad pixel?** A star of radius 4.5 centered on (50, -2) is a streak 8 long. At (50, 50), with column 52 bad and no bridging, it's a star and a streak 6 long.
4. **Should bridging reach across rows too?** Light (i, i) for i from 0 to 199 at 5, with only (0, 0) bright, and make column 3 bad. Even with `max_bridge` 1, all that comes is a speck of 3 pixels. One bad pixel cuts a thin upright streak in two, and a dead row cuts a thick one.
5. **Should a shape say that its peak may be too low?** A star of 3 by 3 at 20, whose middle is 65535 and a bad pixel, has peak 20. Without bridging its `bridged_count` is 0, so nothing hints that it may have saturated. If the other eight are 5, it's dropped, even with bridging. This bears on the open question in NOTES.md.
6. **Are these false streaks acceptable?** Two stars of 4 by 3 on either side of a bridged column are one, and so is a star 7 across with a spike 41 long.
7. **Should `Finder.new` touch all of its memory?** Nothing is allocated later, but Linux only supplies a page when it's first used. At a width of a million, the process held 1.5 MB after `Finder.new` and 5.6 MB after bright rows, and then grew no more. That matters to rule 5 only on a system that overcommits.

The gap about mirror images is small. Of 40,000 small shapes, 182 changed length when mirrored or transposed, and one of those changed kind. All were exact ties.

## 2027-01-08, of ced620b
**One bug was found: a program that uses the package can't be released.** No wrong finding was seen.

### Bug: `stet release` fails in a program that adds the package
**Input.** Run `stet new user tool`. In that project, delete src/main.tests, src/rules.stet and test/, and make src/main.stet the example in README.md. Run `stet add PATH/TO/THIS/FOLDER local/streaks`, which passes, and then `stet release --fresh`.

**The right answer** is a release in out/main. SPEC.md asks for "a package that other programs import", this is how README.md says to add it, and a release is the only build that's meant to be shipped. The same steps work with b3f2e42, the last commit before the ticket for peaks. They already fail with eaecbca.

**What happened.** It exits with 1 after about 25 seconds. Among its lines are these:
```text
deps/local.streaks/internal/proofs/listing.stet:131: not proved: no proof was found. The search got stuck where the function ends at line 124.
  It couldn't prove `run.has_peak(seen, peak)`.
The release wasn't built.
release: FAILED: the claim at deps/local.streaks/internal/proofs/listing.stet:131 isn't proved.
```
- The user's `stet prove` fails at that line too. So did the release of a second program, natively and for JavaScript, and of a library for C.
- It doesn't help to run it again, add `--thorough`, run `stet prove deps` first, or copy this project's proofs/found/ into the user's.
- These all pass, so they can't show that it's fixed: the user's `stet add`, `stet build` and `stet prove deps`, and this project's own `stet release` and `stet release demo/main.stet`.

### What else was tried
All of this passed.
- 3,000 generated pictures, with 72,000 findings, gave the same output from plain, `--dev`, `--min`, `--no-avx512`, JavaScript and Wasm builds. They had bad pixels, bridges, full rows and thresholds on both sides of 32,768. A build for aarch64 was made, but not run.
- All 176,138 shapes of up to 8 pixels have the right center, and ends as near as NOTES.md says. Each has the same kind and length in the last columns of a row of 200,000, where the sums are integers.
- A search of 300,000 larger shapes for the worst ends reached 0.414 d and 1.0 d, where NOTES.md allows 0.42 d and 1.2 d.
- 150 ragged, slanted or curved bands of up to 48 million pixels, against exact arithmetic. Centers were within 2e-9, and each was a streak at its own spread and a tangle just below it.
- Every thin line that goes up to 120 pixels across and down. None was measured more than 0.3 short.
- 64 copies of one finder, each in a task, with rows at odd offsets in a buffer that was overwritten after each call.
- The output of README.md's example and of the demo. Both benchmarks run.

### For the owner to decide
These add to the seven above, and use the same settings. They follow the rules as written.

8. **Should a full row cost shapes that touch none of its lit pixels?** At a width of 100 with `max_runs` 2, put 5 in columns 0, 2 and 4 of row 5, and light columns 50 to 99 of row 6. The streak is lost, and rows 5 to 6 are incomplete. In the mirror image it's found. So a noisy sensor always loses its right side first: with `max_runs` 4, five faint columns at the left hid all 100 stars to their right, in one incomplete range of 1,000 rows.
9. **Should a slanted streak of exactly the least length count?** The pixels (0, 0), (1, 1), (2, 2), (3, 2) and (4, 3) end exactly 5 apart, but they're a *star* 4.93 long. That's within NOTES.md's rule for ends. But README.md says that "a shape whose true length just meets the criteria is a streak", which it only tests on level, upright and diagonal ones.
10. **Should a streak say that it may end on a star?** Light rows 9 to 11 of columns 0 to 99, and a disk of radius 8 at (100, 19). That's a streak from (0, 9) to (108, 17.4). Its end is 12 pixels off and its track 4 degrees, with no warning.
11. **Should a star have a largest size?** A picture of 1,280 by 960 that's all 65535, as from a dazzled camera, is one star of 1,228,800 pixels. Picking the brightest stars by `peak` would pick it first.
12. **Is it acceptable that blinking debris comes as stars?** A track of 200 by 3 that's dark for 2 columns in every 10 is 20 stars and no streak.
