#!/bin/sh
# Adds the package to new programs as README.md says, and proves, releases and runs them.
# Run it from the project's top. It takes several minutes.
set -eu

package=$(pwd)
work=$(mktemp -d)
trap 'rm -rf "$work"' EXIT

# Makes a program whose whole source is the standard input, and goes to its folder.
new_program() {
  # A user's machine has none of this one's cached proofs.
  export HOME="$work/$1-home" XDG_CACHE_HOME="$work/$1-home/.cache"
  mkdir "$HOME"

  cd "$work"
  stet new "$1" tool </dev/null
  cd "$1"
  rm -r src/* test
  cat >src/main.stet
  stet add "$package" local/streaks
}

# The released program has to print just the standard input.
expect_output() {
  out/main </dev/null >"$work/output"
  diff - "$work/output"
}

sed -n '/^```stet$/,/^```$/p' README.md | grep -v '^```' >"$work/example.stet"
new_program example <"$work/example.stet"
stet prove
stet release --fresh
expect_output <<'END'
star at 0.5, 0.5, peak 9
streak from 1, 3 to 7, 3, 6 long
END

# A release only proves what its program reaches, so this one uses every setting and every call.
new_program every_call <<'END'
import local/streaks { Criteria, Finder, Pixel, Settings }

fn main() {
  settings = Settings {
    width: 7,
    faint: 3,
    bright: 8,
    max_runs: 4,
    bad_pixels: [Pixel { x: 0, y: 1 }],
    bad_columns: [3],
    criteria: Criteria {},
    max_bridge: 1,
  }

  _ = Finder.new(Settings { ..settings, max_bridge: -1 }) catch e { Console.print("{e}") }

  var finder = Finder.new(settings)
  _ = finder.add_row([9]) catch e { Console.print("{e}") }
  early_count = finder.add_row([9, 50, 5, 0, 5, 70, 9]).size
  Console.print("{early_count} found after {finder.row_count} row")

  [:shape(shape)] = finder.finish() else panic("there should be one shape")
  :streak(a, b) = shape.kind else panic("it should be a streak")
  Console.print("streak from {a.x}, {a.y} to {b.x}, {b.y}")
  Console.print("{shape.pixel_count} pixels, {shape.bridged_count} bridged, peak {shape.peak}")
}
END

# This release comes first, so that it can't use proofs that `stet prove` saved.
stet release --fresh
expect_output <<'END'
max_bridge can't be below 0
a row has 1 pixels, which isn't the finder's width
0 found after 1 row
streak from 0, 0 to 6, 0
7 pixels, 1 bridged, peak 70
END

# That leaves the claims that no program reaches, such as those in proved.stet.
stet prove deps

echo "slow/release.sh: passed."
