#!/bin/sh
# Adds the package to a new program as README.md says, and proves, releases and runs that program.
# Run it from the project's top. It takes several minutes.
set -eu

package=$(pwd)
work=$(mktemp -d)
trap 'rm -rf "$work"' EXIT

# Makes a program whose whole source is the standard input, and goes to its folder.
new_program() {
  # A user's machine has none of this one's cached proofs.
  export HOME="$work/$1-home" XDG_CACHE_HOME="$work/$1-home/.cache"
  mkdir "$HOME"

  cd "$work"
  stet new "$1" tool </dev/null
  cd "$1"
  rm -r src/* test
  cat >src/main.stet
  stet add "$package" local/streaks
}

# The released program has to print just the standard input.
expect_output() {
  out/main </dev/null >"$work/output"
  diff - "$work/output"
}

sed -n '/^```stet$/,/^```$/p' README.md | grep -v '^```' >"$work/example.stet"
new_program example <"$work/example.stet"
stet prove
stet release --fresh
expect_output <<'END'
star at 0.5, 0.5, peak 9
streak from 1, 3 to 7, 3, 6 long
END

echo "slow/release.sh: passed."
