#!/bin/sh
# Checks that each lemma is proved just as it's written. A lemma's Ints and lists can be of any
# size. If one only holds for those that code can hold, `stet prove` still passes here, but it fails
# in every program that adds the package, and so does that program's release.
#
# Run `stet prove` first, as the gate does. This then takes half a minute at most.
set -eu

verdicts=$(stet prove -v 2>&1) || {
  echo "\`stet prove\` has to pass first." >&2
  exit 1
}

if printf '%s\n' "$verdicts" | grep -F 'for values that code can hold'; then
  echo "A user can't release that. Bound the lemma's values with a \`require\`." >&2
  exit 1
fi
