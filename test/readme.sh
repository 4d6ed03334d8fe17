#!/bin/sh
# Runs the commands that README.md shows after a `$`, and compares their replies with those shown.
set -eu

handover() { "$PROGRAM" "$@"; }

without_times_or_blank_lines() { sed -e 's/[0-9-]* [0-9:]* UTC/TIME/' -e '/^$/d'; }

# An example runs from its first command to the next line of prose.
awk '/^    \$ / { inside = 1 } /^[^ ]/ { inside = 0 } inside { print substr($0, 5) }' \
  "$(dirname "$0")/../README.md" | without_times_or_blank_lines > shown
[ -s shown ]

sed -n 's/^\$ //p' shown | while read -r command; do
  printf '$ %s\n' "$command"
  eval "$command" < /dev/null 2>&1 | cat  # One is a refusal, which mustn't stop the rest.
done | without_times_or_blank_lines | diff shown -
