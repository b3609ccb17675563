#!/bin/sh
# Runs the built program, $PROGRAM, on the example, with the real clock.
set -eu
example=$(dirname "$0")/../example

"$PROGRAM" "$example/harbor.json" > by_clock
"$PROGRAM" --today 2026-11-19 < "$example/harbor.json" > by_option
diff by_clock by_option
grep -q '"family": "Okafor"' by_clock
