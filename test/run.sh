#!/bin/sh
# Runs the built program, $PROGRAM, on the example, with the real clock.
set -eu
example=$(dirname "$0")/../example

"$PROGRAM" "$example/harbor.json" > by_clock
diff "$example/harbor.txt" by_clock

"$PROGRAM" --json --today 2026-11-19 < "$example/harbor.json" > as_json
grep -q '"family": "Okafor"' as_json
