#!/bin/sh
# Adds the library to a new Stet project, as its users do, and calls it from there.
set -eu
library=$(cd "$(dirname "$0")/.." && pwd)
caller=$(mktemp -d)
trap 'rm -rf "$caller"' EXIT
cd "$caller"

stet new . tool empty
stet add "$library" school/cleared
cat > src/main.stet <<'END'
import io
import json
import school/cleared { Ceiling, Records }
import time { Date }

fn main() {
  records = json.decode_strict<Records>(io.read_stdin())
  today = Date.of(2026, 11, 19) else panic("November has 30 days")
  io.write_stdout(cleared.report_text(records.trip, cleared.clear(records, today)))

  // Ada's slip now limits the museum to 5.00, which it has risen past.
  var limited = copy records
  if edit limited.pupils[0].papers[0].says is :slip(slip) {
    slip.only_if["museum"] = Map.of_pairs([("cost", :at_most(Ceiling { amount: 5.00 }))])
  }

  unmet = cleared.clear(limited, today).rosters[0].entries[0].conditions[0].only_if[0]
  Console.print("{unmet.detail} is now {unmet.now else "not stated"}")

  _ = cleared.clear(Records { ..records, pupils: records.pupils + records.pupils[..1] }, today)
    catch cleared.BadRecords(bad) { return Console.print(bad.mistakes[0].message()) }
}
END

stet build src/main.stet --dev -o caller
./caller < "$library/example/harbor.json" > printed
printf '%s\n' 'cost is now 5.50' 'the trip: "Ada Okafor" is listed more than once' |
  cat "$library/example/harbor.txt" - | diff - printed
