#!/bin/sh
# Adds the library to a new Stet project, as its users do, and calls it from there.
set -eu
library=$(cd "$(dirname "$0")/.." && pwd)
caller=$(mktemp -d)
trap 'rm -rf "$caller"' EXIT
cd "$caller"

stet new . tool empty
stet add "$library" school/cleared
cat > src/main.stet <<'END'
import io
import json
import school/cleared { Ceiling, Records }
import time { Date }

const zoo: [u8] = embed "zoo.json"

fn main() {
  records = json.decode_strict<Records>(io.read_stdin())
  today = Date.of(2026, 11, 19) else panic("November has 30 days")
  io.write_stdout(cleared.report_text(records.trip, cleared.clear(records, today)))

  // The pub methods of the library's types are part of it too.
  Console.print("Ada has s1: {records.pupils[0].has_paper("s1")}")

  // Ada's slip now limits the museum to 5.00, which it has risen past.
  var limited = copy records
  if edit limited.pupils[0].papers[0].says is :slip(slip) {
    slip.only_if["museum"] = Map.of_pairs([("cost", :at_most(Ceiling { amount: 5.00 }))])
  }

  unmet = cleared.clear(limited, today).rosters[0].entries[0].conditions[0].only_if[0]
  Console.print("{unmet.detail} is now {unmet.now else "not stated"}")

  // Kim's yearly consent has an unknown kind, and Max's second slip has an unknown plan.
  mistyped = json.decode_strict<Records>(zoo)
  day = Date.of(2027, 3, 19) else panic("March has 31 days")
  outcome = cleared.clear(mistyped, day, keep_going: true)
  for item in outcome.to_mend { Console.print("{item.pupil} {item.paper}: {item.message}") }
  for line in cleared.report_text(mistyped.trip, outcome).lines()[8..10] { Console.print(line) }

  _ = cleared.clear(Records { ..records, pupils: records.pupils + records.pupils[..1] }, today)
    catch cleared.BadRecords(bad) { return Console.print(bad.mistakes[0].message()) }
}
END

cat > src/zoo.json <<'END'
{"trip": {"name": "Zoo day", "rules": {"kinds": {"visit": "yearly"}},
          "current": {"id": "L1", "issued": "2027-03-01",
                      "activities": [{"id": "zoo", "kinds": ["visit"], "date": "2027-03-20"}]}},
 "pupils": [
   {"id": "Kim", "family": "Lee",
    "signers": [{"name": "Ann", "authority": [{"from": "2020-01-01"}]},
                {"name": "Bob", "authority": [{"from": "2020-01-01"}]}],
    "papers": [{"id": "y1", "signer": "Bob", "signed": "2026-09-01",
                "says": {"type": "yearly", "kinds": ["visit", "photos"],
                         "from": "2026-09-01", "until": "2027-07-31"}}]},
   {"id": "Max", "family": "Roy",
    "signers": [{"name": "Cat", "authority": [{"from": "2020-01-01"}]}],
    "papers": [{"id": "m1", "signer": "Cat", "signed": "2027-03-03",
                "says": {"type": "slip", "plan": "L1", "yes": ["zoo"]}},
               {"id": "m2", "signer": "Cat", "signed": "2027-03-04",
                "says": {"type": "slip", "plan": "L9", "yes": ["zoo"]}}]}]}
END

stet build src/main.stet --dev -o caller
./caller < "$library/example/harbor.json" > printed
cat "$library/example/harbor.txt" - <<'END' | diff - printed
Ada has s1: true
cost is now 5.50
Kim y1: pupil Kim, paper y1: the school's rules have no kind "photos"
Max m2: pupil Max, paper m2: there's no plan "L9"
  AWAITING  Kim: needs an answer from Ann or Bob
  cleared   Max: m1 (Cat, 2027-03-03)
the trip: "Ada Okafor" is listed more than once
END
