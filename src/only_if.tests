// Whole cases of a yes with conditions, from the records to what's printed. They all have one
// pupil, Kim, and a trip to the zoo.
import time { Date }
import ./clearance { Outcome, Records, clear }
import ./conditions { Limits }
import ./plans { Activity, Name, Plan, Rules, Trip }
import ./pupils { Authority, Paper, Pupil, Signer, Yearly }
import ./report
import ./samples { at_most, march, school_rules, with_detail }

fn date(text: Str) -> Date { Date.parse(text) else panic("a case's dates are real") }

fn zoo() -> Activity {
  Activity {
    id: "zoo",
    kinds: ["visit"],
    date: march(20),
    details: Map.of_pairs([("cost", "9.00"), ("back", "15:00"), ("teacher", "Ms Hill")]),
  }
}

// Ann and Bob are Kim's guardians, and Pat was until the 5th.
fn records(take planned: Activity, take papers: List<Paper>) -> Records {
  trip = Trip {
    name: "Zoo day",
    rules: Rules { ..school_rules(), kinds: Map.of_pairs([("visit", :yearly)]) },
    earlier: [Plan { id: "L1", issued: march(1), activities: [zoo()] }],
    current: Plan { id: "L2", issued: march(10), activities: [planned] },
  }

  from = date("2020-01-01")
  signers: List<Signer> = [
    Signer { name: "Ann", authority: [Authority { from }] },
    Signer { name: "Bob", authority: [Authority { from }] },
    Signer { name: "Pat", authority: [Authority { from, until: march(5) }] },
  ]

  Records { trip, pupils: [Pupil { id: "Kim", family: "Lee", signers, papers }] }
}

fn costing(cost: Str, take papers: List<Paper>) -> Records {
  records(with_detail(zoo(), "cost", cost), papers)
}

fn yearly_consent(take only_if: Limits = Map()) -> Paper {
  from = date("2026-09-01")
  given = Yearly { kinds: ["visit"], from, until: date("2027-07-31"), only_if }
  Paper { id: "y1", signer: "Ann", signed: from, says: :yearly(given) }
}

fn limited_consent() -> Paper {
  yearly_consent(Map.of_pairs([("cost", at_most(10.00)), ("teacher", :exactly("Ms Hill"))]))
}

fn outcome(given: Records) -> Outcome { clear(given, march(19)) }

// Returns the printed lines under each heading that starts with these words.
fn printed(heading: Str, given: Records) -> List<Text> {
  report.text(given.trip, outcome(given))
    .split_text("\n\n")
    .filter(part => part.starts_with(heading))
    .flat_map(part => part.lines()[1..].map(line => Text(line.trim())))
}

fn roster_line(given: Records) -> Text { printed("ROSTER", given)[1] }

// Returns what the request says after its first question.
fn reasons(given: Records) -> List<Text> { copy printed("REQUEST", given)[2..] }

test "a yearly consent clears an activity that meets its conditions" {
  expect roster_line(costing("10", [limited_consent()])) == "cleared   Kim: y1 (Ann, 2026-09-01)"
}

test "a yearly consent with an unmet condition isn't enough, and the request says which" {
  cost = each("10.01", "free")
  given = costing(cost, [limited_consent()])
  expect roster_line(given) == "AWAITING  Kim: needs an answer from Ann or Bob"
  expect reasons(given) == [
    "The paper signed on 2026-09-01 says yes only if cost is at most 10.00 (now \"{cost}\").",
    "This needs an answer from Ann or Bob.",
  ]
}

test "a yearly consent with an unmet condition holds nobody back" {
  plain = Paper { ..yearly_consent(), id: "y2", signer: "Bob" }
  expect roster_line(costing(each("10.01", "free"), [limited_consent(), plain]))
    == "cleared   Kim: y2 (Bob, 2026-09-01)"
}

test "a request gives every unmet condition, whatever the leeway" {
  planned = with_detail(with_detail(zoo(), "cost", "11.00"), "teacher", "Mr Shah")
  expect reasons(records(planned, [limited_consent()]))[0]
    == `The paper signed on 2026-09-01 says yes only if cost is at most 10.00 (now "11.00") and `
      + `teacher is "Ms Hill" (now "Mr Shah").`
}

test "a request gives no conditions of a paper that wouldn't be a yes anyway" {
  expect reasons(costing("50.00", [Paper { ..limited_consent(), signer: "Gran" }]))[0]
    == "The paper signed on 2026-09-01 isn't from someone who could consent to this."

  var given = costing("50.00", [limited_consent()])
  given.trip.rules.kinds["visit"] = :slip
  expect reasons(given)[0]
    == "The paper signed on 2026-09-01 is a yearly consent, and the school needs a slip for this."
}
