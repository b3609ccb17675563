// A paper with a mistake, which is listed for mending and gives no permission.
import json
import ../clearance { BadRecords }
import ../mistakes { Mistake }
import ../pupils { Paper, Slip }
import ../report
import ../samples { paper, yes }
import ./zoo {
  Case, awaiting_either, filed, kims_line, outcome, printed, signer, unchanged, with_max, y1,
}

fn late_slip() -> Paper { filed("s1", "Ann", "2027-04-03", yes("L1", ["zoo"])) }

const late = "pupil Kim, paper s1: it's dated after today"

test "a late slip is set aside, and everything else comes out" {
  given = with_max([late_slip()])
  expect report.text(given.trip, outcome(given)).lines() == [
    "Zoo day, as planned in L1 of 2027-03-01",
    "",
    "PAPERS TO MEND",
    "  pupil Kim, paper s1: it's dated after today",
    "",
    "ROSTER for zoo on 2027-03-20 (visit)",
    "  1 of 2 cleared",
    "  AWAITING  Kim: needs an answer from Ann or Bob",
    "  cleared   Max: m1 (Cat, 2027-03-03)",
    "",
    "NEEDING AN ALTERNATIVE",
    "  Kim: zoo unless an answer comes",
    "",
    "REQUEST to family Lee",
    "  Please answer yes or no for Zoo day, as planned in L1.",
    "  May Kim take part in zoo on 2027-03-20 (visit)?",
    "    This needs an answer from Ann or Bob.",
  ]

  expect outcome(Case { ..given, keep_going: false }) fails BadRecords { .. }
}

test "the pupil's other papers still count" {
  given = with_max([late_slip(), y1()])
  expect kims_line(given) == "cleared   Kim: y1 (Bob, 2026-09-01)"
  expect printed("PAPERS TO MEND", given) == [late]
  expect outcome(given).requests.is_empty()
}

test "a slip is set aside whole, and each of its mistakes gets a line" {
  misspelled = `pupil Kim, paper s1: "zooo" isn't an activity in a plan that it could answer`
  on_time = with_max([filed("s1", "Ann", "2027-03-03", yes("L1", ["zoo", "zooo"]))])
  expect kims_line(on_time) == awaiting_either
  expect printed("PAPERS TO MEND", on_time) == [misspelled]

  also_late = with_max([filed("s1", "Ann", "2027-04-03", yes("L1", ["zoo", "zooo"]))])
  expect printed("PAPERS TO MEND", also_late) == [late, misspelled]
}

test "a yes and a no to the same unknown activity are one mistake" {
  slip = filed("s1", "Bob", "2027-03-12", :slip(Slip { plan: "L2", yes: ["zo"], no: ["zo"] }))
  expect outcome(unchanged([slip])) fails BadRecords {
    mistakes: [Mistake { place: :paper("Kim", "s1"), fault: :unknown_activity("zo") }],
  }
}

test "the JSON lists each mistake with its pupil and its paper" {
  var given = with_max([y1(kinds: ["visit", "photos"])])
  given.pupils[1].papers.push(filed("m2", "Cat", "2027-03-04", yes("L9", ["zoo"])))
  expect printed("ROSTER", given)[1..] == [awaiting_either, "cleared   Max: m1 (Cat, 2027-03-03)"]
  expect json.parse(json.encode(outcome(given))).at("to_mend").json()
    == `[{"pupil":"Kim","paper":"y1",`
      + `"message":"pupil Kim, paper y1: the school's rules have no kind \"photos\""},`
      + `{"pupil":"Max","paper":"m2","message":"pupil Max, paper m2: there's no plan \"L9\""}]`
}

fn rejected_for(given: Case) -> List<Text> {
  _ = outcome(given) catch BadRecords(bad) { return bad.mistakes.map(mistake => mistake.message()) }
  []
}

test "any other mistake still rejects the records, and every mistake is listed" {
  var repeated = with_max([late_slip()])
  repeated.pupils[0].signers.push(signer("Ann"))
  expect rejected_for(repeated) == [`pupil Kim: "Ann" is listed more than once`, late]

  var misspelled = with_max([late_slip()])
  misspelled.trip.current.activities[0].kinds = ["vist"]
  expect rejected_for(misspelled) == [`plan L1: the school's rules have no kind "vist"`, late]

  expect rejected_for(with_max([late_slip(), late_slip()]))
    == [`pupil Kim: "s1" is listed more than once`, late]
}

test "without mistakes, there's no heading and no field" {
  given = with_max([y1()])
  expect outcome(given) == outcome(Case { ..given, keep_going: false })
  expect not report.text(given.trip, outcome(given)).contains("MEND")
  expect not json.encode(outcome(given)).contains("to_mend")
}

test "a mistake can't forge a line of the report" {
  given = with_max([filed("s1", "Ann", "2027-03-03", yes("L9\n  cleared   Kim", ["zoo"]))])
  expect printed("PAPERS TO MEND", given).size == 1
}
