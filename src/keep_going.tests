// Whole cases of rosters in spite of a mistyped paper, from the records to what's printed. Kim and
// Max are going to the zoo.
import json
import ./cases/zoo {
  Case, awaiting_either, date, filed, kims_line, outcome, printed, signer, with_max, y1,
}
import ./clearance { BadRecords }
import ./conditions { Limits }
import ./pupils { Authority, Paper, Signer, Slip }
import ./report
import ./samples { at_most, march, no, refusal, withdrawal, yes }

fn late_slip() -> Paper { filed("s1", "Ann", "2027-04-03", yes("L1", ["zoo"])) }

const late = "pupil Kim, paper s1: it's dated after today"

test "a late slip is set aside, and everything else comes out" {
  given = with_max([late_slip()])
  expect report.text(given.trip, outcome(given)).lines() == [
    "Zoo day, as planned in L1 of 2027-03-01",
    "",
    "PAPERS TO MEND",
    "  pupil Kim, paper s1: it's dated after today",
    "",
    "ROSTER for zoo on 2027-03-20 (visit)",
    "  1 of 2 cleared",
    "  AWAITING  Kim: needs an answer from Ann or Bob",
    "  cleared   Max: m1 (Cat, 2027-03-03)",
    "",
    "NEEDING AN ALTERNATIVE",
    "  Kim: zoo unless an answer comes",
    "",
    "REQUEST to family Lee",
    "  Please answer yes or no for Zoo day, as planned in L1.",
    "  May Kim take part in zoo on 2027-03-20 (visit)?",
    "    This needs an answer from Ann or Bob.",
  ]

  expect outcome(Case { ..given, keep_going: false }) fails BadRecords { .. }
}

test "the pupil's other papers still count" {
  given = with_max([late_slip(), y1()])
  expect kims_line(given) == "cleared   Kim: y1 (Bob, 2026-09-01)"
  expect printed("PAPERS TO MEND", given) == [late]
  expect outcome(given).requests.is_empty()
}

test "a slip is set aside whole, and each of its mistakes gets a line" {
  misspelled = `pupil Kim, paper s1: "zooo" isn't an activity in a plan that it could answer`
  on_time = with_max([filed("s1", "Ann", "2027-03-03", yes("L1", ["zoo", "zooo"]))])
  expect kims_line(on_time) == awaiting_either
  expect printed("PAPERS TO MEND", on_time) == [misspelled]

  also_late = with_max([filed("s1", "Ann", "2027-04-03", yes("L1", ["zoo", "zooo"]))])
  expect printed("PAPERS TO MEND", also_late) == [late, misspelled]
}

test "the JSON lists each mistake with its pupil and its paper" {
  var given = with_max([y1(kinds: ["visit", "photos"])])
  given.pupils[1].papers.push(filed("m2", "Cat", "2027-03-04", yes("L9", ["zoo"])))
  expect printed("ROSTER", given)[1..] == [awaiting_either, "cleared   Max: m1 (Cat, 2027-03-03)"]
  expect json.parse(json.encode(outcome(given))).at("to_mend").json()
    == `[{"pupil":"Kim","paper":"y1",`
      + `"message":"pupil Kim, paper y1: the school's rules have no kind \"photos\""},`
      + `{"pupil":"Max","paper":"m2","message":"pupil Max, paper m2: there's no plan \"L9\""}]`
}

test "a withdrawal that's set aside withdraws nothing, and gets no notice" {
  (named, signed, fault) = each(
    ("n9", "2027-03-05", `the pupil has no refusal note "n9"`),
    ("n1", "2027-04-05", "it's dated after today"),
  )

  given = with_max([
    y1(),
    filed("n1", "Ann", "2027-03-02", refusal(:everything)),
    filed("w1", "Ann", signed, withdrawal(named)),
  ])

  expect kims_line(given) == "REFUSED   Kim: n1 (Ann, 2027-03-02), despite y1 (Bob, 2026-09-01)"
  expect printed("PAPERS TO MEND", given) == ["pupil Kim, paper w1: {fault}"]
  expect outcome(given).notices.is_empty()
}

fn rejected_for(given: Case) -> List<Text> {
  _ = outcome(given) catch BadRecords(bad) { return bad.mistakes.map(mistake => mistake.message()) }
  []
}

test "any other mistake still rejects the records, and every mistake is listed" {
  var repeated = with_max([late_slip()])
  repeated.pupils[0].signers.push(signer("Ann"))
  expect rejected_for(repeated) == [`pupil Kim: "Ann" is listed more than once`, late]

  var misspelled = with_max([late_slip()])
  misspelled.trip.current.activities[0].kinds = ["vist"]
  expect rejected_for(misspelled) == [`plan L1: the school's rules have no kind "vist"`, late]

  expect rejected_for(with_max([late_slip(), late_slip()]))
    == [`pupil Kim: "s1" is listed more than once`, late]
}

test "without mistakes, there's no heading and no field" {
  given = with_max([y1()])
  expect outcome(given) == outcome(Case { ..given, keep_going: false })
  expect not report.text(given.trip, outcome(given)).contains("MEND")
  expect not json.encode(outcome(given)).contains("to_mend")
}

test "a mistake can't forge a line of the report" {
  given = with_max([filed("s1", "Ann", "2027-03-03", yes("L9\n  cleared   Kim", ["zoo"]))])
  expect printed("PAPERS TO MEND", given).size == 1
}

test "a yearly consent doesn't override a no that's set aside" {
  note = each(
    filed("n1", "Ann", "2027-04-02", refusal(:everything)),
    filed("n1", "Ann", "2027-03-02", refusal(:kinds(["vist"]))),
    filed("n1", "Anne", "2027-03-02", refusal(:everything)),
    filed("n1", "Ann", "2027-03-02", no("L9", ["zoo"])),
    filed("n1", "Ann", "2027-03-02", no("L1", ["zooo"])),
  )

  given = with_max([y1(), note])
  expect kims_line(given)
    == "REFUSED   Kim: n1 ({note.signer}, {note.signed}), despite y1 (Bob, 2026-09-01)"
  expect printed("PAPERS TO MEND", given).size == 1
  expect printed("NEEDING AN ALTERNATIVE", given) == ["Kim: zoo"]
  expect outcome(given).requests.is_empty() and outcome(given).notices.is_empty()
}

test "nor an unmet condition that's set aside, which the roster shows" {
  limits: Limits = Map.of_pairs([("cost", at_most(5.00))])
  slip = Slip { plan: "L1", yes: ["zoo"], only_if: Map.of_pairs([("zoo", limits)]) }
  var given = with_max([y1(), filed("s1", "Ann", "2027-04-03", :slip(slip))])
  given.trip.current.activities[0].details["cost"] = "6.00"
  expect kims_line(given)
    == "REFUSED   Kim: s1 (Ann, 2027-04-03), despite y1 (Bob, 2026-09-01); "
      + `s1 (Ann, 2027-04-03) says yes only if cost is at most 5.00 (now "6.00")`

  given.trip.current.activities[0].details["cost"] = "5.00"
  expect kims_line(given) == "cleared   Kim: y1 (Bob, 2026-09-01)"
}

// Pat is a former carer of Kim's, whose note is misdated.
fn with_pats_note(take papers: List<Paper>) -> Case {
  with_max(papers + [filed("n1", "Pat", "2028-01-10", refusal(:everything))])
    .with_former_carer(until: date("2026-06-30"))
}

test "a former carer's no that's set aside needs a slip, if anyone may give one" {
  expect kims_line(with_pats_note([y1()]))
    == "{awaiting_either}, after a former carer's no in n1 (Pat, 2028-01-10)"
  expect kims_line(with_pats_note([filed("s2", "Ann", "2027-03-19", yes("L1", ["zoo"]))]))
    == "cleared   Kim: s2 (Ann, 2027-03-19)"
  expect kims_line(with_pats_note([filed("s2", "Ann", "2027-03-19", no("L1", ["zoo"]))]))
    == "REFUSED   Kim: s2 (Ann, 2027-03-19) and n1 (Pat, 2028-01-10)"

  var alone = with_pats_note([])
  alone.pupils[0].signers.retain(each_signer => each_signer.name == "Pat")
  expect kims_line(alone) == "REFUSED   Kim: n1 (Pat, 2028-01-10)"
}

test "the request doesn't mention a former carer's no that's set aside" {
  expect printed("REQUEST", with_pats_note([y1()]))[1..]
    == ["May Kim take part in zoo on 2027-03-20 (visit)?", "This needs an answer from Ann or Bob."]

  sound = filed("n2", "Pat", "2026-01-10", refusal(:everything))
  expect outcome(with_pats_note([sound])).requests[0].questions[0].has_earlier_refusal
}

test "a sound withdrawal of a mistyped note counts, and only gets a notice if it's another's" {
  papers: List<Paper> = [y1(), filed("n1", "Ann", "2027-03-02", refusal(:kinds(["vist"])))]
  own = with_max(papers + [filed("w1", "Ann", "2027-03-05", withdrawal("n1"))])
  expect kims_line(own) == "cleared   Kim: y1 (Bob, 2026-09-01)"
  expect outcome(own).to_mend.map(item => item.paper) == ["n1"]
  expect outcome(own).notices.is_empty()

  other = with_max(papers + [filed("w1", "Bob", "2027-03-05", withdrawal("n1"))])
  expect kims_line(other).starts_with("REFUSED")
  expect outcome(other).notices.map(notice => notice.source.paper) == ["w1"]
}

test "a no without authority gets its notice unless it's set aside, even if its withdrawal is" {
  var given = with_max([
    filed("n1", "Eve", "2027-03-02", refusal(:everything)),
    filed("n2", "Eve", "2027-04-02", refusal(:everything)),
    filed("w1", "Eve", "2027-04-05", withdrawal("n1")),
  ])

  given.pupils[0].signers.push(Signer { name: "Eve", authority: [Authority { from: march(25) }] })
  expect outcome(given).notices.map(notice => notice.source.paper) == ["n1"]
}
