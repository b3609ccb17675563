// Whole cases of a yes with conditions, from the records to what's printed. They all have one
// pupil, Kim, and a trip to the zoo.
import json
import ./cases/zoo {
  Case, back_moved_to, back_too_late, conditional_slip, detailed_zoo, kims_line, n1, outcome,
  plain_yes, printed, reasons, revised, slip_if_back_by, y1,
}
import ./plans { Activity, Name }
import ./pupils { Authority, Paper, Slip }
import ./samples { at_most, march, paper, refusal, with_detail }

fn cost_changed_to(cost: Str, take papers: List<Paper>) -> Case {
  revised(with_detail(detailed_zoo(), "cost", cost), papers)
}

fn limited_consent() -> Paper {
  y1(Map.of_pairs([("cost", at_most(10.00)), ("teacher", :exactly("Ms Hill"))]))
}

const back_in_time = "says yes only if back is by 15:10"

test "a yearly consent clears an activity that meets its conditions, and the entry gives them" {
  expect kims_line(cost_changed_to("10", [limited_consent()]))
    == "cleared   Kim: y1 (Bob, 2026-09-01); "
      + `y1 (Bob, 2026-09-01) says yes only if cost is at most 10.00 and teacher is "Ms Hill"`
}

test "a yearly consent with an unmet condition isn't enough, and the request says which" {
  cost = each("10.01", "free")
  given = cost_changed_to(cost, [limited_consent()])
  expect kims_line(given) == "AWAITING  Kim: needs an answer from Ann or Bob"
  expect reasons(given) == [
    "The paper signed on 2026-09-01 says yes only if cost is at most 10.00 (now \"{cost}\").",
    "This needs an answer from Ann or Bob.",
  ]
}

test "a yearly consent with an unmet condition holds nobody back" {
  plain = Paper { ..y1(), id: "y2", signer: "Ann" }
  expect kims_line(cost_changed_to(each("10.01", "free"), [limited_consent(), plain]))
    == "cleared   Kim: y2 (Ann, 2026-09-01)"
}

test "a request gives every unmet condition, whatever the leeway" {
  planned = with_detail(with_detail(detailed_zoo(), "cost", "11.00"), "teacher", "Mr Shah")
  expect reasons(revised(planned, [limited_consent()]))[0]
    == `The paper signed on 2026-09-01 says yes only if cost is at most 10.00 (now "11.00") and `
      + `teacher is "Ms Hill" (now "Mr Shah").`
}

test "a request gives no conditions of a paper that wouldn't be a yes anyway" {
  expect reasons(cost_changed_to("50.00", [Paper { ..limited_consent(), signer: "Gran" }]))[0]
    == "The paper signed on 2026-09-01 isn't from someone who could consent to this."

  var given = cost_changed_to("50.00", [limited_consent()])
  given.trip.rules.kinds["visit"] = :slip
  expect reasons(given)[0]
    == "The paper signed on 2026-09-01 is a yearly consent, and the school needs a slip for this."
}

test "a slip whose condition is met clears the pupil, unless it's outdated" {
  expect kims_line(back_moved_to("15:10", [conditional_slip()]))
    == "cleared   Kim: s1 (Ann, 2027-03-03); s1 (Ann, 2027-03-03) {back_in_time}"

  early = back_moved_to("14:00", [conditional_slip()])
  expect kims_line(early) == "AWAITING  Kim: needs an answer from Ann or Bob"
  expect reasons(early) == [
    `The paper signed on 2027-03-03 was for an earlier plan: back was "15:00" and is now "14:00".`,
    "This needs an answer from Ann or Bob.",
  ]
}

test "a condition that its own plan doesn't meet is an ordinary no" {
  papers: List<Paper> = [y1(), conditional_slip(day: 12, plan: "L2")]
  given = back_moved_to("15:20", each(papers, papers + [plain_yes("Ann", 12)]))
  expect kims_line(given).starts_with("REFUSED   Kim: s1 (Ann, 2027-03-12), despite y1 (Bob, ")
  expect kims_line(given).ends_with("; s1 (Ann, 2027-03-12) {back_too_late}")
  expect outcome(given).requests.is_empty()

  expect kims_line(back_moved_to("15:20", papers + [plain_yes("Ann", 13)]))
    == "cleared   Kim: y1 (Bob, 2026-09-01) and Ann13 (Ann, 2027-03-13)"
}

test "a slip overrules its signer's note only while its condition is met" {
  expect kims_line(back_moved_to("15:10", [n1(), conditional_slip()]))
    == "cleared   Kim: s1 (Ann, 2027-03-03); s1 (Ann, 2027-03-03) {back_in_time}"
  expect kims_line(back_moved_to("15:20", [n1(), conditional_slip(day: 12, plan: "L2")]))
    == "REFUSED   Kim: n1 (Ann, 2027-03-02) and s1 (Ann, 2027-03-12); "
      + "s1 (Ann, 2027-03-12) {back_too_late}"
}

test "one guardian's unmet condition doesn't reopen another's note" {
  given = back_moved_to("15:20", [n1(), conditional_slip("Bob")])
  expect kims_line(given)
    == "REFUSED   Kim: n1 (Ann, 2027-03-02) and s1 (Bob, 2027-03-03); "
      + "s1 (Bob, 2027-03-03) {back_too_late}"
  expect outcome(given).requests.is_empty()
}

test "a later yes to the old letter ends an unmet condition's no, within the leeway" {
  expect kims_line(back_moved_to("15:20", [conditional_slip(), plain_yes("Ann", 4, "L1")]))
    == "cleared   Kim: Ann4 (Ann, 2027-03-04)"
}

test "a former carer's unmet condition is a former carer's no" {
  papers: List<Paper> = [y1(), conditional_slip("Pat")]
  given = back_moved_to("15:20", papers)
  expect kims_line(given)
    == "AWAITING  Kim: needs an answer from Ann or Bob, "
      + "after a former carer's no in s1 (Pat, 2027-03-03); s1 (Pat, 2027-03-03) {back_too_late}"
  expect reasons(given) == [
    `The paper signed on 2027-03-03 says yes only if back is by 15:10 (now "15:20").`,
    "An earlier refusal is on file, so this needs a new slip.",
    "This needs an answer from Ann or Bob.",
  ]

  expect not json.parse(json.encode(outcome(given))).at("requests").json().contains("Pat")
  expect kims_line(back_moved_to("15:20", papers + [plain_yes("Bob", 6, "L1")]))
    == "cleared   Kim: y1 (Bob, 2026-09-01) and Bob6 (Bob, 2027-03-06)"
}

test "an unmet condition from someone with no authority only gets a notice" {
  papers: List<Paper> = [y1(), conditional_slip("Pat", 8)]
  expect kims_line(back_moved_to("15:20", papers)) == "cleared   Kim: y1 (Bob, 2026-09-01)"
  expect printed("ANSWERS THAT HAD NO EFFECT", back_moved_to("15:20", papers))
    == ["Kim: s1 (Pat, 2027-03-08) says no to zoo, but its signer had no authority"]
  expect outcome(back_moved_to("15:10", papers)).notices.is_empty()
}

test "a request gives both an outdated slip's changes and its unmet conditions" {
  expect reasons(back_moved_to("16:00", [conditional_slip("Pat")]))[..2] == [
    `The paper signed on 2027-03-03 was for an earlier plan: back was "15:00" and is now "16:00".`,
    `The paper signed on 2027-03-03 says yes only if back is by 15:10 (now "16:00").`,
  ]
}

test "a time is printed with seconds only if it has any" {
  latest = each("15:00", "15:10:30", "15:00:00.100")
  expect reasons(back_moved_to("15:20", [paper("Pat", 3, :slip(slip_if_back_by(latest, "L1")))]))[0]
    == "The paper signed on 2027-03-03 says yes only if back is by {latest} (now \"15:20\")."
}

fn is_asking_ann(given: Case) -> Bool {
  outcome(given).rosters[0].entries[0].status is :awaiting(waiting)
    and waiting.ask == :each_of(["Ann"])
}

fn lapsed_among_yeses(day: Int) -> List<Paper> {
  [conditional_slip(day: day), y1(), plain_yes("Bob", 12)]
}

test "only its signer is asked about a condition that has lapsed, and can answer the same day" {
  day = each(3, 19)
  given = back_moved_to("15:20", lapsed_among_yeses(day))
  expect kims_line(given)
    == "AWAITING  Kim: needs an answer from Ann; s1 (Ann, {march(day)}) {back_too_late}"
  expect printed("NEEDING AN ALTERNATIVE", given) == ["Kim: zoo unless an answer comes"]
  expect reasons(given) == [
    "The paper signed on {march(day)} says yes only if back is by 15:10 (now \"15:20\").",
    "This needs an answer from Ann.",
  ]

  expect kims_line(back_moved_to("15:20", lapsed_among_yeses(day) + [plain_yes("Ann", 19)]))
    == "cleared   Kim: y1 (Bob, 2026-09-01) and Bob12 (Bob, 2027-03-12) and Ann19 (Ann, 2027-03-19)"
}

test "a condition lapses if its detail is dropped" {
  var planned = detailed_zoo()
  _ = planned.details.swap_remove("back")
  given = revised(planned, lapsed_among_yeses(3))
  expect is_asking_ann(given)
  expect reasons(given) == [
    "The paper signed on 2027-03-03 was for an earlier plan: "
      + `back was "15:00" and is now not stated.`,
    "The paper signed on 2027-03-03 says yes only if back is by 15:10 (now not stated).",
    "This needs an answer from Ann.",
  ]
}

test "on the same day, only its signer's yes to the current plan ends a lapsed condition's no" {
  other = each(plain_yes("Ann", 12, "L1"), plain_yes("Ann", 11), plain_yes("Bob", 12))
  expect is_asking_ann(back_moved_to("15:20", [conditional_slip(day: 12), other]))
}

test "a lapsed condition reopens the note that its slip overruled, even if it's outdated too" {
  papers: List<Paper> = [n1(), conditional_slip()]
  back = each("15:20", "16:00")
  expect is_asking_ann(back_moved_to(back, papers))
  expect kims_line(back_moved_to(back, papers + [plain_yes("Ann", 19)]))
    == "cleared   Kim: Ann19 (Ann, 2027-03-19)"
}

test "a lapsed condition doesn't reopen a note that its slip wouldn't have overruled" {
  note = paper("Ann", each(3, 4), refusal(:everything))
  expect kims_line(back_moved_to("15:20", [note, conditional_slip()])).starts_with("REFUSED")
}

test "a slip signed before its signer had authority is open to question, but their note isn't" {
  var given = back_moved_to("15:20", [conditional_slip()])
  given.pupils[0].signers[0].authority = [Authority { from: march(15) }]
  expect is_asking_ann(given)

  given.pupils[0].papers.push(n1())
  expect kims_line(given).starts_with("REFUSED")
}

test "a lapsed condition leaves the pupil refused if its signer may not consent today" {
  var given = back_moved_to("15:20", [y1(), conditional_slip()])
  given.pupils[0].signers[0].authority[0].until = march(18)
  given.pupils[0].signers[0].authority.push(Authority { from: march(20) })
  expect kims_line(given).starts_with("REFUSED")
}

test "a slip's no is ordinary if any unmet condition was already unmet, or it also says no" {
  var slip = slip_if_back_by("15:10", "L1")
  if each(true, false) { slip.no = ["zoo"] } else { slip.only_if["zoo"]["cost"] = at_most(5.00) }
  papers = [paper("Ann", 12, :slip(slip)), Paper { ..plain_yes("Ann", 12), id: "s2" }]
  expect kims_line(back_moved_to("15:20", papers)).starts_with("REFUSED")
}

test "a condition that's met now doesn't stop another from lapsing" {
  var slip = slip_if_back_by("15:10", "L1")
  slip.only_if["zoo"]["cost"] = at_most(5.00)
  planned = with_detail(with_detail(detailed_zoo(), "back", "15:20"), "cost", "5.00")
  expect is_asking_ann(revised(planned, [paper("Ann", 3, :slip(slip))]))
}

fn lunch() -> Activity { Activity { id: "lunch", kinds: ["visit"], date: march(20) } }

// Both letters have lunch too, and the conditional slip says a plain yes to it.
fn with_lunch(take no: List<Name> = []) -> Case {
  slip = Slip { ..slip_if_back_by("15:10", "L1"), yes: ["zoo", "lunch"], no }
  var given = back_moved_to("15:20", [Paper { ..conditional_slip(), says: :slip(slip) }])
  given.trip.earlier[0].activities.push(lunch())
  given.trip.current.activities.push(lunch())
  given
}

test "a condition on one activity doesn't touch another" {
  expect is_asking_ann(with_lunch())
  expect printed("ROSTER for lunch", with_lunch())[1] == "cleared   Kim: s1 (Ann, 2027-03-03)"
  expect outcome(with_lunch()).requests[0].questions.map(question => question.activity) == ["zoo"]
  expect outcome(with_lunch()).notices.is_empty()
}

test "conditions on an activity that has left the plan get one notice" {
  is_also_a_no = each(false, true)
  var given = with_lunch(if is_also_a_no { ["zoo"] } else { [] })
  given.trip.current.activities = [lunch()]
  expect kims_line(given) == "cleared   Kim: s1 (Ann, 2027-03-03)"

  words = if is_also_a_no { "says no to" } else { "sets conditions on" }
  expect printed("ANSWERS THAT HAD NO EFFECT", given)
    == ["Kim: s1 (Ann, 2027-03-03) {words} zoo, which has left the plan"]
}

test "a cleared entry gives the conditions of each paper that it cites, and of no other" {
  unsigned = Paper { ..conditional_slip("Pat", 8), id: "s2" }
  expect kims_line(back_moved_to("15:10", [limited_consent(), unsigned, conditional_slip()]))
    == "cleared   Kim: y1 (Bob, 2026-09-01) and s1 (Ann, 2027-03-03); "
      + `y1 (Bob, 2026-09-01) says yes only if cost is at most 10.00 and teacher is "Ms Hill"; `
      + "s1 (Ann, 2027-03-03) {back_in_time}"
}

test "a refused entry gives no conditions of a slip whose no has ended" {
  papers = [conditional_slip(), plain_yes("Ann", 12), paper("Bob", 13, refusal(:everything))]
  expect kims_line(back_moved_to("15:20", papers))
    == "REFUSED   Kim: Bob13 (Bob, 2027-03-13), despite Ann12 (Ann, 2027-03-12)"
}

test "the JSON gives the conditions of an entry and of a question" {
  encoded = json.parse(json.encode(outcome(back_moved_to("16:00", [conditional_slip()]))))
  unmet = `[{"detail":"back","limit":{"by":"15:10:00"},"now":"16:00"}]`
  expect encoded.at("rosters").item(0).at("entries").item(0).at("conditions").json()
    == `[{"source":{"paper":"s1","signer":"Ann","signed":"2027-03-03"},"only_if":` + unmet + "}]"
  expect encoded.at("requests")
      .item(0)
      .at("questions")
      .item(0)
      .at("not_enough")
      .item(0)
      .at("why")
      .json()
    == `{"type":"unmet","conditions":`
      + unmet
      + `,"changes":[{"type":"detail","name":"back","was":"15:00","now":"16:00"}]}`
}

fn only_if_driven_by(driver: Str, take signer: Name) -> Paper {
  var slip = slip_if_back_by("15:10", "L1")
  slip.only_if["zoo"]["driver"] = :exactly(driver)
  Paper { ..conditional_slip(signer), says: :slip(slip) }
}

test "a request withholds a condition that names a signer whom it doesn't ask" {
  back = each("15:00", "15:20")
  given = back_moved_to(back, [only_if_driven_by("Pat", "Pat")])
  others = if back == "15:20" { `back is by 15:10 (now "15:20") and ` } else { "" }
  expect reasons(given)[0]
    == "The paper signed on 2027-03-03 says yes only if {others}"
      + "a condition is met that isn't repeated here."

  sent = json.parse(json.encode(outcome(given))).at("requests").json()
  expect not sent.contains("Pat") and sent.contains(`"has_withheld_condition":true`)
  expect kims_line(given).ends_with(`driver is "Pat" (now not stated)`)
}

test "a request gives a condition that names someone whom it asks, or no signer" {
  driver = each("Ann", "Patel")
  expect reasons(back_moved_to("15:00", [only_if_driven_by(driver, "Pat")]))[0]
    == "The paper signed on 2027-03-03 says yes only if driver is \"{driver}\" (now not stated)."
}
