// A slip with conditions, which says no to an activity that doesn't meet them.
import json
import ../plans { Activity, Name }
import ../pupils { Paper, Slip }
import ../samples { march, paper, refusal }
import ./zoo {
  Case, back_in_time, back_moved_to, back_too_late, conditional_slip, is_asking_ann, kims_line,
  limited_consent, outcome, plain_yes, printed, reasons, slip_if_back_by, y1,
}

test "a slip whose condition is met clears the pupil, unless it's outdated" {
  expect kims_line(back_moved_to("15:10", [conditional_slip()]))
    == "cleared   Kim: s1 (Ann, 2027-03-03); s1 (Ann, 2027-03-03) {back_in_time}"

  early = back_moved_to("14:00", [conditional_slip()])
  expect kims_line(early) == "AWAITING  Kim: needs an answer from Ann or Bob"
  expect reasons(early) == [
    `The paper signed on 2027-03-03 was for an earlier plan: back was "15:00" and is now "14:00".`,
    "This needs an answer from Ann or Bob.",
  ]
}

test "a condition that its own plan doesn't meet is an ordinary no" {
  papers: List<Paper> = [y1(), conditional_slip(day: 12, plan: "L2")]
  given = back_moved_to("15:20", each(papers, papers + [plain_yes("Ann", 12)]))
  expect kims_line(given).starts_with("REFUSED   Kim: s1 (Ann, 2027-03-12), despite y1 (Bob, ")
  expect kims_line(given).ends_with("; s1 (Ann, 2027-03-12) {back_too_late}")
  expect outcome(given).requests.is_empty()

  expect kims_line(back_moved_to("15:20", papers + [plain_yes("Ann", 13)]))
    == "cleared   Kim: y1 (Bob, 2026-09-01) and Ann13 (Ann, 2027-03-13)"
}

test "a later yes to the old letter ends an unmet condition's no, within the leeway" {
  expect kims_line(back_moved_to("15:20", [conditional_slip(), plain_yes("Ann", 4, "L1")]))
    == "cleared   Kim: Ann4 (Ann, 2027-03-04)"
}

test "an unmet condition from someone with no authority only gets a notice" {
  papers: List<Paper> = [y1(), conditional_slip("Pat", 8)]
  expect kims_line(back_moved_to("15:20", papers)) == "cleared   Kim: y1 (Bob, 2026-09-01)"
  expect printed("ANSWERS THAT HAD NO EFFECT", back_moved_to("15:20", papers))
    == ["Kim: s1 (Pat, 2027-03-08) says no to zoo, but its signer had no authority"]
  expect outcome(back_moved_to("15:10", papers)).notices.is_empty()
}

test "a request gives both an outdated slip's changes and its unmet conditions" {
  expect reasons(back_moved_to("16:00", [conditional_slip("Pat")]))[..2] == [
    `The paper signed on 2027-03-03 was for an earlier plan: back was "15:00" and is now "16:00".`,
    `The paper signed on 2027-03-03 says yes only if back is by 15:10 (now "16:00").`,
  ]
}

fn lunch() -> Activity { Activity { id: "lunch", kinds: ["visit"], date: march(20) } }

// Both letters have lunch too, and the conditional slip says a plain yes to it.
fn with_lunch(take no: List<Name> = []) -> Case {
  slip = Slip { ..slip_if_back_by("15:10", "L1"), yes: ["zoo", "lunch"], no }
  var given = back_moved_to("15:20", [Paper { ..conditional_slip(), says: :slip(slip) }])
  given.trip.earlier[0].activities.push(lunch())
  given.trip.current.activities.push(lunch())
  given
}

test "a condition on one activity doesn't touch another" {
  expect is_asking_ann(with_lunch())
  expect printed("ROSTER for lunch", with_lunch())[1] == "cleared   Kim: s1 (Ann, 2027-03-03)"
  expect outcome(with_lunch()).requests[0].questions.map(question => question.activity) == ["zoo"]
  expect outcome(with_lunch()).notices.is_empty()
}

test "conditions on an activity that has left the plan get one notice" {
  is_also_a_no = each(false, true)
  var given = with_lunch(if is_also_a_no { ["zoo"] } else { [] })
  given.trip.current.activities = [lunch()]
  expect kims_line(given) == "cleared   Kim: s1 (Ann, 2027-03-03)"

  words = if is_also_a_no { "says no to" } else { "sets conditions on" }
  expect printed("ANSWERS THAT HAD NO EFFECT", given)
    == ["Kim: s1 (Ann, 2027-03-03) {words} zoo, which has left the plan"]
}

test "a cleared entry gives the conditions of each paper that it cites, and of no other" {
  unsigned = Paper { ..conditional_slip("Pat", 8), id: "s2" }
  expect kims_line(back_moved_to("15:10", [limited_consent(), unsigned, conditional_slip()]))
    == "cleared   Kim: y1 (Bob, 2026-09-01) and s1 (Ann, 2027-03-03); "
      + `y1 (Bob, 2026-09-01) says yes only if cost is at most 10.00 and teacher is "Ms Hill"; `
      + "s1 (Ann, 2027-03-03) {back_in_time}"
}

test "a refused entry gives no conditions of a slip whose no has ended" {
  papers = [conditional_slip(), plain_yes("Ann", 12), paper("Bob", 13, refusal(:everything))]
  expect kims_line(back_moved_to("15:20", papers))
    == "REFUSED   Kim: Bob13 (Bob, 2027-03-13), despite Ann12 (Ann, 2027-03-12)"
}

test "the JSON gives the conditions of an entry and of a question" {
  encoded = json.parse(json.encode(outcome(back_moved_to("16:00", [conditional_slip()]))))
  unmet = `[{"detail":"back","limit":{"by":"15:10:00"},"now":"16:00"}]`
  expect encoded.at("rosters").item(0).at("entries").item(0).at("conditions").json()
    == `[{"source":{"paper":"s1","signer":"Ann","signed":"2027-03-03"},"only_if":` + unmet + "}]"
  expect encoded.at("requests")
      .item(0)
      .at("questions")
      .item(0)
      .at("not_enough")
      .item(0)
      .at("why")
      .json()
    == `{"type":"unmet","conditions":`
      + unmet
      + `,"changes":[{"type":"detail","name":"back","was":"15:00","now":"16:00"}]}`
}
