// Whole cases in which a child could be wrongly sent, or wrongly left behind. They all have one
// pupil, Kim, and two letters about a trip to the zoo, with no leeway.
import ./cases/zoo {
  Case, at_a_cost_of, awaiting_ann, awaiting_either, back_by, changed, cleared_by_y1, date,
  detail_changed, kims_line, n1, not_enough, outcome, postponed_to, printed, reasons, s1, unchanged,
  w1, y1, y2, zoo,
}
import ./clearance { BadRecords }
import ./plans { Activity, Names, Plan }
import ./pupils { Authority, Paper, Scope }
import ./samples { at_most, march, paper, refusal, with_detail, yes }

fn with_return_moved_to(back: Str) -> Case {
  detail_changed("back", "21:30", back, [y1(), s1(back_by("22:00"))])
}

test "a slip's signer is asked again if the return moves past their limit, even after midnight" {
  back = each("23:45", "00:15", "05:59")
  given = with_return_moved_to(back)
  unmet = "says yes only if back is by 22:00 (now \"{back}\")"
  expect kims_line(given) == "{awaiting_ann}; s1 (Ann, 2027-03-03) {unmet}"
  expect reasons(given)[1..]
    == ["The paper signed on 2027-03-03 {unmet}.", "This needs an answer from Ann."]
}

test "a return at 06:00 is taken to be on the activity's own day" {
  expect kims_line(with_return_moved_to("06:00")) == cleared_by_y1
}

test "a yearly consent covers a return after midnight only if its limit is after midnight too" {
  (back, latest) = each(("00:15", "22:00"), ("00:31", "00:30"), ("23:45", "00:30"))
  expect kims_line(detail_changed("back", back, back, [y1(back_by(latest))])) == awaiting_either
  expect kims_line(detail_changed("back", "00:15", "00:15", [y1(back_by("00:30"))]))
    == "{cleared_by_y1}; y1 (Bob, 2026-09-01) says yes only if back is by 00:30"
}

const y1_is_narrowed = `{"source":{"paper":"y1","signed":"2026-09-01"},"why":{"type":"narrowed"}}`
const narrowed_words = "is a yearly consent that its signer has narrowed, so it doesn't cover this"

test "a signer's new limit narrows their old yearly consent, and the family is asked" {
  signed = each("2027-03-05", "2026-09-01")
  given = at_a_cost_of("40.00", [y1(), y2(signed)])
  expect kims_line(given) == awaiting_either
  expect not_enough(given).starts_with("[{y1_is_narrowed},")
  expect reasons(given) == [
    "The paper signed on 2026-09-01 {narrowed_words}.",
    "The paper signed on {signed} says yes only if cost is at most 10.00 (now \"40.00\").",
    "This needs an answer from Ann or Bob.",
  ]
}

test "a new limit that's met narrows nothing" {
  newer = y2(each("2027-03-05", "2027-04-05"))
  expect kims_line(at_a_cost_of("10.00", [y1(), newer]).keeping_going()).starts_with(cleared_by_y1)
  expect kims_line(at_a_cost_of("10.00", [y1(), y2()]))
    == "{cleared_by_y1} and y2 (Bob, 2027-03-05); "
      + "y2 (Bob, 2027-03-05) says yes only if cost is at most 10.00"
}

test "a narrowed consent isn't a no, and an entry doesn't cite it or give its conditions" {
  papers: List<Paper> = [
    y1(Map.of_pairs([("cost", at_most(50.00))])),
    y2(each("2027-03-05", "2027-04-05")),
  ]

  slip = Paper { ..s1(), signer: each("Ann", "Bob") }
  expect kims_line(at_a_cost_of("40.00", papers + [slip]).keeping_going())
    == "cleared   Kim: s1 ({slip.signer}, 2027-03-03)"
  expect kims_line(
    at_a_cost_of("40.00", papers + [Paper { ..y1(), id: "y3", signer: "Ann" }]).keeping_going()
  ) == "cleared   Kim: y3 (Ann, 2026-09-01)"

  note = paper("Ann", each(2, 25), refusal(:everything))
  expect kims_line(at_a_cost_of("40.00", papers + [note]).keeping_going())
    == "REFUSED   Kim: {note.id} (Ann, {note.signed})"
}

test "a limit doesn't narrow a consent that's another's or newer, or for other kinds" {
  other = each(
    Paper { ..y2(), signer: "Ann" },
    Paper { ..y2("2027-04-05"), signer: "Ann" },
    y2(kinds: ["coach"]),
    y2("2026-08-31"),
  )

  expect kims_line(at_a_cost_of("40.00", [y1(), other]).keeping_going()) == cleared_by_y1
}

test "a new limit needs as much authority as a no does" {
  var given = at_a_cost_of("40.00", [y1(), y2()])
  given.pupils[0].signers[1].authority[0].until = march(1)
  expect kims_line(given) == cleared_by_y1

  given.pupils[0].signers[1].authority.push(Authority { from: march(2), only: ["coach"] })
  expect kims_line(given) == awaiting_ann
}

test "a limit that's set aside narrows its signer's others, whatever its kinds and dates" {
  mistyped = each(y2("2027-04-05"), y2("2027-04-05", ["coach"]), y2("2026-08-31", ["vist"]))
  given = at_a_cost_of("40.00", [y1(), mistyped]).keeping_going()
  expect outcome(given).to_mend.map(item => item.paper) == ["y2"]
  expect kims_line(given) == awaiting_either
  expect not_enough(given) == "[{y1_is_narrowed}]"
  expect outcome(Case { ..given, keep_going: false }) fails BadRecords { .. }
}

test "a withdrawal that names a yes is a mistake, and holds the pupil back while it's set aside" {
  taken_back = each(y1(), s1())
  given = unchanged([taken_back, w1(taken_back.signer, taken_back.id)]).keeping_going()
  expect printed("PAPERS TO MEND", given)
    == ["pupil Kim, paper w1: the pupil has no refusal note \"{taken_back.id}\""]
  expect kims_line(given)
    == "REFUSED   Kim: w1 ({taken_back.signer}, 2027-03-05), "
      + "despite {taken_back.id} ({taken_back.signer}, {taken_back.signed})"
  expect outcome(given).requests.is_empty() and outcome(given).notices.is_empty()
  expect outcome(Case { ..given, keep_going: false }) fails BadRecords { .. }
}

test "so does one that's misdated or another's, or whose yes is set aside too" {
  late_slip = Paper { ..s1(), signed: march(25) }
  taken = each(w1("Bob", "y1", 25), w1("Bobb", "y1"), w1("Ann", "y1"), w1("Ann", "s1"))
  expect kims_line(unchanged([y1(), late_slip, taken]).keeping_going())
    == "REFUSED   Kim: w1 ({taken.signer}, {taken.signed}), despite y1 (Bob, 2026-09-01)"
}

test "its signer's later slip overrules the withdrawal of a yes, and another guardian's doesn't" {
  papers: List<Paper> = [y1(), w1("Bob", "y1")]
  overruled = unchanged(papers + [paper("Bob", 11, yes("L2", ["zoo"]))]).keeping_going()
  expect kims_line(overruled) == "{cleared_by_y1} and Bob11 (Bob, 2027-03-11)"
  expect outcome(Case { ..overruled, keep_going: false }) fails BadRecords { .. }
  expect kims_line(unchanged(papers + [paper("Ann", 11, yes("L2", ["zoo"]))]).keeping_going())
    .starts_with("REFUSED   Kim: w1 ")
}

test "a former carer's withdrawal of a yes leaves the pupil awaiting a slip" {
  var given = unchanged([y1(), w1("Bob", "y1")]).keeping_going()
  given.pupils[0].signers[1].authority[0].until = march(6)
  expect kims_line(given) == "{awaiting_ann}, after a former carer's no in w1 (Bob, 2027-03-05)"
  expect reasons(given) == ["This needs an answer from Ann."]
}

test "any other mistyped withdrawal does nothing" {
  given = unchanged([y1(), w1("Bob", each("n9", "w1"))]).keeping_going()
  expect kims_line(given) == cleared_by_y1
  expect outcome(Case { ..given, keep_going: false }) fails BadRecords { .. }
}

test "a no to an unknown kind follows an activity that's postponed, as a no by name does" {
  of = Scope.kinds([each("zoo", "vist")])
  given = postponed_to(27, [y1(), n1(of, until: march(20))]).keeping_going()
  expect outcome(given).to_mend.map(item => item.paper) == ["n1"]
  expect kims_line(given) == "REFUSED   Kim: n1 (Ann, 2027-03-02), despite y1 (Bob, 2026-09-01)"
  expect kims_line(postponed_to(27, [y1(), n1(of, until: march(19))]).keeping_going())
    == cleared_by_y1
}

// Ann's authority is only for visits until the 7th, and then for these kinds, or for any.
fn with_anns_authority_limited(take given: Case, take only: Names? = none) -> Case {
  given.pupils[0].signers[0].authority = [
    Authority { from: date("2020-01-01"), until: march(7), only: ["visit"] },
    Authority { from: march(8), only },
  ]

  given
}

test "a guardian whose authority has widened is asked when their exception becomes outdated" {
  given = changed(zoo(), Activity { ..zoo(), kinds: ["visit", "water"] }, [n1(), s1()])
  var widened = with_anns_authority_limited(given)
  expect kims_line(widened) == awaiting_ann
  expect outcome(widened).requests.map(request => request.family) == ["Lee"]

  widened.pupils[0].papers.push(paper("Ann", 19, yes("L2", ["zoo"])))
  expect kims_line(widened) == "cleared   Kim: Ann19 (Ann, 2027-03-19)"
  expect kims_line(with_anns_authority_limited(given, ["visit"]))
    == "REFUSED   Kim: n1 (Ann, 2027-03-02)"
}

fn by_coach_at_a_cost_of(cost: Str) -> Case {
  told = Activity { ..with_detail(zoo(), "cost", "5.00"), kinds: ["visit", "coach"] }
  papers: List<Paper> = [y1(kinds: told.kinds), n1(), s1()]
  with_anns_authority_limited(changed(told, with_detail(told, "cost", cost), papers))
}

test "that's so even if the exception was never a consent itself" {
  expect kims_line(by_coach_at_a_cost_of("5.00")) == cleared_by_y1
  expect kims_line(by_coach_at_a_cost_of("9.00")) == awaiting_ann
}

test "a yes to a later day leaves the pupil refused if the activity moves back to the refused one" {
  var given =
    postponed_to(27, [n1(:activities(["zoo"]), march(20)), paper("Ann", 11, yes("L2", ["zoo"]))])
  expect kims_line(given) == "cleared   Kim: Ann11 (Ann, 2027-03-11)"

  given.trip.earlier.push(given.trip.current)
  given.trip.current = Plan { id: "L3", issued: march(15), activities: [zoo()] }
  expect kims_line(given) == "REFUSED   Kim: n1 (Ann, 2027-03-02)"
}
