// Whole cases in which a child could be wrongly sent, or wrongly left behind. They all have one
// pupil, Kim, and two letters about a trip to the zoo, with no leeway.
import json
import time { Date }
import ./clearance { BadRecords, Outcome, Records, clear, keep_going }
import ./conditions { Limits }
import ./plans { Activity, Name, Names, Plan, Rules, Trip }
import ./pupils { Authority, Paper, Pupil, Refusal, Scope, Signer, Slip, Yearly }
import ./report
import ./samples { at_most, by_time, march, paper, refusal, with_detail, withdrawal, yes }

fn date(text: Str) -> Date { Date.parse(text) else panic("a case's dates are real") }

fn zoo() -> Activity { Activity { id: "zoo", kinds: ["visit"], date: march(20) } }

// L1 has `told`, and the current plan, L2, has `planned`.
fn records(take told: Activity, take planned: Activity, take papers: List<Paper>) -> Records {
  trip = Trip {
    name: "Zoo day",
    rules: Rules {
      kinds: Map.of_pairs([("visit", :yearly), ("coach", :yearly), ("water", :slip)]),
    },
    earlier: [Plan { id: "L1", issued: march(1), activities: [told] }],
    current: Plan { id: "L2", issued: march(10), activities: [planned] },
  }

  from = date("2020-01-01")
  signers: List<Signer> = [
    Signer { name: "Ann", authority: [Authority { from }] },
    Signer { name: "Bob", authority: [Authority { from }] },
  ]

  Records { trip, pupils: [Pupil { id: "Kim", family: "Lee", signers, papers }] }
}

fn y1(take only_if: Limits = Map(), take kinds: Names = ["visit"]) -> Paper {
  from = date("2026-09-01")
  given = Yearly { kinds, from, until: date("2027-07-31"), only_if }
  Paper { id: "y1", signer: "Bob", signed: from, says: :yearly(given) }
}

fn s1(take only_if: Limits = Map()) -> Paper {
  slip = Slip { plan: "L1", yes: ["zoo"], only_if: Map.of_pairs([("zoo", only_if)]) }
  Paper { id: "s1", signer: "Ann", signed: march(3), says: :slip(slip) }
}

// For records without mistakes, this is the same as `clear`.
fn outcome(given: Records) -> Outcome { keep_going(given, march(19)) }

// Returns the printed lines under each heading that starts with these words.
fn printed(heading: Str, given: Records) -> List<Text> {
  report.text(given.trip, outcome(given))
    .split_text("\n\n")
    .filter(part => part.starts_with(heading))
    .flat_map(part => part.lines()[1..].map(line => Text(line.trim())))
}

fn roster_line(given: Records) -> Text { printed("ROSTER", given)[1] }

// Returns what the request says after its first question.
fn reasons(given: Records) -> List<Text> { copy printed("REQUEST", given)[2..] }

const cleared_by_y1 = "cleared   Kim: y1 (Bob, 2026-09-01)"
const awaiting_either = "AWAITING  Kim: needs an answer from Ann or Bob"
const awaiting_ann = "AWAITING  Kim: needs an answer from Ann"

fn back_at(back: Str) -> Activity { with_detail(zoo(), "back", back) }

fn back_by(latest: Str) -> Limits { Map.of_pairs([("back", by_time(latest))]) }

fn with_return_moved_to(back: Str) -> Records {
  records(back_at("21:30"), back_at(back), [y1(), s1(back_by("22:00"))])
}

test "a slip's signer is asked again if the return moves past their limit, even after midnight" {
  back = each("23:45", "00:15", "05:59")
  given = with_return_moved_to(back)
  unmet = "says yes only if back is by 22:00 (now \"{back}\")"
  expect roster_line(given) == "{awaiting_ann}; s1 (Ann, 2027-03-03) {unmet}"
  expect reasons(given)[1..]
    == ["The paper signed on 2027-03-03 {unmet}.", "This needs an answer from Ann."]
}

test "a return at 06:00 is taken to be on the activity's own day" {
  expect roster_line(with_return_moved_to("06:00")) == cleared_by_y1
}

test "a yearly consent covers a return after midnight only if its limit is after midnight too" {
  (back, latest) = each(("00:15", "22:00"), ("00:31", "00:30"), ("23:45", "00:30"))
  expect roster_line(records(back_at(back), back_at(back), [y1(back_by(latest))]))
    == awaiting_either
  expect roster_line(records(back_at("00:15"), back_at("00:15"), [y1(back_by("00:30"))]))
    == "{cleared_by_y1}; y1 (Bob, 2026-09-01) says yes only if back is by 00:30"
}

fn costing(cost: Str) -> Activity { with_detail(zoo(), "cost", cost) }

fn at_a_cost_of(cost: Str, take papers: List<Paper>) -> Records {
  records(costing(cost), costing(cost), papers)
}

fn y2(signed: Str = "2027-03-05", take kinds: Names = ["visit"]) -> Paper {
  Paper { ..y1(Map.of_pairs([("cost", at_most(10.00))]), kinds), id: "y2", signed: date(signed) }
}

fn not_enough(given: Records) -> Text {
  sent = json.parse(json.encode(outcome(given))).at("requests").item(0)
  sent.at("questions").item(0).at("not_enough").json()
}

const y1_is_narrowed = `{"source":{"paper":"y1","signed":"2026-09-01"},"why":{"type":"narrowed"}}`
const narrowed_words = "is a yearly consent that its signer has narrowed, so it doesn't cover this"

test "a signer's new limit narrows their old yearly consent, and the family is asked" {
  signed = each("2027-03-05", "2026-09-01")
  given = at_a_cost_of("40.00", [y1(), y2(signed)])
  expect roster_line(given) == awaiting_either
  expect not_enough(given).starts_with("[{y1_is_narrowed},")
  expect reasons(given) == [
    "The paper signed on 2026-09-01 {narrowed_words}.",
    "The paper signed on {signed} says yes only if cost is at most 10.00 (now \"40.00\").",
    "This needs an answer from Ann or Bob.",
  ]
}

test "a new limit that's met narrows nothing" {
  expect roster_line(at_a_cost_of("10.00", [y1(), y2(each("2027-03-05", "2027-04-05"))]))
    .starts_with(cleared_by_y1)
  expect roster_line(at_a_cost_of("10.00", [y1(), y2()]))
    == "{cleared_by_y1} and y2 (Bob, 2027-03-05); "
      + "y2 (Bob, 2027-03-05) says yes only if cost is at most 10.00"
}

test "a narrowed consent isn't a no, and an entry doesn't cite it or give its conditions" {
  papers: List<Paper> = [
    y1(Map.of_pairs([("cost", at_most(50.00))])),
    y2(each("2027-03-05", "2027-04-05")),
  ]

  slip = Paper { ..s1(), signer: each("Ann", "Bob") }
  expect roster_line(at_a_cost_of("40.00", papers + [slip]))
    == "cleared   Kim: s1 ({slip.signer}, 2027-03-03)"
  expect roster_line(at_a_cost_of("40.00", papers + [Paper { ..y1(), id: "y3", signer: "Ann" }]))
    == "cleared   Kim: y3 (Ann, 2026-09-01)"

  note = paper("Ann", each(2, 25), refusal(:everything))
  expect roster_line(at_a_cost_of("40.00", papers + [note]))
    == "REFUSED   Kim: {note.id} (Ann, {note.signed})"
}

test "a limit doesn't narrow a consent that's another's or newer, or for other kinds" {
  other = each(
    Paper { ..y2(), signer: "Ann" },
    Paper { ..y2("2027-04-05"), signer: "Ann" },
    y2(kinds: ["coach"]),
    y2("2026-08-31"),
  )

  expect roster_line(at_a_cost_of("40.00", [y1(), other])) == cleared_by_y1
}

test "a new limit needs as much authority as a no does" {
  var given = at_a_cost_of("40.00", [y1(), y2()])
  given.pupils[0].signers[1].authority[0].until = march(1)
  expect roster_line(given) == cleared_by_y1

  given.pupils[0].signers[1].authority.push(Authority { from: march(2), only: ["coach"] })
  expect roster_line(given) == awaiting_ann
}

test "a limit that's set aside narrows its signer's others, whatever its kinds and dates" {
  mistyped = each(y2("2027-04-05"), y2("2027-04-05", ["coach"]), y2("2026-08-31", ["vist"]))
  given = at_a_cost_of("40.00", [y1(), mistyped])
  expect outcome(given).to_mend.map(item => item.paper) == ["y2"]
  expect roster_line(given) == awaiting_either
  expect not_enough(given) == "[{y1_is_narrowed}]"
  expect clear(given, march(19)) fails BadRecords { .. }
}

fn unchanged(take papers: List<Paper>) -> Records { records(zoo(), zoo(), papers) }

fn w1(take signer: Name, take named: Name, day: Int = 5) -> Paper {
  Paper { id: "w1", signer, signed: march(day), says: withdrawal(named) }
}

test "a withdrawal that names a yes is a mistake, and holds the pupil back while it's set aside" {
  taken_back = each(y1(), s1())
  given = unchanged([taken_back, w1(taken_back.signer, taken_back.id)])
  expect printed("PAPERS TO MEND", given)
    == ["pupil Kim, paper w1: the pupil has no refusal note \"{taken_back.id}\""]
  expect roster_line(given)
    == "REFUSED   Kim: w1 ({taken_back.signer}, 2027-03-05), "
      + "despite {taken_back.id} ({taken_back.signer}, {taken_back.signed})"
  expect outcome(given).requests.is_empty() and outcome(given).notices.is_empty()
  expect clear(given, march(19)) fails BadRecords { .. }
}

test "so does one that's misdated or another's, or whose yes is set aside too" {
  late_slip = Paper { ..s1(), signed: march(25) }
  taken = each(w1("Bob", "y1", 25), w1("Bobb", "y1"), w1("Ann", "y1"), w1("Ann", "s1"))
  expect roster_line(unchanged([y1(), late_slip, taken]))
    == "REFUSED   Kim: w1 ({taken.signer}, {taken.signed}), despite y1 (Bob, 2026-09-01)"
}

test "its signer's later slip overrules the withdrawal of a yes, and another guardian's doesn't" {
  papers: List<Paper> = [y1(), w1("Bob", "y1")]
  overruled = unchanged(papers + [paper("Bob", 11, yes("L2", ["zoo"]))])
  expect roster_line(overruled) == "{cleared_by_y1} and Bob11 (Bob, 2027-03-11)"
  expect clear(overruled, march(19)) fails BadRecords { .. }
  expect roster_line(unchanged(papers + [paper("Ann", 11, yes("L2", ["zoo"]))]))
    .starts_with("REFUSED   Kim: w1 ")
}

test "a former carer's withdrawal of a yes leaves the pupil awaiting a slip" {
  var given = unchanged([y1(), w1("Bob", "y1")])
  given.pupils[0].signers[1].authority[0].until = march(6)
  expect roster_line(given) == "{awaiting_ann}, after a former carer's no in w1 (Bob, 2027-03-05)"
  expect reasons(given) == ["This needs an answer from Ann."]
}

test "any other mistyped withdrawal does nothing" {
  given = unchanged([y1(), w1("Bob", each("n9", "w1"))])
  expect roster_line(given) == cleared_by_y1
  expect clear(given, march(19)) fails BadRecords { .. }
}

fn n1(take of: Scope = :everything, until: Date? = none) -> Paper {
  Paper { id: "n1", signer: "Ann", signed: march(2), says: :refusal(Refusal { of, until }) }
}

fn postponed(take papers: List<Paper>) -> Records {
  records(zoo(), Activity { ..zoo(), date: march(27) }, papers)
}

test "a no to an unknown kind follows an activity that's postponed, as a no by name does" {
  of = Scope.kinds([each("zoo", "vist")])
  given = postponed([y1(), n1(of, until: march(20))])
  expect outcome(given).to_mend.map(item => item.paper) == ["n1"]
  expect roster_line(given) == "REFUSED   Kim: n1 (Ann, 2027-03-02), despite y1 (Bob, 2026-09-01)"
  expect roster_line(postponed([y1(), n1(of, until: march(19))])) == cleared_by_y1
}

// Ann's authority is only for visits until the 7th, and then for these kinds, or for any.
fn with_anns_authority_limited(take given: Records, take only: Names? = none) -> Records {
  given.pupils[0].signers[0].authority = [
    Authority { from: date("2020-01-01"), until: march(7), only: ["visit"] },
    Authority { from: march(8), only },
  ]

  given
}

test "a guardian whose authority has widened is asked when their exception becomes outdated" {
  given = records(zoo(), Activity { ..zoo(), kinds: ["visit", "water"] }, [n1(), s1()])
  var widened = with_anns_authority_limited(given)
  expect roster_line(widened) == awaiting_ann
  expect outcome(widened).requests.map(request => request.family) == ["Lee"]

  widened.pupils[0].papers.push(paper("Ann", 19, yes("L2", ["zoo"])))
  expect roster_line(widened) == "cleared   Kim: Ann19 (Ann, 2027-03-19)"
  expect roster_line(with_anns_authority_limited(given, ["visit"]))
    == "REFUSED   Kim: n1 (Ann, 2027-03-02)"
}

fn by_coach_at_a_cost_of(cost: Str) -> Records {
  told = Activity { ..costing("5.00"), kinds: ["visit", "coach"] }
  papers: List<Paper> = [y1(kinds: told.kinds), n1(), s1()]
  with_anns_authority_limited(records(told, with_detail(told, "cost", cost), papers))
}

test "that's so even if the exception was never a consent itself" {
  expect roster_line(by_coach_at_a_cost_of("5.00")) == cleared_by_y1
  expect roster_line(by_coach_at_a_cost_of("9.00")) == awaiting_ann
}

test "a yes to a later day leaves the pupil refused if the activity moves back to the refused one" {
  var given = postponed([n1(:activities(["zoo"]), march(20)), paper("Ann", 11, yes("L2", ["zoo"]))])
  expect roster_line(given) == "cleared   Kim: Ann11 (Ann, 2027-03-11)"

  given.trip.earlier.push(given.trip.current)
  given.trip.current = Plan { id: "L3", issued: march(15), activities: [zoo()] }
  expect roster_line(given) == "REFUSED   Kim: n1 (Ann, 2027-03-02)"
}
