// A signer's exception to their own no: when it holds, is open to question, or was never made.
import ../plans { Activity, Names, Plan }
import ../pupils { Authority, Paper }
import ../samples { march, paper, refusal, with_detail, yes }
import ./zoo {
  Case, awaiting_ann, back_in_time, back_moved_to, back_too_late, changed, cleared_by_y1,
  conditional_slip, date, detail_changed, is_asking_ann, kims_line, n1, outcome, plain_yes,
  postponed_to, s1, y1, zoo,
}

test "a slip overrules its signer's note only while its condition is met" {
  expect kims_line(back_moved_to("15:10", [n1(), conditional_slip()]))
    == "cleared   Kim: s1 (Ann, 2027-03-03); s1 (Ann, 2027-03-03) {back_in_time}"
  expect kims_line(back_moved_to("15:20", [n1(), conditional_slip(day: 12, plan: "L2")]))
    == "REFUSED   Kim: n1 (Ann, 2027-03-02) and s1 (Ann, 2027-03-12); "
      + "s1 (Ann, 2027-03-12) {back_too_late}"
}

test "one guardian's unmet condition doesn't reopen another's note" {
  given = back_moved_to("15:20", [n1(), conditional_slip("Bob")])
  expect kims_line(given)
    == "REFUSED   Kim: n1 (Ann, 2027-03-02) and s1 (Bob, 2027-03-03); "
      + "s1 (Bob, 2027-03-03) {back_too_late}"
  expect outcome(given).requests.is_empty()
}

test "a lapsed condition reopens the note that its slip overruled, even if it's outdated too" {
  papers: List<Paper> = [n1(), conditional_slip()]
  back = each("15:20", "16:00")
  expect is_asking_ann(back_moved_to(back, papers))
  expect kims_line(back_moved_to(back, papers + [plain_yes("Ann", 19)]))
    == "cleared   Kim: Ann19 (Ann, 2027-03-19)"
}

test "a lapsed condition doesn't reopen a note that its slip wouldn't have overruled" {
  note = paper("Ann", each(3, 4), refusal(:everything))
  expect kims_line(back_moved_to("15:20", [note, conditional_slip()])).starts_with("REFUSED")
}

// Ann's authority is only for visits until the 7th, and then for these kinds, or for any.
fn with_anns_authority_limited(take given: Case, take only: Names? = none) -> Case {
  given.pupils[0].signers[0].authority = [
    Authority { from: date("2020-01-01"), until: march(7), only: ["visit"] },
    Authority { from: march(8), only },
  ]

  given
}

test "a guardian whose authority has widened is asked when their exception becomes outdated" {
  given = changed(zoo(), Activity { ..zoo(), kinds: ["visit", "water"] }, [n1(), s1()])
  var widened = with_anns_authority_limited(given)
  expect kims_line(widened) == awaiting_ann
  expect outcome(widened).requests.map(request => request.family) == ["Lee"]

  widened.pupils[0].papers.push(paper("Ann", 19, yes("L2", ["zoo"])))
  expect kims_line(widened) == "cleared   Kim: Ann19 (Ann, 2027-03-19)"
  expect kims_line(with_anns_authority_limited(given, ["visit"]))
    == "REFUSED   Kim: n1 (Ann, 2027-03-02)"
}

fn by_coach_at_a_cost_of(cost: Str) -> Case {
  told = Activity { ..with_detail(zoo(), "cost", "5.00"), kinds: ["visit", "coach"] }
  papers: List<Paper> = [y1(kinds: told.kinds), n1(), s1()]
  with_anns_authority_limited(changed(told, with_detail(told, "cost", cost), papers))
}

test "that's so even if the exception was never a consent itself" {
  expect kims_line(by_coach_at_a_cost_of("5.00")) == cleared_by_y1
  expect kims_line(by_coach_at_a_cost_of("9.00")) == awaiting_ann
}

test "a yes to a later day leaves the pupil refused if the activity moves back to the refused one" {
  var given =
    postponed_to(27, [n1(:activities(["zoo"]), march(20)), paper("Ann", 11, yes("L2", ["zoo"]))])
  expect kims_line(given) == "cleared   Kim: Ann11 (Ann, 2027-03-11)"

  given.trip.earlier.push(given.trip.current)
  given.trip.current = Plan { id: "L3", issued: march(15), activities: [zoo()] }
  expect kims_line(given) == "REFUSED   Kim: n1 (Ann, 2027-03-02)"
}

fn with_note_against(kind: Str, cost: Str) -> Case {
  detail_changed("cost", "5.00", cost, [s1(), n1(:kinds([kind]))]).keeping_going()
}

test "an exception to a note that's set aside can hold, but is never open to question" {
  expect kims_line(with_note_against("vist", "9.00")) == "REFUSED   Kim: n1 (Ann, 2027-03-02)"
  expect outcome(with_note_against("vist", "9.00")).requests.is_empty()
  expect kims_line(with_note_against("visit", "9.00")) == awaiting_ann
  expect kims_line(with_note_against(each("vist", "visit"), "5.00"))
    == "cleared   Kim: s1 (Ann, 2027-03-03)"
}
