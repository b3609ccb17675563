// A slip's conditions have lapsed if a change of plan is what broke them. Its signer is asked
// again.
import ../pupils { Authority, Paper }
import ../samples { at_most, march, paper, with_detail }
import ./zoo {
  back_moved_to, back_too_late, conditional_slip, detailed_zoo, is_asking_ann, kims_line, n1,
  plain_yes, printed, reasons, revised, slip_if_back_by, y1,
}

fn lapsed_among_yeses(day: Int) -> List<Paper> {
  [conditional_slip(day: day), y1(), plain_yes("Bob", 12)]
}

test "only its signer is asked about a condition that has lapsed, and can answer the same day" {
  day = each(3, 19)
  given = back_moved_to("15:20", lapsed_among_yeses(day))
  expect kims_line(given)
    == "AWAITING  Kim: needs an answer from Ann; s1 (Ann, {march(day)}) {back_too_late}"
  expect printed("NEEDING AN ALTERNATIVE", given) == ["Kim: zoo unless an answer comes"]
  expect reasons(given) == [
    "The paper signed on {march(day)} says yes only if back is by 15:10 (now \"15:20\").",
    "This needs an answer from Ann.",
  ]

  expect kims_line(back_moved_to("15:20", lapsed_among_yeses(day) + [plain_yes("Ann", 19)]))
    == "cleared   Kim: y1 (Bob, 2026-09-01) and Bob12 (Bob, 2027-03-12) and Ann19 (Ann, 2027-03-19)"
}

test "a condition lapses if its detail is dropped" {
  var planned = detailed_zoo()
  _ = planned.details.swap_remove("back")
  given = revised(planned, lapsed_among_yeses(3))
  expect is_asking_ann(given)
  expect reasons(given) == [
    "The paper signed on 2027-03-03 was for an earlier plan: "
      + `back was "15:00" and is now not stated.`,
    "The paper signed on 2027-03-03 says yes only if back is by 15:10 (now not stated).",
    "This needs an answer from Ann.",
  ]
}

test "on the same day, only its signer's yes to the current plan ends a lapsed condition's no" {
  other = each(plain_yes("Ann", 12, "L1"), plain_yes("Ann", 11), plain_yes("Bob", 12))
  expect is_asking_ann(back_moved_to("15:20", [conditional_slip(day: 12), other]))
}

test "a slip signed before its signer had authority is open to question, but their note isn't" {
  var given = back_moved_to("15:20", [conditional_slip()])
  given.pupils[0].signers[0].authority = [Authority { from: march(15) }]
  expect is_asking_ann(given)

  given.pupils[0].papers.push(n1())
  expect kims_line(given).starts_with("REFUSED")
}

test "a lapsed condition leaves the pupil refused if its signer may not consent today" {
  var given = back_moved_to("15:20", [y1(), conditional_slip()])
  given.pupils[0].signers[0].authority[0].until = march(18)
  given.pupils[0].signers[0].authority.push(Authority { from: march(20) })
  expect kims_line(given).starts_with("REFUSED")
}

test "a slip's no is ordinary if any unmet condition was already unmet, or it also says no" {
  var slip = slip_if_back_by("15:10", "L1")
  if each(true, false) { slip.no = ["zoo"] } else { slip.only_if["zoo"]["cost"] = at_most(5.00) }
  papers = [paper("Ann", 12, :slip(slip)), Paper { ..plain_yes("Ann", 12), id: "s2" }]
  expect kims_line(back_moved_to("15:20", papers)).starts_with("REFUSED")
}

test "a condition that's met now doesn't stop another from lapsing" {
  var slip = slip_if_back_by("15:10", "L1")
  slip.only_if["zoo"]["cost"] = at_most(5.00)
  planned = with_detail(with_detail(detailed_zoo(), "back", "15:20"), "cost", "5.00")
  expect is_asking_ann(revised(planned, [paper("Ann", 3, :slip(slip))]))
}
