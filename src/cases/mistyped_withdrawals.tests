// A withdrawal with a mistake. One that names a yes counts as a refusal, and any other does
// nothing.
import ../clearance { BadRecords }
import ../pupils { Paper }
import ../samples { march, paper, refusal, withdrawal, yes }
import ./zoo {
  Case, awaiting_ann, cleared_by_y1, filed, kims_line, outcome, printed, reasons, s1, unchanged, w1,
  with_max, y1,
}

test "a withdrawal that names a yes is a mistake, and holds the pupil back while it's set aside" {
  taken_back = each(y1(), s1())
  given = unchanged([taken_back, w1(taken_back.signer, taken_back.id)]).keeping_going()
  expect printed("PAPERS TO MEND", given)
    == ["pupil Kim, paper w1: the pupil has no refusal note \"{taken_back.id}\""]
  expect kims_line(given)
    == "REFUSED   Kim: w1 ({taken_back.signer}, 2027-03-05), "
      + "despite {taken_back.id} ({taken_back.signer}, {taken_back.signed})"
  expect outcome(given).requests.is_empty() and outcome(given).notices.is_empty()
  expect outcome(Case { ..given, keep_going: false }) fails BadRecords { .. }
}

test "so does one that's misdated or another's, or whose yes is set aside too" {
  late_slip = Paper { ..s1(), signed: march(25) }
  taken = each(w1("Bob", "y1", 25), w1("Bobb", "y1"), w1("Ann", "y1"), w1("Ann", "s1"))
  expect kims_line(unchanged([y1(), late_slip, taken]).keeping_going())
    == "REFUSED   Kim: w1 ({taken.signer}, {taken.signed}), despite y1 (Bob, 2026-09-01)"
}

test "its signer's later slip overrules the withdrawal of a yes, and another guardian's doesn't" {
  papers: List<Paper> = [y1(), w1("Bob", "y1")]
  overruled = unchanged(papers + [paper("Bob", 11, yes("L2", ["zoo"]))]).keeping_going()
  expect kims_line(overruled) == "{cleared_by_y1} and Bob11 (Bob, 2027-03-11)"
  expect outcome(Case { ..overruled, keep_going: false }) fails BadRecords { .. }
  expect kims_line(unchanged(papers + [paper("Ann", 11, yes("L2", ["zoo"]))]).keeping_going())
    .starts_with("REFUSED   Kim: w1 ")
}

test "a former carer's withdrawal of a yes leaves the pupil awaiting a slip" {
  var given = unchanged([y1(), w1("Bob", "y1")]).keeping_going()
  given.pupils[0].signers[1].authority[0].until = march(6)
  expect kims_line(given) == "{awaiting_ann}, after a former carer's no in w1 (Bob, 2027-03-05)"
  expect reasons(given) == ["This needs an answer from Ann."]
}

test "any other mistyped withdrawal does nothing" {
  given = unchanged([y1(), w1("Bob", each("n9", "w1"))]).keeping_going()
  expect kims_line(given) == cleared_by_y1
  expect outcome(Case { ..given, keep_going: false }) fails BadRecords { .. }
}

test "a withdrawal that's set aside withdraws nothing, and gets no notice" {
  (named, signed, fault) = each(
    ("n9", "2027-03-05", `the pupil has no refusal note "n9"`),
    ("n1", "2027-04-05", "it's dated after today"),
  )

  given = with_max([
    y1(),
    filed("n1", "Ann", "2027-03-02", refusal(:everything)),
    filed("w1", "Ann", signed, withdrawal(named)),
  ])

  expect kims_line(given) == "REFUSED   Kim: n1 (Ann, 2027-03-02), despite y1 (Bob, 2026-09-01)"
  expect printed("PAPERS TO MEND", given) == ["pupil Kim, paper w1: {fault}"]
  expect outcome(given).notices.is_empty()
}

test "a slip overrules the withdrawal that names it, if that's dated on an earlier day" {
  (day, line) = each(
    (2, "cleared   Kim: s1 (Ann, 2027-03-03)"),
    (3, "REFUSED   Kim: w1 (Ann, 2027-03-03), despite s1 (Ann, 2027-03-03)"),
  )

  given = unchanged([s1(), w1("Ann", "s1", day)]).keeping_going()
  expect outcome(given).to_mend.map(item => item.paper) == ["w1"]
  expect kims_line(given) == line
}
