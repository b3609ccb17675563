// What becomes of a refusal note when the activity's date moves.
import ../pupils { Authority, Paper }
import ../samples { march, yes }
import ./zoo { filed, kims_line, n1, outcome, postponed_to, printed, unchanged, w1, y1 }

test "a note that names an activity follows it past the note's last day" {
  given = postponed_to(21, [y1(), n1(:activities(["zoo"]), until: march(20))])
  expect kims_line(given) == "REFUSED   Kim: n1 (Ann, 2027-03-02), despite y1 (Bob, 2026-09-01)"
  expect outcome(given).requests.is_empty() and outcome(given).notices.is_empty()
}

test "a note that ended before the activity's date in every plan doesn't cover it" {
  given = postponed_to(21, [y1(), n1(each(:activities(["zoo"]), :everything), until: march(19))])
  expect kims_line(given) == "cleared   Kim: y1 (Bob, 2026-09-01)"
  expect outcome(given).notices.is_empty()
}

test "a note that followed an activity is ended by its signer's slip, and not by another's" {
  papers: List<Paper> = [y1(), n1(:activities(["zoo"]), until: march(20))]
  expect kims_line(
    postponed_to(21, papers + [filed("s1", "Ann", "2027-03-12", yes("L2", ["zoo"]))])
  ) == "cleared   Kim: y1 (Bob, 2026-09-01) and s1 (Ann, 2027-03-12)"
  expect kims_line(
    postponed_to(21, papers + [filed("s1", "Bob", "2027-03-12", yes("L2", ["zoo"]))])
  )
    == "REFUSED   Kim: n1 (Ann, 2027-03-02), "
      + "despite y1 (Bob, 2026-09-01) and s1 (Bob, 2027-03-12)"
}

test "any other note stops at its last day, and gets a notice unless it's withdrawn" {
  papers: List<Paper> = [y1(), n1(each(:everything, :kinds(["visit"])), until: march(20))]
  expect kims_line(postponed_to(21, papers)) == "cleared   Kim: y1 (Bob, 2026-09-01)"
  expect printed("ANSWERS THAT HAD NO EFFECT", postponed_to(21, papers))
    == ["Kim: n1 (Ann, 2027-03-02) covered zoo in an earlier plan, but ends before the new date"]

  withdrawn = postponed_to(21, papers + [w1("Ann", "n1")])
  expect kims_line(withdrawn) == "cleared   Kim: y1 (Bob, 2026-09-01)"
  expect outcome(withdrawn).notices.is_empty()
}

test "a no only gets a notice if the activity moves to before its signer's authority begins" {
  var given = unchanged([y1(), n1(:activities(["zoo"]), until: march(20))])
  given.pupils[0].signers[0].authority = [Authority { from: march(20) }]
  expect kims_line(given).starts_with("REFUSED")

  given.trip.current.activities[0].date = march(19)
  expect kims_line(given) == "cleared   Kim: y1 (Bob, 2026-09-01)"
  expect printed("ANSWERS THAT HAD NO EFFECT", given)
    == ["Kim: n1 (Ann, 2027-03-02) says no to zoo, but its signer had no authority"]
}
