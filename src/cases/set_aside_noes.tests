// A no that's set aside, which holds the pupil back wherever it might once it's mended.
import ../conditions { Limits }
import ../pupils { Authority, Paper, Scope, Signer, Slip }
import ../samples { at_most, march, no, refusal, withdrawal, yes }
import ./zoo {
  Case, awaiting_either, cleared_by_y1, date, filed, kims_line, n1, outcome, postponed_to, printed,
  with_max, y1,
}

test "a yearly consent doesn't override a no that's set aside" {
  note = each(
    filed("n1", "Ann", "2027-04-02", refusal(:everything)),
    filed("n1", "Ann", "2027-03-02", refusal(:kinds(["vist"]))),
    filed("n1", "Anne", "2027-03-02", refusal(:everything)),
    filed("n1", "Ann", "2027-03-02", no("L9", ["zoo"])),
    filed("n1", "Ann", "2027-03-02", no("L1", ["zooo"])),
  )

  given = with_max([y1(), note])
  expect kims_line(given)
    == "REFUSED   Kim: n1 ({note.signer}, {note.signed}), despite y1 (Bob, 2026-09-01)"
  expect printed("PAPERS TO MEND", given).size == 1
  expect printed("NEEDING AN ALTERNATIVE", given) == ["Kim: zoo"]
  expect outcome(given).requests.is_empty() and outcome(given).notices.is_empty()
}

test "nor an unmet condition that's set aside, which the roster shows" {
  limits: Limits = Map.of_pairs([("cost", at_most(5.00))])
  slip = Slip { plan: "L1", yes: ["zoo"], only_if: Map.of_pairs([("zoo", limits)]) }
  var given = with_max([y1(), filed("s1", "Ann", "2027-04-03", :slip(slip))])
  given.trip.current.activities[0].details["cost"] = "6.00"
  expect kims_line(given)
    == "REFUSED   Kim: s1 (Ann, 2027-04-03), despite y1 (Bob, 2026-09-01); "
      + `s1 (Ann, 2027-04-03) says yes only if cost is at most 5.00 (now "6.00")`

  given.trip.current.activities[0].details["cost"] = "5.00"
  expect kims_line(given) == "cleared   Kim: y1 (Bob, 2026-09-01)"
}

test "a no to an unknown kind follows an activity that's postponed, as a no by name does" {
  of = Scope.kinds([each("zoo", "vist")])
  given = postponed_to(27, [y1(), n1(of, until: march(20))]).keeping_going()
  expect outcome(given).to_mend.map(item => item.paper) == ["n1"]
  expect kims_line(given) == "REFUSED   Kim: n1 (Ann, 2027-03-02), despite y1 (Bob, 2026-09-01)"
  expect kims_line(postponed_to(27, [y1(), n1(of, until: march(19))]).keeping_going())
    == cleared_by_y1
}

// Pat is a former carer of Kim's, whose note is misdated.
fn with_pats_note(take papers: List<Paper>) -> Case {
  with_max(papers + [filed("n1", "Pat", "2028-01-10", refusal(:everything))])
    .with_former_carer(until: date("2026-06-30"))
}

test "a former carer's no that's set aside needs a slip, if anyone may give one" {
  expect kims_line(with_pats_note([y1()]))
    == "{awaiting_either}, after a former carer's no in n1 (Pat, 2028-01-10)"
  expect kims_line(with_pats_note([filed("s2", "Ann", "2027-03-19", yes("L1", ["zoo"]))]))
    == "cleared   Kim: s2 (Ann, 2027-03-19)"
  expect kims_line(with_pats_note([filed("s2", "Ann", "2027-03-19", no("L1", ["zoo"]))]))
    == "REFUSED   Kim: s2 (Ann, 2027-03-19) and n1 (Pat, 2028-01-10)"

  var alone = with_pats_note([])
  alone.pupils[0].signers.retain(each_signer => each_signer.name == "Pat")
  expect kims_line(alone) == "REFUSED   Kim: n1 (Pat, 2028-01-10)"
}

test "the request doesn't mention a former carer's no that's set aside" {
  expect printed("REQUEST", with_pats_note([y1()]))[1..]
    == ["May Kim take part in zoo on 2027-03-20 (visit)?", "This needs an answer from Ann or Bob."]

  sound = filed("n2", "Pat", "2026-01-10", refusal(:everything))
  expect outcome(with_pats_note([sound])).requests[0].questions[0].has_earlier_refusal
}

test "a sound withdrawal of a mistyped note counts, and only gets a notice if it's another's" {
  papers: List<Paper> = [y1(), filed("n1", "Ann", "2027-03-02", refusal(:kinds(["vist"])))]
  own = with_max(papers + [filed("w1", "Ann", "2027-03-05", withdrawal("n1"))])
  expect kims_line(own) == "cleared   Kim: y1 (Bob, 2026-09-01)"
  expect outcome(own).to_mend.map(item => item.paper) == ["n1"]
  expect outcome(own).notices.is_empty()

  other = with_max(papers + [filed("w1", "Bob", "2027-03-05", withdrawal("n1"))])
  expect kims_line(other).starts_with("REFUSED")
  expect outcome(other).notices.map(notice => notice.source.paper) == ["w1"]
}

test "a no without authority gets its notice unless it's set aside, even if its withdrawal is" {
  var given = with_max([
    filed("n1", "Eve", "2027-03-02", refusal(:everything)),
    filed("n2", "Eve", "2027-04-02", refusal(:everything)),
    filed("w1", "Eve", "2027-04-05", withdrawal("n1")),
  ])

  given.pupils[0].signers.push(Signer { name: "Eve", authority: [Authority { from: march(25) }] })
  expect outcome(given).notices.map(notice => notice.source.paper) == ["n1"]
}
