// Whole cases, from the records to what's printed. They all have one pupil, Kim, and one activity,
// the zoo.
import json
import ./cases/zoo {
  Case, date, filed, kims_line, n1, outcome, postponed_to, printed, unchanged, w1, y1,
}
import ./clearance { BadRecords }
import ./mistakes { Mistake }
import ./pupils { Authority, Paper, Signer, Slip }
import ./samples { march, no, refusal, yes }

fn with_pat(take given: Case) -> Case { given.with_former_carer(until: date("2026-06-30")) }

fn pats_note() -> Paper { filed("n2", "Pat", "2026-01-10", refusal(:everything)) }

test "a note that names an activity follows it past the note's last day" {
  given = postponed_to(21, [y1(), n1(:activities(["zoo"]), until: march(20))])
  expect kims_line(given) == "REFUSED   Kim: n1 (Ann, 2027-03-02), despite y1 (Bob, 2026-09-01)"
  expect outcome(given).requests.is_empty() and outcome(given).notices.is_empty()
}

test "a note that ended before the activity's date in every plan doesn't cover it" {
  given = postponed_to(21, [y1(), n1(each(:activities(["zoo"]), :everything), until: march(19))])
  expect kims_line(given) == "cleared   Kim: y1 (Bob, 2026-09-01)"
  expect outcome(given).notices.is_empty()
}

test "a note that followed an activity is ended by its signer's slip, and not by another's" {
  papers: List<Paper> = [y1(), n1(:activities(["zoo"]), until: march(20))]
  expect kims_line(
    postponed_to(21, papers + [filed("s1", "Ann", "2027-03-12", yes("L2", ["zoo"]))])
  ) == "cleared   Kim: y1 (Bob, 2026-09-01) and s1 (Ann, 2027-03-12)"
  expect kims_line(
    postponed_to(21, papers + [filed("s1", "Bob", "2027-03-12", yes("L2", ["zoo"]))])
  )
    == "REFUSED   Kim: n1 (Ann, 2027-03-02), "
      + "despite y1 (Bob, 2026-09-01) and s1 (Bob, 2027-03-12)"
}

test "any other note stops at its last day, and gets a notice unless it's withdrawn" {
  papers: List<Paper> = [y1(), n1(each(:everything, :kinds(["visit"])), until: march(20))]
  expect kims_line(postponed_to(21, papers)) == "cleared   Kim: y1 (Bob, 2026-09-01)"
  expect printed("ANSWERS THAT HAD NO EFFECT", postponed_to(21, papers))
    == ["Kim: n1 (Ann, 2027-03-02) covered zoo in an earlier plan, but ends before the new date"]

  withdrawn = postponed_to(21, papers + [w1("Ann", "n1")])
  expect kims_line(withdrawn) == "cleared   Kim: y1 (Bob, 2026-09-01)"
  expect outcome(withdrawn).notices.is_empty()
}

test "a former carer's no leaves the pupil awaiting a slip, and the family is asked for one" {
  given = with_pat(unchanged([y1(), pats_note()]))
  expect kims_line(given)
    == "AWAITING  Kim: needs an answer from Ann or Bob, "
      + "after a former carer's no in n2 (Pat, 2026-01-10)"
  expect printed("NEEDING AN ALTERNATIVE", given) == ["Kim: zoo unless an answer comes"]
  expect printed("REQUEST", given) == [
    "Please answer yes or no for Zoo day, as planned in L2.",
    "May Kim take part in zoo on 2027-03-20 (visit)?",
    "An earlier refusal is on file, so this needs a new slip.",
    "This needs an answer from Ann or Bob.",
  ]

  encoded = json.parse(json.encode(outcome(given)))
  expect encoded.at("rosters").item(0).at("entries").item(0).at("status").json()
    == `{"type":"awaiting","ask":{"any_of":["Ann","Bob"]},"not_enough":[],`
      + `"earlier_refusals":[{"paper":"n2","signer":"Pat","signed":"2026-01-10"}]}`
  expect encoded.at("requests").json()
    == `[{"family":"Lee","questions":[{"pupil":"Kim","activity":"zoo",`
      + `"ask":{"any_of":["Ann","Bob"]},"not_enough":[],"has_earlier_refusal":true}]}]`
}

test "a present guardian's slip ends a former carer's no" {
  slip = filed("s1", "Ann", "2027-03-19", yes("L2", ["zoo"]))
  expect kims_line(with_pat(unchanged([y1(), pats_note(), slip])))
    == "cleared   Kim: y1 (Bob, 2026-09-01) and s1 (Ann, 2027-03-19)"
}

test "a former carer's no leaves the pupil refused if nobody may consent" {
  var given = with_pat(unchanged([pats_note()]))
  given.pupils[0].signers.retain(signer => signer.name == "Pat")
  expect kims_line(given) == "REFUSED   Kim: n2 (Pat, 2026-01-10)"
  expect outcome(given).requests.is_empty()
}

fn outdated_slips_over_pats_note() -> List<Paper> {
  [
    pats_note(),
    filed("s1", "Ann", "2027-03-03", yes("L1", ["zoo"])),
    filed("s2", "Bob", "2027-03-04", yes("L1", ["zoo"])),
  ]
}

test "any guardian is asked about a former carer's no, whatever the order of the pile" {
  var papers = outdated_slips_over_pats_note()
  papers.swap(0, each(0..3))
  papers.swap(1, each(1..3))
  expect kims_line(with_pat(postponed_to(21, papers)))
    == "AWAITING  Kim: needs an answer from Ann or Bob, "
      + "after a former carer's no in n2 (Pat, 2026-01-10)"
}

test "a former carer's no isn't asked about while a guardian's no leaves the pupil refused" {
  said_no = filed("s3", "Ann", "2027-03-12", no("L2", ["zoo"]))
  given = with_pat(postponed_to(21, outdated_slips_over_pats_note() + [said_no]))
  expect kims_line(given) == "REFUSED   Kim: n2 (Pat, 2026-01-10) and s3 (Ann, 2027-03-12)"
  expect outcome(given).requests.is_empty()
}

test "a request's data doesn't say who signed a paper that wasn't enough, though the roster does" {
  given = with_pat(unchanged([filed("s1", "Pat", "2027-03-12", yes("L2", ["zoo"]))]))
  expect kims_line(given) == "AWAITING  Kim: needs an answer from Ann or Bob"
  expect not printed("REQUEST", given).any(line => line.contains("Pat"))

  encoded = json.parse(json.encode(outcome(given)))
  expect encoded.at("rosters").item(0).at("entries").item(0).at("status").at("not_enough").json()
    == `[{"source":{"paper":"s1","signer":"Pat","signed":"2027-03-12"},`
      + `"why":{"type":"not_authorized"}}]`
  expect encoded.at("requests").json()
    == `[{"family":"Lee","questions":[{"pupil":"Kim","activity":"zoo",`
      + `"ask":{"any_of":["Ann","Bob"]},"not_enough":[{"source":{"paper":"s1",`
      + `"signed":"2027-03-12"},"why":{"type":"not_authorized"}}],"has_earlier_refusal":false}]}]`
}

test "a guardian whose authority starts tomorrow isn't said to be missing from the record" {
  var given = unchanged([])
  given.pupils[0].signers = [Signer { name: "Ann", authority: [Authority { from: march(20) }] }]
  words = "needs an authorized signer, and nobody on record may consent to this today"
  expect kims_line(given) == "AWAITING  Kim: {words}"
  expect printed("REQUEST", given).last() == "This {words}."
}

test "a yes and a no to the same unknown activity are one mistake" {
  slip = filed("s1", "Bob", "2027-03-12", :slip(Slip { plan: "L2", yes: ["zo"], no: ["zo"] }))
  expect outcome(unchanged([slip])) fails BadRecords {
    mistakes: [Mistake { place: :paper("Kim", "s1"), fault: :unknown_activity("zo") }],
  }
}

test "a no only gets a notice if the activity moves to before its signer's authority begins" {
  var given = unchanged([y1(), n1(:activities(["zoo"]), until: march(20))])
  given.pupils[0].signers[0].authority = [Authority { from: march(20) }]
  expect kims_line(given).starts_with("REFUSED")

  given.trip.current.activities[0].date = march(19)
  expect kims_line(given) == "cleared   Kim: y1 (Bob, 2026-09-01)"
  expect printed("ANSWERS THAT HAD NO EFFECT", given)
    == ["Kim: n1 (Ann, 2027-03-02) says no to zoo, but its signer had no authority"]
}
