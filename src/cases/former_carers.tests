// A former carer's no, which a guardian's slip can end.
import json
import ../pupils { Paper }
import ../samples { no, refusal, yes }
import ./zoo {
  Case, back_moved_to, back_too_late, conditional_slip, date, filed, kims_line, outcome, plain_yes,
  postponed_to, printed, reasons, unchanged, y1,
}

fn with_pat(take given: Case) -> Case { given.with_former_carer(until: date("2026-06-30")) }

fn pats_note() -> Paper { filed("n2", "Pat", "2026-01-10", refusal(:everything)) }

test "a former carer's no leaves the pupil awaiting a slip, and the family is asked for one" {
  given = with_pat(unchanged([y1(), pats_note()]))
  expect kims_line(given)
    == "AWAITING  Kim: needs an answer from Ann or Bob, "
      + "after a former carer's no in n2 (Pat, 2026-01-10)"
  expect printed("NEEDING AN ALTERNATIVE", given) == ["Kim: zoo unless an answer comes"]
  expect printed("REQUEST", given) == [
    "Please answer yes or no for Zoo day, as planned in L2.",
    "May Kim take part in zoo on 2027-03-20 (visit)?",
    "An earlier refusal is on file, so this needs a new slip.",
    "This needs an answer from Ann or Bob.",
  ]

  encoded = json.parse(json.encode(outcome(given)))
  expect encoded.at("rosters").item(0).at("entries").item(0).at("status").json()
    == `{"type":"awaiting","ask":{"any_of":["Ann","Bob"]},"not_enough":[],`
      + `"earlier_refusals":[{"paper":"n2","signer":"Pat","signed":"2026-01-10"}]}`
  expect encoded.at("requests").json()
    == `[{"family":"Lee","questions":[{"pupil":"Kim","activity":"zoo",`
      + `"ask":{"any_of":["Ann","Bob"]},"not_enough":[],"has_earlier_refusal":true}]}]`
}

test "a present guardian's slip ends a former carer's no" {
  slip = filed("s1", "Ann", "2027-03-19", yes("L2", ["zoo"]))
  expect kims_line(with_pat(unchanged([y1(), pats_note(), slip])))
    == "cleared   Kim: y1 (Bob, 2026-09-01) and s1 (Ann, 2027-03-19)"
}

test "a former carer's no leaves the pupil refused if nobody may consent" {
  var given = with_pat(unchanged([pats_note()]))
  given.pupils[0].signers.retain(signer => signer.name == "Pat")
  expect kims_line(given) == "REFUSED   Kim: n2 (Pat, 2026-01-10)"
  expect outcome(given).requests.is_empty()
}

fn outdated_slips_over_pats_note() -> List<Paper> {
  [
    pats_note(),
    filed("s1", "Ann", "2027-03-03", yes("L1", ["zoo"])),
    filed("s2", "Bob", "2027-03-04", yes("L1", ["zoo"])),
  ]
}

test "any guardian is asked about a former carer's no, whatever the order of the pile" {
  var papers = outdated_slips_over_pats_note()
  papers.swap(0, each(0..3))
  papers.swap(1, each(1..3))
  expect kims_line(with_pat(postponed_to(21, papers)))
    == "AWAITING  Kim: needs an answer from Ann or Bob, "
      + "after a former carer's no in n2 (Pat, 2026-01-10)"
}

test "a former carer's no isn't asked about while a guardian's no leaves the pupil refused" {
  said_no = filed("s3", "Ann", "2027-03-12", no("L2", ["zoo"]))
  given = with_pat(postponed_to(21, outdated_slips_over_pats_note() + [said_no]))
  expect kims_line(given) == "REFUSED   Kim: n2 (Pat, 2026-01-10) and s3 (Ann, 2027-03-12)"
  expect outcome(given).requests.is_empty()
}

test "a former carer's unmet condition is a former carer's no" {
  papers: List<Paper> = [y1(), conditional_slip("Pat")]
  given = back_moved_to("15:20", papers)
  expect kims_line(given)
    == "AWAITING  Kim: needs an answer from Ann or Bob, "
      + "after a former carer's no in s1 (Pat, 2027-03-03); s1 (Pat, 2027-03-03) {back_too_late}"
  expect reasons(given) == [
    `The paper signed on 2027-03-03 says yes only if back is by 15:10 (now "15:20").`,
    "An earlier refusal is on file, so this needs a new slip.",
    "This needs an answer from Ann or Bob.",
  ]

  expect not json.parse(json.encode(outcome(given))).at("requests").json().contains("Pat")
  expect kims_line(back_moved_to("15:20", papers + [plain_yes("Bob", 6, "L1")]))
    == "cleared   Kim: y1 (Bob, 2026-09-01) and Bob6 (Bob, 2027-03-06)"
}
