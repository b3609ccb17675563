// Whom a request names, and which names are kept out of it.
import json
import ../plans { Name }
import ../pupils { Authority, Paper, Pupil, Signer }
import ../samples { march, yes }
import ./zoo {
  Case, awaiting_either, back_moved_to, conditional_slip, detail_changed, filed, kims_line, outcome,
  printed, reasons, s1, signer, slip_if_back_by, unchanged, y1,
}

test "a guardian whose authority starts tomorrow isn't said to be missing from the record" {
  var given = unchanged([])
  given.pupils[0].signers = [Signer { name: "Ann", authority: [Authority { from: march(20) }] }]
  words = "needs an authorized signer, and nobody on record may consent to this today"
  expect kims_line(given) == "AWAITING  Kim: {words}"
  expect printed("REQUEST", given).last() == "This {words}."
}

test "a request's data doesn't say who signed a paper that wasn't enough, though the roster does" {
  given = unchanged([filed("s1", "Pat", "2027-03-12", yes("L2", ["zoo"]))]).with_former_carer()
  expect kims_line(given) == "AWAITING  Kim: needs an answer from Ann or Bob"
  expect not printed("REQUEST", given).any(line => line.contains("Pat"))

  encoded = json.parse(json.encode(outcome(given)))
  expect encoded.at("rosters").item(0).at("entries").item(0).at("status").at("not_enough").json()
    == `[{"source":{"paper":"s1","signer":"Pat","signed":"2027-03-12"},`
      + `"why":{"type":"not_authorized"}}]`
  expect encoded.at("requests").json()
    == `[{"family":"Lee","questions":[{"pupil":"Kim","activity":"zoo",`
      + `"ask":{"any_of":["Ann","Bob"]},"not_enough":[{"source":{"paper":"s1",`
      + `"signed":"2027-03-12"},"why":{"type":"not_authorized"}}],"has_earlier_refusal":false}]}]`
}

fn only_if_driven_by(driver: Str, take signer: Name) -> Paper {
  var slip = slip_if_back_by("15:10", "L1")
  slip.only_if["zoo"]["driver"] = :exactly(driver)
  Paper { ..conditional_slip(signer), says: :slip(slip) }
}

test "a request withholds a condition that names a signer whom it doesn't ask" {
  back = each("15:00", "15:20")
  given = back_moved_to(back, [only_if_driven_by("Pat", "Pat")])
  others = if back == "15:20" { `back is by 15:10 (now "15:20") and ` } else { "" }
  expect reasons(given)[0]
    == "The paper signed on 2027-03-03 says yes only if {others}"
      + "a condition is met that isn't repeated here."

  sent = json.parse(json.encode(outcome(given))).at("requests").json()
  expect not sent.contains("Pat") and sent.contains(`"has_withheld_condition":true`)
  expect kims_line(given).ends_with(`driver is "Pat" (now not stated)`)
}

test "a request gives a condition that names someone whom it asks, or no signer" {
  driver = each("Ann", "Patel")
  expect reasons(back_moved_to("15:00", [only_if_driven_by(driver, "Pat")]))[0]
    == "The paper signed on 2027-03-03 says yes only if driver is \"{driver}\" (now not stated)."
}

fn only_if_taught_by(teacher: Str) -> Case {
  papers = [y1(Map.of_pairs([("teacher", :exactly(teacher))]))]
  detail_changed("teacher", "Mr Shah", "Mr Shah", papers)
}

test "only a whole name is found, and only an ASCII letter makes it part of a longer word" {
  (carer, withheld, given) = each(("Ana", "Anaïs", "Anais"), ("Pat Lund", "Pat Lund", "Pat"))
  expect kims_line(only_if_taught_by(each(withheld, given)).with_former_carer(carer))
    == awaiting_either
  expect reasons(only_if_taught_by(withheld).with_former_carer(carer))[0]
    == "The paper signed on 2026-09-01 says yes only if "
      + "a condition is met that isn't repeated here."
  expect reasons(only_if_taught_by(given).with_former_carer(carer))[0]
    == "The paper signed on 2026-09-01 says yes only if teacher is \"{given}\" (now \"Mr Shah\")."
}

test "the name of a sibling's signer isn't found" {
  var given = only_if_taught_by("Pat")
  signers = [signer("Ann"), signer("Pat", until: march(5))]
  given.pupils.push(Pupil { id: "Max", family: "Lee", signers, papers: [s1()] })
  expect printed("ROSTER", given)[1..] == [awaiting_either, "cleared   Max: s1 (Ann, 2027-03-03)"]
  expect reasons(given)[0]
    == `The paper signed on 2026-09-01 says yes only if teacher is "Pat" (now "Mr Shah").`
}
