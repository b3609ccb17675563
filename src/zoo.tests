// Whole cases, from the records to what's printed. They all have one pupil, Kim, and one activity,
// the zoo.
import json
import time { Date }
import ./clearance { BadRecords, Outcome, Records, clear }
import ./mistakes { Mistake }
import ./plans { Activity, Name, Plan, Rules, Trip }
import ./pupils { Authority, Paper, Pupil, Refusal, Scope, Signer, Slip, Statement, Yearly }
import ./report
import ./samples { march, no, refusal, withdrawal, yes }

fn date(text: Str) -> Date { Date.parse(text) else panic("a case's dates are real") }

fn letter(take id: Name, issued: Int, zoo_day: Int) -> Plan {
  zoo = Activity { id: "zoo", kinds: ["visit"], date: march(zoo_day) }
  Plan { id, issued: march(issued), activities: [zoo] }
}

// Ann and Bob are Kim's guardians, and Pat is a former carer.
fn records(take papers: List<Paper>, is_moved: Bool = false) -> Records {
  trip = Trip {
    name: "Zoo day",
    rules: Rules { kinds: Map.of_pairs([("visit", :yearly)]) },
    earlier: [letter("L1", 1, 20)],
    current: letter("L2", 10, if is_moved { 21 } else { 20 }),
  }

  from = date("2020-01-01")
  signers: List<Signer> = [
    Signer { name: "Ann", authority: [Authority { from }] },
    Signer { name: "Bob", authority: [Authority { from }] },
    Signer { name: "Pat", authority: [Authority { from, until: date("2026-06-30") }] },
  ]

  Records { trip, pupils: [Pupil { id: "Kim", family: "Lee", signers, papers }] }
}

fn moved(take papers: List<Paper>) -> Records { records(papers, is_moved: true) }

fn filed(take id: Name, take signer: Name, signed: Str, take says: Statement) -> Paper {
  Paper { id, signer, signed: date(signed), says }
}

fn yearly_consent() -> Paper {
  given = Yearly { kinds: ["visit"], from: date("2026-09-01"), until: date("2027-07-31") }
  filed("y1", "Ann", "2026-09-01", :yearly(given))
}

fn bobs_note(take of: Scope, until: Int) -> Paper {
  filed("n1", "Bob", "2027-03-02", :refusal(Refusal { of, until: march(until) }))
}

fn pats_note() -> Paper { filed("n2", "Pat", "2026-01-10", refusal(:everything)) }

fn outcome(given: Records) -> Outcome { clear(given, march(19)) }

// Returns the printed lines under each heading that starts with these words.
fn printed(heading: Str, given: Records) -> List<Text> {
  report.text(given.trip, outcome(given))
    .split_text("\n\n")
    .filter(part => part.starts_with(heading))
    .flat_map(part => part.lines()[1..].map(line => Text(line.trim())))
}

fn roster_line(given: Records) -> Text { printed("ROSTER", given)[1] }

test "a note that names an activity follows it past the note's last day" {
  given = moved([yearly_consent(), bobs_note(:activities(["zoo"]), until: 20)])
  expect roster_line(given) == "REFUSED   Kim: n1 (Bob, 2027-03-02), despite y1 (Ann, 2026-09-01)"
  expect outcome(given).requests.is_empty() and outcome(given).notices.is_empty()
}

test "a note that ended before the activity's date in every plan doesn't cover it" {
  given = moved([yearly_consent(), bobs_note(each(:activities(["zoo"]), :everything), until: 19)])
  expect roster_line(given) == "cleared   Kim: y1 (Ann, 2026-09-01)"
  expect outcome(given).notices.is_empty()
}

test "a note that followed an activity is ended by its signer's slip, and not by another's" {
  papers: List<Paper> = [yearly_consent(), bobs_note(:activities(["zoo"]), until: 20)]
  expect roster_line(moved(papers + [filed("s1", "Bob", "2027-03-12", yes("L2", ["zoo"]))]))
    == "cleared   Kim: y1 (Ann, 2026-09-01) and s1 (Bob, 2027-03-12)"
  expect roster_line(moved(papers + [filed("s1", "Ann", "2027-03-12", yes("L2", ["zoo"]))]))
    == "REFUSED   Kim: n1 (Bob, 2027-03-02), "
      + "despite y1 (Ann, 2026-09-01) and s1 (Ann, 2027-03-12)"
}

test "any other note stops at its last day, and gets a notice unless it's withdrawn" {
  papers: List<Paper> = [
    yearly_consent(),
    bobs_note(each(:everything, :kinds(["visit"])), until: 20),
  ]
  expect roster_line(moved(papers)) == "cleared   Kim: y1 (Ann, 2026-09-01)"
  expect printed("ANSWERS THAT HAD NO EFFECT", moved(papers))
    == ["Kim: n1 (Bob, 2027-03-02) covered zoo in an earlier plan, but ends before the new date"]

  withdrawn = moved(papers + [filed("w1", "Bob", "2027-03-05", withdrawal("n1"))])
  expect roster_line(withdrawn) == "cleared   Kim: y1 (Ann, 2026-09-01)"
  expect outcome(withdrawn).notices.is_empty()
}

test "a former carer's no leaves the pupil awaiting a slip, and the family is asked for one" {
  given = records([yearly_consent(), pats_note()])
  expect roster_line(given)
    == "AWAITING  Kim: needs an answer from Ann or Bob, "
      + "after a former carer's no in n2 (Pat, 2026-01-10)"
  expect printed("NEEDING AN ALTERNATIVE", given) == ["Kim: zoo unless an answer comes"]
  expect printed("REQUEST", given) == [
    "Please answer yes or no for Zoo day, as planned in L2.",
    "May Kim take part in zoo on 2027-03-20 (visit)?",
    "An earlier refusal is on file, so this needs a new slip.",
    "This needs an answer from Ann or Bob.",
  ]

  encoded = json.parse(json.encode(outcome(given)))
  expect encoded.at("rosters").item(0).at("entries").item(0).at("status").json()
    == `{"type":"awaiting","ask":{"any_of":["Ann","Bob"]},"not_enough":[],`
      + `"earlier_refusals":[{"paper":"n2","signer":"Pat","signed":"2026-01-10"}]}`
  expect encoded.at("requests").json()
    == `[{"family":"Lee","questions":[{"pupil":"Kim","activity":"zoo",`
      + `"ask":{"any_of":["Ann","Bob"]},"not_enough":[],"has_earlier_refusal":true}]}]`
}

test "a present guardian's slip ends a former carer's no" {
  slip = filed("s1", "Bob", "2027-03-19", yes("L2", ["zoo"]))
  expect roster_line(records([yearly_consent(), pats_note(), slip]))
    == "cleared   Kim: y1 (Ann, 2026-09-01) and s1 (Bob, 2027-03-19)"
}

test "a former carer's no leaves the pupil refused if nobody may consent" {
  var given = records([pats_note()])
  given.pupils[0].signers.retain(signer => signer.name == "Pat")
  expect roster_line(given) == "REFUSED   Kim: n2 (Pat, 2026-01-10)"
  expect outcome(given).requests.is_empty()
}

fn outdated_slips_over_pats_note() -> List<Paper> {
  [
    pats_note(),
    filed("s1", "Bob", "2027-03-03", yes("L1", ["zoo"])),
    filed("s2", "Ann", "2027-03-04", yes("L1", ["zoo"])),
  ]
}

test "any guardian is asked about a former carer's no, whatever the order of the pile" {
  var papers = outdated_slips_over_pats_note()
  papers.swap(0, each(0..3))
  papers.swap(1, each(1..3))
  expect roster_line(moved(papers))
    == "AWAITING  Kim: needs an answer from Ann or Bob, "
      + "after a former carer's no in n2 (Pat, 2026-01-10)"
}

test "a former carer's no isn't asked about while a guardian's no leaves the pupil refused" {
  said_no = filed("s3", "Bob", "2027-03-12", no("L2", ["zoo"]))
  given = moved(outdated_slips_over_pats_note() + [said_no])
  expect roster_line(given) == "REFUSED   Kim: n2 (Pat, 2026-01-10) and s3 (Bob, 2027-03-12)"
  expect outcome(given).requests.is_empty()
}

test "a request's data doesn't say who signed a paper that wasn't enough, though the roster does" {
  given = records([filed("s1", "Pat", "2027-03-12", yes("L2", ["zoo"]))])
  expect roster_line(given) == "AWAITING  Kim: needs an answer from Ann or Bob"
  expect not printed("REQUEST", given).any(line => line.contains("Pat"))

  encoded = json.parse(json.encode(outcome(given)))
  expect encoded.at("rosters").item(0).at("entries").item(0).at("status").at("not_enough").json()
    == `[{"source":{"paper":"s1","signer":"Pat","signed":"2027-03-12"},`
      + `"why":{"type":"not_authorized"}}]`
  expect encoded.at("requests").json()
    == `[{"family":"Lee","questions":[{"pupil":"Kim","activity":"zoo",`
      + `"ask":{"any_of":["Ann","Bob"]},"not_enough":[{"source":{"paper":"s1",`
      + `"signed":"2027-03-12"},"why":{"type":"not_authorized"}}],"has_earlier_refusal":false}]}]`
}

test "a guardian whose authority starts tomorrow isn't said to be missing from the record" {
  var given = records([])
  given.pupils[0].signers = [Signer { name: "Ann", authority: [Authority { from: march(20) }] }]
  words = "needs an authorized signer, and nobody on record may consent to this today"
  expect roster_line(given) == "AWAITING  Kim: {words}"
  expect printed("REQUEST", given).last() == "This {words}."
}

test "a yes and a no to the same unknown activity are one mistake" {
  slip = filed("s1", "Ann", "2027-03-12", :slip(Slip { plan: "L2", yes: ["zo"], no: ["zo"] }))
  expect outcome(records([slip])) fails BadRecords {
    mistakes: [Mistake { place: :paper("Kim", "s1"), fault: :unknown_activity("zo") }],
  }
}

test "a no only gets a notice if the activity moves to before its signer's authority begins" {
  var given = records([yearly_consent(), bobs_note(:activities(["zoo"]), until: 20)])
  given.pupils[0].signers[1].authority = [Authority { from: march(20) }]
  expect roster_line(given).starts_with("REFUSED")

  given.trip.current = letter("L2", 10, 19)
  expect roster_line(given) == "cleared   Kim: y1 (Ann, 2026-09-01)"
  expect printed("ANSWERS THAT HAD NO EFFECT", given)
    == ["Kim: n1 (Bob, 2027-03-02) says no to zoo, but its signer had no authority"]
}
