import ./conditions { Limits }
import ./plans { Activity }
import ./pupils { Authority, Refusal, Signer, Statement }
import ./samples {
  at_most, march, no, paper, park, pupil_with, refusal, trip_with, withdrawal, yearly, yes,
}

fn messages(trip: Trip, roll: [Pupil]) -> List<Text> {
  find(trip, roll, march(19)).map(mistake => mistake.message())
}

fn faults(take papers: List<Paper>) -> List<Fault> {
  find(trip_with([park()]), [pupil_with(papers)], march(19)).map(mistake => mistake.fault)
}

test "sound records have no mistakes, even with a stranger's yes or a dropped activity" {
  papers: List<Paper> = [
    paper("Zed", 1, yes("first", ["park", "pool"])),
    paper("Ann", 19, yearly(["walk"], 1, 19)),
    paper("Eve", 3, refusal(:activities(["pool"]))),
    paper("Bob", 3, withdrawal("Eve3")),
  ]

  expect faults(papers).is_empty()
}

test "a misspelled refusal is never passed over" {
  expect faults([paper("Bob", 2, refusal(:kinds(["swiming"])))]) == [:unknown_kind("swiming")]
  expect faults([paper("Bob", 2, each(refusal(:activities(["Park"])), no("first", ["Park"])))])
    == [:unknown_activity("Park")]
  expect faults([paper("Bobby", 2, each(refusal(:everything), no("first", ["park"])))])
    == [:unknown_refuser("Bobby")]
}

test "a consent has to name things that exist" {
  expect faults([paper("Ann", 2, yes("third", ["park"]))]) == [:unknown_plan("third")]
  expect faults([paper("Ann", 11, yes("second", ["pool"]))]) == [:unknown_activity("pool")]
  expect faults([paper("Ann", 2, yearly(["hike"]))]) == [:unknown_kind("hike")]
}

test "a paper's dates have to be possible" {
  expect faults([paper("Ann", 20, yes("first", ["park"]))]) == [:after_today]
  expect faults([paper("Ann", 9, yes("second", ["park"]))]) == [:before_its_plan]

  ended = each(yearly(["walk"], 1, 4), :refusal(Refusal { of: :everything, until: march(4) }))
  expect faults([paper("Ann", 5, ended)]) == [:ends_before_signing]
}

test "a withdrawal has to follow a refusal note" {
  withdrawn = paper("Bob", 3, withdrawal("Bob4"))
  expect faults([withdrawn, paper("Bob", 4, no("first", ["park"]))]) == [:unknown_refusal("Bob4")]
  expect faults([withdrawn, paper("Bob", 4, refusal(:everything))]) == [:before_its_refusal]
}

test "every mistake is reported, with its place" {
  var trip = trip_with([park(), Activity { ..park(), kinds: ["hike"] }])
  trip.earlier.push(Plan { id: "first", issued: march(20), activities: [] })

  var pupil = pupil_with([paper("Ann", 2, yearly(["walk"])), paper("Ann", 2, yes("third", []))])
  pupil.signers.push(Signer { name: "Bob", authority: [Authority { from: march(1), only: ["x"] }] })

  expect messages(trip, [pupil, pupil_with([])]) == [
    `the trip: "first" is listed more than once`,
    "plan first: it's dated after today",
    "plan first: it was issued after the current plan",
    `plan second: "park" is listed more than once`,
    `plan second: the school's rules have no kind "hike"`,
    `the trip: "Kim" is listed more than once`,
    `pupil Kim: "Bob" is listed more than once`,
    `pupil Kim: "Ann2" is listed more than once`,
    `pupil Kim: the school's rules have no kind "x"`,
    `pupil Kim, paper Ann2: there's no plan "third"`,
  ]
}

test "each mistake in a paper is explained" {
  papers = [
    paper("Ann", 2, no("first", ["zoo"])),
    paper("Zed", 3, refusal(:everything)),
    paper("Ann", 4, withdrawal("Ann2")),
    paper("Ann", 9, yes("second", ["park"])),
    paper("Bob", 2, withdrawal("Zed3")),
    paper("Bob", 5, yearly(["walk"], 1, 4)),
  ]

  expect messages(trip_with([park()]), [pupil_with(papers)]) == [
    `pupil Kim, paper Ann2: "zoo" isn't an activity in a plan that it could answer`,
    `pupil Kim, paper Zed3: it says no, but "Zed" isn't among the pupil's signers`,
    `pupil Kim, paper Ann4: the pupil has no refusal note "Ann2"`,
    "pupil Kim, paper Ann9: it was signed before its plan was issued",
    "pupil Kim, paper Bob2: it was signed before the refusal that it withdraws",
    "pupil Kim, paper Bob5: it ends before it was signed",
  ]
}

fn slip_with(take yes_to: List<Name>, limited: Str, limits: Limits) -> Statement {
  :slip(Slip { plan: "first", yes: yes_to, only_if: Map.of_pairs([(Text(limited), limits)]) })
}

test "a slip's conditions need its yes, and a signer who is on the record" {
  limits: Limits = Map.of_pairs([("cost", at_most(10.00))])
  expect faults([paper(each("Ann", "Eve"), 2, slip_with(["park"], "park", limits))]).is_empty()
  expect faults([paper("Ann", 2, slip_with(["pool"], "park", limits))])
    == [:conditions_without_yes("park")]
  expect faults([paper("Ann", 2, slip_with(["park"], "Park", limits))])
    == [:conditions_without_yes("Park")]
  expect faults([paper("Zed", 2, slip_with(["park"], "park", limits))])
    == [:conditions_from_stranger("Zed")]
}

test "an empty set of conditions is the same as none" {
  expect faults([paper("Zed", 2, slip_with([], "park", Map()))]).is_empty()
}
