import ./conditions { Limits }
import ./piles { all_sound }
import ./plans { Name }
import ./samples {
  at_most, march, no, paper, park, pool, pupil_with, refusal, trip_with, withdrawal, yearly, yes,
}

// Returns the activities that a mistyped paper holds the pupil back from, beside these sound ones.
fn held_from(mistyped: Paper, take sound: List<Paper> = []) -> List<Text> {
  trip = trip_with([park(), pool()])
  pupil = pupil_with(sound)
  trip.current.activities
    .filter(activity => holds_back(trip, all_sound(pupil), mistyped, activity, march(19)))
    .map(activity => Text(activity.id))
}

fn note_until(take of: Scope, day: Int) -> Statement { :refusal(Refusal { of, until: march(day) }) }

// The park costs 5.00, and the pool has no cost.
fn yes_if_cheap(take agreed: Name, limited: Str, is_met: Bool = false) -> Statement {
  limits: Limits = Map.of_pairs([("cost", at_most(if is_met { 5.00 } else { 4.00 }))])
  :slip(Slip { plan: "first", yes: [agreed], only_if: Map.of_pairs([(Text(limited), limits)]) })
}

test "a mistyped paper with no refusal in it holds nobody back" {
  says = each(
    yes("third", ["prak"]),
    yearly(["wlak"]),
    withdrawal("n9"),
    yes_if_cheap("park", "park", is_met: true),
  )

  expect held_from(paper(each("Ann", "Zed"), 25, says)).is_empty()
}

test "a no holds for just what it names, whatever else is wrong with its paper" {
  mistyped = each(
    paper("Bob", 25, refusal(:kinds(["walk"]))),
    paper("Bob", 25, yes_if_cheap("park", "park")),
    paper("Bobb", 2, refusal(:activities(["park"]))),
    paper("Bobb", 2, yes_if_cheap("park", "park")),
    paper("Bob", 2, no("third", ["park"])),
    paper("Bob", 2, no("second", ["park"])),
    paper("Bob", 2, :slip(Slip { plan: "first", yes: ["pol"], no: ["park"] })),
    paper("Bob", 5, note_until(:kinds(["walk"]), 4)),
  )

  expect held_from(mistyped) == ["park"]
}

test "a no to something unknown holds for every activity, up to its last day" {
  says = each(
    refusal(:kinds(["swiming"])),
    refusal(:activities(["pol"])),
    no("first", ["pol"]),
    no("third", ["pol"]),
  )

  expect held_from(paper("Bob", 2, says)) == ["park", "pool"]
  expect held_from(paper("Bob", 2, note_until(:kinds(["swiming"]), 19))).is_empty()
}

test "conditions whose activity is in doubt hold for each one that doesn't meet them" {
  (agreed, limited) = each(("park", "prak"), ("prak", "prak"), ("park", "pool"))
  expect held_from(paper("Bob", 2, yes_if_cheap(agreed, limited))) == ["park", "pool"]
  expect held_from(paper("Bob", 2, yes_if_cheap(agreed, limited, is_met: true))) == ["pool"]
}

test "a misspelled no by name follows an activity that's postponed" {
  postponed = Activity { ..park(), date: march(21) }
  mistyped = paper("Bob", 2, note_until(:activities(["prak"]), 20))
  expect holds_back(
    trip_with([postponed]),
    all_sound(pupil_with([])),
    mistyped,
    postponed,
    march(19),
  )
}

test "a mistyped no needs authority, on some day that it could be from" {
  expect held_from(paper("Eve", each(2, 25), refusal(:kinds(["swiming"])))).is_empty()

  // Cat's authority ended on the 12th.
  expect held_from(paper("Cat", 13, refusal(:kinds(["swiming"])))).is_empty()
  expect held_from(paper("Cat", 25, no("first", ["park"]))) == ["park"]
  expect held_from(paper("Cat", 13, note_until(:kinds(["walk"]), 11))) == ["park"]
}

test "its signer's withdrawal or later slip ends a mistyped no, and another guardian's doesn't" {
  mistyped = paper("Bob", 5, each(refusal(:kinds(["swiming"])), note_until(:everything, 4)))
  expect held_from(mistyped, [paper("Bob", 6, withdrawal("Bob5"))]).is_empty()
  expect held_from(mistyped, [paper("Bob", 6, yes("first", ["park"]))]) == ["pool"]
  expect held_from(mistyped, [paper("Ann", 6, yes("first", ["park"]))]) == ["park", "pool"]
}

test "no slip is known to come after a no that may be today's, or anyone's" {
  mistyped = each(
    paper("Bob", 25, no("first", ["park"])),
    paper("Bob", 2, no("second", ["park"])),
    paper("Bobb", 2, no("first", ["park"])),
  )

  expect held_from(mistyped, [paper(each("Bob", "Bobb"), 19, yes("second", ["park"]))]) == ["park"]
}

test "a guardian's slip ends a former carer's misdated no, if it's from after their authority" {
  mistyped = paper("Cat", 25, no("first", ["park"]))
  expect held_from(mistyped, [paper("Ann", 12, yes("second", ["park"]))]) == ["park"]
  expect held_from(mistyped, [paper("Ann", 13, yes("second", ["park"]))]).is_empty()
}
