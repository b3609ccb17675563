import ./piles { all_sound }
import ./pupils { Refusal }
import ./samples {
  march, no, paper, park, pool, pupil_with, refusal, trip_with, with_detail, withdrawal, yearly,
  yes,
}

fn stands_against(planned: Activity, take papers: List<Paper>) -> Bool {
  not standing(trip_with([planned]), all_sound(pupil_with(papers)), planned).is_empty()
}

test "a refusal applies to everything, to any one kind, or to what it names" {
  expect stands_against(pool(), [paper("Bob", 2, refusal(:everything))])

  says = each(refusal(:kinds(["swimming"])), refusal(:activities(["pool"])), no("first", ["pool"]))
  expect stands_against(pool(), [paper("Bob", 2, says)])
  expect not stands_against(park(), [paper("Bob", 2, says)])
}

test "a refusal with an end includes its last day" {
  last = each(19, 20)
  note = paper("Bob", 2, :refusal(Refusal { of: :everything, until: march(last) }))
  expect stands_against(park(), [note]) == (last == 20)
}

test "a note follows an activity that it names, if its end reaches the date in any plan" {
  (of, last) = (each(Scope.activities(["park"]), :kinds(["walk"]), :everything), each(18, 19))
  planned = Activity { ..park(), date: march(25) }
  var trip = trip_with([planned])
  trip.earlier.push(trip_with([Activity { ..park(), date: march(19) }]).current)
  trip.current.id = "third"

  note = paper("Bob", 2, :refusal(Refusal { of, until: march(last) }))
  expect standing(trip, all_sound(pupil_with([note])), planned).is_empty()
    != (of is :activities(_) and last == 19)
  expect standing(trip, all_sound(pupil_with([note, paper("Bob", 3, withdrawal("Bob2"))])), planned)
    .is_empty()
}

test "a no outlasts a change of plan" {
  moved = with_detail(park(), "place", "Oak Wood")
  expect stands_against(moved, [paper("Bob", 2, no("first", ["park"]))])
}

test "a refusal needs authority at some time between its signing and the activity" {
  expect stands_against(pool(), [paper("Cat", each(4, 5, 12), refusal(:everything))])
  expect stands_against(pool(), [paper("Dan", 2, refusal(:everything))])
  expect not stands_against(pool(), [paper(each("Cat", "Eve"), 13, refusal(:everything))])

  early = Activity { ..pool(), date: march(4) }
  expect not stands_against(early, [paper("Cat", 3, refusal(:everything))])
}

test "no consent from another guardian ends a refusal" {
  given = paper("Ann", each(2, 3, 4), each(yearly(["walk"]), yes("first", ["park"])))
  expect stands_against(park(), [paper("Bob", 3, refusal(:everything)), given])
}

test "a signer's own slip makes an exception only if it's later, and only for what it names" {
  day = each(2, 3, 4)
  papers = [paper("Bob", day, yes("first", ["park"])), paper("Bob", 3, refusal(:everything))]
  expect stands_against(park(), papers) == (day <= 3)
  expect stands_against(pool(), papers)
}

test "a signer's own yearly consent doesn't end their refusal" {
  papers = [paper("Bob", 3, refusal(:kinds(["walk"]))), paper("Bob", 4, yearly(["walk"]))]
  expect stands_against(park(), papers)
}

test "an exception lapses with the slip that made it" {
  papers = [paper("Bob", 3, refusal(:everything)), paper("Bob", 4, yes("first", ["park"]))]
  expect stands_against(with_detail(park(), "place", "Oak Wood"), papers)
}

test "a slip needs some authority to end its signer's own no, and enough to end another's" {
  note = paper("Cat", 6, refusal(:everything))
  expect stands_against(pool(), [note, paper(each("Cat", "Dan"), 13, yes("first", ["pool"]))])

  limited = [paper("Dan", 3, no("first", ["pool"])), paper("Dan", 4, yes("first", ["pool"]))]
  expect not stands_against(pool(), limited)
  expect stands_against(with_detail(pool(), "depth", "3m"), limited)
}

test "a former guardian's refusal stands until a slip that's signed after they left" {
  note = paper("Cat", 6, refusal(:everything))
  expect stands_against(park(), [note, paper("Ann", 12, yes("first", ["park"]))])
  expect stands_against(park(), [note, paper("Ann", 13, yearly(["walk"]))])
  expect stands_against(park(), [note, paper("Eve", 13, yes("first", ["park"]))])
  expect not stands_against(park(), [note, paper("Ann", 13, yes("first", ["park"]))])
}

test "only its own signer can withdraw a refusal, while they have authority" {
  note = paper("Cat", 6, refusal(:everything))
  expect not stands_against(park(), [note, paper("Cat", each(6, 12), withdrawal("Cat6"))])
  expect stands_against(park(), [note, paper("Cat", each(5, 13), withdrawal("Cat6"))])
  expect stands_against(park(), [note, paper("Ann", 7, withdrawal("Cat6"))])
  expect stands_against(park(), [note, paper("Cat", 7, withdrawal("Cat5"))])
}
