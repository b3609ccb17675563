import ./piles { all_sound }
import ./pupils { Refusal, Scope }
import ./samples { march, no, paper, park, pool, pupil_with, refusal, trip_with, withdrawal, yes }

fn noticed(take papers: List<Paper>) -> List<Reason> {
  about(trip_with([park()]), all_sound(pupil_with(papers))).map(notice => notice.why)
}

fn no_authority_for_park() -> Reason {
  :refused_without_authority(Ignored { activities: ["park"] })
}

test "a refusal without authority is pointed out" {
  says = each(refusal(:everything), no("first", ["park"]))
  expect noticed([paper("Eve", 2, says)]) == [no_authority_for_park()]
  expect noticed([paper("Bob", 2, says)]).is_empty()
}

test "a no to an activity that has left the plan is pointed out, and a yes isn't" {
  expect noticed([paper("Bob", 2, each(refusal(:activities(["pool"])), no("first", ["pool"])))])
    == [:refused_dropped_activity(Dropped { activity: "pool" })]
  expect noticed([paper("Bob", 2, yes("first", ["pool"]))]).is_empty()
}

test "a withdrawal that doesn't count is pointed out" {
  expect noticed([paper("Bob", 2, refusal(:everything)), paper("Ann", 3, withdrawal("Bob2"))])
    == [:withdrew_without_right]
}

test "a refusal that has been withdrawn needs no notice" {
  note = paper("Bob", 2, refusal(:activities(["pool"])))
  expect noticed([note, paper("Bob", 3, withdrawal("Bob2"))]).is_empty()
}

test "a paper gets a notice for each way in which it had no effect" {
  expect noticed([paper("Eve", 2, no("first", ["park", "pool"]))])
    == [no_authority_for_park(), :refused_dropped_activity(Dropped { activity: "pool" })]
}

test "a dropped activity that's named twice gets one notice" {
  expect noticed([paper("Bob", 2, no("first", ["pool", "park", "pool"]))])
    == [:refused_dropped_activity(Dropped { activity: "pool" })]
}

test "one notice names each activity that a note would still cover, but for its last day" {
  (of, activities) = each(
    (Scope.everything, "park pool"),
    (:kinds(["walk"]), "park"),  // The pool wasn't a walk before.
    (:kinds(["coach"]), "pool"),
    (:kinds(["swimming"]), ""),  // The pool no longer involves swimming.
  )

  trip = trip_with([
    Activity { ..park(), date: march(21) },
    Activity { ..pool(), kinds: ["coach", "walk"], date: march(22) },
    Activity { ..park(), id: "zoo", date: march(21) },
  ])

  note = paper("Bob", 2, :refusal(Refusal { of, until: march(20) }))
  ignored = Ignored { activities: activities.words().map(id => Text(id)) }
  expect about(trip, all_sound(pupil_with([note]))).map(notice => notice.why)
    == if activities.is_empty() { [] } else { [:ended_before_new_date(ignored)] }
}
