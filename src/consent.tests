import ./changes { ChangedDetail }
import ./piles { all_sound }
import ./plans { Plan }
import ./samples { march, paper, park, pool, pupil_with, trip_with, with_detail, yearly, yes }

fn weight(given: Paper, planned: Activity) -> Weight {
  weigh(trip_with([planned]), all_sound(pupil_with([given])), given, planned)
}

test "a slip clears what it says yes to, and nothing else" {
  slip = paper("Ann", 2, yes("first", ["park"]))
  expect weight(slip, park()) == :valid
  expect weight(slip, pool()) == :short(:left_blank)
  expect weight(slip, Activity { ..park(), id: "zoo" }) == :short(:not_told)
}

test "authority is judged on the day of signing, and includes its first and last days" {
  says = each(yes("first", ["park"]), yearly(["walk"]))
  expect weight(paper("Cat", each(5, 12), says), park()) == :valid
  expect weight(paper("Cat", each(4, 13), says), park()) == :short(:not_authorized)
}

test "someone with no authority, or who isn't on the record, can't consent" {
  expect weight(paper(each("Eve", "Zed", "ann"), 2, yes("first", ["park"])), park())
    == :short(:not_authorized)
}

test "a limited authority has to cover every kind" {
  slip = paper("Dan", 11, yes("second", ["park"]))
  expect weight(slip, park()) == :valid
  expect weight(slip, Activity { ..park(), kinds: ["walk", "coach"] }) == :short(:not_authorized)
}

test "a slip is judged by the plan that it answers, whenever it was signed" {
  moved = with_detail(park(), "place", "Oak Wood")
  change = ChangedDetail { name: "place", was: "Elm Park", now: "Oak Wood" }
  expect weight(paper("Ann", each(2, 11), yes("first", ["park"])), moved)
    == :short(:outdated(Outdated { changes: [:detail(change)] }))
  expect weight(paper("Ann", 11, yes("second", ["park"])), moved) == :valid
}

test "small changes add up" {
  planned = with_detail(park(), "cost", "8.00")
  var trip = trip_with([planned])
  trip.earlier.push(Plan {
    id: "between",
    issued: march(5),
    activities: [with_detail(park(), "cost", "6.50")],
  })

  pupil = pupil_with([])
  expect weigh(trip, all_sound(pupil), paper("Ann", 6, yes("between", ["park"])), planned) == :valid
  expect weigh(trip, all_sound(pupil), paper("Ann", 2, yes("first", ["park"])), planned)
    is :short(:outdated(_))
}

test "a yearly consent has to cover the day and every kind" {
  expect weight(paper("Ann", 2, yearly(["walk"], 20, 20)), park()) == :valid
  expect weight(paper("Ann", 2, each(yearly(["walk"], 1, 19), yearly(["walk"], 21, 31))), park())
    == :short(:other_dates)
  expect weight(paper("Ann", 2, yearly(["walk"])), Activity { ..park(), kinds: ["walk", "coach"] })
    == :short(:other_kinds)
}

test "a yearly consent won't do where the school wants a slip" {
  expect weight(paper("Ann", 2, yearly(["coach", "swimming"])), pool()) == :short(:needs_slip)
}
