import ./changes { Change, ChangedDetail }
import ./piles { all_sound }
import ./pupils { Refusal, Slip }
import ./samples {
  march, no, paper, park, pool, pupil_with, refusal, trip_with, with_detail, withdrawal, yearly,
  yes,
}

fn status(planned: Activity, take papers: List<Paper>, today: Int = 19) -> Status {
  decide(trip_with([planned]), all_sound(pupil_with(papers)), planned, march(today)).status
}

fn from(signer: Str, day: Int) -> Source {
  Source { paper: "{signer}{day}", signer, signed: march(day) }
}

fn moved_park() -> Activity { with_detail(park(), "place", "Oak Wood") }

fn new_place() -> Change {
  :detail(ChangedDetail { name: "place", was: "Elm Park", now: "Oak Wood" })
}

test "one guardian's yes is enough" {
  papers = [paper("Ann", 2, each(yearly(["walk"]), yes("first", ["park"])))]
  expect status(park(), papers) == :cleared(Cleared { by: [from("Ann", 2)] })
}

test "with no papers, anyone who may consent today is asked" {
  expect status(park(), [])
    == :awaiting(Awaiting { ask: :any_of(["Ann", "Bob", "Dan"]), not_enough: [] })
  expect status(pool(), [], today: 12)
    == :awaiting(Awaiting { ask: :any_of(["Ann", "Bob", "Cat"]), not_enough: [] })
}

test "an awaited answer says why each paper isn't enough" {
  papers = [paper("Eve", 2, yes("first", ["pool"])), paper("Ann", 3, yearly(["walk"]))]
  not_enough = [
    NotEnough { source: from("Eve", 2), why: :not_authorized },
    NotEnough { source: from("Ann", 3), why: :needs_slip },
  ]

  expect status(pool(), papers) == :awaiting(Awaiting { ask: :any_of(["Ann", "Bob"]), not_enough })
}

test "a refusal shows the consents that it outweighs" {
  papers = [paper("Bob", 2, refusal(:kinds(["walk"]))), paper("Ann", 3, yearly(["walk"]))]
  expect status(park(), papers)
    == :refused(Refused { by: [from("Bob", 2)], despite: [from("Ann", 3)] })
}

test "a refusal cites every no that stands, even one that's open to question" {
  papers = [
    paper("Bob", 2, no("first", ["park"])),
    paper("Bob", 3, yes("first", ["park"])),
    paper("Eve", 4, refusal(:everything)),
    paper("Ann", 5, refusal(:everything)),
  ]

  expect status(moved_park(), papers)
    == :refused(Refused { by: [from("Bob", 2), from("Ann", 5)], despite: [] })
}

test "a slip with both boxes ticked is a refusal" {
  both = paper("Ann", 2, :slip(Slip { plan: "first", yes: ["park"], no: ["park"] }))
  expect status(each(park(), moved_park()), [both]) is :refused(_)
}

test "withdrawing a refusal isn't a yes, but lets one count" {
  papers: List<Paper> = [paper("Bob", 3, refusal(:everything)), paper("Bob", 4, withdrawal("Bob3"))]
  expect status(park(), papers) is :awaiting(_)
  expect status(park(), papers + [paper("Ann", 2, yearly(["walk"]))]) is :cleared(_)
}

test "a yearly consent still clears a pupil whose slip is outdated" {
  papers = [paper("Ann", 2, yes("first", ["park"])), paper("Ann", 3, yearly(["walk"]))]
  expect status(moved_park(), papers) == :cleared(Cleared { by: [from("Ann", 3)] })
}

test "a guardian who said no and then yes is asked again when the plan changes" {
  papers = [
    paper("Bob", 2, no("first", ["park"])),
    paper("Bob", 3, yes("first", ["park"])),
    paper("Ann", 11, each(yearly(["walk"]), yes("second", ["park"]))),
  ]

  expect status(park(), papers) is :cleared(_)
  expect status(moved_park(), papers) is :awaiting(waiting) and waiting.ask == :each_of(["Bob"])
}

test "a question isn't reopened while another refusal stands, or for someone who has left" {
  changed_mind: List<Paper> = [
    paper("Cat", 6, no("first", ["park"])),
    paper("Cat", 7, yes("first", ["park"])),
  ]

  expect status(moved_park(), changed_mind, today: 12) is :awaiting(_)
  expect status(moved_park(), changed_mind, today: 13) == :awaiting(Awaiting {
    ask: :any_of(["Ann", "Bob", "Dan"]),
    not_enough: [
      NotEnough { source: from("Cat", 6), why: :left_blank },
      NotEnough {
        source: from("Cat", 7),
        why: :outdated(consent.Outdated { changes: [new_place()] }),
      },
    ],
    earlier_refusals: [from("Cat", 6)],
  })

  expect status(moved_park(), changed_mind + [paper("Ann", 2, refusal(:everything))], today: 12)
    is :refused(_)
}

test "a yes to something that the refusal didn't cover doesn't reopen it" {
  papers = [paper("Bob", 2, refusal(:kinds(["swimming"]))), paper("Bob", 3, yes("first", ["park"]))]
  expect status(Activity { ..park(), kinds: ["walk", "swimming"] }, papers) is :refused(_)
}

test "an activity that moves onto a refused day is refused, even within the school's leeway" {
  of = each(pupils.Scope.everything, :activities(["park"]))
  away = pupils.Statement.refusal(Refusal { of, until: march(19) })
  pupil = pupil_with([paper("Bob", 2, away), paper("Bob", 3, yes("first", ["park"]))])
  earlier = Activity { ..park(), date: march(19) }
  var trip = trip_with([earlier])
  trip.rules.date_leeway_days = 1
  expect decide(trip, all_sound(pupil), earlier, march(18)).status is :refused(_)
}

test "a former carer's no is put to everyone who may consent, and not just whoever overruled it" {
  papers = [paper("Cat", 6, refusal(:everything)), paper("Ann", 13, yes("first", ["park"]))]
  expect status(moved_park(), papers) is :awaiting(waiting)
    and waiting.ask == :any_of(["Ann", "Bob", "Dan"])
}

test "nobody is asked to answer a former carer's no if another's answer will settle it too" {
  papers: List<Paper> = [
    paper("Cat", 6, refusal(:everything)),
    paper("Bob", 2, no("first", ["park"])),
    paper("Ann", 13, yes("first", ["park"])),
    paper("Bob", 14, yes("first", ["park"])),
  ]

  expect status(moved_park(), papers + [paper("Bob", 19, yes("second", ["park"]))]) is :cleared(_)
  expect status(moved_park(), each(papers, papers.reversed())) is :awaiting(waiting)
    and waiting.ask == :each_of(["Bob"])
    and waiting.earlier_refusals == [from("Cat", 6)]
}

test "a guardian who has to answer for their own no also settles a former carer's" {
  papers: List<Paper> = [
    paper("Bob", 2, no("first", ["park"])),
    paper("Bob", 3, yes("first", ["park"])),
    paper("Cat", 6, refusal(:everything)),
    paper("Cat", 7, no("first", ["park"])),
  ]

  expect status(moved_park(), papers) is :awaiting(waiting)
    and waiting.ask == :each_of(["Bob"])
    and waiting.earlier_refusals == [from("Cat", 6), from("Cat", 7)]
}

test "someone whose authority resumes later isn't a former carer" {
  var pupil = pupil_with([paper("Cat", 6, refusal(:everything))])
  pupil.signers[2].authority.push(pupils.Authority { from: march(30) })
  expect decide(trip_with([park()]), all_sound(pupil), park(), march(19)).status is :refused(_)
}

test "a carer who may only agree to walks can take back their own no to swimming" {
  said_no = paper("Dan", 2, each(no("first", ["pool"]), refusal(:kinds(["swimming"]))))
  changed_mind: List<Paper> = [said_no, paper("Dan", 11, yes("second", ["pool"]))]
  expect status(pool(), changed_mind + [paper("Ann", 12, yes("second", ["pool"]))])
    == :cleared(Cleared { by: [from("Ann", 12)] })

  // Dan's yes ends his objection, but isn't a consent.
  expect status(pool(), changed_mind) is :awaiting(waiting)
    and waiting.ask == :any_of(["Ann", "Bob"])
}
