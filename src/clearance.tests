import ./plans { Name }
import ./pupils { Paper }
import ./requests { FellShort, Mention, Question }
import ./samples { march, paper, park, pool, pupil_with, refusal, trip_with, yearly, yes }

fn child(take id: Name, take family: Name, take papers: List<Paper>) -> Pupil {
  Pupil { ..pupil_with(papers), id, family }
}

fn small_class() -> Records {
  Records {
    trip: trip_with([park(), pool()]),
    pupils: [
      child("Kim", "Lee", [paper("Bob", 2, refusal(:kinds(["swimming"])))]),
      child("Max", "Roy", [paper("Ann", 2, yes("first", ["park", "pool"]))]),
      child("Noa", "Fox", [paper("Ann", 2, refusal(:everything))]),
      child("Ola", "Lee", [paper("Ann", 2, yearly(["walk"]))]),
      child("Pip", "Day", [paper("Ann", 2, yes("first", ["pool"]))]),
    ],
  }
}

fn Roster.summary(self) -> Text {
  entries = @entries.map(entry => match entry.status {
    :cleared(_) => "{entry.pupil} cleared"
    :refused(_) => "{entry.pupil} refused"
    :awaiting(_) => "{entry.pupil} awaiting"
  })

  "{@activity.id}: {entries.join(", ")}"
}

test "each activity has a roster with every pupil on it" {
  expect clear(small_class(), march(19)).rosters.map(each_roster => each_roster.summary()) == [
    "park: Kim awaiting, Max cleared, Noa refused, Ola cleared, Pip awaiting",
    "pool: Kim refused, Max cleared, Noa refused, Ola awaiting, Pip cleared",
  ]
}

test "whoever isn't cleared needs an alternative" {
  expect clear(small_class(), march(19)).alternatives == [
    Alternative { pupil: "Kim", refused: ["pool"], awaiting: ["park"] },
    Alternative { pupil: "Noa", refused: ["park", "pool"], awaiting: [] },
    Alternative { pupil: "Ola", refused: [], awaiting: ["pool"] },
    Alternative { pupil: "Pip", refused: [], awaiting: ["park"] },
  ]
}

test "a trip may have no pupils, or no activities" {
  nobody = clear(Records { ..small_class(), pupils: [] }, march(19))
  expect nobody.rosters.map(each_roster => each_roster.entries.size) == [0, 0]

  nothing = clear(Records { ..small_class(), trip: trip_with([]) }, march(19))
  expect nothing.rosters.is_empty() and nothing.alternatives.is_empty()
}

test "nothing is decided from records with a mistake" {
  var records = small_class()
  records.pupils.push(child("Kim", "Day", []))
  expect clear(records, march(19)) fails BadRecords {
    mistakes: [Mistake { place: :trip, fault: :repeated("Kim") }],
  }
}

test "siblings share one request, and a family with nothing to answer gets none" {
  asked = clear(small_class(), march(19)).requests.map(request => {
    "{request.family}: {request.questions.map(q => "{q.pupil} {q.activity}").join(", ")}"
  })

  expect asked == ["Lee: Kim park, Ola pool", "Day: Pip park"]
}

test "a question says who may answer it, and why the papers on file aren't enough" {
  source = Mention { paper: "Ann2", signed: march(2) }
  expect clear(small_class(), march(19)).requests[0].questions[1] == Question {
    pupil: "Ola",
    activity: "pool",
    ask: :any_of(["Ann", "Bob"]),
    not_enough: [FellShort { source, why: :needs_slip }],
  }
}
