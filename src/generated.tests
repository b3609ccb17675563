// Tries the library on generated piles of papers. There are few signers, days and wordings, so
// that papers often tie and contradict each other.
import ./clearance { Alternative, Outcome, Question, Records, clear }
import ./decision { Status }
import ./pupils { Paper, Pupil, Statement }
import ./samples {
  march, no, paper, park, pool, pupil_with, refusal, trip_with, with_detail, withdrawal, yearly,
  yes,
}

table Adult | called: Str {
  ann       | "Ann"
  bob       | "Bob"
  cat       | "Cat"
  dan       | "Dan"
  eve       | "Eve"
}

// Cat's authority ends on the 12th.
type Day = Int where 10 <= it <= 14
const today = 14

type Wording = old_yes | new_yes | slip_no | yearly | no_to_all | no_swimming | taken_back
data Draft { adult: Adult, day: Day, wording: Wording }

// A withdrawal names the latest refusal note, or else becomes one.
fn statement(draft: Draft, before: [Paper]) -> Statement {
  match draft.wording {
    :old_yes => yes("first", ["park", "pool"])
    :new_yes => yes("second", ["park", "pool"])
    :slip_no => no("first", ["park"])
    :yearly => yearly(["walk", "coach", "swimming"])
    :no_to_all => refusal(:everything)
    :no_swimming => refusal(:kinds(["swimming"]))
    :taken_back => {
      note = before.last_where(each => each.says is :refusal(_) and each.signed <= march(draft.day))
      if note is some(found) { withdrawal(found.id) } else { refusal(:activities(["park"])) }
    }
  }
}

fn pile(drafts: [Draft]) -> List<Paper> {
  var papers = List<Paper>()
  for at, draft in drafts {
    says = statement(draft, papers)
    papers.push(Paper { id: "p{at}", signer: draft.adult.called, signed: march(draft.day), says })
  }

  papers
}

// The park has moved since the first plan, and the pool hasn't changed.
fn outcome_for(take roll: List<Pupil>) -> Outcome {
  trip = trip_with([with_detail(park(), "place", "Oak Wood"), pool()])
  clear(Records { trip, pupils: roll }, march(today))
}

fn statuses(take papers: List<Paper>) -> List<Status> {
  outcome_for([pupil_with(papers)]).rosters.map(roster => roster.entries[0].status)
}

fn word(status: Status) -> Text {
  match status {
    :cleared(_) => "cleared"
    :refused(_) => "refused"
    :awaiting(_) => "awaiting"
  }
}

fn with_yes_from(names: [Text], activity: Str, take papers: List<Paper>) -> List<Paper> {
  for name in names { papers.push(paper(name, today, yes("second", [activity]))) }
  papers
}

test "the order of the pile changes nobody's status" (drafts: List<Draft>) {
  papers = pile(drafts)
  expect statuses(papers).map(word) == statuses(papers.reversed()).map(word)
}

test "one more no never clears a child" (drafts: List<Draft>, adult: Adult, day: Day) {
  before = statuses(pile(drafts))
  after = statuses(pile(drafts + [Draft { adult, day, wording: :no_to_all }]))
  for at, status in after {
    expect status is not :cleared(_) or before[at] is :cleared(_)
  }
}

test "answering a request as it asks clears the child" (drafts: List<Draft>) {
  papers = pile(drafts)
  for at, status in statuses(papers) {
    :awaiting(waiting) = status else continue
    activity = ["park", "pool"][at]
    match waiting.ask {
      :any_of(names) => {
        expect not names.is_empty()
        for name in names {
          expect statuses(with_yes_from([name], activity, papers))[at] is :cleared(_)
        }
      }
      :each_of(names) => expect statuses(with_yes_from(names, activity, papers))[at] is :cleared(_)
    }
  }
}

test "the alternatives and the requests have just what the rosters call for" (
  children: List<(Bool, List<Draft>)>,
) {
  var roll = List<Pupil>()
  for at, (is_lee, drafts) in children {
    family = if is_lee { "Lee" } else { "Roy" }
    roll.push(Pupil { ..pupil_with(pile(drafts)), id: "child {at}", family })
  }

  outcome = outcome_for(roll)
  var alternatives = List<Alternative>(), asked = Map<Text, List<Question>>()
  for pupil in roll {
    var needed = Alternative { pupil: pupil.id, refused: [], awaiting: [] }
    for at, status in statuses(pupil.papers) {
      activity = ["park", "pool"][at]
      if status is :refused(_) { needed.refused.push(activity) }
      :awaiting(waiting) = status else continue
      needed.awaiting.push(activity)
      asked.get_or_insert(pupil.family, []).push(Question {
        pupil: pupil.id,
        activity,
        ask: waiting.ask,
        not_enough: waiting.not_enough,
      })
    }

    if needed.refused.size + needed.awaiting.size > 0 { alternatives.push(needed) }
  }

  expect outcome.alternatives == alternatives
  expect outcome.requests.map(request => (request.family, request.questions))
    == asked.map((family, questions) => (family, questions))
}
