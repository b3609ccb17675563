// Tries the library on generated piles of papers. There are few signers, days and wordings, so
// that papers often tie and contradict each other.
import json
import ./clearance { Alternative, FellShort, Mention, Outcome, Question, Records, clear }
import ./decision { Ask, Source, Status }
import ./plans { Activity, Trip }
import ./pupils { Paper, Pupil, Statement }
import ./report
import ./samples {
  march, no, paper, park, pool, pupil_with, refusal, trip_with, with_detail, withdrawal, yearly,
  yes,
}

table Adult | called: Str {
  ann       | "Ann"
  bob       | "Bob"
  cat       | "Cat"
  dan       | "Dan"
  eve       | "Eve"
}

// Cat's authority ends on the 12th.
type Day = Int where 10 <= it <= 14
const today = 14

type Wording = old_yes | new_yes | slip_no | yearly | no_to_all | no_swimming | taken_back
data Draft { adult: Adult, day: Day, wording: Wording }

// A withdrawal names the latest refusal note, or else becomes one.
fn statement(draft: Draft, before: [Paper]) -> Statement {
  match draft.wording {
    :old_yes => yes("first", ["park", "pool"])
    :new_yes => yes("second", ["park", "pool"])
    :slip_no => no("first", ["park"])
    :yearly => yearly(["walk", "coach", "swimming"])
    :no_to_all => refusal(:everything)
    :no_swimming => refusal(:kinds(["swimming"]))
    :taken_back => {
      note = before.last_where(each => each.says is :refusal(_) and each.signed <= march(draft.day))
      if note is some(found) { withdrawal(found.id) } else { refusal(:activities(["park"])) }
    }
  }
}

fn pile(drafts: [Draft]) -> List<Paper> {
  var papers = List<Paper>()
  for at, draft in drafts {
    says = statement(draft, papers)
    papers.push(Paper { id: "p{at}", signer: draft.adult.called, signed: march(draft.day), says })
  }

  papers
}

// The park has moved since the first plan, and the pool hasn't changed.
fn outing() -> Trip {
  trip_with([with_detail(park(), "place", "Oak Wood"), pool()])
}

fn outcome_for(take roll: List<Pupil>) -> Outcome {
  clear(Records { trip: outing(), pupils: roll }, march(today))
}

// Each child has a pile of papers, and is in one of two families.
type Children = List<(Bool, List<Draft>)>

fn class_of(children: Children) -> List<Pupil> {
  var roll = List<Pupil>()
  for at, (is_lee, drafts) in children {
    family = if is_lee { "Lee" } else { "Roy" }
    roll.push(Pupil { ..pupil_with(pile(drafts)), id: "child {at}", family })
  }

  roll
}

fn statuses(take papers: List<Paper>) -> List<Status> {
  outcome_for([pupil_with(papers)]).rosters.map(roster => roster.entries[0].status)
}

fn word(status: Status) -> Text {
  match status {
    :cleared(_) => "cleared"
    :refused(_) => "refused"
    :awaiting(_) => "awaiting"
  }
}

fn with_yes_from(names: [Text], activity: Str, take papers: List<Paper>) -> List<Paper> {
  for name in names { papers.push(paper(name, today, yes("second", [activity]))) }
  papers
}

fn who_is_asked(status: Status) -> Ask? {
  :awaiting(waiting) = status else return none
  if waiting.ask is :each_of(names) { :each_of(names.sorted()) } else { waiting.ask }
}

test "the order of the pile changes nobody's status, or who is asked" (drafts: List<Draft>) {
  papers = pile(drafts)
  expect statuses(papers).map(word) == statuses(papers.reversed()).map(word)
  expect statuses(papers).map(who_is_asked) == statuses(papers.reversed()).map(who_is_asked)
}

test "one more no never clears a child" (drafts: List<Draft>, adult: Adult, day: Day) {
  before = statuses(pile(drafts))
  after = statuses(pile(drafts + [Draft { adult, day, wording: :no_to_all }]))
  for at, status in after {
    expect status is not :cleared(_) or before[at] is :cleared(_)
  }
}

test "answering a request as it asks clears the child" (drafts: List<Draft>) {
  papers = pile(drafts)
  for at, status in statuses(papers) {
    :awaiting(waiting) = status else continue
    activity = ["park", "pool"][at]
    match waiting.ask {
      :any_of(names) => {
        expect not names.is_empty()
        for name in names {
          expect statuses(with_yes_from([name], activity, papers))[at] is :cleared(_)
        }
      }
      :each_of(names) => expect statuses(with_yes_from(names, activity, papers))[at] is :cleared(_)
    }
  }
}

test "the alternatives and the requests have just what the rosters call for" (children: Children) {
  roll = class_of(children)
  outcome = outcome_for(roll)
  var alternatives = List<Alternative>(), asked = Map<Text, List<Question>>()
  for pupil in roll {
    var needed = Alternative { pupil: pupil.id, refused: [], awaiting: [] }
    for at, status in statuses(pupil.papers) {
      activity = ["park", "pool"][at]
      if status is :refused(_) { needed.refused.push(activity) }
      :awaiting(waiting) = status else continue
      needed.awaiting.push(activity)
      asked.get_or_insert(pupil.family, []).push(Question {
        pupil: pupil.id,
        activity,
        ask: waiting.ask,
        not_enough: waiting.not_enough.map(cited => {
          source = Mention { paper: cited.source.paper, signed: cited.source.signed }
          FellShort { source, why: cited.why }
        }),
        has_earlier_refusal: not waiting.earlier_refusals.is_empty(),
      })
    }

    if needed.refused.size + needed.awaiting.size > 0 { alternatives.push(needed) }
  }

  expect outcome.alternatives == alternatives
  expect outcome.requests.map(request => (request.family, request.questions))
    == asked.map((family, questions) => (family, questions))
}

// Returns the printed lines under each heading that starts with these words.
fn printed_under(heading: Str, outcome: Outcome) -> List<List<Text>> {
  report.text(outing(), outcome)
    .split_text("\n\n")
    .filter(part => part.starts_with(heading))
    .map(part => part.lines()[1..].map(line => Text(line.trim())))
}

// Returns the papers' ids from a text such as "p0 (Ann, 2027-03-10) and p2 (Bob, 2027-03-11)".
fn cited_in(text: Str?) -> List<Text> {
  cited = text else return []
  cited.split_text(" and ").map(citation => Text(citation.cut(' ').0))
}

fn ids(sources: [Source]) -> List<Text> { sources.map(source => source.paper) }

test "each printed roster has every pupil's status, and the papers behind it" (children: Children) {
  outcome = outcome_for(class_of(children))
  printed = printed_under("ROSTER", outcome)
  expect printed.size == outcome.rosters.size
  for at, roster in outcome.rosters {
    lines = printed[at]
    expect lines.size == 1 + children.size
    expect lines[0]
      == "{lines.count(line => line.starts_with("cleared"))} of {children.size} cleared"
    for row, entry in roster.entries {
      (label, reason) = lines[row + 1].cut_text(" {entry.pupil}: ")
      expect label.trim().lower_ascii() == word(entry.status)
      (by, despite) = (reason else "").cut_text(", despite ")
      match entry.status {
        :cleared(cleared) => expect cited_in(by) == ids(cleared.by) and despite is none
        :refused(refused) =>
          expect cited_in(by) == ids(refused.by) and cited_in(despite) == ids(refused.despite)
        :awaiting(waiting) => {
          (asked, noes) = by.cut_text(", after a former carer's no in ")
          expect asked == wording(waiting.ask) and cited_in(noes) == ids(waiting.earlier_refusals)
        }
      }
    }
  }
}

fn wording(ask: Ask) -> Text {
  "needs an answer from " + match ask {
    :any_of(names) => names.join(" or ")
    :each_of(names) => names.join(" and ")
  }
}

test "the printed alternatives read back as the outcome's" (children: Children) {
  outcome = outcome_for(class_of(children))
  lines = printed_under("NEEDING AN ALTERNATIVE", outcome)[0]
  expect (lines == ["nobody"]) == outcome.alternatives.is_empty()

  var read_back = List<Alternative>()
  for line in lines {
    (pupil, some(parts)) = line.cut_text(": ") else continue
    var needed = Alternative { pupil, refused: [], awaiting: [] }
    for group in parts.split_text("; ") {
      (listed, unless) = group.cut_text(" unless an answer comes")
      activities = listed.split_text(", ").map(id => Text(id))
      if unless is none { needed.refused += activities } else { needed.awaiting += activities }
    }

    read_back.push(needed)
  }

  expect read_back == outcome.alternatives
}

test "each printed request has all of its family's questions, and names no former carer" (
  children: Children,
) {
  outcome = outcome_for(class_of(children))
  expect printed_under("REQUEST", outcome).size == outcome.requests.size
  for request in outcome.requests {
    lines = printed_under("REQUEST to family {request.family}\n", outcome)[0]
    expect not lines.any(line => line.contains("Cat") or line.contains("Eve"))

    var openings: List<Text> = ["Please answer"]
    for question in request.questions {
      openings.push("May {question.pupil} take part in {question.activity} on ")
      openings += question.not_enough.map(each => "The paper signed on {each.source.signed} ")
      if question.has_earlier_refusal { openings.push("An earlier refusal is on file") }
      openings.push("This {wording(question.ask)}.")
    }

    expect lines.size == openings.size
    for at, line in lines { expect line.starts_with(openings[at]) }
  }
}

test "a request, printed or as data, names no signer except those whom it asks" (
  children: Children,
) {
  outcome = outcome_for(class_of(children))
  for request in outcome.requests {
    asked = request.questions.flat_map(question => match question.ask {
      :any_of(names) | :each_of(names) => names
    })

    printed = printed_under("REQUEST to family {request.family}\n", outcome)[0].join("\n")
    encoded =
      json.encode(Outcome { rosters: [], alternatives: [], requests: [request], notices: [] })
    for adult in Adult.all {
      expect printed.contains(adult.called) == asked.has(adult.called)
      expect encoded.contains(adult.called) == asked.has(adult.called)
    }
  }
}

test "every notice is printed" (children: Children) {
  outcome = outcome_for(class_of(children))
  lines = printed_under("ANSWERS THAT HAD NO EFFECT", outcome).flat_map(part => part)
  expect lines.map(line => Text(line.cut_text(" (").0))
    == outcome.notices.map(notice => "{notice.pupil}: {notice.source.paper}")
}

test "an outcome reads back from its JSON unchanged" (children: Children) {
  outcome = outcome_for(class_of(children))
  expect json.decode_strict<Outcome>(json.encode(outcome)) == outcome
}

// Enters every list of names in the records again, each after itself.
fn with_lists_doubled(take records: Records) -> Records {
  for edit activity in records.trip.current.activities { activity.kinds += copy activity.kinds }
  for edit pupil in records.pupils {
    for edit filed in pupil.papers {
      match edit filed.says {
        :slip(slip) => {
          slip.yes += copy slip.yes
          slip.no += copy slip.no
        }
        :yearly(given) => given.kinds += copy given.kinds
        :refusal(note) => match edit note.of {
          :kinds(names) | :activities(names) => names += copy names
          :everything => {}
        }
        :withdrawal(_) => {}
      }
    }
  }

  records
}

test "repeating the names in a list changes nothing that anyone is told" (children: Children) {
  // The pool has gained a kind, and the park has left the plan.
  var trip = trip_with([Activity { ..pool(), kinds: ["coach", "swimming", "walk"] }])
  trip.earlier.push(trip_with([park(), pool()]).current)
  trip.current.id = "third"

  records = Records { trip, pupils: class_of(children) }
  once = clear(records, march(today))
  twice = clear(with_lists_doubled(records), march(today))
  expect twice.rosters[0].entries == once.rosters[0].entries
  expect twice.alternatives == once.alternatives
  expect twice.requests == once.requests
  expect twice.notices == once.notices
}
