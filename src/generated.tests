// Tries the library on generated piles of papers. There are few signers, days and wordings, so
// that papers often tie and contradict each other.
import json
import ./alternatives { Alternative }
import ./clearance { Outcome, Records, clear }
import ./conditions { Limit }
import ./consent { Shortfall, Unmet }
import ./decision { Ask, NotEnough, Source, Status, Terms }
import ./plans { Activity, Trip }
import ./pupils { Paper, Pupil, Statement }
import ./report
import ./requests { FellShort, Mention, Question }
import ./samples {
  by_time, lines_under, march, no, paper, park, pool, pupil_with, refusal, trip_with, with_detail,
  withdrawal, yearly, yes,
}

table Adult | called: Str {
  ann       | "Ann"
  bob       | "Bob"
  cat       | "Cat"
  dan       | "Dan"
  eve       | "Eve"
}

// Cat's authority ends on the 12th.
type Day = Int where 10 <= it <= 14
const today = 14

type Wording = old_yes | new_yes | slip_no | yearly | no_to_all | no_swimming | taken_back

// Only a slip's yes or a yearly consent has a proviso.
data Draft { adult: Adult, day: Day, wording: Wording, proviso: Proviso? = none }

// The first is met in both plans, the second only in the first plan, and the last in neither.
table Proviso | detail: Str | words: Str {
  in_time     | "back"      | "back is by 15:30"
  early       | "back"      | "back is by 15:10"
  cat_drives  | "driver"    | `driver is "Cat"`
}

fn Proviso.limit(self) -> Limit {
  match self {
    :in_time => by_time("15:30")
    :early => by_time("15:10")
    :cat_drives => :exactly("Cat")
  }
}

// Adds a condition to all that a paper says yes to, unless it already has one on that detail.
fn with_proviso(take says: Statement, proviso: Proviso) -> Statement {
  match edit says {
    :slip(slip) => for id in slip.yes {
      _ = slip.only_if.get_or_insert(id, Map()).get_or_insert(proviso.detail, proviso.limit())
    }
    :yearly(given) => _ = given.only_if.get_or_insert(proviso.detail, proviso.limit())
    :refusal(_) | :withdrawal(_) => {}
  }

  says
}

// A withdrawal names the latest refusal note, or else becomes one.
fn statement(draft: Draft, before: [Paper]) -> Statement {
  match draft.wording {
    :old_yes => yes("first", ["park", "pool"])
    :new_yes => yes("second", ["park", "pool"])
    :slip_no => no("first", ["park"])
    :yearly => yearly(["walk", "coach", "swimming"])
    :no_to_all => refusal(:everything)
    :no_swimming => refusal(:kinds(["swimming"]))
    :taken_back => {
      note = before.last_where(each => each.says is :refusal(_) and each.signed <= march(draft.day))
      if note is some(found) { withdrawal(found.id) } else { refusal(:activities(["park"])) }
    }
  }
}

fn pile(drafts: [Draft]) -> List<Paper> {
  var papers = List<Paper>()
  for at, draft in drafts {
    var says = statement(draft, papers)
    if draft.proviso is some(proviso) { says = with_proviso(says, proviso) }
    papers.push(Paper { id: "p{at}", signer: draft.adult.called, signed: march(draft.day), says })
  }

  papers
}

// The park has moved since the first plan. Both are back 20 minutes later, which is within the
// leeway.
fn outing() -> Trip {
  var trip = trip_with([with_detail(park(), "place", "Oak Wood"), pool()])
  for edit activity in trip.earlier[0].activities { activity.details["back"] = "15:00" }
  for edit activity in trip.current.activities { activity.details["back"] = "15:20" }
  trip
}

fn outcome_for(take roll: List<Pupil>) -> Outcome {
  clear(Records { trip: outing(), pupils: roll }, march(today))
}

// Each child has a pile of papers, and is in one of two families.
type Children = List<(Bool, List<Draft>)>

fn class_of(children: Children) -> List<Pupil> {
  var roll = List<Pupil>()
  for at, (is_lee, drafts) in children {
    family = if is_lee { "Lee" } else { "Roy" }
    roll.push(Pupil { ..pupil_with(pile(drafts)), id: "child {at}", family })
  }

  roll
}

fn statuses(take papers: List<Paper>) -> List<Status> {
  outcome_for([pupil_with(papers)]).rosters.map(roster => roster.entries[0].status)
}

fn word(status: Status) -> Text {
  match status {
    :cleared(_) => "cleared"
    :refused(_) => "refused"
    :awaiting(_) => "awaiting"
  }
}

fn with_yes_from(names: [Text], activity: Str, take papers: List<Paper>) -> List<Paper> {
  for name in names { papers.push(paper(name, today, yes("second", [activity]))) }
  papers
}

fn who_is_asked(status: Status) -> Ask? {
  :awaiting(waiting) = status else return none
  if waiting.ask is :each_of(names) { :each_of(names.sorted()) } else { waiting.ask }
}

test "the order of the pile changes nobody's status, or who is asked" (drafts: List<Draft>) {
  papers = pile(drafts)
  expect statuses(papers).map(word) == statuses(papers.reversed()).map(word)
  expect statuses(papers).map(who_is_asked) == statuses(papers.reversed()).map(who_is_asked)
}

test "one more no never clears a child" (drafts: List<Draft>, adult: Adult, day: Day) {
  before = statuses(pile(drafts))
  after = statuses(pile(drafts + [Draft { adult, day, wording: :no_to_all }]))
  for at, status in after {
    expect status is not :cleared(_) or before[at] is :cleared(_)
  }
}

test "one more condition never clears a child" (drafts: List<Draft>, proviso: Proviso) {
  papers = pile(drafts)
  before = statuses(papers)
  for changed, filed in papers {
    var stricter = copy papers
    stricter[changed].says = with_proviso(filed.says, proviso)
    for at, status in statuses(stricter) {
      expect status is not :cleared(_) or before[at] is :cleared(_)
    }
  }
}

test "conditions that are met change nobody's status" (drafts: List<Draft>) {
  expect statuses(pile(drafts.map(draft => Draft { ..draft, proviso: :in_time })))
    == statuses(pile(drafts.map(draft => Draft { ..draft, proviso: none })))
}

test "answering a request as it asks clears the child" (drafts: List<Draft>) {
  papers = pile(drafts)
  for at, status in statuses(papers) {
    :awaiting(waiting) = status else continue
    activity = ["park", "pool"][at]
    match waiting.ask {
      :any_of(names) => {
        expect not names.is_empty()
        for name in names {
          expect statuses(with_yes_from([name], activity, papers))[at] is :cleared(_)
        }
      }
      :each_of(names) => expect statuses(with_yes_from(names, activity, papers))[at] is :cleared(_)
    }
  }
}

// Cat is never asked, so a condition that names her is withheld.
fn as_sent(cited: NotEnough) -> FellShort {
  source = Mention { paper: cited.source.paper, signed: cited.source.signed }
  if cited.why is :unmet(unmet) and unmet.conditions[0].detail == "driver" {
    why = Shortfall.unmet(Unmet { ..unmet, conditions: [] })
    return FellShort { source, why, has_withheld_condition: true }
  }

  FellShort { source, why: cited.why }
}

test "the alternatives and the requests have just what the rosters call for" (children: Children) {
  roll = class_of(children)
  outcome = outcome_for(roll)
  var alternatives = List<Alternative>(), asked = Map<Text, List<Question>>()
  for pupil in roll {
    var needed = Alternative { pupil: pupil.id, refused: [], awaiting: [] }
    for at, status in statuses(pupil.papers) {
      activity = ["park", "pool"][at]
      if status is :refused(_) { needed.refused.push(activity) }
      :awaiting(waiting) = status else continue
      needed.awaiting.push(activity)
      asked.get_or_insert(pupil.family, []).push(Question {
        pupil: pupil.id,
        activity,
        ask: waiting.ask,
        not_enough: waiting.not_enough.map(as_sent),
        has_earlier_refusal: not waiting.earlier_refusals.is_empty(),
      })
    }

    if needed.refused.size + needed.awaiting.size > 0 { alternatives.push(needed) }
  }

  expect outcome.alternatives == alternatives
  expect outcome.requests.map(request => (request.family, request.questions))
    == asked.map((family, questions) => (family, questions))
}

// Returns the papers' ids from a text such as "p0 (Ann, 2027-03-10) and p2 (Bob, 2027-03-11)".
fn cited_in(text: Str?) -> List<Text> {
  cited = text else return []
  cited.split_text(" and ").map(citation => Text(citation.cut(' ').0))
}

fn ids(sources: [Source]) -> List<Text> { sources.map(source => source.paper) }

test "each printed roster has every pupil's status, and the papers behind it" (children: Children) {
  outcome = outcome_for(class_of(children))
  printed = lines_under("ROSTER", report.text(outing(), outcome))
  expect printed.size == outcome.rosters.size
  for at, roster in outcome.rosters {
    lines = printed[at]
    expect lines.size == 1 + children.size
    expect lines[0]
      == "{lines.count(line => line.starts_with("cleared"))} of {children.size} cleared"
    for row, entry in roster.entries {
      (label, reason) = lines[row + 1].cut_text(" {entry.pupil}: ")
      expect label.trim().lower_ascii() == word(entry.status)
      parts = (reason else "").split_text("; ")
      expect parts[1..].map(part => Text(part)) == entry.conditions.map(in_words)

      (by, despite) = parts[0].cut_text(", despite ")
      match entry.status {
        :cleared(cleared) => expect cited_in(by) == ids(cleared.by) and despite is none
        :refused(refused) =>
          expect cited_in(by) == ids(refused.by) and cited_in(despite) == ids(refused.despite)
        :awaiting(waiting) => {
          (asked, noes) = by.cut_text(", after a former carer's no in ")
          expect asked == wording(waiting.ask) and cited_in(noes) == ids(waiting.earlier_refusals)
        }
      }
    }
  }
}

// A generated paper has one condition at most.
fn in_words(terms: Terms) -> Text {
  proviso = Proviso.all.first_where(each => each.limit() == terms.only_if[0].limit)
    else panic("every condition is a proviso")
  now = match proviso {
    :in_time => ""
    :early => ` (now "15:20")`
    :cat_drives => " (now not stated)"
  }

  cited = terms.source
  "{cited.paper} ({cited.signer}, {cited.signed}) says yes only if {proviso.words}{now}"
}

fn wording(ask: Ask) -> Text {
  "needs an answer from " + match ask {
    :any_of(names) => names.join(" or ")
    :each_of(names) => names.join(" and ")
  }
}

test "the printed alternatives read back as the outcome's" (children: Children) {
  outcome = outcome_for(class_of(children))
  lines = lines_under("NEEDING AN ALTERNATIVE", report.text(outing(), outcome))[0]
  expect (lines == ["nobody"]) == outcome.alternatives.is_empty()

  var read_back = List<Alternative>()
  for line in lines {
    (pupil, some(parts)) = line.cut_text(": ") else continue
    var needed = Alternative { pupil, refused: [], awaiting: [] }
    for group in parts.split_text("; ") {
      (listed, unless) = group.cut_text(" unless an answer comes")
      activities = listed.split_text(", ").map(id => Text(id))
      if unless is none { needed.refused += activities } else { needed.awaiting += activities }
    }

    read_back.push(needed)
  }

  expect read_back == outcome.alternatives
}

test "each printed request has all of its family's questions, and names no former carer" (
  children: Children,
) {
  outcome = outcome_for(class_of(children))
  expect lines_under("REQUEST", report.text(outing(), outcome)).size == outcome.requests.size
  for request in outcome.requests {
    lines = lines_under("REQUEST to family {request.family}\n", report.text(outing(), outcome))[0]
    expect not lines.any(line => line.contains("Cat") or line.contains("Eve"))

    var openings: List<Text> = ["Please answer"]
    for question in request.questions {
      openings.push("May {question.pupil} take part in {question.activity} on ")
      for fell_short in question.not_enough {
        opening = "The paper signed on {fell_short.source.signed} "
        if fell_short.why is :unmet(unmet) {
          if not unmet.changes.is_empty() { openings.push(opening + "was for an earlier plan") }
          openings.push(opening + "says yes only if")
        } else {
          openings.push(opening)
        }
      }

      if question.has_earlier_refusal { openings.push("An earlier refusal is on file") }
      openings.push("This {wording(question.ask)}.")
    }

    expect lines.size == openings.size
    for at, line in lines { expect line.starts_with(openings[at]) }
  }
}

test "a request, printed or as data, names no signer except those whom it asks" (
  children: Children,
) {
  outcome = outcome_for(class_of(children))
  for request in outcome.requests {
    asked = request.questions.flat_map(question => match question.ask {
      :any_of(names) | :each_of(names) => names
    })

    printed = lines_under("REQUEST to family {request.family}\n", report.text(outing(), outcome))[0]
      .join("\n")
    encoded =
      json.encode(Outcome { rosters: [], alternatives: [], requests: [request], notices: [] })
    for adult in Adult.all {
      expect printed.contains(adult.called) == asked.has(adult.called)
      expect encoded.contains(adult.called) == asked.has(adult.called)
    }
  }
}

test "every notice is printed" (children: Children) {
  outcome = outcome_for(class_of(children))
  lines =
    lines_under("ANSWERS THAT HAD NO EFFECT", report.text(outing(), outcome)).flat_map(part => part)
  expect lines.map(line => Text(line.cut_text(" (").0))
    == outcome.notices.map(notice => "{notice.pupil}: {notice.source.paper}")
}

test "an outcome reads back from its JSON unchanged" (children: Children) {
  outcome = outcome_for(class_of(children))
  expect json.decode_strict<Outcome>(json.encode(outcome)) == outcome
}

// Enters every list of names in the records again, each after itself.
fn with_lists_doubled(take records: Records) -> Records {
  for edit activity in records.trip.current.activities { activity.kinds += copy activity.kinds }
  for edit pupil in records.pupils {
    for edit filed in pupil.papers {
      match edit filed.says {
        :slip(slip) => {
          slip.yes += copy slip.yes
          slip.no += copy slip.no
        }
        :yearly(given) => given.kinds += copy given.kinds
        :refusal(note) => match edit note.of {
          :kinds(names) | :activities(names) => names += copy names
          :everything => {}
        }
        :withdrawal(_) => {}
      }
    }
  }

  records
}

test "repeating the names in a list changes nothing that anyone is told" (children: Children) {
  // The pool has gained a kind, and the park has left the plan.
  var trip = trip_with([Activity { ..pool(), kinds: ["coach", "swimming", "walk"] }])
  trip.earlier.push(trip_with([park(), pool()]).current)
  trip.current.id = "third"

  records = Records { trip, pupils: class_of(children) }
  once = clear(records, march(today))
  twice = clear(with_lists_doubled(records), march(today))
  expect twice.rosters[0].entries == once.rosters[0].entries
  expect twice.alternatives == once.alternatives
  expect twice.requests == once.requests
  expect twice.notices == once.notices
}

type Typo = late | misspelled | wrong_signer | wrong_plan | too_early

// Returns the paper with this typo, or else dated too late if that kind of paper can't have it.
fn with_typo(take filed: Paper, typo: Typo) -> Paper {
  match (typo, edit filed.says) {
    (:wrong_signer, :refusal(_)) => filed.signer = "Zed"
    (:wrong_signer, :slip(slip)) if slip.no.size + slip.only_if.size > 0 => filed.signer = "Zed"
    (:wrong_plan, :slip(slip)) => slip.plan = "third"
    (:too_early, :slip(slip)) if slip.plan == "second" => filed.signed = march(2)
    (:too_early, :refusal(note)) => note.until = march(2)
    (:misspelled, :slip(slip)) if not slip.no.is_empty() => slip.no = ["prak"]
    (:misspelled, :slip(slip)) => {
      slip.yes[0] = "prak"
      if slip.only_if.swap_remove("park") is some(limits) { slip.only_if["prak"] = limits }
    }
    (:misspelled, :refusal(note)) => note.of = :kinds(["swiming"])
    else => filed.signed = march(25)
  }

  filed
}

type Typed = List<(Draft, Typo?)>

fn as_meant(typed: Typed) -> List<Paper> { pile(typed.map(((draft, _)) => draft)) }

fn as_typed(typed: Typed) -> List<Paper> {
  var papers = as_meant(typed)
  for at, (_, typo) in typed {
    if typo is some(made) { papers[at] = with_typo(papers[at], made) }
  }

  papers
}

fn outcome_despite(take papers: List<Paper>) -> Outcome {
  clear(Records { trip: outing(), pupils: [pupil_with(papers)] }, march(today), keep_going: true)
}

fn statuses_despite(take papers: List<Paper>) -> List<Status> {
  outcome_despite(papers).rosters.map(roster => roster.entries[0].status)
}

test "typos never clear a child who would otherwise stay behind" (typed: Typed) {
  meant = statuses(as_meant(typed))
  for at, status in statuses_despite(as_typed(typed)) {
    expect status is not :cleared(_) or meant[at] is :cleared(_)
  }
}

test "a withdrawal that names a yes does all that a set-aside refusal of everything does" (
  typed: Typed,
  adult: Adult,
  day: Day,
) {
  papers = as_typed(typed)
  for given in papers {
    if given.says is not :slip(_) | :yearly(_) { continue }
    taken_back = paper(adult.called, day, withdrawal(given.id))
    note = paper(adult.called, day, refusal(:kinds(["everthing"])))
    expect Outcome { ..outcome_despite(papers + [taken_back]), to_mend: [] }
      == Outcome { ..outcome_despite(papers + [note]), to_mend: [] }
  }
}

test "a mistyped yes counts for as little as one that was never filed" (typed: Typed) {
  var papers = as_meant(typed), others = List<Paper>()
  for at, (draft, typo) in typed {
    is_plain_yes = draft.wording is :old_yes | :new_yes | :yearly and draft.proviso is none
    if is_plain_yes and typo is some(made) {
      papers[at] = with_typo(papers[at], made)
    } else {
      others.push(papers[at])
    }
  }

  expect Outcome { ..outcome_despite(papers), to_mend: [] } == outcome_for([pupil_with(others)])
}

test "each typo is listed, and no request or notice mentions a paper that's listed" (typed: Typed) {
  outcome = outcome_despite(as_typed(typed))
  listed = outcome.to_mend.map(item => item.paper)
  for at, filed in as_meant(typed) {
    // A withdrawal is a mistake too if its note now seems to come after it.
    is_too_early = filed.says is :withdrawal(taken)
      and as_typed(typed).any(note => note.id == taken.refusal and note.signed > filed.signed)
    expect listed.has(filed.id) == (typed[at].1 is not none or is_too_early)
  }

  expect not outcome.notices.any(notice => listed.has(notice.source.paper))
  for request in outcome.requests {
    for question in request.questions {
      expect not question.not_enough.any(cited => listed.has(cited.source.paper))
    }
  }

  expect json.decode_strict<Outcome>(json.encode(outcome)) == outcome
}

test "another child's typos don't change my child's entries" (mine: Typed, theirs: Typed) {
  child = pupil_with(as_typed(mine))
  alone = outcome_despite(child.papers).rosters.map(roster => roster.entries[0])
  for papers in [as_meant(theirs), as_typed(theirs)] {
    roll: List<Pupil> = [Pupil { ..pupil_with(papers), id: "Max" }, child]
    outcome = clear(Records { trip: outing(), pupils: roll }, march(today), keep_going: true)
    expect outcome.rosters.map(roster => roster.entries[1]) == alone
  }
}

test "despite typos, answering a request as it asks clears the child" (typed: Typed) {
  papers = as_typed(typed)
  for at, status in statuses_despite(papers) {
    :awaiting(waiting) = status else continue
    groups: List<List<Text>> = match waiting.ask {
      :any_of(names) => names.map(name => [name])
      :each_of(names) => [names]
    }

    for names in groups {
      expect statuses_despite(with_yes_from(names, ["park", "pool"][at], papers))[at] is :cleared(_)
    }
  }
}

test "one more condition never clears a child, even if it's a mistake" (
  typed: Typed,
  proviso: Proviso,
) {
  papers = as_typed(typed)
  before = statuses_despite(papers)
  for changed, _ in papers {
    for activity in ["park", "pool", "prak"] {
      var stricter = copy papers
      :slip(slip) = edit stricter[changed].says else continue
      _ = slip.only_if.get_or_insert(activity, Map()).get_or_insert(proviso.detail, proviso.limit())
      for at, status in statuses_despite(stricter) {
        expect status is not :cleared(_) or before[at] is :cleared(_)
      }
    }
  }
}
