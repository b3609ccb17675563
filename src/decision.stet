// Decides one pupil's status for one activity.
import json { Json }
import time { Date }
import ./conditions { Condition }
import ./consent { Shortfall }
import ./exceptions
import ./plans { Activity, Trip }
import ./pupils { Paper, Pupil }
import ./refusals
import ./spec/entry_spec
import ./spec/meaning
import ./spec/mending_spec

pub type Status = cleared(Cleared) | refused(Refused) | awaiting(Awaiting)

pub Status is Json { tag = :member("type") }

// Points the secretary to a paper in the pile.
pub data Source { paper: Text, signer: Text, signed: Date }

pub data Cleared { by: List<Source> }

// `despite` has the consents that would have cleared the pupil if nobody had refused.
pub data Refused { by: List<Source>, despite: List<Source> }

// `earlier_refusals` has each former carer's no that stands. It takes a slip to end one.
pub data Awaiting { ask: Ask, not_enough: List<NotEnough>, earlier_refusals: List<Source> = [] }

// Whose slip would clear the pupil, if it were signed today. `any_of` is empty if nobody may
// consent today.
pub type Ask = any_of(List<Text>) | each_of(List<Text>)

pub data NotEnough { source: Source, why: Shortfall }

// Some of one paper's conditions.
pub data Terms { source: Source, only_if: List<Condition> }

// `set_aside` has the pupil's mistyped papers, which can narrow a yearly consent.
pub fn decide(
  trip: Trip,
  pupil: Pupil,
  activity: Activity,
  today: Date,
  set_aside: [Paper] = [],
) -> Status {
  claim (result is :cleared(_)) == meaning.may_go(trip, pupil, activity, set_aside)
  claim (result is :refused(_)) == meaning.is_refused(trip, pupil, activity, today)
  claim entry_spec.cites_its_papers(trip, pupil, activity, today, result, set_aside)
  claim if result is :awaiting(waiting) {
    entry_spec.is_ask(trip, pupil, activity, today, waiting.ask)
  }

  consents =
    pupil.papers.filter(paper => consent.weigh(trip, pupil, paper, activity, set_aside) is :valid)
  standing = refusals.standing(trip, pupil, activity)
  if standing.is_empty() and not consents.is_empty() {
    return :cleared(Cleared { by: consents.map(source) })
  }

  ask = who_to_ask(trip, pupil, standing, activity, today)
    else return :refused(Refused { by: standing.map(source), despite: consents.map(source) })
  :awaiting(Awaiting {
    ask,
    not_enough: shortfalls(trip, pupil, activity, set_aside),
    earlier_refusals: from_former_carers(pupil, standing, today),
  })
}

// Decides for a pupil who is held back by these noes, from papers that are set aside. Only a former
// carer's is open to question, since a new slip isn't sure to end anyone else's.
pub fn decide_held(
  trip: Trip,
  pupil: Pupil,
  held_by: [Paper],
  activity: Activity,
  today: Date,
  set_aside: [Paper],
) -> Status {
  claim mending_spec.is_held(trip, pupil, held_by, activity, today, result, set_aside)

  standing = refusals.standing(trip, pupil, activity)
  if held_by.all(no => pupil.has_signer(no.signer) and pupil.has_lost(no.signer, today))
      and pupil.signers.any(signer => pupil.may_consent(signer.name, today, activity))
      and who_to_ask(trip, pupil, standing, activity, today) is some(ask) {
    return :awaiting(Awaiting {
      ask,
      not_enough: shortfalls(trip, pupil, activity, set_aside),
      earlier_refusals: from_former_carers(pupil, standing, today) + held_by.map(source),
    })
  }

  consents =
    pupil.papers.filter(paper => consent.weigh(trip, pupil, paper, activity, set_aside) is :valid)
  :refused(Refused {
    by: standing.map(source) + held_by.map(source),
    despite: consents.map(source),
  })
}

// Returns whose slips would clear the pupil, or none if some refusal isn't open to question.
fn who_to_ask(
  trip: Trip,
  pupil: Pupil,
  standing: [Paper],
  activity: Activity,
  today: Date,
) -> Ask? {
  proved require identical(
    standing,
    pupil.papers.filter(paper => meaning.is_standing_no(trip, pupil, paper, activity)),
  )
  claim (result is none) == meaning.is_refused(trip, pupil, activity, today)
  claim if result is some(ask) { entry_spec.is_ask(trip, pupil, activity, today, ask) }

  // A present guardian has to answer for their own no. Their slip settles a former carer's too.
  var names = List<Text>()
  for at, no in standing {
    invariant names.all_distinct(name => name)
    invariant every name in names { entry_spec.must_answer(trip, pupil, activity, today, name) }
    invariant every done in standing[..at] {
      if meaning.is_still_a_signer(pupil, done.signer, today) {
        names.has(done.signer) and meaning.is_open(trip, pupil, done, activity, today)
      }
    }

    if pupil.has_lost(no.signer, today) { continue }
    if not exceptions.is_open(trip, pupil, no, activity, today) { return none }
    names.push_unique(no.signer)
  }

  if not names.is_empty() {
    // So someone may consent today, and a former carer's no doesn't leave the pupil refused.
    prove entry_spec.must_answer(trip, pupil, activity, today, names[0])
    return :each_of(names)
  }

  signers = pupil.signers.filter(signer => pupil.may_consent(signer.name, today, activity))
  if signers.is_empty() and not standing.is_empty() { return none }
  :any_of(signers.map(signer => signer.name))
}

fn shortfalls(trip: Trip, pupil: Pupil, activity: Activity, set_aside: [Paper]) -> List<NotEnough> {
  claim entry_spec.explains_all(trip, pupil, activity, result, set_aside)

  pupil.papers.filter_map(paper => {
    :short(why) = consent.weigh(trip, pupil, paper, activity, set_aside) else return none
    NotEnough { source: source(paper), why }
  })
}

fn from_former_carers(pupil: Pupil, noes: [Paper], today: Date) -> List<Source> {
  claim entry_spec.cites_former_carers(pupil, today, noes, result)

  noes.filter(no => pupil.has_lost(no.signer, today)).map(source)
}

// Returns the conditions of each valid yes, which the teacher has to keep to on the day.
pub fn agreed_terms(
  trip: Trip,
  pupil: Pupil,
  activity: Activity,
  set_aside: [Paper],
) -> List<Terms> {
  claim entry_spec.are_the_agreed_terms(trip, pupil, activity, result, set_aside)

  pupil.papers.filter_map(paper => {
    only_if = paper.conditions_on(activity)
    if only_if.is_empty() or consent.weigh(trip, pupil, paper, activity, set_aside) is not :valid {
      return none
    }

    Terms { source: source(paper), only_if }
  })
}

// Returns the unmet conditions of each slip whose no stands.
pub fn unmet_terms(trip: Trip, pupil: Pupil, activity: Activity) -> List<Terms> {
  claim entry_spec.are_the_unmet_terms(trip, pupil, activity, result)

  pupil.papers.filter_map(paper => {
    only_if = paper.unmet(activity)
    if only_if.is_empty() or not refusals.stands(trip, pupil, paper, activity) { return none }
    Terms { source: source(paper), only_if }
  })
}

// Returns the unmet conditions of these noes, from papers that are set aside.
pub fn held_terms(held_by: [Paper], activity: Activity) -> List<Terms> {
  held_by.filter_map(paper => {
    only_if = paper.unmet(activity)
    if only_if.is_empty() { none } else { Terms { source: source(paper), only_if } }
  })
}

pub fn source(paper: Paper) -> Source {
  Source { paper: paper.id, signer: paper.signer, signed: paper.signed }
}
