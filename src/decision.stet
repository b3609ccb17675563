// Decides one pupil's status for one activity.
import json { Json }
import time { Date }
import ./conditions { Condition }
import ./consent { Shortfall }
import ./exceptions
import ./piles { Pile }
import ./plans { Activity, Trip }
import ./pupils { Paper, Pupil }
import ./refusals
import ./spec/entry_spec
import ./spec/meaning
import ./spec/mending_spec

pub type Status = cleared(Cleared) | refused(Refused) | awaiting(Awaiting)

pub Status is Json { tag = :member("type") }

// Points the secretary to a paper in the pile.
pub data Source { paper: Text, signer: Text, signed: Date }

pub data Cleared { by: List<Source> }

// `despite` has the consents that would have cleared the pupil if nobody had refused.
pub data Refused { by: List<Source>, despite: List<Source> }

// `earlier_refusals` has each former carer's no that stands. It takes a slip to end one.
pub data Awaiting { ask: Ask, not_enough: List<NotEnough>, earlier_refusals: List<Source> = [] }

// Whose slip would clear the pupil, if it were signed today. `any_of` is empty if nobody may
// consent today.
pub type Ask = any_of(List<Text>) | each_of(List<Text>)

pub data NotEnough { source: Source, why: Shortfall }

// Some of one paper's conditions.
pub data Terms { source: Source, only_if: List<Condition> }

pub fn decide(trip: Trip, pile: Pile, activity: Activity, today: Date) -> Status {
  claim (result is :cleared(_)) == meaning.may_go(trip, pile, activity)
  claim (result is :refused(_)) == meaning.is_refused(trip, pile, activity, today)
  claim entry_spec.cites_its_papers(trip, pile, activity, today, result)
  claim if result is :awaiting(waiting) {
    entry_spec.is_ask(trip, pile, activity, today, waiting.ask)
  }

  consents = pile.sound.filter(paper => consent.weigh(trip, pile, paper, activity) is :valid)
  standing = refusals.standing(trip, pile, activity)
  if standing.is_empty() and not consents.is_empty() {
    return :cleared(Cleared { by: consents.map(source) })
  }

  ask = who_to_ask(trip, pile, standing, activity, today)
    else return :refused(Refused { by: standing.map(source), despite: consents.map(source) })
  :awaiting(Awaiting {
    ask,
    not_enough: shortfalls(trip, pile, activity),
    earlier_refusals: from_former_carers(pile.pupil, standing, today),
  })
}

// Decides for a pupil who is held back by these noes, from papers that are set aside. Only a former
// carer's is open to question, since a new slip isn't sure to end anyone else's.
pub fn decide_held(
  trip: Trip,
  pile: Pile,
  held_by: [read Paper],
  activity: Activity,
  today: Date,
) -> Status {
  claim mending_spec.is_held(trip, pile, held_by, activity, today, result)

  standing = refusals.standing(trip, pile, activity)
  if held_by.all(no => pile.pupil.has_signer(no.signer) and pile.pupil.has_lost(no.signer, today))
      and pile.pupil.signers.any(signer => pile.pupil.may_consent(signer.name, today, activity))
      and who_to_ask(trip, pile, standing, activity, today) is some(ask) {
    return :awaiting(Awaiting {
      ask,
      not_enough: shortfalls(trip, pile, activity),
      earlier_refusals: from_former_carers(pile.pupil, standing, today) + held_by.map(source),
    })
  }

  consents = pile.sound.filter(paper => consent.weigh(trip, pile, paper, activity) is :valid)
  :refused(Refused {
    by: standing.map(source) + held_by.map(source),
    despite: consents.map(source),
  })
}

// Returns whose slips would clear the pupil, or none if some refusal isn't open to question.
fn who_to_ask(
  trip: Trip,
  pile: Pile,
  standing: [read Paper],
  activity: Activity,
  today: Date,
) -> Ask? {
  proved require identical(
    standing,
    pile.sound.filter(paper => meaning.is_standing_no(trip, pile, paper, activity)),
  )
  claim (result is none) == meaning.is_refused(trip, pile, activity, today)
  claim if result is some(ask) { entry_spec.is_ask(trip, pile, activity, today, ask) }

  // A present guardian has to answer for their own no. Their slip settles a former carer's too.
  var names = List<Text>()
  for at, no in standing {
    invariant names.all_distinct(name => name)
    invariant every name in names { entry_spec.must_answer(trip, pile, activity, today, name) }
    invariant every done in standing[..at] {
      if meaning.is_still_a_signer(pile.pupil, done.signer, today) {
        names.has(done.signer) and meaning.is_open(trip, pile, done, activity, today)
      }
    }

    if pile.pupil.has_lost(no.signer, today) { continue }
    if not exceptions.is_open(trip, pile, no, activity, today) { return none }
    names.push_unique(no.signer)
  }

  if not names.is_empty() {
    // So someone may consent today, and a former carer's no doesn't leave the pupil refused.
    prove entry_spec.must_answer(trip, pile, activity, today, names[0])
    return :each_of(names)
  }

  signers =
    pile.pupil.signers.filter(signer => pile.pupil.may_consent(signer.name, today, activity))
  if signers.is_empty() and not standing.is_empty() { return none }
  :any_of(signers.map(signer => signer.name))
}

fn shortfalls(trip: Trip, pile: Pile, activity: Activity) -> List<NotEnough> {
  claim entry_spec.explains_all(trip, pile, activity, result)

  pile.sound.filter_map(paper => {
    :short(why) = consent.weigh(trip, pile, paper, activity) else return none
    NotEnough { source: source(paper), why }
  })
}

fn from_former_carers(pupil: Pupil, noes: [read Paper], today: Date) -> List<Source> {
  claim entry_spec.cites_former_carers(pupil, today, noes, result)

  noes.filter(no => pupil.has_lost(no.signer, today)).map(source)
}

// Returns the conditions of each valid yes, which the teacher has to keep to on the day.
pub fn agreed_terms(trip: Trip, pile: Pile, activity: Activity) -> List<Terms> {
  claim entry_spec.are_the_agreed_terms(trip, pile, activity, result)

  pile.sound.filter_map(paper => {
    only_if = paper.conditions_on(activity)
    if only_if.is_empty() or consent.weigh(trip, pile, paper, activity) is not :valid {
      return none
    }

    Terms { source: source(paper), only_if }
  })
}

// Returns the unmet conditions of each slip whose no stands.
pub fn unmet_terms(trip: Trip, pile: Pile, activity: Activity) -> List<Terms> {
  claim entry_spec.are_the_unmet_terms(trip, pile, activity, result)

  pile.sound.filter_map(paper => {
    only_if = paper.unmet(activity)
    if only_if.is_empty() or not refusals.stands(trip, pile, paper, activity) { return none }
    Terms { source: source(paper), only_if }
  })
}

// Returns the unmet conditions of these noes, from papers that are set aside.
pub fn held_terms(held_by: [read Paper], activity: Activity) -> List<Terms> {
  held_by.filter_map(paper => {
    only_if = paper.unmet(activity)
    if only_if.is_empty() { none } else { Terms { source: source(paper), only_if } }
  })
}

pub fn source(paper: Paper) -> Source {
  Source { paper: paper.id, signer: paper.signer, signed: paper.signed }
}
