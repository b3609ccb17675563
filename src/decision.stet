// Decides one pupil's entry for one activity.
import json { Json }
import time { Date }
import ./conditions { Condition }
import ./consent { Shortfall }
import ./exceptions
import ./mending
import ./piles { Pile }
import ./plans { Activity, Trip }
import ./pupils { Paper, Pupil }
import ./refusals
import ./spec/entry_spec
import ./spec/meaning
import ./spec/mending_spec

// If the pupil is cleared, `conditions` has those of each paper that's cited. Otherwise it has the
// unmet ones of each slip whose no stands.
pub data Entry { pupil: Text, status: Status, conditions: List<Terms> = [] }

pub Entry is Json { omits_defaults = true }

pub type Status = cleared(Cleared) | refused(Refused) | awaiting(Awaiting)

pub Status is Json { tag = :member("type") }

// Points the secretary to a paper in the pile.
pub data Source { paper: Text, signer: Text, signed: Date }

pub data Cleared { by: List<Source> }

// `despite` has the consents that would have cleared the pupil if nobody had refused.
pub data Refused { by: List<Source>, despite: List<Source> }

// `earlier_refusals` has each former carer's no that stands. It takes a slip to end one.
pub data Awaiting { ask: Ask, not_enough: List<NotEnough>, earlier_refusals: List<Source> = [] }

// Whose slip would clear the pupil, if it were signed today. `any_of` is empty if nobody may
// consent today.
pub type Ask = any_of(List<Text>) | each_of(List<Text>)

pub data NotEnough { source: Source, why: Shortfall }

// Some of one paper's conditions.
pub data Terms { source: Source, only_if: List<Condition> }

pub fn decide(trip: Trip, pile: Pile, activity: Activity, today: Date) -> Entry {
  claim entry_spec.is_entry(trip, pile, activity, today, result)

  // Only a sound paper can say yes, but a no counts from either list.
  consents = pile.sound.filter(paper => consent.weigh(trip, pile, paper, activity) is :valid)
  standing = refusals.standing(trip, pile, activity)
  held_by = pile.set_aside.filter(paper => mending.holds_back(trip, pile, paper, activity, today))
  noes = standing + held_by
  if noes.is_empty() and not consents.is_empty() {
    return Entry {
      pupil: pile.pupil.id,
      status: :cleared(Cleared { by: consents.map(source) }),
      conditions: agreed_terms(consents, activity),
    }
  }

  status: Status = match who_to_ask(trip, pile, standing, held_by, activity, today) {
    none => :refused(Refused { by: noes.map(source), despite: consents.map(source) })
    some(ask) => :awaiting(Awaiting {
      ask,
      not_enough: shortfalls(trip, pile, activity),
      earlier_refusals: from_former_carers(pile.pupil, noes, today),
    })
  }

  Entry { pupil: pile.pupil.id, status, conditions: unmet_terms(noes, activity) }
}

// Returns whose slips would clear the pupil, or none if some refusal isn't open to question.
fn who_to_ask(
  trip: Trip,
  pile: Pile,
  standing: [read Paper],
  held_by: [read Paper],
  activity: Activity,
  today: Date,
) -> Ask? {
  proved require identical(
    standing,
    pile.sound.filter(paper => meaning.is_standing_no(trip, pile, paper, activity)),
  )
  proved require identical(
    held_by,
    pile.set_aside.filter(paper => mending_spec.might_stand(trip, pile, paper, activity, today)),
  )
  claim (result is none) == entry_spec.is_refused(trip, pile, activity, today)
  claim if result is some(ask) { entry_spec.is_ask(trip, pile, activity, today, ask) }

  // Of the noes that are set aside, only a former carer's is open to question, since a new slip
  // isn't sure to end anyone else's. A stranger may be any guardian.
  pupil = pile.pupil
  if not held_by.all(no => pupil.has_signer(no.signer) and pupil.has_lost(no.signer, today)) {
    return none
  }

  // A present guardian has to answer for their own no. Their slip settles a former carer's too.
  var names = List<Text>()
  for at, no in standing {
    invariant names.all_distinct(name => name)
    invariant every name in names { entry_spec.must_answer(trip, pile, activity, today, name) }
    invariant every done in standing[..at] {
      if meaning.is_still_a_signer(pupil, done.signer, today) {
        names.has(done.signer) and meaning.is_open(trip, pile, done, activity, today)
      }
    }

    if pupil.has_lost(no.signer, today) { continue }
    if not exceptions.is_open(trip, pile, no, activity, today) { return none }
    names.push_unique(no.signer)
  }

  if not names.is_empty() {
    // So someone may consent today, and a former carer's no doesn't leave the pupil refused.
    prove entry_spec.must_answer(trip, pile, activity, today, names[0])
    return :each_of(names)
  }

  able = pupil.signers.filter_map(signer => {
    if pupil.may_consent(signer.name, today, activity) { Text(signer.name) } else { none }
  })

  if able.is_empty() and standing.size + held_by.size > 0 { return none }
  :any_of(able)
}

fn shortfalls(trip: Trip, pile: Pile, activity: Activity) -> List<NotEnough> {
  claim entry_spec.explains_all(trip, pile, activity, result)

  pile.sound.filter_map(paper => {
    :short(why) = consent.weigh(trip, pile, paper, activity) else return none
    NotEnough { source: source(paper), why }
  })
}

fn from_former_carers(pupil: Pupil, noes: [read Paper], today: Date) -> List<Source> {
  claim entry_spec.cites_former_carers(pupil, today, noes, result)

  noes.filter(no => pupil.has_lost(no.signer, today)).map(source)
}

// Returns the conditions of each valid yes, which the teacher has to keep to on the day.
fn agreed_terms(consents: [read Paper], activity: Activity) -> List<Terms> {
  claim entry_spec.are_the_agreed_terms(consents, activity, result)

  consents.filter_map(paper => terms(paper, paper.conditions_on(activity)))
}

fn unmet_terms(noes: [read Paper], activity: Activity) -> List<Terms> {
  claim entry_spec.are_the_unmet_terms(noes, activity, result)

  noes.filter_map(paper => terms(paper, paper.unmet(activity)))
}

fn terms(paper: Paper, take only_if: List<Condition>) -> Terms? {
  if only_if.is_empty() { none } else { Terms { source: source(paper), only_if } }
}

pub fn source(paper: Paper) -> Source {
  Source { paper: paper.id, signer: paper.signer, signed: paper.signed }
}
