// Decides one pupil's status for one activity.
import json { Json }
import time { Date }
import ./consent { Shortfall }
import ./due
import ./meaning
import ./plans { Activity, Trip }
import ./pupils { Paper, Pupil }
import ./refusals

pub type Status = cleared(Cleared) | refused(Refused) | awaiting(Awaiting)

pub Status is Json { tag = :member("type") }

// Points the secretary to a paper in the pile.
pub data Source { paper: Text, signer: Text, signed: Date }

pub data Cleared { by: List<Source> }

// `despite` has the consents that would have cleared the pupil if nobody had refused.
pub data Refused { by: List<Source>, despite: List<Source> }

pub data Awaiting { ask: Ask, not_enough: List<NotEnough> }

// Whose slip would clear the pupil, if it were signed today. `any_of` is empty if nobody may sign.
pub type Ask = any_of(List<Text>) | each_of(List<Text>)

pub data NotEnough { source: Source, why: Shortfall }

pub fn decide(trip: Trip, pupil: Pupil, activity: Activity, today: Date) -> Status {
  claim (result is :cleared(_)) == meaning.may_go(trip, pupil, activity)
  claim (result is :refused(_)) == meaning.is_refused(trip, pupil, activity, today)
  claim due.cites_its_papers(trip, pupil, activity, result)
  claim if result is :awaiting(waiting) { due.is_ask(trip, pupil, activity, today, waiting.ask) }

  consents = pupil.papers.filter(paper => consent.weigh(trip, pupil, paper, activity) is :valid)
  standing = refusals.standing(trip, pupil, activity)
  if standing.is_empty() {
    if not consents.is_empty() { return :cleared(Cleared { by: consents.map(source) }) }

    signers = pupil.signers.filter(signer => pupil.may_consent(signer.name, today, activity))
    return awaiting(trip, pupil, activity, :any_of(signers.map(signer => signer.name)))
  }

  names = asked_again(trip, pupil, standing, activity, today)
    else return :refused(Refused { by: standing.map(source), despite: consents.map(source) })
  awaiting(trip, pupil, activity, :each_of(names))
}

// A no that had been overruled until the plan changed is a question again, for whoever overruled
// it. Returns who has to answer, or none if some refusal isn't open to question.
fn asked_again(
  trip: Trip,
  pupil: Pupil,
  standing: [Paper],
  activity: Activity,
  today: Date,
) -> List<Text>? {
  proved require not standing.is_empty()
  proved require standing
    == pupil.papers.filter(paper => meaning.is_standing_no(trip, pupil, paper, activity))
  claim (result is none) == meaning.is_refused(trip, pupil, activity, today)
  claim if result is some(asked) { due.settle_every_no(trip, pupil, activity, today, asked) }

  var names = List<Text>(), successor: Text? = none
  for at, refusal in standing {
    invariant names.all_distinct(name => name)
    invariant every name in names { due.has_reopened_own_no(trip, pupil, activity, today, name) }
    invariant if successor is some(name) {
      due.has_reopened_a_no(trip, pupil, activity, today, name)
    }

    invariant at == 0 or not names.is_empty() or successor is not none
    invariant every no in standing[..at] {
      any later in pupil.papers { meaning.reopens(trip, pupil, later, no, activity, today) }
    }

    invariant every no in standing[..at] {
      names.has(no.signer) or due.is_reopened_by_another(trip, pupil, no, activity, today)
    }

    slip =
      try pupil.papers.first_where(later => reopens(trip, pupil, later, refusal, activity, today))
    if slip.signer == refusal.signer {
      names.push_unique(slip.signer)
    } else {
      successor = slip.signer
    }
  }

  // Any guardian's slip settles a former carer's no, so one who must answer anyway is enough.
  if names.is_empty() and successor is some(name) { names.push(name) }
  names
}

fn reopens(
  trip: Trip,
  pupil: Pupil,
  later: Paper,
  refusal: Paper,
  activity: Activity,
  today: Date,
) -> Bool {
  claim result == meaning.reopens(trip, pupil, later, refusal, activity, today)

  refusals.can_overrule(trip, pupil, later, refusal, activity)
    and consent.weigh(trip, pupil, later, activity) is :short(:outdated(_))
    and pupil.may_consent(later.signer, today, activity)
}

fn awaiting(trip: Trip, pupil: Pupil, activity: Activity, take ask: Ask) -> Status {
  claim result is :awaiting(waiting)
    and waiting.ask == ask
    and due.explains_all(trip, pupil, activity, waiting.not_enough)

  not_enough = pupil.papers.filter_map(paper => {
    :short(why) = consent.weigh(trip, pupil, paper, activity) else return none
    NotEnough { source: source(paper), why }
  })

  :awaiting(Awaiting { ask, not_enough })
}

pub fn source(paper: Paper) -> Source {
  Source { paper: paper.id, signer: paper.signer, signed: paper.signed }
}
