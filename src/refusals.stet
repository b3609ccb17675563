// Which refusals apply to an activity, and what can end one.
import ./consent
import ./meaning
import ./plans { Activity, Trip }
import ./pupils { Paper, Pupil, Refusal, Scope }

// Returns the papers whose no to this activity still stands.
pub fn standing(trip: Trip, pupil: Pupil, activity: Activity) -> List<Paper> {
  pupil.papers.filter(paper => stands(trip, pupil, paper, activity))
}

pub fn stands(trip: Trip, pupil: Pupil, paper: Paper, activity: Activity) -> Bool {
  claim result == meaning.is_standing_no(trip, pupil, paper, activity)

  says_no(trip, paper, activity)
    and pupil.may_refuse(paper.signer, paper.signed, activity)
    and not is_withdrawn(pupil, paper)
    and not pupil.papers.any(later => overrules(trip, pupil, later, paper, activity))
}

// Any authority is enough to say no, so it's enough to take that back. To overrule someone else's
// no, the slip has to be a valid yes.
fn overrules(trip: Trip, pupil: Pupil, later: Paper, refusal: Paper, activity: Activity) -> Bool {
  claim result == meaning.makes_an_exception(trip, pupil, later, refusal, activity)

  can_overrule(trip, pupil, later, refusal, activity)
    and later.says is :slip(slip)
    and consent.slip_shortfall(trip, slip, activity) is none
    and later.unmet(activity).is_empty()
    and if later.signer == refusal.signer {
      pupil.may_sign(later.signer, later.signed)
    } else {
      pupil.may_consent(later.signer, later.signed, activity)
    }
}

// Unlike a yes, a no is never outdated. It only has to cover the activity, and one that names an
// activity follows it when it's postponed.
pub fn says_no(trip: Trip, paper: Paper, activity: Activity) -> Bool {
  claim result == meaning.objects_to(trip, paper, activity)

  match paper.says {
    :slip(slip) => slip.no.has(activity.id) or not paper.unmet(activity).is_empty()
    :refusal(note) => covers(note, activity)
      or (note.of is :activities(_) and is_postponed_past(trip, note, activity))
    :yearly(_) | :withdrawal(_) => false
  }
}

// Whether a slip says no only because the plan has changed: each of its unmet conditions was met in
// the plan that it answers. So its signer hasn't yet answered the current one.
pub fn has_lapsed(trip: Trip, paper: Paper, activity: Activity) -> Bool {
  claim result == meaning.has_lapsed(trip, paper, activity)

  unmet = paper.unmet(activity)
  not unmet.is_empty()
    and paper.says is :slip(slip)
    and slip.yes.has(activity.id)
    and not slip.no.has(activity.id)
    and trip.as_told(slip.plan, activity.id) is some(told)
    and unmet.all(condition => condition.limit.allows(told.details.get(condition.detail)))
}

// Whether the note covered the activity in an earlier plan, and would now but for its `until`.
pub fn is_postponed_past(trip: Trip, note: Refusal, activity: Activity) -> Bool {
  not lasts_to(note, activity) and includes(note.of, activity) and trip.earlier.any(plan => {
    plan.activities.any(was => was.id == activity.id and covers(note, was))
  })
}

fn covers(note: Refusal, activity: Activity) -> Bool {
  includes(note.of, activity) and lasts_to(note, activity)
}

fn lasts_to(note: Refusal, activity: Activity) -> Bool {
  pupils.is_in_order(activity.date, note.until)
}

fn includes(scope: Scope, activity: Activity) -> Bool {
  match scope {
    :everything => true
    :kinds(kinds) => activity.kinds.any(kind => kinds.has(kind))
    :activities(ids) => ids.has(activity.id)
  }
}

pub fn is_withdrawn(pupil: Pupil, paper: Paper) -> Bool {
  paper.says is :refusal(_) and pupil.papers.any(later => withdraws(pupil, later, paper))
}

pub fn withdraws(pupil: Pupil, later: Paper, refusal: Paper) -> Bool {
  claim result == meaning.takes_back(pupil, later, refusal)

  later.says is :withdrawal(withdrawal)
    and withdrawal.refusal == refusal.id
    and refusal.says is :refusal(_)
    and later.signer == refusal.signer
    and later.signed >= refusal.signed
    and pupil.may_sign(later.signer, later.signed)
}

// Whether a valid yes on `later` would make an exception to this refusal. A yes to something that
// the refusal didn't cover at the time is no change of mind, whatever the activity has since
// become. Nor is a yes to a day after a note's `until`, if the activity is now on a day within it.
pub fn can_overrule(
  trip: Trip,
  pupil: Pupil,
  later: Paper,
  refusal: Paper,
  activity: Activity,
) -> Bool {
  claim result == meaning.is_slip_that_outranks(trip, pupil, later, refusal, activity)

  later.says is :slip(slip)
    and comes_after(trip, later, refusal, activity)
    and (later.signer == refusal.signer or pupil.has_lost(refusal.signer, later.signed))
    and trip.as_told(slip.plan, activity.id) is some(told)
    and if refusal.says is :refusal(note) {
      says_no(trip, refusal, told) and (lasts_to(note, told) or not lasts_to(note, activity))
    } else {
      // A slip's no covers the activity in every plan, even one that met its conditions.
      says_no(trip, refusal, activity)
    }
}

// Papers of the same day could have been signed in either order, so the no wins. But a signer whose
// conditions have lapsed is asked about the current plan, and their answer has to count that day.
fn comes_after(trip: Trip, later: Paper, refusal: Paper, activity: Activity) -> Bool {
  if later.signed != refusal.signed { return later.signed > refusal.signed }
  later.signer == refusal.signer
    and later.says is :slip(slip)
    and slip.plan == trip.current.id
    and has_lapsed(trip, refusal, activity)
}
