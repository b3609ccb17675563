// A later slip can make an exception to a no: its own signer's, or a former carer's. If a change of
// plan undoes a signer's exception to their own no, they're asked again.
import time { Date }
import ./changes
import ./piles { Pile }
import ./plans { Activity, Trip }
import ./pupils { Paper, Pupil }
import ./refusals
import ./spec/meaning

// What a later paper does to a no, for one activity.
type Exception =
  | holds             // The no has ended.
  | open_to_question  // The no's own signer had ended it, until the plan changed.
  | never_made

pub fn is_overruled(trip: Trip, pile: Pile, no: Paper, activity: Activity) -> Bool {
  pile.sound.any(later => made_by(trip, pile.pupil, later, no, activity) is :holds)
}

// A no that only stands because the plan has changed is a question for its signer again, if they
// could answer it today.
pub fn is_open(trip: Trip, pile: Pile, no: Paper, activity: Activity, today: Date) -> Bool {
  claim result == meaning.is_open(trip, pile, no, activity, today)

  (has_lapsed(trip, no, activity)
      or pile.sound.any(
        later => made_by(trip, pile.pupil, later, no, activity) is :open_to_question
      ))
    and pile.pupil.may_consent(no.signer, today, activity)
}

fn made_by(trip: Trip, pupil: Pupil, later: Paper, no: Paper, activity: Activity) -> Exception {
  claim (result is :holds) == meaning.makes_an_exception(trip, pupil, later, no, activity)
  claim (result is :open_to_question) == meaning.reopens(trip, pupil, later, no, activity)

  :slip(slip) = later.says else return :never_made
  if not can_overrule(trip, pupil, later, no, activity) { return :never_made }
  if not slip.yes.has(activity.id) or not has_the_right(pupil, later, no, activity) {
    return :never_made
  }

  // Only a signer's own no is put to them again. A former carer's just stands.
  undone: Exception = if later.signer == no.signer { :open_to_question } else { :never_made }
  if not later.unmet(activity).is_empty() {
    return if has_lapsed(trip, later, activity) { undone } else { :never_made }
  }

  told = trip.as_told(slip.plan, activity.id) else return :never_made
  if changes.needing_consent(trip.rules, told, activity).is_empty() { :holds } else { undone }
}

// Any authority is enough to say no, so it's enough to take that back, even if the slip is never a
// valid yes. To overrule someone else's no, its signer has to be able to consent.
fn has_the_right(pupil: Pupil, later: Paper, no: Paper, activity: Activity) -> Bool {
  if later.signer == no.signer {
    pupil.may_sign(later.signer, later.signed)
  } else {
    pupil.may_consent(later.signer, later.signed, activity)
  }
}

// Whether a valid yes on `later` would make an exception to this no. A yes to something that the no
// didn't cover at the time is no change of mind, whatever the activity has since become. Nor is a
// yes to a day after a note's `until`, if the activity is now on a day within it.
fn can_overrule(trip: Trip, pupil: Pupil, later: Paper, no: Paper, activity: Activity) -> Bool {
  claim result == meaning.is_slip_that_outranks(trip, pupil, later, no, activity)

  later.says is :slip(slip)
    and comes_after(trip, later, no, activity)
    and (later.signer == no.signer or pupil.has_lost(no.signer, later.signed))
    and trip.as_told(slip.plan, activity.id) is some(told)
    and if no.says is :refusal(note) {
      refusals.says_no(trip, no, told)
        and (refusals.lasts_to(note, told) or not refusals.lasts_to(note, activity))
    } else {
      // A slip's no covers the activity in every plan, even one that met its conditions.
      refusals.says_no(trip, no, activity)
    }
}

// Papers of the same day could have been signed in either order, so the no wins. But a signer whose
// conditions have lapsed is asked about the current plan, and their answer has to count that day.
fn comes_after(trip: Trip, later: Paper, no: Paper, activity: Activity) -> Bool {
  if later.signed != no.signed { return later.signed > no.signed }
  later.signer == no.signer
    and later.says is :slip(slip)
    and slip.plan == trip.current.id
    and has_lapsed(trip, no, activity)
}

// Whether a slip says no only because the plan has changed: each of its unmet conditions was met in
// the plan that it answers. So its signer hasn't yet answered the current one.
fn has_lapsed(trip: Trip, paper: Paper, activity: Activity) -> Bool {
  claim result == meaning.has_lapsed(trip, paper, activity)

  unmet = paper.unmet(activity)
  not unmet.is_empty()
    and paper.says is :slip(slip)
    and slip.yes.has(activity.id)
    and not slip.no.has(activity.id)
    and trip.as_told(slip.plan, activity.id) is some(told)
    and unmet.all(condition => condition.limit.allows(told.details.get(condition.detail)))
}
