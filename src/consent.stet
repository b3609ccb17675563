// Whether one paper, taken by itself, is a valid yes to one activity as it's now planned.
import json { Json }
import ./changes { Change }
import ./conditions { Condition }
import ./explanations
import ./meaning
import ./plans { Activity, Rules, Trip }
import ./pupils { Paper, Pupil, Slip, Yearly }

// Why a slip or a yearly consent doesn't clear an activity.
pub type Shortfall =
  | not_authorized      // Its signer had no right to consent to this when they signed.
  | not_told            // The plan that the slip answers didn't have the activity.
  | left_blank          // The slip doesn't say yes to it.
  | outdated(Outdated)  // The activity has changed since.
  | needs_slip          // The school takes no yearly consent for it.
  | other_kinds         // The yearly consent doesn't cover all that it involves.
  | other_dates         // The yearly consent doesn't cover its day.
  | unmet(Unmet)        // It would be a valid or an outdated yes, but for its conditions.

pub data Outdated { changes: List<Change> }

// `changes` is empty unless the paper is an outdated slip too.
pub data Unmet { conditions: List<Condition>, changes: List<Change> = [] }

pub Shortfall is Json { tag = :member("type") }

pub type Weight = valid | short(Shortfall) | not_a_consent

pub fn weigh(trip: Trip, pupil: Pupil, paper: Paper, activity: Activity) -> Weight {
  claim (result is :valid) == meaning.is_valid_yes(trip, pupil, paper, activity)
  claim (result is :short(:outdated(_))) == meaning.is_outdated_yes(trip, pupil, paper, activity)
  claim (result is :not_a_consent) == (paper.says is :refusal(_) | :withdrawal(_))
  claim if result is :short(why) { explanations.is_true_of(trip, pupil, paper, activity, why) }

  shortfall = match paper.says {
    :slip(slip) => slip_shortfall(trip, slip, activity)
    :yearly(yearly) => yearly_shortfall(trip.rules, yearly, activity)
    :refusal(_) | :withdrawal(_) => return :not_a_consent
  }

  if not pupil.may_consent(paper.signer, paper.signed, activity) { return :short(:not_authorized) }

  unmet = paper.unmet(activity)
  match shortfall {
    none if unmet.is_empty() => :valid
    none => :short(:unmet(Unmet { conditions: unmet }))
    some(:outdated(since)) if not unmet.is_empty() =>
      :short(:unmet(Unmet { conditions: unmet, changes: since.changes }))
    some(reason) => :short(reason)
  }
}

// The comparison is with the plan that the slip answers, so that small changes add up. This leaves
// out the slip's conditions.
pub fn slip_shortfall(trip: Trip, slip: Slip, activity: Activity) -> Shortfall? {
  claim (result is none) == meaning.slip_covers(trip, slip, activity)

  told = trip.as_told(slip.plan, activity.id) else return :not_told
  if not slip.yes.has(activity.id) { return :left_blank }

  differences = changes.needing_consent(trip.rules, told, activity)
  if differences.is_empty() { none } else { :outdated(Outdated { changes: differences }) }
}

fn yearly_shortfall(rules: Rules, yearly: Yearly, activity: Activity) -> Shortfall? {
  if not activity.kinds.all(kind => rules.kinds.get(kind) == :yearly) { return :needs_slip }
  if not activity.kinds.all(kind => yearly.kinds.has(kind)) { return :other_kinds }
  if yearly.from <= activity.date <= yearly.until { none } else { :other_dates }
}
