// Whether one paper is a valid yes to one activity as it's now planned.
import json { Json }
import ./changes { Change }
import ./conditions { Condition }
import ./piles { Pile }
import ./plans { Activity, Rules, Trip }
import ./pupils { Paper, Pupil, Slip, Yearly }
import ./spec/meaning
import ./spec/reason_spec

// Why a slip or a yearly consent doesn't clear an activity.
pub type Shortfall =
  | not_authorized      // Its signer had no right to consent to this when they signed.
  | not_told            // The plan that the slip answers didn't have the activity.
  | left_blank          // The slip doesn't say yes to it.
  | outdated(Outdated)  // The activity has changed since.
  | needs_slip          // The school takes no yearly consent for it.
  | other_kinds         // The yearly consent doesn't cover all that it involves.
  | other_dates         // The yearly consent doesn't cover its day.
  | unmet(Unmet)        // It would be a valid or an outdated yes, but for its conditions.
  | narrowed            // The yearly consent would be valid, but for its signer's other limit.

pub data Outdated { changes: List<Change> }

// `changes` is empty unless the paper is an outdated slip too.
pub data Unmet { conditions: List<Condition>, changes: List<Change> = [] }

pub Shortfall is Json { tag = :member("type") }

pub type Weight = valid | short(Shortfall) | not_a_consent

pub fn weigh(trip: Trip, pile: Pile, paper: Paper, activity: Activity) -> Weight {
  claim (result is :valid) == meaning.is_valid_yes(trip, pile, paper, activity)
  claim (result is :short(:outdated(_)))
    == meaning.is_outdated_yes(trip, pile.pupil, paper, activity)
  claim (result is :not_a_consent) == (paper.says is :refusal(_) | :withdrawal(_))
  claim if result is :short(why) { reason_spec.is_true_of(trip, pile, paper, activity, why) }

  shortfall = match paper.says {
    :slip(slip) => slip_shortfall(trip, slip, activity)
    :yearly(yearly) => yearly_shortfall(trip.rules, yearly, activity)
    :refusal(_) | :withdrawal(_) => return :not_a_consent
  }

  if not pile.pupil.may_consent(paper.signer, paper.signed, activity) {
    return :short(:not_authorized)
  }

  unmet = paper.unmet(activity)
  match shortfall {
    none if not unmet.is_empty() => :short(:unmet(Unmet { conditions: unmet }))
    none if is_narrowed(trip, pile, paper, activity) => :short(:narrowed)
    none => :valid
    some(:outdated(since)) if not unmet.is_empty() =>
      :short(:unmet(Unmet { conditions: unmet, changes: since.changes }))
    some(reason) => :short(reason)
  }
}

// Whether this is a yearly consent, and the activity is past a limit on another of its signer's.
// A limit needs only as much authority as a no. If it's set aside, nothing else on its paper is
// relied on.
fn is_narrowed(trip: Trip, pile: Pile, paper: Paper, activity: Activity) -> Bool {
  claim result == meaning.is_narrowed(trip, pile, paper, activity)

  if paper.says is not :yearly(_) { return false }
  pile.set_aside.any(other => is_exceeded(other, paper.signer, activity))
    or pile.sound.any(other => {
      is_exceeded(other, paper.signer, activity)
        and other.signed >= paper.signed
        and other.says is :yearly(yearly)
        and yearly_shortfall(trip.rules, yearly, activity) is none
        and pile.pupil.may_refuse(other.signer, other.signed, activity)
    })
}

// Whether the paper is this signer's yearly consent, and has a condition that's unmet.
fn is_exceeded(paper: Paper, signer: Str, activity: Activity) -> Bool {
  paper.says is :yearly(_) and paper.signer == signer and not paper.unmet(activity).is_empty()
}

// The comparison is with the plan that the slip answers, so that small changes add up. This leaves
// out the slip's conditions.
fn slip_shortfall(trip: Trip, slip: Slip, activity: Activity) -> Shortfall? {
  claim (result is none) == meaning.slip_covers(trip, slip, activity)

  told = trip.as_told(slip.plan, activity.id) else return :not_told
  if not slip.yes.has(activity.id) { return :left_blank }

  differences = changes.needing_consent(trip.rules, told, activity)
  if differences.is_empty() { none } else { :outdated(Outdated { changes: differences }) }
}

fn yearly_shortfall(rules: Rules, yearly: Yearly, activity: Activity) -> Shortfall? {
  if not activity.kinds.all(kind => rules.kinds.get(kind) == :yearly) { return :needs_slip }
  if not activity.kinds.all(kind => yearly.kinds.has(kind)) { return :other_kinds }
  if yearly.from <= activity.date <= yearly.until { none } else { :other_dates }
}
