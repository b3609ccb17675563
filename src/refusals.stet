// Which refusals apply to an activity, and whether they still stand.
import ./exceptions
import ./piles { Pile }
import ./plans { Activity, Trip }
import ./pupils { Paper, Pupil, Refusal, Scope }
import ./spec/meaning

// Returns the papers whose no to this activity still stands.
pub fn standing(trip: Trip, pile: Pile, activity: Activity) -> List<read Paper> {
  pile.sound.filter(paper => stands(trip, pile, paper, activity))
}

pub fn stands(trip: Trip, pile: Pile, paper: Paper, activity: Activity) -> Bool {
  claim result == meaning.is_standing_no(trip, pile, paper, activity)

  says_no(trip, paper, activity)
    and pile.pupil.may_refuse(paper.signer, paper.signed, activity)
    and not is_withdrawn(pile, paper)
    and not exceptions.is_overruled(trip, pile, paper, activity)
}

// Unlike a yes, a no is never outdated. It only has to cover the activity, and one that names an
// activity follows it when it's postponed.
pub fn says_no(trip: Trip, paper: Paper, activity: Activity) -> Bool {
  claim result == meaning.objects_to(trip, paper, activity)

  match paper.says {
    :slip(slip) => slip.no.has(activity.id) or not paper.unmet(activity).is_empty()
    :refusal(note) => covers(note, activity)
      or (note.of is :activities(_) and is_postponed_past(trip, note, activity))
    :yearly(_) | :withdrawal(_) => false
  }
}

// Whether the note covered the activity in an earlier plan, and would now but for its `until`.
pub fn is_postponed_past(trip: Trip, note: Refusal, activity: Activity) -> Bool {
  not lasts_to(note, activity) and includes(note.of, activity) and trip.earlier.any(plan => {
    plan.activities.any(was => was.id == activity.id and covers(note, was))
  })
}

fn covers(note: Refusal, activity: Activity) -> Bool {
  includes(note.of, activity) and lasts_to(note, activity)
}

pub fn lasts_to(note: Refusal, activity: Activity) -> Bool {
  pupils.is_in_order(activity.date, note.until)
}

fn includes(scope: Scope, activity: Activity) -> Bool {
  match scope {
    :everything => true
    :kinds(kinds) => activity.kinds.any(kind => kinds.has(kind))
    :activities(ids) => ids.has(activity.id)
  }
}

pub fn is_withdrawn(pile: Pile, paper: Paper) -> Bool {
  paper.says is :refusal(_) and pile.sound.any(later => withdraws(pile.pupil, later, paper))
}

pub fn withdraws(pupil: Pupil, later: Paper, refusal: Paper) -> Bool {
  claim result == meaning.takes_back(pupil, later, refusal)

  later.says is :withdrawal(withdrawal)
    and withdrawal.refusal == refusal.id
    and refusal.says is :refusal(_)
    and later.signer == refusal.signer
    and later.signed >= refusal.signed
    and pupil.may_sign(later.signer, later.signed)
}
