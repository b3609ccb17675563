// What a valid yes and a standing no mean. This folder is the specification: it has the terms that
// the claims use, and none of it runs. It's written apart from the code that it judges, so that one
// slip can't change both. Of the program, it calls only `read_amount` and `Condition.mentions`.
import time { Date, TimeOfDay }
import ../conditions { Limit, Limits }
import ../piles { Pile }
import ../plans { Activity, Leeway, Rules, Trip, read_amount }
import ../pupils { Authority, Paper, Pupil, Refusal, Slip, Yearly }

pub spec fn lasts_to(until: Date?, day: Date) -> Bool { not (until is some(last) and last < day) }

pub spec fn is_authorized(pupil: Pupil, name: Str, day: Date, activity: Activity) -> Bool {
  any signer in pupil.signers {
    signer.name == name and any spell in signer.authority {
      spell.from <= day and lasts_to(spell.until, day) and reaches(spell, activity)
    }
  }
}

pub spec fn may_anyone_consent(pupil: Pupil, day: Date, activity: Activity) -> Bool {
  any signer in pupil.signers { is_authorized(pupil, signer.name, day, activity) }
}

spec fn reaches(spell: Authority, activity: Activity) -> Bool {
  every kind in activity.kinds {
    if spell.only is some(kinds) { kinds.has(kind) }
  }
}

pub spec fn is_allowed_change(leeway: Leeway?, was: Str?, now: Str?) -> Bool {
  if was == now or leeway == :any_change { return true }
  (some(limit), some(before), some(after)) = (leeway, was, now) else return false
  match limit {
    :rise(most) => read_amount(before) is some(a)
      and read_amount(after) is some(b)
      and b.units - a.units <= most.units
    :minutes(most) => TimeOfDay.parse(before) is some(a)
      and TimeOfDay.parse(after) is some(b)
      and -most * 60_000 <= b.ms_since_midnight() - a.ms_since_midnight() <= most * 60_000
    :no_change | :any_change => false
  }
}

pub spec fn detail_holds(rules: Rules, told: Activity, planned: Activity, name: Str) -> Bool {
  is_allowed_change(rules.leeway.get(name), told.details.get(name), planned.details.get(name))
}

pub spec fn details_hold(rules: Rules, told: Activity, planned: Activity) -> Bool {
  (every name, _ in told.details { detail_holds(rules, told, planned, name) })
    and (every name, _ in planned.details { detail_holds(rules, told, planned, name) })
}

pub spec fn is_as_told(rules: Rules, told: Activity, planned: Activity) -> Bool {
  -rules.date_leeway_days <= time.days_between(told.date, planned.date) <= rules.date_leeway_days
    and (every kind in planned.kinds { told.kinds.has(kind) })
    and details_hold(rules, told, planned)
}

pub spec fn is_met(limit: Limit, detail: Str?) -> Bool {
  detail is some(value) and match limit {
    :at_most(most) => read_amount(value) is some(amount) and amount.units <= most.amount.units
    :by(latest) => TimeOfDay.parse(value) is some(stated)
      and stated.ms_since_midnight() <= latest.ms_since_midnight()
      and (6 <= stated.hour or latest.hour < 6)
    :exactly(text) => value == text
  }
}

pub spec fn are_met(limits: Limits, activity: Activity) -> Bool {
  every name, limit in limits { is_met(limit, activity.details.get(name)) }
}

pub spec fn limits_on(paper: Paper, id: Str) -> Limits? {
  match paper.says {
    :slip(slip) => slip.only_if.get(id)
    :yearly(yearly) => yearly.only_if
    :refusal(_) | :withdrawal(_) => none
  }
}

pub spec fn sets_conditions(slip: Slip, id: Str) -> Bool {
  slip.only_if.get(id) is some(limits) and not limits.is_empty()
}

pub spec fn has_conditions(paper: Paper, activity: Activity) -> Bool {
  limits_on(paper, activity.id) is some(limits) and not limits.is_empty()
}

pub spec fn meets_conditions(paper: Paper, activity: Activity) -> Bool {
  if limits_on(paper, activity.id) is some(limits) { are_met(limits, activity) }
}

pub spec fn described_to(trip: Trip, slip: Slip, activity: Activity) -> Activity? {
  answered = try ([trip.current] + trip.earlier).first_where(plan => plan.id == slip.plan)
  answered.activities.first_where(each => each.id == activity.id)
}

pub spec fn slip_covers(trip: Trip, slip: Slip, activity: Activity) -> Bool {
  slip.yes.has(activity.id)
    and described_to(trip, slip, activity) is some(told)
    and is_as_told(trip.rules, told, activity)
}

pub spec fn yearly_covers(rules: Rules, yearly: Yearly, activity: Activity) -> Bool {
  yearly.from <= activity.date <= yearly.until
    and every kind in activity.kinds { yearly.kinds.has(kind) and rules.kinds.get(kind) == :yearly }
}

pub spec fn is_valid_yes(trip: Trip, pile: Pile, paper: Paper, activity: Activity) -> Bool {
  would_be_valid(trip, pile.pupil, paper, activity)
    and meets_conditions(paper, activity)
    and not is_narrowed(trip, pile, paper, activity)
}

pub spec fn is_narrowed(trip: Trip, pile: Pile, paper: Paper, activity: Activity) -> Bool {
  paper.says is :yearly(_)
    and ((any other in pile.sound { narrows(trip, pile.pupil, other, paper, activity) })
      or any other in pile.set_aside {
        other.says is :yearly(_)
          and other.signer == paper.signer
          and not meets_conditions(other, activity)
      })
}

pub spec fn narrows(
  trip: Trip,
  pupil: Pupil,
  later: Paper,
  paper: Paper,
  activity: Activity,
) -> Bool {
  later.says is :yearly(yearly)
    and later.signer == paper.signer
    and paper.signed <= later.signed
    and yearly_covers(trip.rules, yearly, activity)
    and not meets_conditions(later, activity)
    and may_object(pupil, later, activity)
}

// Whether the paper would be a valid yes if no paper had conditions.
pub spec fn would_be_valid(trip: Trip, pupil: Pupil, paper: Paper, activity: Activity) -> Bool {
  is_authorized(pupil, paper.signer, paper.signed, activity) and match paper.says {
    :slip(slip) => slip_covers(trip, slip, activity)
    :yearly(yearly) => yearly_covers(trip.rules, yearly, activity)
    :refusal(_) | :withdrawal(_) => false
  }
}

pub spec fn is_valid_no(trip: Trip, pupil: Pupil, paper: Paper, activity: Activity) -> Bool {
  objects_to(trip, paper, activity) and may_object(pupil, paper, activity)
}

// Whether the paper's signer has authority at some time between the signing and the activity.
spec fn may_object(pupil: Pupil, paper: Paper, activity: Activity) -> Bool {
  any signer in pupil.signers {
    signer.name == paper.signer and any spell in signer.authority {
      lasts_to(spell.until, paper.signed)
        and not (spell.from > paper.signed and spell.from > activity.date)
    }
  }
}

pub spec fn objects_to(trip: Trip, paper: Paper, activity: Activity) -> Bool {
  if paper.says is :slip(slip) {
    return slip.no.has(activity.id) or not meets_conditions(paper, activity)
  }

  paper.says is :refusal(note)
    and is_about(note, activity)
    and (lasts_to(note.until, activity.date)
      or (note.of is :activities(_) and covered_earlier(trip, note, activity.id)))
}

pub spec fn is_about(note: Refusal, activity: Activity) -> Bool {
  match note.of {
    :everything => true
    :kinds(kinds) => any kind in activity.kinds { kinds.has(kind) }
    :activities(ids) => ids.has(activity.id)
  }
}

pub spec fn covered_earlier(trip: Trip, note: Refusal, id: Str) -> Bool {
  any plan in trip.earlier {
    any told in plan.activities {
      told.id == id and is_about(note, told) and lasts_to(note.until, told.date)
    }
  }
}

pub spec fn takes_back(pupil: Pupil, later: Paper, refusal: Paper) -> Bool {
  refusal.says is :refusal(_)
    and later.says is :withdrawal(note)
    and note.refusal == refusal.id
    and later.signer == refusal.signer
    and refusal.signed <= later.signed
    and has_any_authority(pupil, later.signer, later.signed)
}

pub spec fn has_any_authority(pupil: Pupil, name: Str, day: Date) -> Bool {
  any signer in pupil.signers {
    signer.name == name
      and any spell in signer.authority { spell.from <= day and lasts_to(spell.until, day) }
  }
}

// Whether this person has authority on this day or a later one.
pub spec fn is_still_a_signer(pupil: Pupil, name: Str, day: Date) -> Bool {
  any signer in pupil.signers {
    signer.name == name and any spell in signer.authority { lasts_to(spell.until, day) }
  }
}

pub spec fn is_slip_that_outranks(
  trip: Trip,
  pupil: Pupil,
  later: Paper,
  refusal: Paper,
  activity: Activity,
) -> Bool {
  later.says is :slip(slip)
    and described_to(trip, slip, activity) is some(told)
    and objects_to(trip, refusal, if refusal.says is :slip(_) { activity } else { told })
    and not is_brought_within(refusal, told, activity)
    and (refusal.signed < later.signed
      or (refusal.signed == later.signed
        and refusal.signer == later.signer
        and has_lapsed(trip, refusal, activity)
        and slip.plan == trip.current.id))
    and (later.signer == refusal.signer
      or not is_still_a_signer(pupil, refusal.signer, later.signed))
}

// Whether the activity has moved from after a note's last day to that day or before it.
pub spec fn is_brought_within(paper: Paper, told: Activity, planned: Activity) -> Bool {
  paper.says is :refusal(note) and note.until is some(last) and planned.date <= last < told.date
}

// Whether `later` is a valid yes that outranks the refusal, or its own signer's change of mind.
pub spec fn makes_an_exception(
  trip: Trip,
  pupil: Pupil,
  later: Paper,
  refusal: Paper,
  activity: Activity,
) -> Bool {
  is_change_of_mind = later.signer == refusal.signer
    and has_any_authority(pupil, later.signer, later.signed)
    and later.says is :slip(slip)
    and slip_covers(trip, slip, activity)
    and meets_conditions(later, activity)

  is_consent = would_be_valid(trip, pupil, later, activity) and meets_conditions(later, activity)
  is_slip_that_outranks(trip, pupil, later, refusal, activity) and (is_consent or is_change_of_mind)
}

pub spec fn is_standing_no(trip: Trip, pile: Pile, paper: Paper, activity: Activity) -> Bool {
  is_valid_no(trip, pile.pupil, paper, activity) and every later in pile.sound {
    not takes_back(pile.pupil, later, paper)
      and not makes_an_exception(trip, pile.pupil, later, paper, activity)
  }
}

pub spec fn may_go(trip: Trip, pile: Pile, activity: Activity) -> Bool {
  (any paper in pile.sound { is_valid_yes(trip, pile, paper, activity) })
    and every paper in pile.sound { not is_standing_no(trip, pile, paper, activity) }
}

pub spec fn has_standing_no(trip: Trip, pile: Pile, activity: Activity) -> Bool {
  any paper in pile.sound { is_standing_no(trip, pile, paper, activity) }
}

// Whether a no stands that no later slip has even tried to overrule. It's a present guardian's, and
// not from conditions that have lapsed, or else there's nobody to ask.
pub spec fn has_final_no(trip: Trip, pile: Pile, activity: Activity, today: Date) -> Bool {
  any paper in pile.sound {
    is_standing_no(trip, pile, paper, activity)
      and ((is_still_a_signer(pile.pupil, paper.signer, today)
          and not has_lapsed(trip, paper, activity))
        or not may_anyone_consent(pile.pupil, today, activity))
      and every later in pile.sound {
        not (is_slip_that_outranks(trip, pile.pupil, later, paper, activity)
          and says_yes(later, activity))
      }
  }
}

pub spec fn says_yes(paper: Paper, activity: Activity) -> Bool {
  paper.says is :slip(slip) and slip.yes.has(activity.id)
}

// Whether this slip would be a valid yes, if only the activity hadn't changed.
pub spec fn is_outdated_yes(trip: Trip, pupil: Pupil, paper: Paper, activity: Activity) -> Bool {
  would_be_outdated(trip, pupil, paper, activity) and meets_conditions(paper, activity)
}

// Whether the paper would be an outdated yes if it had no conditions.
pub spec fn would_be_outdated(trip: Trip, pupil: Pupil, paper: Paper, activity: Activity) -> Bool {
  is_authorized(pupil, paper.signer, paper.signed, activity)
    and paper.says is :slip(slip)
    and slip_is_outdated(trip, slip, activity)
}

spec fn slip_is_outdated(trip: Trip, slip: Slip, activity: Activity) -> Bool {
  slip.yes.has(activity.id)
    and described_to(trip, slip, activity) is some(told)
    and not is_as_told(trip.rules, told, activity)
}

// Whether the slip's yes has become a no, through conditions that its own plan met.
pub spec fn has_lapsed(trip: Trip, paper: Paper, activity: Activity) -> Bool {
  paper.says is :slip(slip)
    and slip.yes.has(activity.id)
    and not slip.no.has(activity.id)
    and not meets_conditions(paper, activity)
    and described_to(trip, slip, activity) is some(told)
    and slip.only_if.get(activity.id) is some(limits)
    and every name, limit in limits {
      is_met(limit, activity.details.get(name)) or is_met(limit, told.details.get(name))
    }
}

// Whether its own signer overruled the refusal until the plan changed.
pub spec fn reopens(
  trip: Trip,
  pupil: Pupil,
  later: Paper,
  refusal: Paper,
  activity: Activity,
) -> Bool {
  later.signer == refusal.signer
    and is_slip_that_outranks(trip, pupil, later, refusal, activity)
    and has_any_authority(pupil, later.signer, later.signed)
    and later.says is :slip(slip)
    and if meets_conditions(later, activity) {
      slip_is_outdated(trip, slip, activity)
    } else {
      has_lapsed(trip, later, activity)
    }
}

// Whether this no is a question for its own signer, who could answer it today.
pub spec fn is_open(trip: Trip, pile: Pile, no: Paper, activity: Activity, today: Date) -> Bool {
  is_authorized(pile.pupil, no.signer, today, activity)
    and (has_lapsed(trip, no, activity)
      or any later in pile.sound { reopens(trip, pile.pupil, later, no, activity) })
}

// Whether a no stands that nobody can be asked about.
pub spec fn has_closed_no(trip: Trip, pile: Pile, activity: Activity, today: Date) -> Bool {
  any paper in pile.sound {
    is_standing_no(trip, pile, paper, activity)
      and if is_still_a_signer(pile.pupil, paper.signer, today) {
        not is_open(trip, pile, paper, activity, today)
      } else {
        not may_anyone_consent(pile.pupil, today, activity)
      }
  }
}
