// What a valid yes means, for the claims to use. This is written apart from the code that it
// judges, and calls none of it, so that one slip can't change both.
import time { Date, TimeOfDay }
import ./plans { Activity, Amount, Leeway, Rules, Trip }
import ./pupils { Authority, Paper, Pupil, Slip, Yearly }

pub spec fn lasts_to(until: Date?, day: Date) -> Bool { not (until is some(last) and last < day) }

pub spec fn is_authorized(pupil: Pupil, name: Str, day: Date, activity: Activity) -> Bool {
  any signer in pupil.signers {
    signer.name == name and any spell in signer.authority {
      spell.from <= day and lasts_to(spell.until, day) and reaches(spell, activity)
    }
  }
}

spec fn reaches(spell: Authority, activity: Activity) -> Bool {
  every kind in activity.kinds {
    if spell.only is some(kinds) { kinds.has(kind) }
  }
}

pub spec fn is_allowed_change(leeway: Leeway?, was: Str?, now: Str?) -> Bool {
  if was == now or leeway == :any_change { return true }
  (some(limit), some(before), some(after)) = (leeway, was, now) else return false
  match limit {
    :rise(most) => Amount.read(before) is some(a)
      and Amount.read(after) is some(b)
      and b.units - a.units <= most.units
    :minutes(most) => TimeOfDay.parse(before) is some(a)
      and TimeOfDay.parse(after) is some(b)
      and -most * 60_000 <= b.ms_since_midnight() - a.ms_since_midnight() <= most * 60_000
    :no_change | :any_change => false
  }
}

spec fn detail_holds(rules: Rules, told: Activity, planned: Activity, name: Str) -> Bool {
  is_allowed_change(rules.leeway.get(name), told.details.get(name), planned.details.get(name))
}

pub spec fn details_hold(rules: Rules, told: Activity, planned: Activity) -> Bool {
  (every name, _ in told.details { detail_holds(rules, told, planned, name) })
    and (every name, _ in planned.details { detail_holds(rules, told, planned, name) })
}

pub spec fn is_as_told(rules: Rules, told: Activity, planned: Activity) -> Bool {
  -rules.date_leeway_days <= time.days_between(told.date, planned.date) <= rules.date_leeway_days
    and (every kind in planned.kinds { told.kinds.has(kind) })
    and details_hold(rules, told, planned)
}

pub spec fn slip_covers(trip: Trip, slip: Slip, activity: Activity) -> Bool {
  slip.yes.has(activity.id)
    and ([trip.current] + trip.earlier).first_where(plan => plan.id == slip.plan) is some(answered)
    and answered.activities.first_where(each => each.id == activity.id) is some(told)
    and is_as_told(trip.rules, told, activity)
}

pub spec fn yearly_covers(rules: Rules, yearly: Yearly, activity: Activity) -> Bool {
  yearly.from <= activity.date <= yearly.until
    and every kind in activity.kinds { yearly.kinds.has(kind) and rules.kinds.get(kind) == :yearly }
}

pub spec fn is_valid_yes(trip: Trip, pupil: Pupil, paper: Paper, activity: Activity) -> Bool {
  is_authorized(pupil, paper.signer, paper.signed, activity) and match paper.says {
    :slip(slip) => slip_covers(trip, slip, activity)
    :yearly(yearly) => yearly_covers(trip.rules, yearly, activity)
    :refusal(_) | :withdrawal(_) => false
  }
}
