// What a family may be told about a paper that isn't enough.
import time
import ../changes { Change }
import ../conditions { Condition, Limits }
import ../consent { Shortfall }
import ../piles { Pile }
import ../plans { Activity, Rules, Trip }
import ../pupils { Paper, Pupil }
import ./meaning

pub spec fn is_true_of(
  trip: Trip,
  pile: Pile,
  paper: Paper,
  activity: Activity,
  why: Shortfall,
) -> Bool {
  match why {
    :not_authorized => not meaning.is_authorized(pile.pupil, paper.signer, paper.signed, activity)
    :not_told => paper.says is :slip(slip) and meaning.described_to(trip, slip, activity) is none
    :left_blank => paper.says is :slip(slip) and not slip.yes.has(activity.id)
    :outdated(since) => meaning.meets_conditions(paper, activity)
      and are_changes_since(trip, paper, activity, since.changes)
    :needs_slip => paper.says is :yearly(_)
      and any kind in activity.kinds { trip.rules.kinds.get(kind) != :yearly }
    :other_kinds => paper.says is :yearly(yearly)
      and any kind in activity.kinds { not yearly.kinds.has(kind) }
    :other_dates => paper.says is :yearly(yearly)
      and (activity.date < yearly.from or yearly.until < activity.date)
    :unmet(unmet) => not unmet.conditions.is_empty()
      and lists_unmet(paper, activity, unmet.conditions)
      and if meaning.would_be_outdated(trip, pile.pupil, paper, activity) {
        are_changes_since(trip, paper, activity, unmet.changes)
      } else {
        meaning.would_be_valid(trip, pile.pupil, paper, activity) and unmet.changes.is_empty()
      }
    :narrowed => meaning.would_be_valid(trip, pile.pupil, paper, activity)
      and meaning.meets_conditions(paper, activity)
      and meaning.is_narrowed(trip, pile, paper, activity)
  }
}

spec fn are_changes_since(trip: Trip, paper: Paper, activity: Activity, listed: [Change]) -> Bool {
  paper.says is :slip(slip)
    and meaning.described_to(trip, slip, activity) is some(told)
    and are_the_changes(trip.rules, told, activity, listed)
}

// Whether these are all of the differences that need fresh consent, and only those.
pub spec fn are_the_changes(
  rules: Rules,
  told: Activity,
  planned: Activity,
  listed: [Change],
) -> Bool {
  (every change in listed { is_real(rules, told, planned, change) })
    and (not has_moved(rules, told, planned) or any change in listed { change is :moved(_) })
    and (every kind in planned.kinds {
      told.kinds.has(kind)
        or any change in listed { change is :new_kind(added) and added.kind == kind }
    })
    and has_each_detail(rules, told, planned, listed)
}

pub spec fn is_real(rules: Rules, told: Activity, planned: Activity, change: Change) -> Bool {
  match change {
    :moved(date) =>
      has_moved(rules, told, planned) and date.was == told.date and date.now == planned.date
    :new_kind(added) => any kind in planned.kinds {
      kind == added.kind and not told.kinds.has(kind)
    }
    :detail(detail) => not meaning.detail_holds(rules, told, planned, detail.name)
      and detail.was == told.details.get(detail.name)
      and detail.now == planned.details.get(detail.name)
  }
}

spec fn has_moved(rules: Rules, told: Activity, planned: Activity) -> Bool {
  days = time.days_between(told.date, planned.date)
  days > rules.date_leeway_days or -days > rules.date_leeway_days
}

pub spec fn has_each_detail(
  rules: Rules,
  told: Activity,
  planned: Activity,
  listed: [Change],
) -> Bool {
  every name: Text {
    meaning.detail_holds(rules, told, planned, name)
      or any change in listed { change is :detail(detail) and detail.name == name }
  }
}

pub spec fn lists_conditions(paper: Paper, activity: Activity, listed: [Condition]) -> Bool {
  limits = meaning.limits_on(paper, activity.id) else return listed.is_empty()
  are_the_conditions(limits, activity, listed)
}

pub spec fn lists_unmet(paper: Paper, activity: Activity, listed: [Condition]) -> Bool {
  limits = meaning.limits_on(paper, activity.id) else return listed.is_empty()
  are_the_unmet(limits, activity, listed)
}

pub spec fn are_the_conditions(limits: Limits, activity: Activity, listed: [Condition]) -> Bool {
  (every each in listed { is_condition(limits, activity, each) }) and every name, _ in limits {
    any each in listed { each.detail == name }
  }
}

// Whether these are all of the conditions that the activity doesn't meet, and only those.
pub spec fn are_the_unmet(limits: Limits, activity: Activity, listed: [Condition]) -> Bool {
  (every each in listed {
    is_condition(limits, activity, each) and not meaning.is_met(each.limit, each.now)
  })
    and every name, limit in limits {
      meaning.is_met(limit, activity.details.get(name))
        or any each in listed { each.detail == name }
    }
}

spec fn is_condition(limits: Limits, activity: Activity, shown: Condition) -> Bool {
  limits.get(shown.detail) == shown.limit and activity.details.get(shown.detail) == shown.now
}
