// A child is sent past a limit that a parent set.
part of proved

// While I'm a guardian and my slip's condition is unmet, only a yes of mine on another slip lets my
// child go. As with any no, my authority has to begin by the day of the activity.
pub proof fn only_my_own_yes_gets_past_my_condition(
  trip: Trip,
  pile: Pile,
  activity: Activity,
  today: Date,
  mine: Paper,
  detail: Text,
) {
  require is_among(pile.sound, mine), mine.says is :slip(_), is_broken(mine, activity, detail)
  require every paper in pile.sound { paper.signed <= today }
  require any signer in pile.pupil.signers {
    signer.name == mine.signer and any spell in signer.authority {
      meaning.lasts_to(spell.until, today)
        and (spell.from <= mine.signed or spell.from <= activity.date)
    }
  }

  claim if decide(trip, pile, activity, today).status is :cleared(_) {
    any other in pile.sound {
      other.signer == mine.signer
        and other.signed >= mine.signed
        and meaning.says_yes(other, activity)
        and not is_broken(other, activity, detail)
    }
  }
}

// If an activity is past a limit on my yearly consent for it, my child goes only on a slip, on
// someone else's consent, or on one that I signed on a later day. As with a no, my authority has to
// begin by the day of the activity.
pub proof fn my_older_consent_never_gets_past_my_limit(
  trip: Trip,
  pile: Pile,
  activity: Activity,
  today: Date,
  mine: Paper,
  detail: Text,
) {
  require is_among(pile.sound, mine), is_broken(mine, activity, detail)
  require mine.says is :yearly(given)
    and given.from <= activity.date <= given.until
    and every kind in activity.kinds { given.kinds.has(kind) }
  require any signer in pile.pupil.signers {
    signer.name == mine.signer and any spell in signer.authority {
      meaning.lasts_to(spell.until, mine.signed)
        and (spell.from <= mine.signed or spell.from <= activity.date)
    }
  }

  claim if decide(trip, pile, activity, today).status is :cleared(_) {
    any other in pile.sound {
      meaning.would_be_valid(trip, pile.pupil, other, activity)
        and meaning.meets_conditions(other, activity)
        and (other.says is :slip(_) or other.signer != mine.signer or other.signed > mine.signed)
    }
  }
}

// Whether the paper has a condition on this detail that the activity doesn't meet.
spec fn is_broken(paper: Paper, activity: Activity, detail: Str) -> Bool {
  meaning.limits_on(paper, activity.id) is some(limits)
    and limits.get(detail) is some(limit)
    and not meaning.is_met(limit, activity.details.get(detail))
}

// If I want my child back by some time of the day or evening, a return meets that exactly when it's
// really no later, even if it's in the small hours of the next day. `back` counts from the midnight
// that begins the activity's day, and `stated` is what the plan says: the clock's time, with no
// day.
pub proof fn a_late_return_never_meets_my_limit(latest: TimeOfDay, back: Int, stated: Text) {
  spec hour = 3_600_000

  require 6 * hour <= latest.ms_since_midnight(), 6 * hour <= back < 30 * hour
  require TimeOfDay.parse(stated) is some(clock) and clock.ms_since_midnight() == back % (24 * hour)

  claim Limit.by(latest).allows(stated) == (back <= latest.ms_since_midnight())
}

// `stricter` is the same pile, once any of the papers have been given more conditions.
pub proof fn a_condition_never_clears_a_child(
  trip: Trip,
  pile: Pile,
  activity: Activity,
  today: Date,
  stricter: Pile,
) {
  require pile.set_aside.is_empty(), stricter.set_aside.is_empty()
  require stricter.pupil.signers == pile.pupil.signers, stricter.sound.size == pile.sound.size
  require every at, paper in pile.sound { adds_conditions(paper, stricter.sound[at], activity) }

  claim if decide(trip, stricter, activity, today).status is :cleared(_) {
    decide(trip, pile, activity, today).status is :cleared(_)
  }

  if not meaning.may_go(trip, stricter, activity) { return }

  // A yes that's valid with more conditions is valid with fewer.
  prove every at, paper in pile.sound {
    if meaning.is_valid_yes(trip, stricter, stricter.sound[at], activity) {
      meaning.is_valid_yes(trip, pile, paper, activity)
    }
  } by {
    conditions_only_take_away(trip, pile.pupil, stricter.pupil, paper, stricter.sound[at], activity)
    prove every row, other in pile.sound {
      if meaning.narrows(trip, pile.pupil, other, paper, activity) {
        meaning.narrows(trip, stricter.pupil, stricter.sound[row], stricter.sound[at], activity)
      }
    } by {
      conditions_only_take_away(
        trip,
        pile.pupil,
        stricter.pupil,
        other,
        stricter.sound[row],
        activity,
      )
    }
  }

  prove every at, no in pile.sound { not meaning.is_standing_no(trip, pile, no, activity) } by {
    conditions_end_no_refusal(trip, pile, stricter, no, stricter.sound[at], activity)
  }
}

// Whether `after` differs from `before` only in its conditions, and has all of those on the
// activity.
spec fn adds_conditions(before: Paper, after: Paper, activity: Activity) -> Bool {
  after.id == before.id
    and after.signer == before.signer
    and after.signed == before.signed
    and (if meaning.limits_on(before, activity.id) is some(fewer) {
      meaning.limits_on(after, activity.id) is some(more)
        and every detail, limit in fewer { more.get(detail) == limit }
    })
    and match before.says {
      :slip(was) => after.says is :slip(now)
        and now.plan == was.plan
        and now.yes == was.yes
        and now.no == was.no
      :yearly(was) => after.says is :yearly(now)
        and now.kinds == was.kinds
        and now.from == was.from
        and now.until == was.until
      :refusal(_) | :withdrawal(_) => after.says == before.says
    }
}
