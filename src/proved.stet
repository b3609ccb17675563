// Harms that must never happen, worded from a parent's side and not from the program's rules.
import time { Date, TimeOfDay }
import ./clearance { Records, clear }
import ./conditions { Limit }
import ./decision { Ask, Status, decide }
import ./notices
import ./plans { Activity, Trip }
import ./pupils { Paper, Pupil }
import ./spec/entry_spec
import ./spec/meaning
import ./spec/mistake_spec
import ./spec/notice_spec

pub proof fn nobody_goes_on_a_strangers_word(
  trip: Trip,
  pupil: Pupil,
  activity: Activity,
  today: Date,
) {
  claim if decide(trip, pupil, activity, today) is :cleared(_) {
    any paper in pupil.papers {
      (paper.says is :yearly(_) or meaning.says_yes(paper, activity))
        and meaning.is_authorized(pupil, paper.signer, paper.signed, activity)
    }
  }
}

// At a school that allows no leeway, a slip sends my child only to what a letter home described.
pub proof fn a_slip_never_covers_a_surprise(
  trip: Trip,
  pupil: Pupil,
  activity: Activity,
  today: Date,
) {
  require trip.rules.leeway.is_empty(), trip.rules.date_leeway_days == 0
  require every paper in pupil.papers { paper.says is not :yearly(_) }

  claim if decide(trip, pupil, activity, today) is :cleared(_) {
    any paper in pupil.papers {
      paper.says is :slip(slip)
        and slip.yes.has(activity.id)
        and any plan in [trip.current] + trip.earlier {
          plan.id == slip.plan and any told in plan.activities {
            told.id == activity.id
              and told.date == activity.date
              and (every kind in activity.kinds { told.kinds.has(kind) })
              and every name: Text { told.details.get(name) == activity.details.get(name) }
          }
        }
    }
  }

  given = pupil.papers.first_where(paper => meaning.is_valid_yes(trip, pupil, paper, activity, []))
    else return
  :slip(answer) = given.says else return
  described = meaning.described_to(trip, answer, activity) else return
  prove time.days_between(described.date, activity.date) == 0
  prove described.date == activity.date
  prove every name: Text { meaning.detail_holds(trip.rules, described, activity, name) }
  prove every name: Text { described.details.get(name) == activity.details.get(name) }
}

// However many yearly consents there are, whoever signed them and whenever they did.
pub proof fn general_consent_never_overrides_a_no(
  trip: Trip,
  pupil: Pupil,
  activity: Activity,
  today: Date,
  no: Paper,
) {
  require is_on_file(pupil, no), meaning.is_valid_no(trip, pupil, no, activity)
  require every paper in pupil.papers {
    not meaning.says_yes(paper, activity)
      and not (paper.says is :withdrawal(_) and paper.signer == no.signer)
  }

  claim is_held_back_by(decide(trip, pupil, activity, today), no)

  prove meaning.is_standing_no(trip, pupil, no, activity)
}

// A paper's conditions are in Maps, so papers that are equal needn't be identical.
spec fn is_on_file(pupil: Pupil, paper: Paper) -> Bool {
  any each in pupil.papers { identical(each, paper) }
}

// Whether the pupil is refused, or this no is cited as a former carer's that needs a slip.
spec fn is_held_back_by(status: Status, no: Paper) -> Bool {
  status is :refused(_)
    or (status is :awaiting(waiting)
      and any source in waiting.earlier_refusals { entry_spec.cites(source, no) })
}

// If I'm still a guardian and my last word was no, then nothing that anyone else signs matters.
// A condition that has lapsed isn't my last word, since I'm asked about it.
pub proof fn a_guardians_last_no_is_final(
  trip: Trip,
  pupil: Pupil,
  activity: Activity,
  today: Date,
  no: Paper,
) {
  require is_on_file(pupil, no), meaning.is_valid_no(trip, pupil, no, activity)
  require meaning.is_still_a_signer(pupil, no.signer, today)
  require not meaning.has_lapsed(trip, no, activity)
  require every paper in pupil.papers { paper.signed <= today }
  require every paper in pupil.papers {
    paper.signer != no.signer
      or paper.signed < no.signed
      or (paper.signed == no.signed and paper.says is not :withdrawal(_))
  }

  claim decide(trip, pupil, activity, today) is :refused(_)
}

// If I said no to an activity by name, for the day that any letter gave it, then wherever it has
// moved to, my child stays behind. Only a withdrawal or a later slip can change that, and while I'm
// a guardian it has to be mine.
pub proof fn moving_a_date_never_ends_a_no_by_name(
  trip: Trip,
  pupil: Pupil,
  activity: Activity,
  today: Date,
  no: Paper,
  told: Activity,
) {
  require told.id == activity.id, was_planned(trip, told) or told.date == activity.date
  require is_on_file(pupil, no), refuses_by_name(no, told)
  require any signer in pupil.signers {
    signer.name == no.signer and any spell in signer.authority {
      meaning.lasts_to(spell.until, no.signed)
        and (spell.from <= no.signed or spell.from <= activity.date)
    }
  }

  require every later in pupil.papers {
    if later.signer == no.signer or not meaning.is_still_a_signer(pupil, no.signer, later.signed) {
      later.says is not :withdrawal(_)
        and not (later.signed > no.signed and meaning.says_yes(later, activity))
    }
  }

  claim decide(trip, pupil, activity, today) is not :cleared(_)
}

// If my note rules out the day that an activity has moved to, then my yes to a letter that had it
// on a later day doesn't send my child.
pub proof fn a_yes_to_a_later_day_never_covers_a_refused_one(
  trip: Trip,
  pupil: Pupil,
  activity: Activity,
  today: Date,
  no: Paper,
) {
  require is_on_file(pupil, no), refuses_by_name(no, activity)
  require meaning.has_any_authority(pupil, no.signer, no.signed)
  require every later in pupil.papers {
    later.says is not :withdrawal(_)
      and if later.says is :slip(slip)
          and meaning.described_to(trip, slip, activity) is some(told) {
            not refuses_by_name(no, told)
          }
  }

  claim decide(trip, pupil, activity, today) is not :cleared(_)
}

spec fn was_planned(trip: Trip, told: Activity) -> Bool {
  any plan in trip.earlier {
    any each in plan.activities { identical(each, told) }
  }
}

// Whether the paper names this activity in a no, and doesn't end before its day.
spec fn refuses_by_name(paper: Paper, activity: Activity) -> Bool {
  match paper.says {
    :slip(slip) => slip.no.has(activity.id)
    :refusal(note) => note.of is :activities(ids)
      and ids.has(activity.id)
      and meaning.lasts_to(note.until, activity.date)
    :yearly(_) | :withdrawal(_) => false
  }
}

// While I'm a guardian, only a slip that said yes over my no can turn it back into a question,
// unless the no is just a condition that has lapsed.
pub proof fn a_refusal_is_neither_invented_nor_forgotten(
  trip: Trip,
  pupil: Pupil,
  activity: Activity,
  today: Date,
) {
  spec status = decide(trip, pupil, activity, today)

  claim if status is :refused(_) { meaning.has_standing_no(trip, pupil, activity) }
  claim if meaning.has_final_no(trip, pupil, activity, today) { status is :refused(_) }
}

// If I said no, and there's been no withdrawal or yes on a slip since, then either my child is
// held back by it, or the secretary is told that my no didn't count.
pub proof fn a_no_is_never_dropped_in_silence(
  records: Records,
  today: Date,
  child: Size,
  listed: Size,
  no: Paper,
) {
  require child < records.pupils.size, listed < records.trip.current.activities.size

  spec pupil = records.pupils[child]
  spec activity = records.trip.current.activities[listed]

  require is_on_file(pupil, no), meaning.objects_to(records.trip, no, activity)
  require every later in pupil.papers {
    later.signed < no.signed
      or not (later.says is :withdrawal(_) or meaning.says_yes(later, activity))
  }

  claim if clear(records, today) returns outcome {
    is_held_back_by(outcome.rosters[listed].entries[child].status, no)
      or any notice in outcome.notices { notice.pupil == pupil.id and notice.source.paper == no.id }
  }

  prove every later in pupil.papers { not meaning.takes_back(pupil, later, no) }
  if meaning.is_valid_no(records.trip, pupil, no, activity)
      and clear(records, today) returns decided {
    status = decided.rosters[listed].entries[child].status
    prove entry_spec.is_status(records.trip, pupil, activity, today, status, [])
    prove meaning.is_standing_no(records.trip, pupil, no, activity)
    prove if meaning.is_still_a_signer(pupil, no.signer, today) {
      meaning.is_refused(records.trip, pupil, activity, today)
    }
  }
}

// The same goes for a no to an activity as an earlier letter had it, wherever its date has moved.
pub proof fn a_new_date_never_drops_a_no_in_silence(
  records: Records,
  today: Date,
  child: Size,
  listed: Size,
  no: Paper,
  told: Activity,
) {
  require child < records.pupils.size, listed < records.trip.current.activities.size

  spec pupil = records.pupils[child]
  spec activity = records.trip.current.activities[listed]

  require was_planned(records.trip, told), told.id == activity.id, told.kinds == activity.kinds
  require is_on_file(pupil, no), meaning.objects_to(records.trip, no, told)
  require if meaning.has_conditions(no, told) { identical(told.details, activity.details) }
  require every later in pupil.papers {
    later.signed < no.signed
      or not (later.says is :withdrawal(_) or meaning.says_yes(later, activity))
  }

  claim if clear(records, today) returns outcome {
    outcome.rosters[listed].entries[child].status is not :cleared(_)
      or any notice in outcome.notices { notice.pupil == pupil.id and notice.source.paper == no.id }
  }

  prove every later in pupil.papers { not meaning.takes_back(pupil, later, no) }
  prove if meaning.is_valid_no(records.trip, pupil, no, activity) {
    not meaning.may_go(records.trip, pupil, activity, [])
  }

  if clear(records, today) returns decided {
    prove notice_spec.reports_all(records.trip, pupil, decided.notices)
  }
}

// While I'm a guardian and my slip's condition is unmet, only a yes of mine on another slip lets my
// child go. As with any no, my authority has to begin by the day of the activity.
pub proof fn only_my_own_yes_gets_past_my_condition(
  trip: Trip,
  pupil: Pupil,
  activity: Activity,
  today: Date,
  mine: Paper,
  detail: Text,
) {
  require is_on_file(pupil, mine), mine.says is :slip(_), is_broken(mine, activity, detail)
  require every paper in pupil.papers { paper.signed <= today }
  require any signer in pupil.signers {
    signer.name == mine.signer and any spell in signer.authority {
      meaning.lasts_to(spell.until, today)
        and (spell.from <= mine.signed or spell.from <= activity.date)
    }
  }

  claim if decide(trip, pupil, activity, today) is :cleared(_) {
    any other in pupil.papers {
      other.signer == mine.signer
        and other.signed >= mine.signed
        and meaning.says_yes(other, activity)
        and not is_broken(other, activity, detail)
    }
  }
}

// Whether the paper has a condition on this detail that the activity doesn't meet.
spec fn is_broken(paper: Paper, activity: Activity, detail: Str) -> Bool {
  meaning.limits_on(paper, activity.id) is some(limits)
    and limits.get(detail) is some(limit)
    and not meaning.is_met(limit, activity.details.get(detail))
}

// If an activity is past a limit on my yearly consent for it, my child goes only on a slip, on
// someone else's consent, or on one that I signed on a later day. As with a no, my authority has to
// begin by the day of the activity.
pub proof fn my_older_consent_never_gets_past_my_limit(
  trip: Trip,
  pupil: Pupil,
  activity: Activity,
  today: Date,
  mine: Paper,
  detail: Text,
) {
  require is_on_file(pupil, mine), is_broken(mine, activity, detail)
  require mine.says is :yearly(given)
    and given.from <= activity.date <= given.until
    and every kind in activity.kinds { given.kinds.has(kind) }
  require any signer in pupil.signers {
    signer.name == mine.signer and any spell in signer.authority {
      meaning.lasts_to(spell.until, mine.signed)
        and (spell.from <= mine.signed or spell.from <= activity.date)
    }
  }

  claim if decide(trip, pupil, activity, today) is :cleared(_) {
    any other in pupil.papers {
      meaning.would_be_valid(trip, pupil, other, activity)
        and meaning.meets_conditions(other, activity)
        and (other.says is :slip(_) or other.signer != mine.signer or other.signed > mine.signed)
    }
  }
}

// If I want my child back by some time of the day or evening, a return meets that exactly when it's
// really no later, even if it's in the small hours of the next day. `back` counts from the midnight
// that begins the activity's day, and `stated` is what the plan says: the clock's time, with no
// day.
pub proof fn a_late_return_never_meets_my_limit(latest: TimeOfDay, back: Int, stated: Text) {
  spec hour = 3_600_000

  require 6 * hour <= latest.ms_since_midnight(), 6 * hour <= back < 30 * hour
  require TimeOfDay.parse(stated) is some(clock) and clock.ms_since_midnight() == back % (24 * hour)

  claim Limit.by(latest).allows(stated) == (back <= latest.ms_since_midnight())
}

// `stricter` is the same pupil, once any of the papers have been given more conditions.
pub proof fn a_condition_never_clears_a_child(
  trip: Trip,
  pupil: Pupil,
  activity: Activity,
  today: Date,
  stricter: Pupil,
) {
  require stricter.signers == pupil.signers, stricter.papers.size == pupil.papers.size
  require every at, paper in pupil.papers { adds_conditions(paper, stricter.papers[at], activity) }

  claim if decide(trip, stricter, activity, today) is :cleared(_) {
    decide(trip, pupil, activity, today) is :cleared(_)
  }

  if not meaning.may_go(trip, stricter, activity, []) { return }

  // A yes that's valid with more conditions is valid with fewer.
  prove every at, paper in pupil.papers {
    if meaning.is_valid_yes(trip, stricter, stricter.papers[at], activity, []) {
      meaning.is_valid_yes(trip, pupil, paper, activity, [])
    }
  } by {
    conditions_only_take_away(trip, pupil, stricter, paper, stricter.papers[at], activity)
    prove every row, other in pupil.papers {
      if meaning.narrows(trip, pupil, other, paper, activity) {
        meaning.narrows(trip, stricter, stricter.papers[row], stricter.papers[at], activity)
      }
    } by {
      conditions_only_take_away(trip, pupil, stricter, other, stricter.papers[row], activity)
    }
  }

  prove every at, no in pupil.papers { not meaning.is_standing_no(trip, pupil, no, activity) } by {
    conditions_end_no_refusal(trip, pupil, stricter, no, stricter.papers[at], activity)
  }
}

// Whether `after` differs from `before` only in its conditions, and has all of those on the
// activity.
spec fn adds_conditions(before: Paper, after: Paper, activity: Activity) -> Bool {
  after.id == before.id
    and after.signer == before.signer
    and after.signed == before.signed
    and (if meaning.limits_on(before, activity.id) is some(fewer) {
      meaning.limits_on(after, activity.id) is some(more)
        and every detail, limit in fewer { more.get(detail) == limit }
    })
    and match before.says {
      :slip(was) => after.says is :slip(now)
        and now.plan == was.plan
        and now.yes == was.yes
        and now.no == was.no
      :yearly(was) => after.says is :yearly(now)
        and now.kinds == was.kinds
        and now.from == was.from
        and now.until == was.until
      :refusal(_) | :withdrawal(_) => after.says == before.says
    }
}

proof fn conditions_only_take_away(
  trip: Trip,
  pupil: Pupil,
  stricter: Pupil,
  before: Paper,
  after: Paper,
  activity: Activity,
) {
  require stricter.signers == pupil.signers, adds_conditions(before, after, activity)
  claim if meaning.meets_conditions(after, activity) { meaning.meets_conditions(before, activity) }
  claim meaning.would_be_valid(trip, stricter, after, activity)
    == meaning.would_be_valid(trip, pupil, before, activity)

  claim if meaning.is_valid_no(trip, pupil, before, activity) {
    meaning.is_valid_no(trip, stricter, after, activity)
      and if meaning.has_lapsed(trip, after, activity) {
        meaning.has_lapsed(trip, before, activity)
      }
  }
}

proof fn conditions_end_no_refusal(
  trip: Trip,
  pupil: Pupil,
  stricter: Pupil,
  before: Paper,
  after: Paper,
  activity: Activity,
) {
  require stricter.signers == pupil.signers, stricter.papers.size == pupil.papers.size
  require every at, paper in pupil.papers { adds_conditions(paper, stricter.papers[at], activity) }
  require adds_conditions(before, after, activity)
  claim if meaning.is_standing_no(trip, pupil, before, activity) {
    meaning.is_standing_no(trip, stricter, after, activity)
  }

  if not meaning.is_standing_no(trip, pupil, before, activity) { return }

  conditions_only_take_away(trip, pupil, stricter, before, after, activity)
  prove every at, later in stricter.papers {
    not meaning.takes_back(stricter, later, after)
      and not meaning.makes_an_exception(trip, stricter, later, after, activity)
  } by {
    conditions_only_take_away(trip, pupil, stricter, pupil.papers[at], later, activity)
    prove not meaning.makes_an_exception(trip, pupil, pupil.papers[at], before, activity)
  }
}

// A slip of the pen in my no is sent back to the secretary, and never just fails to apply.
pub proof fn a_misspelled_no_is_rejected(
  records: Records,
  today: Date,
  pupil: Pupil,
  no: Paper,
  word: Text,
) {
  spec trip = records.trip
  spec is_no_activity = every plan in trip.earlier + [trip.current] {
    every activity in plan.activities { activity.id != word }
  }

  spec is_no_signer = every signer in pupil.signers { signer.name != no.signer }

  require any each in records.pupils { identical(each, pupil) }
  require is_on_file(pupil, no)
  require match no.says {
    :slip(slip) => slip.no.has(word) and (is_no_activity or is_no_signer)
    :refusal(note) => is_no_signer or match note.of {
      :everything => false
      :kinds(kinds) => kinds.has(word) and not trip.rules.kinds.has(word)
      :activities(ids) => ids.has(word) and is_no_activity
    }
    :yearly(_) | :withdrawal(_) => false
  }

  claim clear(records, today) fails _

  // Settling the one paper first keeps the proof quick.
  prove not mistake_spec.is_sound_paper(trip, pupil, no, today)
}

// A former carer, or anyone else whose answer couldn't count, is never asked for one.
pub proof fn only_those_who_may_consent_are_asked(
  trip: Trip,
  pupil: Pupil,
  activity: Activity,
  today: Date,
) {
  claim if decide(trip, pupil, activity, today) is :awaiting(waiting) {
    every name in named(waiting.ask) { meaning.is_authorized(pupil, name, today, activity) }
  }
}

// If a former carer's no is all that keeps my child behind and I may consent, I'm asked.
pub proof fn a_former_carers_no_never_leaves_me_unasked(
  trip: Trip,
  pupil: Pupil,
  activity: Activity,
  today: Date,
  me: Text,
) {
  require meaning.is_authorized(pupil, me, today, activity)
  require meaning.has_standing_no(trip, pupil, activity)
  require every no in pupil.papers {
    not meaning.is_standing_no(trip, pupil, no, activity)
      or not meaning.is_still_a_signer(pupil, no.signer, today)
  }

  claim decide(trip, pupil, activity, today) is :awaiting(waiting)
    and waiting.ask is :any_of(names)
    and names.has(me)

  // Asking each of some people would take a present guardian's no, and there is none.
  if decide(trip, pupil, activity, today) is :awaiting(asked) and asked.ask is :each_of(needed) {
    prove entry_spec.must_answer(trip, pupil, activity, today, needed[0])
  }
}

// If only a change of plan has undone my exception to my own no, and I may consent today, I'm
// asked. That's unless someone's no leaves my child refused anyway.
pub proof fn a_change_of_plan_never_leaves_me_unasked(
  trip: Trip,
  pupil: Pupil,
  activity: Activity,
  today: Date,
  mine: Paper,
) {
  require is_on_file(pupil, mine), meaning.is_standing_no(trip, pupil, mine, activity)
  require meaning.is_authorized(pupil, mine.signer, today, activity)
  require every no in pupil.papers {
    if meaning.is_standing_no(trip, pupil, no, activity)
        and meaning.is_still_a_signer(pupil, no.signer, today) {
      meaning.is_authorized(pupil, no.signer, today, activity)
        and (meaning.has_lapsed(trip, no, activity)
          or any yes in pupil.papers { was_an_exception(trip, pupil, yes, no, activity) })
    }
  }

  claim decide(trip, pupil, activity, today) is :awaiting(waiting)
    and named(waiting.ask).has(mine.signer)

  // An exception either still holds, or else leaves its no open to question.
  prove every no in pupil.papers {
    every yes in pupil.papers {
      if meaning.is_standing_no(trip, pupil, no, activity)
          and was_an_exception(trip, pupil, yes, no, activity) {
        meaning.reopens(trip, pupil, yes, no, activity)
      }
    }
  }

  prove not meaning.is_refused(trip, pupil, activity, today)
}

// Whether its signer's later yes ended the no, with the activity as that slip's plan described it.
// A yes to a day after a note's `until` is no exception for a day within it.
spec fn was_an_exception(
  trip: Trip,
  pupil: Pupil,
  yes: Paper,
  no: Paper,
  activity: Activity,
) -> Bool {
  yes.signer == no.signer
    and yes.signed > no.signed
    and yes.says is :slip(slip)
    and not slip.no.has(activity.id)
    and meaning.described_to(trip, slip, activity) is some(told)
    and meaning.makes_an_exception(trip, pupil, yes, no, told)
    and not meaning.is_brought_within(no, told, activity)
}

// Whatever else comes in from today on, and whoever signs it, my child stays behind.
pub proof fn only_a_slip_ends_a_former_carers_no(
  trip: Trip,
  pupil: Pupil,
  activity: Activity,
  today: Date,
  no: Paper,
  more: [Paper],
  answered: Pupil,
) {
  require is_on_file(pupil, no), meaning.is_standing_no(trip, pupil, no, activity)
  require not meaning.is_still_a_signer(pupil, no.signer, today)
  require answered.signers == pupil.signers, identical(answered.papers, pupil.papers + more)
  require every paper in more {
    paper.signed >= today and not meaning.says_yes(paper, activity)
  }

  claim decide(trip, answered, activity, today) is not :cleared(_)

  prove meaning.is_standing_no(trip, answered, no, activity)
}

spec fn named(ask: Ask) -> [Text] {
  match ask {
    :any_of(names) | :each_of(names) => names
  }
}

// If we send back the slips that the request asks for, my child goes. `answered` is the same
// pupil, once those slips are on file.
pub proof fn answering_as_asked_clears_the_child(
  trip: Trip,
  pupil: Pupil,
  activity: Activity,
  today: Date,
  slips: [Paper],
  answered: Pupil,
) {
  require is_planned(trip, activity)
  require every paper in pupil.papers { paper.signed <= today }
  require answered.signers == pupil.signers, identical(answered.papers, pupil.papers + slips)
  require every paper in slips { is_fresh_yes(trip, paper, activity, today) }

  claim if decide(trip, pupil, activity, today) is :awaiting(waiting)
      and is_met(waiting.ask, slips) {
    decide(trip, answered, activity, today) is :cleared(_)
  }

  :awaiting(asked) = decide(trip, pupil, activity, today) else return
  if not is_met(asked.ask, slips) { return }

  prove every name in named(asked.ask) { meaning.is_authorized(pupil, name, today, activity) }
  answer = slips.first_where(paper => named(asked.ask).has(paper.signer)) else {
    prove false
    return
  }

  fresh_yes_is_valid(trip, answered, answer, activity, today)
  prove every no in answered.papers {
    not meaning.is_standing_no(trip, answered, no, activity)
  } by {
    if meaning.is_standing_no(trip, answered, no, activity) {
      prove meaning.is_standing_no(trip, pupil, no, activity)

      // Its signer is among those who answered, or else has left, and then any answer will do.
      prove named(asked.ask).has(no.signer)
        or not meaning.is_still_a_signer(answered, no.signer, today)
      own = slips.first_where(
        paper => paper.signer == no.signer and named(asked.ask).has(paper.signer)
      )
      fresh_yes_ends_a_no(trip, answered, own else answer, no, activity, today)
    }
  }
}

// Whoever may still sign can change their mind, however limited their authority is. If I say yes
// today, to the current plan, no earlier no of mine keeps my child behind.
pub proof fn whoever_said_no_can_take_it_back(
  trip: Trip,
  pupil: Pupil,
  activity: Activity,
  today: Date,
  no: Paper,
  yes: Paper,
) {
  require is_planned(trip, activity), is_on_file(pupil, yes)
  require is_fresh_yes(trip, yes, activity, today), yes.signer == no.signer, no.signed < today
  require meaning.has_any_authority(pupil, yes.signer, today)
  claim not meaning.is_standing_no(trip, pupil, no, activity)
}

// If the request needs an answer from each of some of us, then none could have been spared it.
pub proof fn no_signature_is_asked_for_in_vain(
  trip: Trip,
  pupil: Pupil,
  activity: Activity,
  today: Date,
  more: [Paper],
  answered: Pupil,
) {
  require answered.signers == pupil.signers, identical(answered.papers, pupil.papers + more)
  require every paper in more { paper.signed <= today }

  claim if decide(trip, pupil, activity, today) is :awaiting(waiting)
      and waiting.ask is :each_of(_)
      and not is_met(waiting.ask, more) {
    decide(trip, answered, activity, today) is not :cleared(_)
  }

  :awaiting(asked) = decide(trip, pupil, activity, today) else return
  :each_of(needed) = asked.ask else return
  silent = needed.first_where(name => every paper in more { paper.signer != name }) else return

  // Whoever hasn't answered is still a guardian, so nobody else can end their no.
  prove meaning.is_authorized(pupil, silent, today, activity)
  no = pupil.papers.first_where(
    paper => paper.signer == silent and meaning.is_standing_no(trip, pupil, paper, activity)
  ) else {
    prove false
    return
  }

  no_outlasts_other_papers(trip, pupil, no, activity, more, answered)
}

spec fn is_met(ask: Ask, answers: [Paper]) -> Bool {
  match ask {
    :any_of(names) => any paper in answers { names.has(paper.signer) }
    :each_of(names) => every name in names {
      any paper in answers { paper.signer == name }
    }
  }
}

spec fn is_planned(trip: Trip, activity: Activity) -> Bool {
  trip.current.activities.first_where(each => each.id == activity.id) is some(planned)
    and identical(planned, activity)
}

// Whether this is a slip for the current plan, signed today, that says yes to the activity.
spec fn is_fresh_yes(trip: Trip, paper: Paper, activity: Activity, today: Date) -> Bool {
  paper.signed == today
    and paper.says is :slip(slip)
    and slip.plan == trip.current.id
    and slip.yes.has(activity.id)
    and not slip.no.has(activity.id)
    and meaning.meets_conditions(paper, activity)
}

proof fn fresh_yes_is_valid(
  trip: Trip,
  pupil: Pupil,
  paper: Paper,
  activity: Activity,
  today: Date,
) {
  require is_planned(trip, activity), is_fresh_yes(trip, paper, activity, today)
  require meaning.is_authorized(pupil, paper.signer, today, activity)
  claim meaning.is_valid_yes(trip, pupil, paper, activity, [])
}

proof fn fresh_yes_ends_a_no(
  trip: Trip,
  pupil: Pupil,
  paper: Paper,
  no: Paper,
  activity: Activity,
  today: Date,
) {
  require is_planned(trip, activity), is_fresh_yes(trip, paper, activity, today)
  require is_on_file(pupil, paper), meaning.is_authorized(pupil, paper.signer, today, activity)
  require no.signed < today or (no.signed == today and meaning.has_lapsed(trip, no, activity))
  require paper.signer == no.signer or not meaning.is_still_a_signer(pupil, no.signer, today)
  claim not meaning.is_standing_no(trip, pupil, no, activity)
}

proof fn no_outlasts_other_papers(
  trip: Trip,
  pupil: Pupil,
  no: Paper,
  activity: Activity,
  more: [Paper],
  answered: Pupil,
) {
  require answered.signers == pupil.signers, identical(answered.papers, pupil.papers + more)
  require meaning.is_standing_no(trip, pupil, no, activity)
  require every later in more {
    later.signer != no.signer and meaning.is_still_a_signer(answered, no.signer, later.signed)
  }

  claim meaning.is_standing_no(trip, answered, no, activity)
}
