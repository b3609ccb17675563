// Papers that are set aside for mending. One gives no permission, but its no isn't dropped with it,
// or else a refusal of "swiming" would let another guardian's consent send the child.
import time { Date }
import ./conditions
import ./mistakes { Mistake }
import ./piles { Pile }
import ./plans { Activity, Trip }
import ./pupils { Paper, Pupil, Refusal, Scope, Slip, Statement }
import ./refusals
import ./spec/meaning
import ./spec/mending_spec

// One mistake in a paper that's set aside.
pub data ToMend { pupil: Text, paper: Text, message: Text }

pub fn to_mend(found: [Mistake]) -> List<ToMend> {
  found.filter_map(mistake => {
    :paper(pupil, paper) = mistake.place else return none
    ToMend { pupil, paper, message: mistake.message() }
  })
}

// Whether the paper might be a no that stands, once it's mended.
pub fn holds_back(trip: Trip, pile: Pile, paper: Paper, activity: Activity, today: Date) -> Bool {
  claim result == mending_spec.might_stand(trip, pile, paper, activity, today)

  says = as_a_no(trip, pile.pupil, paper, activity) else return false

  // A stranger may be any guardian, misspelled, so nobody's later paper is known to be theirs.
  if not pile.pupil.has_signer(paper.signer) {
    return refusals.says_no(trip, Paper { ..paper, says }, activity)
  }

  days = days_to_try(trip, pile.pupil, paper, today)
  prove every day in days {
    mending_spec.could_say(trip, pile.pupil, paper, Paper { ..paper, signed: day, says }, activity)
  }

  // If any reading of the paper would stand, so does one of those that are tried.
  prove every meant: Paper {
    if mending_spec.could_be_from(trip, paper, meant.signed, today)
        and mending_spec.could_say(trip, pile.pupil, paper, meant, activity)
        and meaning.is_standing_no(trip, pile, meant, activity) {
      any day in days {
        meaning.is_standing_no(trip, pile, Paper { ..paper, signed: day, says }, activity)
      }
    }
  } by {
    if days.first_where(day => {
      meant.signed <= day
        and meaning.is_valid_no(trip, pile.pupil, Paper { ..paper, signed: day, says }, activity)
    }) is some(found) {
      a_firmer_no_stands_too(trip, pile, Paper { ..paper, signed: found, says }, meant, activity)
    }
  }

  days.any(signed => {
    refusals.stands(trip, pile, Paper { ..paper, signed, says: copy says }, activity)
  })
}

// Reads whatever is in doubt as a no to this activity. Returns none if the paper can't be one.
fn as_a_no(trip: Trip, pupil: Pupil, paper: Paper, activity: Activity) -> Statement? {
  claim if result is some(says) {
    mending_spec.could_say(trip, pupil, paper, Paper { ..paper, says }, activity)
  }

  claim every meant: Paper {
    if mending_spec.could_say(trip, pupil, paper, meant, activity)
        and meaning.objects_to(trip, meant, activity) {
      result is some(says) and is_as_firm(trip, Paper { ..paper, says }, meant, activity)
    }
  }

  match paper.says {
    :slip(slip) if might_refuse(trip, slip, activity) =>
      :slip(Slip { plan: slip.plan, no: [activity.id] })
    :refusal(note) => :refusal(Refusal {
      of: widened(trip, note.of, activity),
      until: if pupils.is_in_order(paper.signed, note.until) { note.until } else { activity.date },
    })
    // A yes is taken back by a refusal, so a withdrawal that names one counts as a refusal.
    :withdrawal(withdrawal) if is_a_yes(pupil, withdrawal.refusal) =>
      :refusal(Refusal { of: :everything })
    :slip(_) | :yearly(_) | :withdrawal(_) => none
  }
}

// The yes may be sound, or set aside too.
fn is_a_yes(pupil: Pupil, id: Str) -> Bool {
  pupil.papers.any(paper => paper.id == id and paper.says is :slip(_) | :yearly(_))
}

// An unknown name may be this activity's. That's the widest reading, since only a no by name
// follows an activity that's postponed.
fn widened(trip: Trip, scope: Scope, activity: Activity) -> Scope {
  match scope {
    :kinds(kinds) if not kinds.all(kind => trip.rules.kinds.has(kind)) => :activities([activity.id])
    :activities(ids) if not ids.all(id => trip.has_ever_planned(id)) => :activities([activity.id])
    else => scope
  }
}

fn might_refuse(trip: Trip, slip: Slip, activity: Activity) -> Bool {
  claim result == mending_spec.could_refuse(trip, slip, activity)

  slip.no.any(id => might_mean(trip, slip, id, activity)) or slip.only_if.any((id, limits) => {
    (might_mean(trip, slip, id, activity) or not slip.yes.any(agreed => agreed == id))
      and not conditions.unmet(limits, activity).is_empty()
  })
}

// A name that the slip's plan doesn't have could stand for any activity.
fn might_mean(trip: Trip, slip: Slip, id: Str, activity: Activity) -> Bool {
  claim result == mending_spec.could_name(trip, slip, id, activity)

  id == activity.id or match trip.plan(slip.plan) {
    some(plan) => plan.activity(id) is none
    none => not trip.has_ever_planned(id)
  }
}

// Returns the paper's date, unless that's in doubt. A later no is harder to end, so it's then
// enough to try the last possible day in each spell of its signer's authority.
fn days_to_try(trip: Trip, pupil: Pupil, paper: Paper, today: Date) -> List<Date> {
  claim every day in result { mending_spec.could_be_from(trip, paper, day, today) }
  claim every signed: Date {
    if mending_spec.could_be_from(trip, paper, signed, today) {
      every signer in pupil.signers {
        every spell in signer.authority {
          if signer.name == paper.signer and meaning.lasts_to(spell.until, signed) {
            any day in result { signed <= day and meaning.lasts_to(spell.until, day) }
          }
        }
      }
    }
  }

  latest = match paper.says {
    _ if paper.signed > today => today
    :slip(slip) if trip.plan(slip.plan) is some(plan) and paper.signed < plan.issued => today
    :refusal(note) if not pupils.is_in_order(paper.signed, note.until) => paper.signed
    else => return [paper.signed]
  }

  pupil.signers
    .filter(signer => signer.name == paper.signer)
    .flat_map(signer => signer.authority.map(spell => min(spell.until else latest, latest)))
}

// Whether `tried` is a no to the activity, and is at least as hard to overrule as `meant`.
spec fn is_as_firm(trip: Trip, tried: Paper, meant: Paper, activity: Activity) -> Bool {
  meaning.objects_to(trip, tried, activity) and match (tried.says, meant.says) {
    (:slip(one), :slip(other)) => one.no.has(activity.id) and other.no.has(activity.id)
    (:refusal(one), :refusal(other)) => one.until == other.until or one.until == activity.date
    else => false
  }
}

proof fn a_firmer_no_stands_too(
  trip: Trip,
  pile: Pile,
  tried: Paper,
  meant: Paper,
  activity: Activity,
) {
  require tried.id == meant.id, tried.signer == meant.signer, meant.signed <= tried.signed
  require is_as_firm(trip, tried, meant, activity),
    meaning.is_valid_no(trip, pile.pupil, tried, activity)
  require meaning.is_standing_no(trip, pile, meant, activity)
  claim meaning.is_standing_no(trip, pile, tried, activity)
}
