// Papers that are set aside for mending. One gives no permission, but its no isn't dropped with it,
// or else a refusal of "swiming" would let another guardian's consent send the child.
import time { Date }
import ./conditions
import ./mistakes { Mistake }
import ./plans { Activity, Trip }
import ./pupils { Paper, Pupil, Refusal, Scope, Slip, Statement }
import ./refusals

// One mistake in a paper that's set aside.
pub data ToMend { pupil: Text, paper: Text, message: Text }

pub fn to_mend(found: [Mistake]) -> List<ToMend> {
  found.filter_map(mistake => {
    :paper(pupil, paper) = mistake.place else return none
    ToMend { pupil, paper, message: mistake.message() }
  })
}

pub fn set_aside(trip: Trip, pupil: Pupil, today: Date) -> List<Paper> {
  pupil.papers.filter(paper => mistakes.is_mistyped(trip, pupil, paper, today))
}

// Returns the pupil without the papers that are set aside.
pub fn kept(trip: Trip, pupil: Pupil, today: Date) -> Pupil {
  papers = pupil.papers.filter(paper => not mistakes.is_mistyped(trip, pupil, paper, today))
  Pupil { id: pupil.id, family: pupil.family, signers: pupil.signers, papers }
}

// Whether the paper might be a no that stands, once it's mended. `pupil` has only sound papers.
pub fn holds_back(trip: Trip, pupil: Pupil, paper: Paper, activity: Activity, today: Date) -> Bool {
  says = as_a_no(trip, paper, activity) else return false

  // A stranger may be any guardian, misspelled, so nobody's later paper is known to be theirs.
  if not pupil.has_signer(paper.signer) {
    return refusals.says_no(trip, Paper { ..paper, says }, activity)
  }

  days_to_try(trip, pupil, paper, today).any(signed => {
    refusals.stands(trip, pupil, Paper { ..paper, signed, says: copy says }, activity)
  })
}

// Reads whatever is in doubt as a no to this activity. Returns none if the paper can't be one.
fn as_a_no(trip: Trip, paper: Paper, activity: Activity) -> Statement? {
  match paper.says {
    :slip(slip) if might_refuse(trip, slip, activity) =>
      :slip(Slip { plan: slip.plan, no: [activity.id] })
    :refusal(note) => :refusal(Refusal {
      of: widened(trip, note.of, activity),
      until: if pupils.is_in_order(paper.signed, note.until) { note.until } else { activity.date },
    })
    :slip(_) | :yearly(_) | :withdrawal(_) => none
  }
}

fn widened(trip: Trip, scope: Scope, activity: Activity) -> Scope {
  match scope {
    :kinds(kinds) if not kinds.all(kind => trip.rules.kinds.has(kind)) => :everything
    :activities(ids) if not ids.all(id => trip.has_ever_planned(id)) => :activities([activity.id])
    else => scope
  }
}

fn might_refuse(trip: Trip, slip: Slip, activity: Activity) -> Bool {
  slip.no.any(id => might_mean(trip, slip, id, activity)) or slip.only_if.any((id, limits) => {
    (might_mean(trip, slip, id, activity) or not slip.yes.any(agreed => agreed == id))
      and not conditions.unmet(limits, activity).is_empty()
  })
}

// A name that the slip's plan doesn't have could stand for any activity.
fn might_mean(trip: Trip, slip: Slip, id: Str, activity: Activity) -> Bool {
  id == activity.id or match trip.plan(slip.plan) {
    some(plan) => plan.activity(id) is none
    none => not trip.has_ever_planned(id)
  }
}

// Returns the paper's date, unless that's in doubt. A later no is harder to end, so it's then
// enough to try the last possible day in each spell of its signer's authority.
fn days_to_try(trip: Trip, pupil: Pupil, paper: Paper, today: Date) -> List<Date> {
  latest = match paper.says {
    _ if paper.signed > today => today
    :slip(slip) if trip.plan(slip.plan) is some(plan) and paper.signed < plan.issued => today
    :refusal(note) if not pupils.is_in_order(paper.signed, note.until) => paper.signed
    else => return [paper.signed]
  }

  pupil.signers
    .filter(signer => signer.name == paper.signer)
    .flat_map(signer => signer.authority.map(spell => min(spell.until else latest, latest)))
}
