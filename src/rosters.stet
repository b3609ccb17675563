// Who may take part in one activity.
import json { Json }
import time { Date }
import ./clearance { Records }
import ./decision { Status, Terms }
import ./mending
import ./plans { Activity, Trip }
import ./pupils { Paper, Pupil }
import ./spec/entry_spec
import ./spec/mending_spec
import ./spec/outcome_spec

// A roster has one entry for each pupil, in the order of the records.
pub data Roster { activity: Activity, entries: List<Entry> }

// If the pupil is cleared, `conditions` has those of each paper that's cited. Otherwise it has the
// unmet ones of each slip whose no stands.
pub data Entry { pupil: Text, status: Status, conditions: List<Terms> = [] }

pub Entry is Json { omits_defaults = true }

pub fn roster(records: Records, activity: Activity, today: Date) -> Roster {
  claim outcome_spec.is_roster_for(records, activity, today, result)
  claim every at, pupil in records.pupils {
    identical(result.entries[at], entry_for(records.trip, pupil, activity, today))
  }

  entries = records.pupils.map(pupil => entry_for(records.trip, pupil, activity, today))
  Roster { activity, entries }
}

pub fn entry_for(
  trip: Trip,
  pupil: Pupil,
  activity: Activity,
  today: Date,
  set_aside: [Paper] = [],
) -> Entry {
  claim result.pupil == pupil.id
    and entry_spec.is_status(trip, pupil, activity, today, result.status, set_aside)
  claim outcome_spec.gives_its_conditions(trip, pupil, activity, result, set_aside)

  status = decision.decide(trip, pupil, activity, today, set_aside)
  conditions = if status is :cleared(_) {
    decision.agreed_terms(trip, pupil, activity, set_aside)
  } else {
    decision.unmet_terms(trip, pupil, activity)
  }

  Entry { pupil: pupil.id, status, conditions }
}

pub fn entry_around(
  trip: Trip,
  pupil: Pupil,
  set_aside: [Paper],
  activity: Activity,
  today: Date,
) -> Entry {
  claim mending_spec.is_entry(trip, pupil, set_aside, activity, today, result)
  claim if set_aside.is_empty() { identical(result, entry_for(trip, pupil, activity, today)) }

  held_by = set_aside.filter(paper => mending.holds_back(trip, pupil, paper, activity, today))
  if held_by.is_empty() { return entry_for(trip, pupil, activity, today, set_aside) }

  Entry {
    pupil: pupil.id,
    status: decision.decide_held(trip, pupil, held_by, activity, today, set_aside),
    conditions: decision.unmet_terms(trip, pupil, activity)
      + decision.held_terms(held_by, activity),
  }
}
