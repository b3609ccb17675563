// Who may take part in one activity.
import json { Json }
import time { Date }
import ./decision { Status, Terms }
import ./mending
import ./piles { Pile }
import ./plans { Activity, Trip }
import ./spec/entry_spec
import ./spec/mending_spec
import ./spec/outcome_spec

// A roster has one entry for each pupil, in the order of the records.
pub data Roster { activity: Activity, entries: List<Entry> }

// If the pupil is cleared, `conditions` has those of each paper that's cited. Otherwise it has the
// unmet ones of each slip whose no stands.
pub data Entry { pupil: Text, status: Status, conditions: List<Terms> = [] }

pub Entry is Json { omits_defaults = true }

pub fn roster(trip: Trip, piles: [Pile], activity: Activity, today: Date) -> Roster {
  claim identical(result.activity, activity) and result.entries.size == piles.size
  claim every at, pile in piles {
    identical(result.entries[at], entry_around(trip, pile, activity, today))
      and mending_spec.is_entry(trip, pile, activity, today, result.entries[at])
  }

  Roster { activity, entries: piles.map(pile => entry_around(trip, pile, activity, today)) }
}

fn entry_for(trip: Trip, pile: Pile, activity: Activity, today: Date) -> Entry {
  claim result.pupil == pile.pupil.id
    and entry_spec.is_status(trip, pile, activity, today, result.status)
  claim outcome_spec.gives_its_conditions(trip, pile, activity, result)

  status = decision.decide(trip, pile, activity, today)
  conditions = if status is :cleared(_) {
    decision.agreed_terms(trip, pile, activity)
  } else {
    decision.unmet_terms(trip, pile, activity)
  }

  Entry { pupil: pile.pupil.id, status, conditions }
}

pub fn entry_around(trip: Trip, pile: Pile, activity: Activity, today: Date) -> Entry {
  claim mending_spec.is_entry(trip, pile, activity, today, result)
  claim if pile.set_aside.is_empty() { identical(result, entry_for(trip, pile, activity, today)) }

  held_by = pile.set_aside.filter(paper => mending.holds_back(trip, pile, paper, activity, today))
  if held_by.is_empty() { return entry_for(trip, pile, activity, today) }

  Entry {
    pupil: pile.pupil.id,
    status: decision.decide_held(trip, pile, held_by, activity, today),
    conditions: decision.unmet_terms(trip, pile, activity) + decision.held_terms(held_by, activity),
  }
}
