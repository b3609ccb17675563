// Who may take part in one activity.
import time { Date }
import ./decision { Entry, decide }
import ./piles { Pile }
import ./plans { Activity, Trip }
import ./spec/entry_spec

// A roster has one entry for each pupil, in the order of the records.
pub data Roster { activity: Activity, entries: List<Entry> }

pub fn roster(trip: Trip, piles: [Pile], activity: Activity, today: Date) -> Roster {
  claim identical(result.activity, activity) and result.entries.size == piles.size
  claim every at, pile in piles {
    identical(result.entries[at], decide(trip, pile, activity, today))
      and entry_spec.is_entry(trip, pile, activity, today, result.entries[at])
  }

  Roster { activity, entries: piles.map(pile => decide(trip, pile, activity, today)) }
}
