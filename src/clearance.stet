// The library's entry point: `clear` takes a trip's records, and says who may do what.
import json { Json }
import time { Date }
import ./alternatives { Alternative }
import ./decision { decide }
import ./mending { ToMend }
import ./mistakes { Mistake }
import ./notices { Notice }
import ./piles
import ./plans { Trip }
import ./pupils { Pupil }
import ./requests { Request }
import ./rosters { Roster, roster }
import ./spec/mending_spec
import ./spec/mistake_spec
import ./spec/outcome_spec

pub data Records is Json { trip: Trip, pupils: List<Pupil> }

pub data Outcome {
  rosters: List<Roster>,
  alternatives: List<Alternative>,
  requests: List<Request>,
  notices: List<Notice>,
  to_mend: List<ToMend> = [],
}

pub Outcome is Json { omits_defaults = true }

pub data BadRecords { mistakes: List<Mistake> }

// `today` says who can be asked for an answer. No paper may be dated after it. With `keep_going`, a
// paper with a mistake is set aside, and doesn't reject the records.
pub fn clear(records: Records, today: Date, keep_going: Bool = false) -> Outcome {
  claim never panics
  claim terminates
  claim succeeds
    == if keep_going {
      mistake_spec.is_sound_but_for_papers(records.trip, records.pupils, today)
    } else {
      mistake_spec.is_sound(records.trip, records.pupils, today)
    }

  claim if fails BadRecords(bad) { bad.mistakes.all_distinct(mistake => mistake) }
  claim if fails BadRecords(bad) {
    mistake_spec.points_to_the_papers(records.trip, records.pupils, today, bad.mistakes)
      and mistake_spec.are_in_papers(bad.mistakes)
        == mistake_spec.is_sound_but_for_papers(records.trip, records.pupils, today)
  }

  claim if succeeds { outcome_spec.is_outcome(records, today, result) }

  // Without `keep_going`, every paper counts.
  claim if succeeds and not keep_going {
    result.to_mend.is_empty() and every pupil in records.pupils {
      pile = mending_spec.pile_of(records.trip, pupil, today)
      identical(pile, mending_spec.with_every_paper(pupil))
    }
  }

  // Each entry is worked out from its own pupil's papers, and nobody else's.
  claim if succeeds {
    every listed, activity in records.trip.current.activities {
      every at, pupil in records.pupils {
        pile = mending_spec.pile_of(records.trip, pupil, today)
        identical(result.rosters[listed].entries[at], decide(records.trip, pile, activity, today))
      }
    }
  }

  trip = records.trip
  found = mistakes.find(trip, records.pupils, today)
  if found.any(mistake => not keep_going or mistake.place is not :paper(_, _)) {
    fail BadRecords { mistakes: found }
  }

  sorted = piles.sort_all(trip, records.pupils, found, today)
  rosters = trip.current.activities.map(activity => roster(trip, sorted, activity, today))
  Outcome {
    rosters,
    alternatives: alternatives.needed_by(records.pupils, rosters),
    requests: requests.for_families(sorted, rosters),
    notices: sorted.flat_map(pile => notices.about(trip, pile)),
    to_mend: mending.to_mend(found),
  }
}
