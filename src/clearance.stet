// The library's entry point: `clear` takes a trip's records, and says who may do what.
import json { Json }
import time { Date }
import ./alternatives { Alternative }
import ./mending { ToMend }
import ./mistakes { Mistake }
import ./notices { Notice }
import ./plans { Trip }
import ./pupils { Pupil }
import ./requests { Request }
import ./rosters { Roster, entry_around, entry_for, roster }
import ./spec/mending_spec
import ./spec/mistake_spec
import ./spec/notice_spec
import ./spec/outcome_spec

pub data Records is Json { trip: Trip, pupils: List<Pupil> }

pub data Outcome {
  rosters: List<Roster>,
  alternatives: List<Alternative>,
  requests: List<Request>,
  notices: List<Notice>,
  to_mend: List<ToMend> = [],
}

pub Outcome is Json { omits_defaults = true }

pub data BadRecords { mistakes: List<Mistake> }

// `today` says who can be asked for an answer. No paper may be dated after it.
pub fn clear(records: Records, today: Date) -> Outcome {
  spec activities = records.trip.current.activities

  claim never panics
  claim terminates
  claim succeeds == mistake_spec.is_sound(records.trip, records.pupils, today)
  claim if fails BadRecords(bad) { bad.mistakes.all_distinct(mistake => mistake) }
  claim if fails BadRecords(bad) {
    mistake_spec.points_to_the_papers(records.trip, records.pupils, today, bad.mistakes)
      and mistake_spec.are_in_papers(bad.mistakes)
        == mistake_spec.is_sound_but_for_papers(records.trip, records.pupils, today)
  }

  claim if succeeds { result.to_mend.is_empty() }

  // Each entry is worked out from its own pupil's file, and nobody else's.
  claim if succeeds {
    every listed, activity in activities {
      every at, pupil in records.pupils {
        identical(
          result.rosters[listed].entries[at],
          entry_for(records.trip, pupil, activity, today),
        )
      }
    }
  }

  claim if succeeds {
    result.rosters.size == activities.size and every at, activity in activities {
      outcome_spec.is_roster_for(records, activity, today, result.rosters[at])
    }
  }

  // No pupil is on a roster twice.
  claim if succeeds {
    every listed in result.rosters { listed.entries.all_distinct(entry => entry.pupil) }
  }

  claim if succeeds {
    outcome_spec.are_alternatives(result.alternatives, records.pupils, result.rosters)
  }

  claim if succeeds {
    outcome_spec.are_requests(result.requests, records.pupils, result.rosters)
  }

  claim if succeeds {
    every pupil in records.pupils { notice_spec.reports_all(records.trip, pupil, result.notices) }
  }

  claim if succeeds {
    every notice in result.notices {
      any pupil in records.pupils { notice_spec.is_due(records.trip, pupil, notice) }
    }
  }

  found = mistakes.find(records.trip, records.pupils, today)
  if not found.is_empty() { fail BadRecords { mistakes: found } }

  rosters = records.trip.current.activities.map(activity => roster(records, activity, today))
  Outcome {
    rosters,
    alternatives: alternatives.needed_by(records.pupils, rosters),
    requests: requests.for_families(records.pupils, rosters),
    notices: records.pupils.flat_map(pupil => notices.about(records.trip, pupil)),
  }
}

// Does what `clear` does, but a paper with a mistake is set aside, and doesn't reject the records.
pub fn keep_going(records: Records, today: Date) -> Outcome {
  spec roll =
    records.pupils.map(pupil => mending_spec.with_sound_papers(records.trip, pupil, today))

  claim never panics
  claim terminates
  claim succeeds == mistake_spec.is_sound_but_for_papers(records.trip, records.pupils, today)
  claim if succeeds { mending_spec.has_the_rosters(records, today, result) }
  claim if succeeds {
    mending_spec.lists_the_mistyped(records, today, result.to_mend)
  }

  claim if succeeds {
    outcome_spec.are_alternatives(result.alternatives, roll, result.rosters)
  }

  claim if succeeds {
    outcome_spec.are_requests(result.requests, roll, result.rosters)
  }

  claim if succeeds {
    every notice in result.notices {
      any pupil in roll { notice_spec.is_due(records.trip, pupil, notice) }
    }
  }

  // Each entry is worked out from its own pupil's file, and nobody else's.
  claim if succeeds {
    every listed, activity in records.trip.current.activities {
      every at, pupil in records.pupils {
        entry = result.rosters[listed].entries[at]
        mistyped = mending_spec.papers_set_aside(records.trip, pupil, today)
        if mistyped.is_empty() {
          identical(entry, entry_for(records.trip, roll[at], activity, today))
        } else {
          identical(entry, entry_around(records.trip, roll[at], mistyped, activity, today))
        }
      }
    }
  }

  // A pupil with no mistakes keeps every paper.
  prove if mistake_spec.is_sound(records.trip, records.pupils, today) {
    every at, pupil in records.pupils {
      identical(roll[at], pupil)
        and mending_spec.papers_set_aside(records.trip, pupil, today).is_empty()
    }
  }

  clear(records, today) catch BadRecords(bad) {
    if not bad.mistakes.all(mistake => mistake.place is :paper(_, _)) { fail bad }
    clear_around(records, bad.mistakes, today)
  }
}

fn clear_around(records: Records, found: [Mistake], today: Date) -> Outcome {
  spec sound =
    records.pupils.map(pupil => mending_spec.with_sound_papers(records.trip, pupil, today))

  proved require mistake_spec.is_sound_but_for_papers(records.trip, records.pupils, today)
  proved require mistake_spec.points_to_the_papers(records.trip, records.pupils, today, found)
  claim mending_spec.has_the_rosters(records, today, result)
  claim mending_spec.lists_the_mistyped(records, today, result.to_mend)
  claim outcome_spec.are_alternatives(result.alternatives, sound, result.rosters)
  claim outcome_spec.are_requests(result.requests, sound, result.rosters)
  claim every listed, activity in records.trip.current.activities {
    every at, pupil in records.pupils {
      entry = result.rosters[listed].entries[at]
      mistyped = mending_spec.papers_set_aside(records.trip, pupil, today)
      if mistyped.is_empty() {
        identical(entry, entry_for(records.trip, sound[at], activity, today))
      } else {
        identical(entry, entry_around(records.trip, sound[at], mistyped, activity, today))
      }
    }
  }

  claim every notice in result.notices {
    any pupil in sound { notice_spec.is_due(records.trip, pupil, notice) }
  }

  trip = records.trip
  roll = records.pupils.map(pupil => mending.kept(trip, pupil, today))
  set_aside = records.pupils.map(pupil => mending.set_aside(trip, pupil, today))
  rosters = trip.current.activities.map(activity => Roster {
    activity,
    entries: List.filled_by(roll.size, at => {
      entry_around(trip, roll[at], set_aside[at], activity, today)
    }),
  })

  var noticed = List<Notice>()
  for at, pupil in roll { noticed += notices.about_kept(trip, pupil, set_aside[at]) }

  Outcome {
    rosters,
    alternatives: alternatives.needed_by(roll, rosters),
    requests: requests.for_families(roll, rosters),
    notices: noticed,
    to_mend: mending.to_mend(found),
  }
}
