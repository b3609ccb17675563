// The library's entry point: `clear` takes a trip's records, and says who may do what.
import json { Json }
import time { Date }
import ./conditions { Condition }
import ./consent { Shortfall, Unmet }
import ./decision { Ask, NotEnough, Status, Terms }
import ./mending { ToMend }
import ./mistakes { Mistake }
import ./notices { Notice }
import ./plans { Activity, Trip }
import ./pupils { Paper, Pupil }
import ./spec/entry_spec
import ./spec/mending_spec
import ./spec/mistake_spec
import ./spec/notice_spec
import ./spec/outcome_spec

pub data Records is Json { trip: Trip, pupils: List<Pupil> }

pub data Outcome {
  rosters: List<Roster>,
  alternatives: List<Alternative>,
  requests: List<Request>,
  notices: List<Notice>,
  to_mend: List<ToMend> = [],
}

pub Outcome is Json { omits_defaults = true }

// A roster has one entry for each pupil, in the order of the records.
pub data Roster { activity: Activity, entries: List<Entry> }

// If the pupil is cleared, `conditions` has those of each paper that's cited. Otherwise it has the
// unmet ones of each slip whose no stands.
pub data Entry { pupil: Text, status: Status, conditions: List<Terms> = [] }

pub Entry is Json { omits_defaults = true }

// A pupil needs something else to do during the `refused` activities, and during the `awaiting`
// ones unless an answer comes.
pub data Alternative { pupil: Text, refused: List<Text>, awaiting: List<Text> }

// All that the school still needs from one family, for all of its children. This goes home, so
// the only signers that it names are those whom it asks.
pub data Request { family: Text, questions: List<Question> }

pub data Question {
  pupil: Text,
  activity: Text,
  ask: Ask,
  not_enough: List<FellShort>,
  // Whether a former carer's no stands, so that a yearly consent won't do. The family isn't told of
  // one that's set aside.
  has_earlier_refusal: Bool = false,
}

// A paper that wasn't enough, as the family is told of it.
pub data FellShort {
  source: Mention,
  why: Shortfall,
  // Whether `why` leaves out an unmet condition, because it names a signer who isn't asked.
  has_withheld_condition: Bool = false,
}

pub FellShort is Json { omits_defaults = true }

pub data Mention { paper: Text, signed: Date }

pub data BadRecords { mistakes: List<Mistake> }

// `today` says who can be asked for an answer. No paper may be dated after it.
pub fn clear(records: Records, today: Date) -> Outcome {
  spec activities = records.trip.current.activities

  claim never panics
  claim terminates
  claim succeeds == mistake_spec.is_sound(records.trip, records.pupils, today)
  claim if fails BadRecords(bad) { bad.mistakes.all_distinct(mistake => mistake) }
  claim if fails BadRecords(bad) {
    mistake_spec.points_to_the_papers(records.trip, records.pupils, today, bad.mistakes)
      and mistake_spec.are_in_papers(bad.mistakes)
        == mistake_spec.is_sound_but_for_papers(records.trip, records.pupils, today)
  }

  claim if succeeds { result.to_mend.is_empty() }

  // Each entry is worked out from its own pupil's file, and nobody else's.
  claim if succeeds {
    every listed, activity in activities {
      every at, pupil in records.pupils {
        identical(
          result.rosters[listed].entries[at],
          entry_for(records.trip, pupil, activity, today),
        )
      }
    }
  }

  claim if succeeds {
    result.rosters.size == activities.size and every at, activity in activities {
      outcome_spec.is_roster_for(records, activity, today, result.rosters[at])
    }
  }

  // No pupil is on a roster twice.
  claim if succeeds {
    every listed in result.rosters { listed.entries.all_distinct(entry => entry.pupil) }
  }

  claim if succeeds {
    outcome_spec.are_alternatives(result.alternatives, records.pupils, result.rosters)
  }

  claim if succeeds {
    outcome_spec.are_requests(result.requests, records.pupils, result.rosters)
  }

  claim if succeeds {
    every pupil in records.pupils { notice_spec.reports_all(records.trip, pupil, result.notices) }
  }

  claim if succeeds {
    every notice in result.notices {
      any pupil in records.pupils { notice_spec.is_due(records.trip, pupil, notice) }
    }
  }

  found = mistakes.find(records.trip, records.pupils, today)
  if not found.is_empty() { fail BadRecords { mistakes: found } }

  rosters = records.trip.current.activities.map(activity => roster(records, activity, today))
  Outcome {
    rosters,
    alternatives: alternatives(records.pupils, rosters),
    requests: requests(records.pupils, rosters),
    notices: records.pupils.flat_map(pupil => notices.about(records.trip, pupil)),
  }
}

// Does what `clear` does, but a paper with a mistake is set aside, and doesn't reject the records.
pub fn keep_going(records: Records, today: Date) -> Outcome {
  spec roll =
    records.pupils.map(pupil => mending_spec.with_sound_papers(records.trip, pupil, today))

  claim never panics
  claim terminates
  claim succeeds == mistake_spec.is_sound_but_for_papers(records.trip, records.pupils, today)
  claim if succeeds { mending_spec.has_the_rosters(records, today, result) }
  claim if succeeds {
    mending_spec.lists_the_mistyped(records, today, result.to_mend)
  }

  claim if succeeds {
    outcome_spec.are_alternatives(result.alternatives, roll, result.rosters)
  }

  claim if succeeds {
    outcome_spec.are_requests(result.requests, roll, result.rosters)
  }

  claim if succeeds {
    every notice in result.notices {
      any pupil in roll { notice_spec.is_due(records.trip, pupil, notice) }
    }
  }

  // Each entry is worked out from its own pupil's file, and nobody else's.
  claim if succeeds {
    every listed, activity in records.trip.current.activities {
      every at, pupil in records.pupils {
        entry = result.rosters[listed].entries[at]
        mistyped = mending_spec.papers_set_aside(records.trip, pupil, today)
        if mistyped.is_empty() {
          identical(entry, entry_for(records.trip, roll[at], activity, today))
        } else {
          identical(entry, entry_around(records.trip, roll[at], mistyped, activity, today))
        }
      }
    }
  }

  // A pupil with no mistakes keeps every paper.
  prove if mistake_spec.is_sound(records.trip, records.pupils, today) {
    every at, pupil in records.pupils {
      identical(roll[at], pupil)
        and mending_spec.papers_set_aside(records.trip, pupil, today).is_empty()
    }
  }

  clear(records, today) catch BadRecords(bad) {
    if not bad.mistakes.all(mistake => mistake.place is :paper(_, _)) { fail bad }
    clear_around(records, bad.mistakes, today)
  }
}

fn clear_around(records: Records, found: [Mistake], today: Date) -> Outcome {
  spec sound =
    records.pupils.map(pupil => mending_spec.with_sound_papers(records.trip, pupil, today))

  proved require mistake_spec.is_sound_but_for_papers(records.trip, records.pupils, today)
  proved require mistake_spec.points_to_the_papers(records.trip, records.pupils, today, found)
  claim mending_spec.has_the_rosters(records, today, result)
  claim mending_spec.lists_the_mistyped(records, today, result.to_mend)
  claim outcome_spec.are_alternatives(result.alternatives, sound, result.rosters)
  claim outcome_spec.are_requests(result.requests, sound, result.rosters)
  claim every listed, activity in records.trip.current.activities {
    every at, pupil in records.pupils {
      entry = result.rosters[listed].entries[at]
      mistyped = mending_spec.papers_set_aside(records.trip, pupil, today)
      if mistyped.is_empty() {
        identical(entry, entry_for(records.trip, sound[at], activity, today))
      } else {
        identical(entry, entry_around(records.trip, sound[at], mistyped, activity, today))
      }
    }
  }

  claim every notice in result.notices {
    any pupil in sound { notice_spec.is_due(records.trip, pupil, notice) }
  }

  trip = records.trip
  roll = records.pupils.map(pupil => mending.kept(trip, pupil, today))
  set_aside = records.pupils.map(pupil => mending.set_aside(trip, pupil, today))
  rosters = trip.current.activities.map(activity => Roster {
    activity,
    entries: List.filled_by(roll.size, at => {
      entry_around(trip, roll[at], set_aside[at], activity, today)
    }),
  })

  var noticed = List<Notice>()
  for at, pupil in roll { noticed += notices.about_kept(trip, pupil, set_aside[at]) }

  Outcome {
    rosters,
    alternatives: alternatives(roll, rosters),
    requests: requests(roll, rosters),
    notices: noticed,
    to_mend: mending.to_mend(found),
  }
}

fn entry_around(
  trip: Trip,
  pupil: Pupil,
  set_aside: [Paper],
  activity: Activity,
  today: Date,
) -> Entry {
  claim mending_spec.is_entry(trip, pupil, set_aside, activity, today, result)
  claim if set_aside.is_empty() { identical(result, entry_for(trip, pupil, activity, today)) }

  held_by = set_aside.filter(paper => mending.holds_back(trip, pupil, paper, activity, today))
  if held_by.is_empty() { return entry_for(trip, pupil, activity, today, set_aside) }

  Entry {
    pupil: pupil.id,
    status: decision.decide_held(trip, pupil, held_by, activity, today, set_aside),
    conditions: decision.unmet_terms(trip, pupil, activity)
      + decision.held_terms(held_by, activity),
  }
}

fn roster(records: Records, activity: Activity, today: Date) -> Roster {
  claim outcome_spec.is_roster_for(records, activity, today, result)
  claim every at, pupil in records.pupils {
    identical(result.entries[at], entry_for(records.trip, pupil, activity, today))
  }

  entries = records.pupils.map(pupil => entry_for(records.trip, pupil, activity, today))
  Roster { activity, entries }
}

fn entry_for(
  trip: Trip,
  pupil: Pupil,
  activity: Activity,
  today: Date,
  set_aside: [Paper] = [],
) -> Entry {
  claim result.pupil == pupil.id
    and entry_spec.is_status(trip, pupil, activity, today, result.status, set_aside)
  claim outcome_spec.gives_its_conditions(trip, pupil, activity, result, set_aside)

  status = decision.decide(trip, pupil, activity, today, set_aside)
  conditions = if status is :cleared(_) {
    decision.agreed_terms(trip, pupil, activity, set_aside)
  } else {
    decision.unmet_terms(trip, pupil, activity)
  }

  Entry { pupil: pupil.id, status, conditions }
}

fn alternatives(roll: [Pupil], rosters: [Roster]) -> List<Alternative> {
  require every roster in rosters { roster.entries.size == roll.size }
  proved require roll.all_distinct(pupil => pupil.id)
  claim outcome_spec.are_alternatives(result, roll, rosters)

  var needed = List<Alternative>()
  for at, pupil in roll {
    // The claim holds for the pupils who are done, one part to a line.
    invariant outcome_spec.provides_for(needed, roll[..at], rosters)
    invariant outcome_spec.lists_only_needs(needed, roll[..at], rosters)
    invariant needed.all_distinct(each => each.pupil)

    refused = activities_where(rosters, at, status => status is :refused(_))
    awaiting = activities_where(rosters, at, status => status is :awaiting(_))
    if not refused.is_empty() or not awaiting.is_empty() {
      needed.push(Alternative { pupil: pupil.id, refused, awaiting })
    }
  }

  needed
}

// Returns the activities in which the pupil at this position has a matching status.
fn activities_where(rosters: [Roster], at: Size, matches: fn(Status) -> Bool) -> List<Text> {
  rosters.filter_map(roster => {
    if matches(roster.entries[at].status) { Text(roster.activity.id) } else { none }
  })
}

fn requests(roll: [Pupil], rosters: [Roster]) -> List<Request> {
  require every roster in rosters { roster.entries.size == roll.size }
  proved require roll.all_distinct(pupil => pupil.id)
  proved require rosters.all_distinct(roster => roster.activity.id)
  proved require every roster in rosters {
    every at, pupil in roll { roster.entries[at].pupil == pupil.id }
  }

  claim outcome_spec.are_requests(result, roll, rosters)

  var by_family = Map<Text, List<Question>>()
  for at, pupil in roll {
    invariant every done in 0..at {
      every roster in rosters {
        if roster.entries[done].status is :awaiting(_) {
          by_family.get(roll[done].family) is some(so_far)
            and outcome_spec.asks_about(so_far, roster.entries[done].pupil, roster.activity.id)
        }
      }
    }

    invariant every family, so_far in by_family {
      not so_far.is_empty()
        and outcome_spec.asks_only_the_awaited(so_far, family, roll[..at], rosters)
    }

    invariant every _, so_far in by_family { outcome_spec.has_no_repeats(so_far) }

    asked = questions(rosters, at, pupil)
    if not asked.is_empty() { by_family.get_or_insert(pupil.family, []).append(asked) }
  }

  by_family.map((family, asked) => Request { family, questions: asked })
}

// Returns a question for each answer that's awaited for the pupil at this position.
fn questions(rosters: [Roster], at: Size, pupil: Pupil) -> List<Question> {
  require every roster in rosters { at < roster.entries.size }
  claim every roster in rosters {
    if roster.entries[at].status is :awaiting(_) {
      outcome_spec.asks_about(result, roster.entries[at].pupil, roster.activity.id)
    }
  }

  claim every question in result {
    any roster in rosters { outcome_spec.is_question_for(question, roster, at, pupil) }
  }

  claim if rosters.all_distinct(roster => roster.activity.id) {
    result.all_distinct(question => question.activity)
  }

  rosters.filter_map(roster => {
    entry = roster.entries[at]
    :awaiting(waiting) = entry.status else return none
    Question {
      pupil: entry.pupil,
      activity: roster.activity.id,
      ask: waiting.ask,
      not_enough: waiting.not_enough.map(cited => for_family(cited, pupil, waiting.ask)),
      has_earlier_refusal: waiting.earlier_refusals.any(no => pupil.has_paper(no.paper)),
    }
  })
}

// Leaves out the paper's signer, and any condition that names a signer who isn't asked.
fn for_family(cited: NotEnough, pupil: Pupil, ask: Ask) -> FellShort {
  claim outcome_spec.is_sent_for(result, cited, pupil, ask)

  source = Mention { paper: cited.source.paper, signed: cited.source.signed }
  :unmet(unmet) = cited.why else return FellShort { source, why: cited.why }

  conditions = unmet.conditions.filter(condition => not names_another(condition, pupil, ask))
  FellShort {
    source,
    why: :unmet(Unmet { conditions, changes: unmet.changes }),
    has_withheld_condition: conditions.size < unmet.conditions.size,
  }
}

fn names_another(condition: Condition, pupil: Pupil, ask: Ask) -> Bool {
  claim result == outcome_spec.names_another(condition, pupil, ask)

  match ask {
    :any_of(asked) | :each_of(asked) =>
      pupil.signers.any(signer => not asked.has(signer.name) and condition.mentions(signer.name))
  }
}
