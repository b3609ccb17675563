// The library's entry point: `clear` takes a trip's records, and says who may do what.
import json { Json }
import time { Date }
import ./decision { Ask, NotEnough, Status }
import ./due
import ./mistakes { Mistake }
import ./notices { Notice }
import ./plans { Activity, Trip }
import ./pupils { Pupil }
import ./soundness

pub data Records is Json { trip: Trip, pupils: List<Pupil> }

pub data Outcome is Json {
  rosters: List<Roster>,
  alternatives: List<Alternative>,
  requests: List<Request>,
  notices: List<Notice>,
}

// A roster has one entry for each pupil, in the order of the records.
pub data Roster { activity: Activity, entries: List<Entry> }
pub data Entry { pupil: Text, status: Status }

// A pupil needs something else to do during the `refused` activities, and during the `awaiting`
// ones unless an answer comes.
pub data Alternative { pupil: Text, refused: List<Text>, awaiting: List<Text> }

// All that the school still needs from one family, for all of its children.
pub data Request { family: Text, questions: List<Question> }
pub data Question { pupil: Text, activity: Text, ask: Ask, not_enough: List<NotEnough> }

pub data BadRecords { mistakes: List<Mistake> }

// `today` says who can be asked for an answer. No paper may be dated after it.
pub fn clear(records: Records, today: Date) -> Outcome {
  spec activities = records.trip.current.activities

  claim succeeds == soundness.is_sound(records.trip, records.pupils, today)
  claim if succeeds {
    result.rosters.size == activities.size and every at, activity in activities {
      is_roster_for(records, activity, today, result.rosters[at])
    }
  }

  // No pupil is on a roster twice.
  claim if succeeds {
    every listed in result.rosters { listed.entries.all_distinct(entry => entry.pupil) }
  }

  claim if succeeds {
    provides_for(result.alternatives, records.pupils, result.rosters)
  }

  claim if succeeds {
    lists_only_needs(result.alternatives, records.pupils, result.rosters)
  }

  claim if succeeds { result.alternatives.all_distinct(needed => needed.pupil) }

  claim if succeeds { result.requests.all_distinct(request => request.family) }
  claim if succeeds {
    asks_for_all(result.requests, records.pupils, result.rosters)
  }

  claim if succeeds {
    every request in result.requests {
      not request.questions.is_empty()
        and asks_only_the_awaited(request.questions, request.family, records.pupils, result.rosters)
    }
  }

  // Nothing is asked twice.
  claim if succeeds {
    every request in result.requests { has_no_repeats(request.questions) }
  }

  found = mistakes.find(records.trip, records.pupils, today)
  if not found.is_empty() { fail BadRecords { mistakes: found } }

  rosters = records.trip.current.activities.map(activity => roster(records, activity, today))
  Outcome {
    rosters,
    alternatives: alternatives(records.pupils, rosters),
    requests: requests(records.pupils, rosters),
    notices: records.pupils.flat_map(pupil => notices.about(records.trip, pupil)),
  }
}

fn roster(records: Records, activity: Activity, today: Date) -> Roster {
  claim is_roster_for(records, activity, today, result)

  entries = records.pupils.map(pupil => {
    Entry { pupil: pupil.id, status: decision.decide(records.trip, pupil, activity, today) }
  })

  Roster { activity, entries }
}

fn alternatives(roll: [Pupil], rosters: [Roster]) -> List<Alternative> {
  require every roster in rosters { roster.entries.size == roll.size }
  claim provides_for(result, roll, rosters)
  claim lists_only_needs(result, roll, rosters)
  claim if roll.all_distinct(pupil => pupil.id) { result.all_distinct(each => each.pupil) }

  var needed = List<Alternative>()
  for at, pupil in roll {
    invariant provides_for(needed, roll[..at], rosters)
    invariant lists_only_needs(needed, roll[..at], rosters)
    invariant if roll.all_distinct(each => each.id) { needed.all_distinct(each => each.pupil) }

    refused = activities_where(rosters, at, status => status is :refused(_))
    awaiting = activities_where(rosters, at, status => status is :awaiting(_))
    if not refused.is_empty() or not awaiting.is_empty() {
      needed.push(Alternative { pupil: pupil.id, refused, awaiting })
    }
  }

  needed
}

// Returns the activities in which the pupil at this position has a matching status.
fn activities_where(rosters: [Roster], at: Size, matches: fn(Status) -> Bool) -> List<Text> {
  rosters.filter_map(roster => {
    if matches(roster.entries[at].status) { Text(roster.activity.id) } else { none }
  })
}

fn requests(roll: [Pupil], rosters: [Roster]) -> List<Request> {
  require every roster in rosters { roster.entries.size == roll.size }
  claim result.all_distinct(request => request.family)
  proved require roll.all_distinct(pupil => pupil.id),
    rosters.all_distinct(roster => roster.activity.id)
  proved require every roster in rosters {
    every at, pupil in roll { roster.entries[at].pupil == pupil.id }
  }

  claim asks_for_all(result, roll, rosters)
  claim every request in result {
    not request.questions.is_empty()
      and asks_only_the_awaited(request.questions, request.family, roll, rosters)
  }

  claim every request in result { has_no_repeats(request.questions) }

  var by_family = Map<Text, List<Question>>()
  for at, pupil in roll {
    invariant every done in 0..at {
      every roster in rosters {
        if roster.entries[done].status is :awaiting(_) {
          by_family.get(roll[done].family) is some(so_far)
            and asks_about(so_far, roster.entries[done].pupil, roster.activity.id)
        }
      }
    }

    invariant every family, so_far in by_family {
      not so_far.is_empty() and asks_only_the_awaited(so_far, family, roll[..at], rosters)
    }

    invariant every _, so_far in by_family { has_no_repeats(so_far) }

    asked = questions(rosters, at)
    if not asked.is_empty() { by_family.get_or_insert(pupil.family, []).append(asked) }
  }

  by_family.map((family, asked) => Request { family, questions: asked })
}

// Returns a question for each answer that's awaited for the pupil at this position.
fn questions(rosters: [Roster], at: Size) -> List<Question> {
  require every roster in rosters { at < roster.entries.size }
  claim every roster in rosters {
    if roster.entries[at].status is :awaiting(_) {
      asks_about(result, roster.entries[at].pupil, roster.activity.id)
    }
  }

  claim every question in result {
    any roster in rosters { is_question_for(question, roster, at) }
  }

  claim if rosters.all_distinct(roster => roster.activity.id) {
    result.all_distinct(question => question.activity)
  }

  rosters.filter_map(roster => {
    entry = roster.entries[at]
    :awaiting(waiting) = entry.status else return none
    Question {
      pupil: entry.pupil,
      activity: roster.activity.id,
      ask: waiting.ask,
      not_enough: waiting.not_enough,
    }
  })
}

// Whether the roster is this activity's, and gives each pupil in turn the status that's due.
spec fn is_roster_for(records: Records, activity: Activity, today: Date, roster: Roster) -> Bool {
  identical(roster.activity, activity)
    and roster.entries.size == records.pupils.size
    and every at, pupil in records.pupils {
      roster.entries[at].pupil == pupil.id
        and due.is_status(records.trip, pupil, activity, today, roster.entries[at].status)
    }
}

spec fn is_provided_for(needed: [Alternative], pupil: Str, activity: Str, status: Status) -> Bool {
  match status {
    :cleared(_) => true
    :refused(_) => any each in needed { each.pupil == pupil and each.refused.has(activity) }
    :awaiting(_) => any each in needed { each.pupil == pupil and each.awaiting.has(activity) }
  }
}

// Whether every pupil is listed for each activity that they aren't cleared for.
spec fn provides_for(needed: [Alternative], roll: [Pupil], rosters: [Roster]) -> Bool {
  every at, pupil in roll {
    every roster in rosters {
      at < roster.entries.size
        and is_provided_for(needed, pupil.id, roster.activity.id, roster.entries[at].status)
    }
  }
}

// Whether each item is some pupil's, with just the activities that they aren't cleared for.
spec fn lists_only_needs(needed: [Alternative], roll: [Pupil], rosters: [Roster]) -> Bool {
  every each in needed {
    any at, pupil in roll { each.pupil == pupil.id and is_need_of(each, rosters, at) }
  }
}

spec fn is_need_of(needed: Alternative, rosters: [Roster], at: Int) -> Bool {
  needed.refused.size + needed.awaiting.size > 0
    and (every id in needed.refused {
      any roster in rosters {
        roster.activity.id == id and roster.entries.get(at)?.status is some(:refused(_))
      }
    })
    and every id in needed.awaiting {
      any roster in rosters {
        roster.activity.id == id and roster.entries.get(at)?.status is some(:awaiting(_))
      }
    }
}

spec fn asks_about(asked: [Question], pupil: Str, activity: Str) -> Bool {
  any question in asked { question.pupil == pupil and question.activity == activity }
}

// Whether each awaited answer is asked for in a request to the pupil's own family.
spec fn asks_for_all(sent: [Request], roll: [Pupil], rosters: [Roster]) -> Bool {
  every at, pupil in roll {
    every roster in rosters {
      at < roster.entries.size
        and if roster.entries[at].status is :awaiting(_) {
          any request in sent {
            request.family == pupil.family
              and asks_about(request.questions, roster.entries[at].pupil, roster.activity.id)
          }
        }
    }
  }
}

// Whether each question is about an answer that's awaited for one of this family's own children.
spec fn asks_only_the_awaited(
  asked: [Question],
  family: Str,
  roll: [Pupil],
  rosters: [Roster],
) -> Bool {
  every question in asked {
    any at, pupil in roll {
      pupil.family == family and any roster in rosters { is_question_for(question, roster, at) }
    }
  }
}

// Whether the roster awaits this answer, from the same people and for the same reasons.
spec fn is_question_for(question: Question, roster: Roster, at: Int) -> Bool {
  roster.entries.get(at) is some(entry)
    and entry.status is :awaiting(waiting)
    and question.pupil == entry.pupil
    and question.activity == roster.activity.id
    and question.ask == waiting.ask
    and question.not_enough == waiting.not_enough
}

spec fn has_no_repeats(asked: [Question]) -> Bool {
  asked.all_distinct(question => (question.pupil, question.activity))
}
