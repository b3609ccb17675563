// What an outcome has to hold.
import time { Date }
import ../alternatives { Alternative }
import ../clearance { Outcome, Records }
import ../conditions { Condition }
import ../decision { Ask, NotEnough, Status }
import ../piles { Pile }
import ../plans { Activity, Trip }
import ../pupils { Paper, Pupil }
import ../requests { FellShort, Question, Request }
import ../rosters { Roster }
import ./entry_spec
import ./mending_spec
import ./notice_spec

pub spec fn is_outcome(records: Records, today: Date, outcome: Outcome) -> Bool {
  piles = records.pupils.map(pupil => mending_spec.pile_of(records.trip, pupil, today))
  are_rosters(outcome.rosters, records.trip, piles, today)
    and (every roster in outcome.rosters { roster.entries.all_distinct(entry => entry.pupil) })
    and are_alternatives(outcome.alternatives, records.pupils, outcome.rosters)
    and are_requests(outcome.requests, piles, outcome.rosters)
    and (every pile in piles { notice_spec.reports_all(records.trip, pile, outcome.notices) })
    and (every notice in outcome.notices {
      any pile in piles { notice_spec.is_due(records.trip, pile, notice) }
    })
    and mending_spec.lists_the_mistyped(records, today, outcome.to_mend)
}

// Whether each activity has a roster, which gives each pupil in turn the entry that's due.
spec fn are_rosters(rosters: [Roster], trip: Trip, piles: [Pile], today: Date) -> Bool {
  rosters.size == trip.current.activities.size
    and every listed, activity in trip.current.activities {
      identical(rosters[listed].activity, activity)
        and rosters[listed].entries.size == piles.size
        and every at, pile in piles {
          entry_spec.is_entry(trip, pile, activity, today, rosters[listed].entries[at])
        }
    }
}

// Each pupil who needs an alternative is listed once, for all that they need one for and no more.
pub spec fn are_alternatives(needed: [Alternative], roll: [Pupil], rosters: [Roster]) -> Bool {
  needed.all_distinct(each => each.pupil)
    and provides_for(needed, roll, rosters)
    and lists_only_needs(needed, roll, rosters)
}

spec fn is_provided_for(needed: [Alternative], pupil: Str, activity: Str, status: Status) -> Bool {
  match status {
    :cleared(_) => true
    :refused(_) => any each in needed { each.pupil == pupil and each.refused.has(activity) }
    :awaiting(_) => any each in needed { each.pupil == pupil and each.awaiting.has(activity) }
  }
}

// Whether every pupil is listed for each activity that they aren't cleared for.
pub spec fn provides_for(needed: [Alternative], roll: [Pupil], rosters: [Roster]) -> Bool {
  every at, pupil in roll {
    every roster in rosters {
      at < roster.entries.size
        and is_provided_for(needed, pupil.id, roster.activity.id, roster.entries[at].status)
    }
  }
}

// Whether each item is some pupil's, with just the activities that they aren't cleared for.
pub spec fn lists_only_needs(needed: [Alternative], roll: [Pupil], rosters: [Roster]) -> Bool {
  every each in needed {
    any at, pupil in roll { each.pupil == pupil.id and is_need_of(each, rosters, at) }
  }
}

spec fn is_need_of(needed: Alternative, rosters: [Roster], at: Int) -> Bool {
  needed.refused.size + needed.awaiting.size > 0
    and (every id in needed.refused {
      any roster in rosters {
        roster.activity.id == id and roster.entries.get(at)?.status is some(:refused(_))
      }
    })
    and every id in needed.awaiting {
      any roster in rosters {
        roster.activity.id == id and roster.entries.get(at)?.status is some(:awaiting(_))
      }
    }
}

// A family gets at most one request. It asks once for each answer that's missing, and nothing else.
pub spec fn are_requests(sent: [Request], piles: [Pile], rosters: [Roster]) -> Bool {
  sent.all_distinct(request => request.family)
    and asks_for_all(sent, piles, rosters)
    and every request in sent {
      not request.questions.is_empty()
        and asks_only_the_awaited(request.questions, request.family, piles, rosters)
        and has_no_repeats(request.questions)
    }
}

pub spec fn asks_about(asked: [Question], pupil: Str, activity: Str) -> Bool {
  any question in asked { question.pupil == pupil and question.activity == activity }
}

// Whether each awaited answer is asked for in a request to the pupil's own family.
spec fn asks_for_all(sent: [Request], piles: [Pile], rosters: [Roster]) -> Bool {
  every at, pile in piles {
    every roster in rosters {
      at < roster.entries.size
        and if roster.entries[at].status is :awaiting(_) {
          any request in sent {
            request.family == pile.pupil.family
              and asks_about(request.questions, roster.entries[at].pupil, roster.activity.id)
          }
        }
    }
  }
}

// Whether each question is about an answer that's awaited for one of this family's own children.
pub spec fn asks_only_the_awaited(
  asked: [Question],
  family: Str,
  piles: [Pile],
  rosters: [Roster],
) -> Bool {
  every question in asked {
    any at, pile in piles {
      pile.pupil.family == family
        and any roster in rosters { is_question_for(question, roster, at, pile) }
    }
  }
}

// Whether the roster awaits this answer, from the same people and for the same reasons.
pub spec fn is_question_for(question: Question, roster: Roster, at: Int, pile: Pile) -> Bool {
  roster.entries.get(at) is some(entry)
    and entry.status is :awaiting(waiting)
    and question.pupil == entry.pupil
    and question.activity == roster.activity.id
    and question.ask == waiting.ask
    and question.not_enough.size == waiting.not_enough.size
    and (every row, cited in waiting.not_enough {
      is_sent_for(question.not_enough[row], cited, pile.pupil, waiting.ask)
    })
    and question.has_earlier_refusal == any no in waiting.earlier_refusals {
      any paper in pile.sound { paper.id == no.paper }
    }
}

// Whether the family is given the roster's reason, less just the conditions that name another
// signer.
pub spec fn is_sent_for(sent: FellShort, cited: NotEnough, pupil: Pupil, ask: Ask) -> Bool {
  sent.source.paper == cited.source.paper
    and sent.source.signed == cited.source.signed
    and if cited.why is :unmet(whole) {
      sent.why is :unmet(part)
        and part.changes == whole.changes
        and part.conditions == whole.conditions.filter(each => not names_another(each, pupil, ask))
        and sent.has_withheld_condition == (part.conditions.size != whole.conditions.size)
    } else {
      sent.why == cited.why and not sent.has_withheld_condition
    }
}

pub spec fn names_another(condition: Condition, pupil: Pupil, ask: Ask) -> Bool {
  any signer in pupil.signers {
    condition.mentions(signer.name) and match ask {
      :any_of(names) | :each_of(names) => not names.has(signer.name)
    }
  }
}

pub spec fn has_no_repeats(asked: [Question]) -> Bool {
  asked.all_distinct(question => (question.pupil, question.activity))
}
