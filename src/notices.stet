// Refusals, conditions and withdrawals that had no effect. No roster shows them, yet someone at
// home believes that they were heard, so the secretary should know.
import json { Json }
import ./decision { Source }
import ./piles { Pile }
import ./plans { Activity, Name, Trip }
import ./pupils { Paper, Pupil }
import ./refusals
import ./spec/notice_spec

pub data Notice { pupil: Text, source: Source, why: Reason }

pub type Reason =
  | refused_without_authority(Ignored)
  | refused_dropped_activity(Dropped)  // It may have been renamed, and not really dropped.
  | conditions_on_dropped_activity(Dropped)
  | ended_before_new_date(Ignored)  // They've been postponed past the note's `until`.
  | withdrew_without_right

// The activities for which a no didn't count. The same paper may still count for others.
pub data Ignored { activities: List<Text> }

pub data Dropped { activity: Text }

pub Reason is Json { tag = :member("type") }

// The papers that are set aside get no notice.
pub fn about(trip: Trip, pile: Pile) -> List<Notice> {
  claim notice_spec.reports_all(trip, pile, result)
  claim every notice in result { notice_spec.is_due(trip, pile, notice) }

  pile.sound.flat_map(paper => about_paper(trip, pile, paper))
}

fn about_paper(trip: Trip, pile: Pile, paper: Paper) -> List<Notice> {
  reasons(trip, pile, paper).map(why => {
    Notice { pupil: pile.pupil.id, source: decision.source(paper), why }
  })
}

fn reasons(trip: Trip, pile: Pile, paper: Paper) -> List<Reason> {
  claim result.is_empty() != notice_spec.has_no_effect(trip, pile, paper)
  claim every why in result { notice_spec.is_true_of(trip, pile, paper, why) }

  if paper.says is :withdrawal(_) {
    has_effect = pile.sound.any(note => refusals.withdraws(pile.pupil, paper, note))
      or pile.set_aside.any(note => refusals.withdraws(pile.pupil, paper, note))
    return if has_effect { [] } else { [:withdrew_without_right] }
  }

  if refusals.is_withdrawn(pile, paper) { return [] }

  var found = List<Reason>()
  activities = ignored_for(trip, pile.pupil, paper)
  if not activities.is_empty() {
    found.push(:refused_without_authority(Ignored { activities }))
  }

  postponed = postponed_past(trip, paper)
  if not postponed.is_empty() {
    found.push(:ended_before_new_date(Ignored { activities: postponed }))
  }

  found += dropped_from(trip, paper)
    .map(activity => Reason.refused_dropped_activity(Dropped { activity }))
  found
    + dropped_with_conditions(trip, paper)
      .map(activity => Reason.conditions_on_dropped_activity(Dropped { activity }))
}

// Returns the activities that the paper says no to without authority.
fn ignored_for(trip: Trip, pupil: Pupil, paper: Paper) -> List<Text> {
  claim notice_spec.are_the_ignored(trip, pupil, paper, result)

  trip.current.activities.filter_map(activity => {
    is_heard = pupil.may_refuse(paper.signer, paper.signed, activity)
    if refusals.says_no(trip, paper, activity) and not is_heard { Text(activity.id) } else { none }
  })
}

// Returns the activities that a note no longer covers, just because they've been postponed.
fn postponed_past(trip: Trip, paper: Paper) -> List<Text> {
  claim notice_spec.are_the_postponed(trip, paper, result)

  :refusal(note) = paper.says else return []
  if note.of is :activities(_) { return [] }

  trip.current.activities.filter_map(activity => {
    if refusals.is_postponed_past(trip, note, activity) { Text(activity.id) } else { none }
  })
}

// Returns the activities that the paper says no to by name, and that have left the plan.
fn dropped_from(trip: Trip, paper: Paper) -> List<Name> {
  plans.once_each(refused_by_name(paper)).filter(id => trip.current.activity(id) is none)
}

// Returns the activities that a slip sets conditions on, and that have left the plan. One that it
// also says no to already has a notice.
fn dropped_with_conditions(trip: Trip, paper: Paper) -> List<Text> {
  claim every id in result { notice_spec.has_conditions_on_dropped(trip, paper, id) }
  claim if paper.says is :slip(answer) {
    every id, _ in answer.only_if {
      if notice_spec.has_conditions_on_dropped(trip, paper, id) {
        result.has(id) or notice_spec.names_in_a_no(paper, id)
      }
    }
  }

  :slip(slip) = paper.says else return []
  slip.conditional().filter(id => {
    trip.current.activity(id) is none and not slip.no.any(refused => refused == id)
  })
}

fn refused_by_name(paper: Paper) -> List<Name> {
  match paper.says {
    :slip(slip) => slip.no
    :refusal(note) => if note.of is :activities(ids) { ids } else { [] }
    :yearly(_) | :withdrawal(_) => []
  }
}
