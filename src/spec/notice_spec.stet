// Which papers are due a notice, and what it may say.
import ../notices { Notice, Reason }
import ../piles { Pile }
import ../plans { Activity, Name, Trip }
import ../pupils { Paper, Pupil }
import ./entry_spec
import ./meaning

// Whether each of the pupil's papers that had no effect is in one of these notices.
pub spec fn reports_all(trip: Trip, pile: Pile, all: [Notice]) -> Bool {
  every paper in pile.sound {
    if has_no_effect(trip, pile, paper) {
      any notice in all {
        notice.pupil == pile.pupil.id and entry_spec.cites(notice.source, paper)
      }
    }
  }
}

// Whether the notice is about one of this pupil's papers, and what it says of that paper is so.
pub spec fn is_due(trip: Trip, pile: Pile, notice: Notice) -> Bool {
  notice.pupil == pile.pupil.id and any paper in pile.sound {
    entry_spec.cites(notice.source, paper)
      and has_no_effect(trip, pile, paper)
      and is_true_of(trip, pile, paper, notice.why)
  }
}

pub spec fn is_true_of(trip: Trip, pile: Pile, paper: Paper, why: Reason) -> Bool {
  match why {
    :refused_without_authority(ignored) => not ignored.activities.is_empty()
      and are_the_ignored(trip, pile.pupil, paper, ignored.activities)
    :refused_dropped_activity(gone) => names_in_a_no(paper, gone.activity)
      and every activity in trip.current.activities { activity.id != gone.activity }
    :conditions_on_dropped_activity(gone) => has_conditions_on_dropped(trip, paper, gone.activity)
    :ended_before_new_date(ignored) =>
      not ignored.activities.is_empty() and are_the_postponed(trip, paper, ignored.activities)
    :withdrew_without_right => paper.says is :withdrawal(_) and takes_nothing_back(pile, paper)
  }
}

pub spec fn are_the_ignored(trip: Trip, pupil: Pupil, paper: Paper, ids: [Text]) -> Bool {
  (every id in ids {
    any activity in trip.current.activities {
      activity.id == id and is_ignored(trip, pupil, paper, activity)
    }
  })
    and every activity in trip.current.activities {
      if is_ignored(trip, pupil, paper, activity) { ids.has(activity.id) }
    }
}

spec fn is_ignored(trip: Trip, pupil: Pupil, paper: Paper, activity: Activity) -> Bool {
  meaning.objects_to(trip, paper, activity)
    and not meaning.is_valid_no(trip, pupil, paper, activity)
}

pub spec fn are_the_postponed(trip: Trip, paper: Paper, ids: [Text]) -> Bool {
  (every id in ids {
    any activity in trip.current.activities {
      activity.id == id and is_no_longer_covered(trip, paper, activity)
    }
  })
    and every activity in trip.current.activities {
      if is_no_longer_covered(trip, paper, activity) { ids.has(activity.id) }
    }
}

spec fn is_no_longer_covered(trip: Trip, paper: Paper, activity: Activity) -> Bool {
  paper.says is :refusal(note)
    and meaning.covered_earlier(trip, note, activity.id)
    and meaning.is_about(note, activity)
    and not meaning.objects_to(trip, paper, activity)
}

pub spec fn names_in_a_no(paper: Paper, id: Str) -> Bool {
  match paper.says {
    :slip(slip) => any each in slip.no { each == id }
    :refusal(note) => note.of is :activities(ids) and any each in ids { each == id }
    :yearly(_) | :withdrawal(_) => false
  }
}

pub spec fn has_no_effect(trip: Trip, pile: Pile, paper: Paper) -> Bool {
  if paper.says is :withdrawal(_) { return takes_nothing_back(pile, paper) }

  lacks_authority = any activity in trip.current.activities {
    is_ignored(trip, pile.pupil, paper, activity)
  }

  ends_too_soon = any activity in trip.current.activities {
    is_no_longer_covered(trip, paper, activity)
  }

  (lacks_authority or ends_too_soon or names_a_dropped_activity(trip, paper))
    and every later in pile.sound { not meaning.takes_back(pile.pupil, later, paper) }
}

spec fn takes_nothing_back(pile: Pile, withdrawal: Paper) -> Bool {
  (every note in pile.sound { not meaning.takes_back(pile.pupil, withdrawal, note) })
    and every note in pile.set_aside { not meaning.takes_back(pile.pupil, withdrawal, note) }
}

spec fn names_a_dropped_activity(trip: Trip, paper: Paper) -> Bool {
  match paper.says {
    :slip(slip) => has_dropped(trip, slip.no)
      or any id, _ in slip.only_if { has_conditions_on_dropped(trip, paper, id) }
    :refusal(note) => note.of is :activities(ids) and has_dropped(trip, ids)
    :yearly(_) | :withdrawal(_) => false
  }
}

pub spec fn has_conditions_on_dropped(trip: Trip, paper: Paper, id: Str) -> Bool {
  paper.says is :slip(slip)
    and meaning.sets_conditions(slip, id)
    and every activity in trip.current.activities { activity.id != id }
}

spec fn has_dropped(trip: Trip, ids: [Name]) -> Bool {
  any id in ids {
    every activity in trip.current.activities { activity.id != id }
  }
}
