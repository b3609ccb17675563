// Refusals and withdrawals that had no effect. No roster shows them, yet someone at home believes
// that they were heard, so the secretary should know.
import json { Json }
import ./decision { Source }
import ./plans { Name, Trip }
import ./pupils { Paper, Pupil }
import ./refusals

pub data Notice { pupil: Text, source: Source, why: Reason }

pub type Reason =
  | refused_without_authority
  | refused_dropped_activity(Dropped)  // It may have been renamed, and not really dropped.
  | withdrew_without_right

pub data Dropped { activity: Text }

pub Reason is Json { tag = :member("type") }

pub fn about(trip: Trip, pupil: Pupil) -> List<Notice> {
  pupil.papers.flat_map(paper => {
    reasons(trip, pupil, paper).map(why => {
      Notice { pupil: pupil.id, source: decision.source(paper), why }
    })
  })
}

fn reasons(trip: Trip, pupil: Pupil, paper: Paper) -> List<Reason> {
  if paper.says is :withdrawal(_) {
    has_effect = pupil.papers.any(refusal => refusals.withdraws(pupil, paper, refusal))
    return if has_effect { [] } else { [:withdrew_without_right] }
  }

  if refusals.is_withdrawn(pupil, paper) { return [] }

  var found = List<Reason>()
  is_ignored = trip.current.activities.any(activity => {
    refusals.says_no(paper, activity) and not pupil.may_refuse(paper.signer, paper.signed, activity)
  })

  if is_ignored { found.push(:refused_without_authority) }

  for activity in refused_by_name(paper) {
    if trip.current.activity(activity) is none {
      found.push(:refused_dropped_activity(Dropped { activity }))
    }
  }

  found
}

fn refused_by_name(paper: Paper) -> List<Name> {
  match paper.says {
    :slip(slip) => slip.no
    :refusal(note) => if note.of is :activities(ids) { ids } else { [] }
    :yearly(_) | :withdrawal(_) => []
  }
}
