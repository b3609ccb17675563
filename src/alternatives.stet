// The pupils who need something else to do.
import ./decision { Status }
import ./pupils { Pupil }
import ./rosters { Roster }
import ./spec/outcome_spec

// A pupil needs something else to do during the `refused` activities, and during the `awaiting`
// ones unless an answer comes.
pub data Alternative { pupil: Text, refused: List<Text>, awaiting: List<Text> }

pub fn needed_by(roll: [Pupil], rosters: [Roster]) -> List<Alternative> {
  require every roster in rosters { roster.entries.size == roll.size }
  proved require roll.all_distinct(pupil => pupil.id)
  claim outcome_spec.are_alternatives(result, roll, rosters)

  var needed = List<Alternative>()
  for at, pupil in roll {
    // The claim holds for the pupils who are done, one part to a line.
    invariant outcome_spec.provides_for(needed, roll[..at], rosters)
    invariant outcome_spec.lists_only_needs(needed, roll[..at], rosters)
    invariant needed.all_distinct(each => each.pupil)

    refused = activities_where(rosters, at, status => status is :refused(_))
    awaiting = activities_where(rosters, at, status => status is :awaiting(_))
    if not refused.is_empty() or not awaiting.is_empty() {
      needed.push(Alternative { pupil: pupil.id, refused, awaiting })
    }
  }

  needed
}

// Returns the activities in which the pupil at this position has a matching status.
fn activities_where(rosters: [Roster], at: Size, matches: fn(Status) -> Bool) -> List<Text> {
  rosters.filter_map(roster => {
    if matches(roster.entries[at].status) { Text(roster.activity.id) } else { none }
  })
}
