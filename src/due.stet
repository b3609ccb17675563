// The status that a pupil is due, and all that it has to say, for the claims to use. Like
// meaning.stet, this calls none of the code that it judges.
import time { Date }
import ./decision { Source, Status }
import ./meaning
import ./plans { Activity, Trip }
import ./pupils { Paper, Pupil }

pub spec fn is_status(
  trip: Trip,
  pupil: Pupil,
  activity: Activity,
  today: Date,
  status: Status,
) -> Bool {
  (status is :cleared(_)) == meaning.may_go(trip, pupil, activity)
    and (status is :refused(_)) == meaning.is_refused(trip, pupil, activity, today)
    and cites_its_papers(trip, pupil, activity, status)
}

// A cleared entry cites every valid yes. A refused one also cites every no that stands.
pub spec fn cites_its_papers(trip: Trip, pupil: Pupil, activity: Activity, status: Status) -> Bool {
  yeses = pupil.papers.filter(paper => meaning.is_valid_yes(trip, pupil, paper, activity))
  noes = pupil.papers.filter(paper => meaning.is_standing_no(trip, pupil, paper, activity))
  match status {
    :cleared(cleared) => cites_all(cleared.by, yeses)
    :refused(refused) => cites_all(refused.by, noes) and cites_all(refused.despite, yeses)
    :awaiting(_) => true
  }
}

spec fn cites_all(sources: [Source], papers: [Paper]) -> Bool {
  sources.size == papers.size and every at, paper in papers { cites(sources[at], paper) }
}

pub spec fn cites(source: Source, paper: Paper) -> Bool {
  source.paper == paper.id and source.signer == paper.signer and source.signed == paper.signed
}
