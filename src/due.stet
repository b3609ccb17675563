// The status that a pupil is due, and all that it has to say, for the claims to use. Like
// meaning.stet, this calls none of the code that it judges.
import time { Date }
import ./decision { Ask, NotEnough, Source, Status }
import ./explanations
import ./meaning
import ./plans { Activity, Trip }
import ./pupils { Paper, Pupil }

pub spec fn is_status(
  trip: Trip,
  pupil: Pupil,
  activity: Activity,
  today: Date,
  status: Status,
) -> Bool {
  (status is :cleared(_)) == meaning.may_go(trip, pupil, activity)
    and (status is :refused(_)) == meaning.is_refused(trip, pupil, activity, today)
    and cites_its_papers(trip, pupil, activity, status)
    and if status is :awaiting(waiting) { is_ask(trip, pupil, activity, today, waiting.ask) }
}

// A cleared entry cites every valid yes. A refused one also cites every no that stands. An
// awaiting one cites each slip or yearly consent that falls short, with a true reason.
pub spec fn cites_its_papers(trip: Trip, pupil: Pupil, activity: Activity, status: Status) -> Bool {
  yeses = pupil.papers.filter(paper => meaning.is_valid_yes(trip, pupil, paper, activity))
  noes = pupil.papers.filter(paper => meaning.is_standing_no(trip, pupil, paper, activity))
  match status {
    :cleared(cleared) => cites_all(cleared.by, yeses)
    :refused(refused) => cites_all(refused.by, noes) and cites_all(refused.despite, yeses)
    :awaiting(waiting) => explains_all(trip, pupil, activity, waiting.not_enough)
  }
}

pub spec fn explains_all(
  trip: Trip,
  pupil: Pupil,
  activity: Activity,
  listed: [NotEnough],
) -> Bool {
  (every each in listed {
    any paper in pupil.papers {
      cites(each.source, paper)
        and falls_short(trip, pupil, paper, activity)
        and explanations.is_true_of(trip, pupil, paper, activity, each.why)
    }
  })
    and every paper in pupil.papers {
      if falls_short(trip, pupil, paper, activity) {
        any each in listed { cites(each.source, paper) }
      }
    }
}

spec fn falls_short(trip: Trip, pupil: Pupil, paper: Paper, activity: Activity) -> Bool {
  (paper.says is :slip(_) | :yearly(_)) and not meaning.is_valid_yes(trip, pupil, paper, activity)
}

spec fn cites_all(sources: [Source], papers: [Paper]) -> Bool {
  sources.size == papers.size and every at, paper in papers { cites(sources[at], paper) }
}

pub spec fn cites(source: Source, paper: Paper) -> Bool {
  source.paper == paper.id and source.signer == paper.signer and source.signed == paper.signed
}

// With no refusal in the way, the question is for everyone who may consent today.
pub spec fn is_ask(trip: Trip, pupil: Pupil, activity: Activity, today: Date, ask: Ask) -> Bool {
  match ask {
    :any_of(names) => not meaning.has_standing_no(trip, pupil, activity)
      and (every name in names { meaning.is_authorized(pupil, name, today, activity) })
      and every signer in pupil.signers {
        if meaning.is_authorized(pupil, signer.name, today, activity) { names.has(signer.name) }
      }
    :each_of(names) => settle_every_no(trip, pupil, activity, today, names)
  }
}

// Whether these are the guardians who have to overrule their own no again, or if there are none,
// one who overruled a former carer's.
pub spec fn settle_every_no(
  trip: Trip,
  pupil: Pupil,
  activity: Activity,
  today: Date,
  names: [Text],
) -> Bool {
  names.all_distinct(name => name)
    and (every no in pupil.papers {
      if meaning.is_standing_no(trip, pupil, no, activity) {
        names.has(no.signer) or is_reopened_by_another(trip, pupil, no, activity, today)
      }
    })
    and match names {
      [] => false
      [name] => has_reopened_a_no(trip, pupil, activity, today, name)
      else => every name in names { has_reopened_own_no(trip, pupil, activity, today, name) }
    }
}

pub spec fn is_reopened_by_another(
  trip: Trip,
  pupil: Pupil,
  no: Paper,
  activity: Activity,
  today: Date,
) -> Bool {
  any later in pupil.papers {
    later.signer != no.signer and meaning.reopens(trip, pupil, later, no, activity, today)
  }
}

pub spec fn has_reopened_a_no(
  trip: Trip,
  pupil: Pupil,
  activity: Activity,
  today: Date,
  name: Str,
) -> Bool {
  any no in pupil.papers { is_reopened_by(trip, pupil, no, activity, today, name) }
}

pub spec fn has_reopened_own_no(
  trip: Trip,
  pupil: Pupil,
  activity: Activity,
  today: Date,
  name: Str,
) -> Bool {
  any no in pupil.papers {
    no.signer == name and is_reopened_by(trip, pupil, no, activity, today, name)
  }
}

spec fn is_reopened_by(
  trip: Trip,
  pupil: Pupil,
  no: Paper,
  activity: Activity,
  today: Date,
  name: Str,
) -> Bool {
  meaning.is_standing_no(trip, pupil, no, activity) and any later in pupil.papers {
    later.signer == name and meaning.reopens(trip, pupil, later, no, activity, today)
  }
}
