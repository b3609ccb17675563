// The status that a pupil is due, and all that their entry has to say.
import time { Date }
import ../decision { Ask, NotEnough, Source, Status, Terms }
import ../piles { Pile }
import ../plans { Activity, Trip }
import ../pupils { Paper, Pupil }
import ./meaning
import ./reason_spec

pub spec fn is_status(
  trip: Trip,
  pile: Pile,
  activity: Activity,
  today: Date,
  status: Status,
) -> Bool {
  (status is :cleared(_)) == meaning.may_go(trip, pile, activity)
    and (status is :refused(_)) == meaning.is_refused(trip, pile, activity, today)
    and cites_its_papers(trip, pile, activity, today, status)
    and if status is :awaiting(waiting) { is_ask(trip, pile, activity, today, waiting.ask) }
}

// A cleared entry cites every valid yes. A refused one also cites every no that stands. An
// awaiting one cites each slip or yearly consent that falls short, with a true reason, and
// each former carer's no that stands.
pub spec fn cites_its_papers(
  trip: Trip,
  pile: Pile,
  activity: Activity,
  today: Date,
  status: Status,
) -> Bool {
  yeses = pile.sound.filter(paper => meaning.is_valid_yes(trip, pile, paper, activity))
  noes = pile.sound.filter(paper => meaning.is_standing_no(trip, pile, paper, activity))
  match status {
    :cleared(cleared) => cites_all(cleared.by, yeses)
    :refused(refused) => cites_all(refused.by, noes) and cites_all(refused.despite, yeses)
    :awaiting(waiting) => explains_all(trip, pile, activity, waiting.not_enough)
      and cites_former_carers(pile.pupil, today, noes, waiting.earlier_refusals)
  }
}

pub spec fn explains_all(trip: Trip, pile: Pile, activity: Activity, listed: [NotEnough]) -> Bool {
  (every each in listed {
    any paper in pile.sound {
      cites(each.source, paper)
        and falls_short(trip, pile, paper, activity)
        and reason_spec.is_true_of(trip, pile, paper, activity, each.why)
    }
  })
    and every paper in pile.sound {
      if falls_short(trip, pile, paper, activity) {
        any each in listed { cites(each.source, paper) }
      }
    }
}

pub spec fn cites_former_carers(
  pupil: Pupil,
  today: Date,
  noes: [Paper],
  listed: [Source],
) -> Bool {
  (every source in listed {
    any no in noes {
      cites(source, no) and not meaning.is_still_a_signer(pupil, no.signer, today)
    }
  })
    and every no in noes {
      meaning.is_still_a_signer(pupil, no.signer, today)
        or any source in listed { cites(source, no) }
    }
}

// Whether these are the conditions of each valid yes that has any, and nothing else.
pub spec fn are_the_agreed_terms(
  trip: Trip,
  pile: Pile,
  activity: Activity,
  listed: [Terms],
) -> Bool {
  (every terms in listed {
    any paper in pile.sound {
      cites(terms.source, paper)
        and meaning.is_valid_yes(trip, pile, paper, activity)
        and reason_spec.lists_conditions(paper, activity, terms.only_if)
    }
  })
    and every paper in pile.sound {
      if meaning.is_valid_yes(trip, pile, paper, activity) {
        not meaning.has_conditions(paper, activity)
          or any terms in listed { cites(terms.source, paper) }
      }
    }
}

// Whether these are the unmet conditions of each no that stands and has any, and nothing else.
pub spec fn are_the_unmet_terms(
  trip: Trip,
  pile: Pile,
  activity: Activity,
  listed: [Terms],
) -> Bool {
  (every terms in listed {
    any paper in pile.sound {
      cites(terms.source, paper)
        and meaning.is_standing_no(trip, pile, paper, activity)
        and reason_spec.lists_unmet(paper, activity, terms.only_if)
    }
  })
    and every paper in pile.sound {
      if meaning.is_standing_no(trip, pile, paper, activity) {
        meaning.meets_conditions(paper, activity)
          or any terms in listed { cites(terms.source, paper) }
      }
    }
}

spec fn falls_short(trip: Trip, pile: Pile, paper: Paper, activity: Activity) -> Bool {
  (paper.says is :slip(_) | :yearly(_)) and not meaning.is_valid_yes(trip, pile, paper, activity)
}

spec fn cites_all(sources: [Source], papers: [Paper]) -> Bool {
  sources.size == papers.size and every at, paper in papers { cites(sources[at], paper) }
}

pub spec fn cites(source: Source, paper: Paper) -> Bool {
  source.paper == paper.id and source.signer == paper.signer and source.signed == paper.signed
}

// The question is for each present guardian whose own no stands. If there are none, it's for
// everyone who may consent today.
pub spec fn is_ask(trip: Trip, pile: Pile, activity: Activity, today: Date, ask: Ask) -> Bool {
  match ask {
    :any_of(names) => (every no in pile.sound {
      not is_guardians_no(trip, pile, no, activity, today)
    })
      and (every name in names { meaning.is_authorized(pile.pupil, name, today, activity) })
      and every signer in pile.pupil.signers {
        if meaning.is_authorized(pile.pupil, signer.name, today, activity) {
          names.has(signer.name)
        }
      }
    :each_of(names) => not names.is_empty()
      and names.all_distinct(name => name)
      and (every no in pile.sound {
        if is_guardians_no(trip, pile, no, activity, today) { names.has(no.signer) }
      })
      and every name in names { must_answer(trip, pile, activity, today, name) }
  }
}

// Whether this person's own no stands, and they may consent today.
pub spec fn must_answer(
  trip: Trip,
  pile: Pile,
  activity: Activity,
  today: Date,
  name: Str,
) -> Bool {
  meaning.is_authorized(pile.pupil, name, today, activity) and any no in pile.sound {
    no.signer == name and meaning.is_standing_no(trip, pile, no, activity)
  }
}

spec fn is_guardians_no(
  trip: Trip,
  pile: Pile,
  no: Paper,
  activity: Activity,
  today: Date,
) -> Bool {
  meaning.is_standing_no(trip, pile, no, activity)
    and meaning.is_still_a_signer(pile.pupil, no.signer, today)
}
