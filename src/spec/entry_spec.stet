// The status that a pupil is due, and all that their entry has to say.
import time { Date }
import ../decision { Ask, Entry, NotEnough, Source, Terms }
import ../piles { Pile }
import ../plans { Activity, Trip }
import ../pupils { Paper, Pupil }
import ./meaning
import ./mending_spec
import ./reason_spec

// A cleared entry cites every valid yes, with its conditions. A refused one also cites every no. An
// awaiting one cites each slip or yearly consent that falls short, with a true reason, and each
// former carer's no. Either of those gives the noes' unmet conditions.
pub spec fn is_entry(
  trip: Trip,
  pile: Pile,
  activity: Activity,
  today: Date,
  entry: Entry,
) -> Bool {
  yeses = pile.sound.filter(paper => meaning.is_valid_yes(trip, pile, paper, activity))
  noes = pile.sound.filter(paper => meaning.is_standing_no(trip, pile, paper, activity))
    + pile.set_aside.filter(paper => mending_spec.might_stand(trip, pile, paper, activity, today))

  entry.pupil == pile.pupil.id
    and (entry.status is :cleared(_)) == is_cleared(trip, pile, activity, today)
    and (entry.status is :refused(_)) == is_refused(trip, pile, activity, today)
    and match entry.status {
      :cleared(cleared) =>
        cites_all(cleared.by, yeses) and are_the_agreed_terms(yeses, activity, entry.conditions)
      :refused(refused) => cites_all(refused.by, noes)
        and cites_all(refused.despite, yeses)
        and are_the_unmet_terms(noes, activity, entry.conditions)
      :awaiting(waiting) => is_ask(trip, pile, activity, today, waiting.ask)
        and explains_all(trip, pile, activity, waiting.not_enough)
        and cites_former_carers(pile.pupil, today, noes, waiting.earlier_refusals)
        and are_the_unmet_terms(noes, activity, entry.conditions)
    }
}

// Whether the sound papers let the pupil go, and no paper that's set aside might stop them.
pub spec fn is_cleared(trip: Trip, pile: Pile, activity: Activity, today: Date) -> Bool {
  meaning.may_go(trip, pile, activity) and every no in pile.set_aside {
    not mending_spec.might_stand(trip, pile, no, activity, today)
  }
}

// A no that's set aside leaves the pupil refused, unless it's a former carer's and someone can be
// asked for a slip.
pub spec fn is_refused(trip: Trip, pile: Pile, activity: Activity, today: Date) -> Bool {
  meaning.has_closed_no(trip, pile, activity, today) or any no in pile.set_aside {
    mending_spec.might_stand(trip, pile, no, activity, today)
      and not (mending_spec.is_on_record(pile.pupil, no.signer)
        and not meaning.is_still_a_signer(pile.pupil, no.signer, today)
        and meaning.may_anyone_consent(pile.pupil, today, activity))
  }
}

pub spec fn explains_all(trip: Trip, pile: Pile, activity: Activity, listed: [NotEnough]) -> Bool {
  (every each in listed {
    any paper in pile.sound {
      cites(each.source, paper)
        and falls_short(trip, pile, paper, activity)
        and reason_spec.is_true_of(trip, pile, paper, activity, each.why)
    }
  })
    and every paper in pile.sound {
      if falls_short(trip, pile, paper, activity) {
        any each in listed { cites(each.source, paper) }
      }
    }
}

pub spec fn cites_former_carers(
  pupil: Pupil,
  today: Date,
  noes: [Paper],
  listed: [Source],
) -> Bool {
  (every source in listed {
    any no in noes {
      cites(source, no) and not meaning.is_still_a_signer(pupil, no.signer, today)
    }
  })
    and every no in noes {
      meaning.is_still_a_signer(pupil, no.signer, today)
        or any source in listed { cites(source, no) }
    }
}

// Whether these are the conditions of each of these yeses that has any, and nothing else.
pub spec fn are_the_agreed_terms(yeses: [Paper], activity: Activity, listed: [Terms]) -> Bool {
  (every terms in listed {
    any paper in yeses {
      cites(terms.source, paper) and reason_spec.lists_conditions(paper, activity, terms.only_if)
    }
  })
    and every paper in yeses {
      not meaning.has_conditions(paper, activity)
        or any terms in listed { cites(terms.source, paper) }
    }
}

// Whether these are the unmet conditions of each of these noes that has any, and nothing else.
pub spec fn are_the_unmet_terms(noes: [Paper], activity: Activity, listed: [Terms]) -> Bool {
  (every terms in listed {
    any paper in noes {
      cites(terms.source, paper) and reason_spec.lists_unmet(paper, activity, terms.only_if)
    }
  })
    and every paper in noes {
      meaning.meets_conditions(paper, activity)
        or any terms in listed { cites(terms.source, paper) }
    }
}

spec fn falls_short(trip: Trip, pile: Pile, paper: Paper, activity: Activity) -> Bool {
  (paper.says is :slip(_) | :yearly(_)) and not meaning.is_valid_yes(trip, pile, paper, activity)
}

spec fn cites_all(sources: [Source], papers: [Paper]) -> Bool {
  sources.size == papers.size and every at, paper in papers { cites(sources[at], paper) }
}

pub spec fn cites(source: Source, paper: Paper) -> Bool {
  source.paper == paper.id and source.signer == paper.signer and source.signed == paper.signed
}

// The question is for each present guardian whose own no stands. If there are none, it's for
// everyone who may consent today.
pub spec fn is_ask(trip: Trip, pile: Pile, activity: Activity, today: Date, ask: Ask) -> Bool {
  match ask {
    :any_of(names) => (every no in pile.sound {
      not is_guardians_no(trip, pile, no, activity, today)
    })
      and (every name in names { meaning.is_authorized(pile.pupil, name, today, activity) })
      and every signer in pile.pupil.signers {
        if meaning.is_authorized(pile.pupil, signer.name, today, activity) {
          names.has(signer.name)
        }
      }
    :each_of(names) => not names.is_empty()
      and names.all_distinct(name => name)
      and (every no in pile.sound {
        if is_guardians_no(trip, pile, no, activity, today) { names.has(no.signer) }
      })
      and every name in names { must_answer(trip, pile, activity, today, name) }
  }
}

// Whether this person's own no stands, and they may consent today.
pub spec fn must_answer(
  trip: Trip,
  pile: Pile,
  activity: Activity,
  today: Date,
  name: Str,
) -> Bool {
  meaning.is_authorized(pile.pupil, name, today, activity) and any no in pile.sound {
    no.signer == name and meaning.is_standing_no(trip, pile, no, activity)
  }
}

spec fn is_guardians_no(
  trip: Trip,
  pile: Pile,
  no: Paper,
  activity: Activity,
  today: Date,
) -> Bool {
  meaning.is_standing_no(trip, pile, no, activity)
    and meaning.is_still_a_signer(pile.pupil, no.signer, today)
}
