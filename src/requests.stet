// What goes home to a family. This is the only part of an outcome that leaves the school, so it
// never says who signed a paper, and never mentions one that's set aside.
import json { Json }
import time { Date }
import ./conditions { Condition }
import ./consent { Shortfall, Unmet }
import ./decision { Ask, NotEnough }
import ./piles { Pile }
import ./pupils { Pupil }
import ./rosters { Roster }
import ./spec/outcome_spec

// All that the school still needs from one family, for all of its children.
pub data Request { family: Text, questions: List<Question> }

pub data Question {
  pupil: Text,
  activity: Text,
  ask: Ask,
  not_enough: List<FellShort>,
  // Whether a former carer's no stands, so that a yearly consent won't do. The family isn't told of
  // one that's set aside.
  has_earlier_refusal: Bool = false,
}

// A paper that wasn't enough, as the family is told of it.
pub data FellShort {
  source: Mention,
  why: Shortfall,
  // Whether `why` leaves out an unmet condition, because it names a signer who isn't asked.
  has_withheld_condition: Bool = false,
}

pub FellShort is Json { omits_defaults = true }

pub data Mention { paper: Text, signed: Date }

pub fn for_families(piles: [Pile], rosters: [Roster]) -> List<Request> {
  require every roster in rosters { roster.entries.size == piles.size }
  proved require piles.all_distinct(pile => pile.pupil.id)
  proved require rosters.all_distinct(roster => roster.activity.id)
  proved require every roster in rosters {
    every at, pile in piles { roster.entries[at].pupil == pile.pupil.id }
  }

  claim outcome_spec.are_requests(result, piles, rosters)

  var by_family = Map<Text, List<Question>>()
  for at, pile in piles {
    invariant every done in 0..at {
      every roster in rosters {
        if roster.entries[done].status is :awaiting(_) {
          by_family.get(piles[done].pupil.family) is some(so_far)
            and outcome_spec.asks_about(so_far, roster.entries[done].pupil, roster.activity.id)
        }
      }
    }

    invariant every family, so_far in by_family {
      not so_far.is_empty()
        and outcome_spec.asks_only_the_awaited(so_far, family, piles[..at], rosters)
    }

    invariant every _, so_far in by_family { outcome_spec.has_no_repeats(so_far) }

    asked = questions(rosters, at, pile)
    if not asked.is_empty() { by_family.get_or_insert(pile.pupil.family, []).append(asked) }
  }

  by_family.map((family, asked) => Request { family, questions: asked })
}

// Returns a question for each answer that's awaited for the pupil at this position.
fn questions(rosters: [Roster], at: Size, pile: Pile) -> List<Question> {
  require every roster in rosters { at < roster.entries.size }
  claim every roster in rosters {
    if roster.entries[at].status is :awaiting(_) {
      outcome_spec.asks_about(result, roster.entries[at].pupil, roster.activity.id)
    }
  }

  claim every question in result {
    any roster in rosters { outcome_spec.is_question_for(question, roster, at, pile) }
  }

  claim if rosters.all_distinct(roster => roster.activity.id) {
    result.all_distinct(question => question.activity)
  }

  rosters.filter_map(roster => {
    entry = roster.entries[at]
    :awaiting(waiting) = entry.status else return none
    Question {
      pupil: entry.pupil,
      activity: roster.activity.id,
      ask: waiting.ask,
      not_enough: waiting.not_enough.map(cited => as_sent(cited, pile.pupil, waiting.ask)),
      has_earlier_refusal: waiting.earlier_refusals.any(no => is_sound(pile, no.paper)),
    }
  })
}

// An entry also cites a former carer's no that's set aside, which the family isn't told of.
fn is_sound(pile: Pile, id: Str) -> Bool { pile.sound.any(paper => paper.id == id) }

// Leaves out the paper's signer, and any condition that names a signer who isn't asked.
fn as_sent(cited: NotEnough, pupil: Pupil, ask: Ask) -> FellShort {
  claim outcome_spec.is_sent_for(result, cited, pupil, ask)

  source = Mention { paper: cited.source.paper, signed: cited.source.signed }
  :unmet(unmet) = cited.why else return FellShort { source, why: cited.why }

  conditions = unmet.conditions.filter(condition => not names_another(condition, pupil, ask))
  FellShort {
    source,
    why: :unmet(Unmet { conditions, changes: unmet.changes }),
    has_withheld_condition: conditions.size < unmet.conditions.size,
  }
}

fn names_another(condition: Condition, pupil: Pupil, ask: Ask) -> Bool {
  claim result == outcome_spec.names_another(condition, pupil, ask)

  match ask {
    :any_of(asked) | :each_of(asked) =>
      pupil.signers.any(signer => not asked.has(signer.name) and condition.mentions(signer.name))
  }
}
