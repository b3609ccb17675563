// The wrong people are asked, or their answer doesn't help.
part of proved

// A former carer, or anyone else whose answer couldn't count, is never asked for one.
pub proof fn only_those_who_may_consent_are_asked(
  trip: Trip,
  pile: Pile,
  activity: Activity,
  today: Date,
) {
  claim if decide(trip, pile, activity, today).status is :awaiting(waiting) {
    every name in named(waiting.ask) { meaning.is_authorized(pile.pupil, name, today, activity) }
  }
}

// If a former carer's no is all that keeps my child behind and I may consent, I'm asked.
pub proof fn a_former_carers_no_never_leaves_me_unasked(
  trip: Trip,
  pile: Pile,
  activity: Activity,
  today: Date,
  me: Text,
) {
  require pile.set_aside.is_empty()
  require meaning.is_authorized(pile.pupil, me, today, activity)
  require meaning.has_standing_no(trip, pile, activity)
  require every no in pile.sound {
    not meaning.is_standing_no(trip, pile, no, activity)
      or not meaning.is_still_a_signer(pile.pupil, no.signer, today)
  }

  claim decide(trip, pile, activity, today).status is :awaiting(waiting)
    and waiting.ask is :any_of(names)
    and names.has(me)

  // Asking each of some people would take a present guardian's no, and there is none.
  if decide(trip, pile, activity, today).status is :awaiting(asked)
      and asked.ask is :each_of(needed) {
    prove entry_spec.must_answer(trip, pile, activity, today, needed[0])
  }
}

// If only a change of plan has undone my exception to my own no, and I may consent today, I'm
// asked. That's unless someone's no leaves my child refused anyway.
pub proof fn a_change_of_plan_never_leaves_me_unasked(
  trip: Trip,
  pile: Pile,
  activity: Activity,
  today: Date,
  mine: Paper,
) {
  require pile.set_aside.is_empty()
  require is_among(pile.sound, mine), meaning.is_standing_no(trip, pile, mine, activity)
  require meaning.is_authorized(pile.pupil, mine.signer, today, activity)
  require every no in pile.sound {
    if meaning.is_standing_no(trip, pile, no, activity)
        and meaning.is_still_a_signer(pile.pupil, no.signer, today) {
      meaning.is_authorized(pile.pupil, no.signer, today, activity)
        and (meaning.has_lapsed(trip, no, activity)
          or any yes in pile.sound { was_an_exception(trip, pile.pupil, yes, no, activity) })
    }
  }

  claim decide(trip, pile, activity, today).status is :awaiting(waiting)
    and named(waiting.ask).has(mine.signer)

  // An exception either still holds, or else leaves its no open to question.
  prove every no in pile.sound {
    every yes in pile.sound {
      if meaning.is_standing_no(trip, pile, no, activity)
          and was_an_exception(trip, pile.pupil, yes, no, activity) {
        meaning.reopens(trip, pile.pupil, yes, no, activity)
      }
    }
  }

  prove not entry_spec.is_refused(trip, pile, activity, today)
}

// Whether its signer's later yes ended the no, with the activity as that slip's plan described it.
// A yes to a day after a note's `until` is no exception for a day within it.
spec fn was_an_exception(
  trip: Trip,
  pupil: Pupil,
  yes: Paper,
  no: Paper,
  activity: Activity,
) -> Bool {
  yes.signer == no.signer
    and yes.signed > no.signed
    and yes.says is :slip(slip)
    and not slip.no.has(activity.id)
    and meaning.described_to(trip, slip, activity) is some(told)
    and meaning.makes_an_exception(trip, pupil, yes, no, told)
    and not meaning.is_brought_within(no, told, activity)
}

// If we send back the slips that the request asks for, my child goes. `answered` is the same
// pile, once those slips are on file.
pub proof fn answering_as_asked_clears_the_child(
  trip: Trip,
  pile: Pile,
  activity: Activity,
  today: Date,
  slips: [Paper],
  answered: Pile,
) {
  require pile.set_aside.is_empty(), answered.set_aside.is_empty()
  require is_planned(trip, activity)
  require every paper in pile.sound { paper.signed <= today }
  require answered.pupil.signers == pile.pupil.signers,
    identical(answered.sound, pile.sound + slips)
  require every paper in slips { is_fresh_yes(trip, paper, activity, today) }

  claim if decide(trip, pile, activity, today).status is :awaiting(waiting)
      and is_answered(waiting.ask, slips) {
    decide(trip, answered, activity, today).status is :cleared(_)
  }

  :awaiting(asked) = decide(trip, pile, activity, today).status else return
  if not is_answered(asked.ask, slips) { return }

  prove every name in named(asked.ask) { meaning.is_authorized(pile.pupil, name, today, activity) }
  answer = slips.first_where(paper => named(asked.ask).has(paper.signer)) else {
    prove false
    return
  }

  fresh_yes_is_valid(trip, answered, answer, activity, today)
  prove every no in answered.sound { not meaning.is_standing_no(trip, answered, no, activity) } by {
    if meaning.is_standing_no(trip, answered, no, activity) {
      prove meaning.is_standing_no(trip, pile, no, activity)

      // Its signer is among those who answered, or else has left, and then any answer will do.
      prove named(asked.ask).has(no.signer)
        or not meaning.is_still_a_signer(answered.pupil, no.signer, today)
      own = slips.first_where(
        paper => paper.signer == no.signer and named(asked.ask).has(paper.signer)
      )
      fresh_yes_ends_a_no(trip, answered, own else answer, no, activity, today)
    }
  }
}

// If the request needs an answer from each of some of us, then none could have been spared it.
pub proof fn no_signature_is_asked_for_in_vain(
  trip: Trip,
  pile: Pile,
  activity: Activity,
  today: Date,
  more: [Paper],
  answered: Pile,
) {
  require answered.pupil.signers == pile.pupil.signers, identical(answered.sound, pile.sound + more)
  require every paper in more { paper.signed <= today }

  claim if decide(trip, pile, activity, today).status is :awaiting(waiting)
      and waiting.ask is :each_of(_)
      and not is_answered(waiting.ask, more) {
    decide(trip, answered, activity, today).status is not :cleared(_)
  }

  :awaiting(asked) = decide(trip, pile, activity, today).status else return
  :each_of(needed) = asked.ask else return
  silent = needed.first_where(name => every paper in more { paper.signer != name }) else return

  // Whoever hasn't answered is still a guardian, so nobody else can end their no.
  prove meaning.is_authorized(pile.pupil, silent, today, activity)
  no = pile.sound.first_where(
    paper => paper.signer == silent and meaning.is_standing_no(trip, pile, paper, activity)
  ) else {
    prove false
    return
  }

  no_outlasts_other_papers(trip, pile, no, activity, more, answered)
}

spec fn named(ask: Ask) -> [Text] {
  match ask {
    :any_of(names) | :each_of(names) => names
  }
}

spec fn is_answered(ask: Ask, answers: [Paper]) -> Bool {
  match ask {
    :any_of(names) => any paper in answers { names.has(paper.signer) }
    :each_of(names) => every name in names {
      any paper in answers { paper.signer == name }
    }
  }
}
