// A no is overridden, or can't be taken back.
part of proved

// However many yearly consents there are, whoever signed them and whenever they did.
pub proof fn general_consent_never_overrides_a_no(
  trip: Trip,
  pile: Pile,
  activity: Activity,
  today: Date,
  no: Paper,
) {
  require is_among(pile.sound, no), meaning.is_valid_no(trip, pile.pupil, no, activity)
  require every paper in pile.sound {
    not meaning.says_yes(paper, activity)
      and not (paper.says is :withdrawal(_) and paper.signer == no.signer)
  }

  claim is_held_back_by(decide(trip, pile, activity, today).status, no)

  prove meaning.is_standing_no(trip, pile, no, activity)
}

// If I'm still a guardian and my last word was no, then nothing that anyone else signs matters.
// A condition that has lapsed isn't my last word, since I'm asked about it.
pub proof fn a_guardians_last_no_is_final(
  trip: Trip,
  pile: Pile,
  activity: Activity,
  today: Date,
  no: Paper,
) {
  require is_among(pile.sound, no), meaning.is_valid_no(trip, pile.pupil, no, activity)
  require meaning.is_still_a_signer(pile.pupil, no.signer, today)
  require not meaning.has_lapsed(trip, no, activity)
  require every paper in pile.sound { paper.signed <= today }
  require every paper in pile.sound {
    paper.signer != no.signer
      or paper.signed < no.signed
      or (paper.signed == no.signed and paper.says is not :withdrawal(_))
  }

  claim decide(trip, pile, activity, today).status is :refused(_)
}

// If I said no to an activity by name, for the day that any letter gave it, then wherever it has
// moved to, my child stays behind. Only a withdrawal or a later slip can change that, and while I'm
// a guardian it has to be mine.
pub proof fn moving_a_date_never_ends_a_no_by_name(
  trip: Trip,
  pile: Pile,
  activity: Activity,
  today: Date,
  no: Paper,
  told: Activity,
) {
  require told.id == activity.id, was_planned(trip, told) or told.date == activity.date
  require is_among(pile.sound, no), refuses_by_name(no, told)
  require any signer in pile.pupil.signers {
    signer.name == no.signer and any spell in signer.authority {
      meaning.lasts_to(spell.until, no.signed)
        and (spell.from <= no.signed or spell.from <= activity.date)
    }
  }

  require every later in pile.sound {
    if later.signer == no.signer
        or not meaning.is_still_a_signer(pile.pupil, no.signer, later.signed) {
      later.says is not :withdrawal(_)
        and not (later.signed > no.signed and meaning.says_yes(later, activity))
    }
  }

  claim decide(trip, pile, activity, today).status is not :cleared(_)
}

// If my note rules out the day that an activity has moved to, then my yes to a letter that had it
// on a later day doesn't send my child.
pub proof fn a_yes_to_a_later_day_never_covers_a_refused_one(
  trip: Trip,
  pile: Pile,
  activity: Activity,
  today: Date,
  no: Paper,
) {
  require is_among(pile.sound, no), refuses_by_name(no, activity)
  require meaning.has_any_authority(pile.pupil, no.signer, no.signed)
  require every later in pile.sound {
    later.says is not :withdrawal(_)
      and if later.says is :slip(slip)
          and meaning.described_to(trip, slip, activity) is some(told) {
            not refuses_by_name(no, told)
          }
  }

  claim decide(trip, pile, activity, today).status is not :cleared(_)
}

// Whether the paper names this activity in a no, and doesn't end before its day.
spec fn refuses_by_name(paper: Paper, activity: Activity) -> Bool {
  match paper.says {
    :slip(slip) => slip.no.has(activity.id)
    :refusal(note) => note.of is :activities(ids)
      and ids.has(activity.id)
      and meaning.lasts_to(note.until, activity.date)
    :yearly(_) | :withdrawal(_) => false
  }
}

// While I'm a guardian, only a slip that said yes over my no can turn it back into a question,
// unless the no is just a condition that has lapsed.
pub proof fn a_refusal_is_neither_invented_nor_forgotten(
  trip: Trip,
  pile: Pile,
  activity: Activity,
  today: Date,
) {
  require pile.set_aside.is_empty()

  spec status = decide(trip, pile, activity, today).status

  claim if status is :refused(_) { meaning.has_standing_no(trip, pile, activity) }
  claim if meaning.has_final_no(trip, pile, activity, today) { status is :refused(_) }
}

// Whatever else comes in from today on, and whoever signs it, my child stays behind.
pub proof fn only_a_slip_ends_a_former_carers_no(
  trip: Trip,
  pile: Pile,
  activity: Activity,
  today: Date,
  no: Paper,
  more: [Paper],
  answered: Pile,
) {
  require is_among(pile.sound, no), meaning.is_standing_no(trip, pile, no, activity)
  require not meaning.is_still_a_signer(pile.pupil, no.signer, today)
  require answered.pupil.signers == pile.pupil.signers, identical(answered.sound, pile.sound + more)
  require every paper in more {
    paper.signed >= today and not meaning.says_yes(paper, activity)
  }

  claim decide(trip, answered, activity, today).status is not :cleared(_)

  prove meaning.is_standing_no(trip, answered, no, activity)
}

// Whoever may still sign can change their mind, however limited their authority is. If I say yes
// today, to the current plan, no earlier no of mine keeps my child behind.
pub proof fn whoever_said_no_can_take_it_back(
  trip: Trip,
  pile: Pile,
  activity: Activity,
  today: Date,
  no: Paper,
  yes: Paper,
) {
  require is_planned(trip, activity), is_among(pile.sound, yes)
  require is_fresh_yes(trip, yes, activity, today), yes.signer == no.signer, no.signed < today
  require meaning.has_any_authority(pile.pupil, yes.signer, today)
  claim not meaning.is_standing_no(trip, pile, no, activity)
}
