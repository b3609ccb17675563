// Harms that must never happen, worded from a parent's side and not from the program's rules.
import time { Date }
import ./decision { Ask, decide }
import ./meaning
import ./plans { Activity, Trip }
import ./pupils { Paper, Pupil }

pub proof fn nobody_goes_on_a_strangers_word(
  trip: Trip,
  pupil: Pupil,
  activity: Activity,
  today: Date,
) {
  claim if decide(trip, pupil, activity, today) is :cleared(_) {
    any paper in pupil.papers {
      (paper.says is :yearly(_) or meaning.says_yes(paper, activity))
        and meaning.is_authorized(pupil, paper.signer, paper.signed, activity)
    }
  }
}

// However many yearly consents there are, whoever signed them and whenever they did.
pub proof fn general_consent_never_overrides_a_no(
  trip: Trip,
  pupil: Pupil,
  activity: Activity,
  today: Date,
  no: Paper,
) {
  require pupil.papers.has(no), meaning.is_valid_no(pupil, no, activity)
  require every paper in pupil.papers {
    not meaning.says_yes(paper, activity)
      and not (paper.says is :withdrawal(_) and paper.signer == no.signer)
  }

  claim decide(trip, pupil, activity, today) is :refused(_)
}

// If I'm still a guardian and my last word was no, then nothing that anyone else signs matters.
pub proof fn a_guardians_last_no_is_final(
  trip: Trip,
  pupil: Pupil,
  activity: Activity,
  today: Date,
  no: Paper,
) {
  require pupil.papers.has(no), meaning.is_valid_no(pupil, no, activity)
  require meaning.is_still_a_signer(pupil, no.signer, today)
  require every paper in pupil.papers { paper.signed <= today }
  require every paper in pupil.papers {
    paper.signer != no.signer
      or paper.signed < no.signed
      or (paper.signed == no.signed and paper.says is not :withdrawal(_))
  }

  claim decide(trip, pupil, activity, today) is :refused(_)
}

// Only a slip that said yes over my no can turn it back into a question.
pub proof fn a_refusal_is_neither_invented_nor_forgotten(
  trip: Trip,
  pupil: Pupil,
  activity: Activity,
  today: Date,
) {
  spec status = decide(trip, pupil, activity, today)

  claim if status is :refused(_) { meaning.has_standing_no(trip, pupil, activity) }
  claim if meaning.has_final_no(trip, pupil, activity) { status is :refused(_) }
}

// A former carer, or anyone else whose answer couldn't count, is never asked for one.
pub proof fn only_those_who_may_consent_are_asked(
  trip: Trip,
  pupil: Pupil,
  activity: Activity,
  today: Date,
) {
  claim if decide(trip, pupil, activity, today) is :awaiting(waiting) {
    every name in named(waiting.ask) { meaning.is_authorized(pupil, name, today, activity) }
  }
}

spec fn named(ask: Ask) -> [Text] {
  match ask {
    :any_of(names) | :each_of(names) => names
  }
}
