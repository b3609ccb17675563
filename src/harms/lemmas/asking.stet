// Steps in the proofs of harms/asking.stet.
part of proved

proof fn fresh_yes_is_valid(trip: Trip, pile: Pile, paper: Paper, activity: Activity, today: Date) {
  require is_planned(trip, activity), is_fresh_yes(trip, paper, activity, today)
  require meaning.is_authorized(pile.pupil, paper.signer, today, activity)
  claim meaning.is_valid_yes(trip, pile, paper, activity)
}

proof fn fresh_yes_ends_a_no(
  trip: Trip,
  pile: Pile,
  paper: Paper,
  no: Paper,
  activity: Activity,
  today: Date,
) {
  require is_planned(trip, activity), is_fresh_yes(trip, paper, activity, today)
  require is_among(pile.sound, paper),
    meaning.is_authorized(pile.pupil, paper.signer, today, activity)
  require no.signed < today or (no.signed == today and meaning.has_lapsed(trip, no, activity))
  require paper.signer == no.signer or not meaning.is_still_a_signer(pile.pupil, no.signer, today)
  claim not meaning.is_standing_no(trip, pile, no, activity)
}

proof fn no_outlasts_other_papers(
  trip: Trip,
  pile: Pile,
  no: Paper,
  activity: Activity,
  more: [Paper],
  answered: Pile,
) {
  require answered.pupil.signers == pile.pupil.signers, identical(answered.sound, pile.sound + more)
  require meaning.is_standing_no(trip, pile, no, activity)
  require every later in more {
    later.signer != no.signer and meaning.is_still_a_signer(answered.pupil, no.signer, later.signed)
  }

  claim meaning.is_standing_no(trip, answered, no, activity)
}
