// Steps in the proofs of harms/asking.stet.
part of proved

proof fn fresh_yes_is_valid(
  trip: Trip,
  pupil: Pupil,
  paper: Paper,
  activity: Activity,
  today: Date,
) {
  require is_planned(trip, activity), is_fresh_yes(trip, paper, activity, today)
  require meaning.is_authorized(pupil, paper.signer, today, activity)
  claim meaning.is_valid_yes(trip, pupil, paper, activity, [])
}

proof fn fresh_yes_ends_a_no(
  trip: Trip,
  pupil: Pupil,
  paper: Paper,
  no: Paper,
  activity: Activity,
  today: Date,
) {
  require is_planned(trip, activity), is_fresh_yes(trip, paper, activity, today)
  require is_on_file(pupil, paper), meaning.is_authorized(pupil, paper.signer, today, activity)
  require no.signed < today or (no.signed == today and meaning.has_lapsed(trip, no, activity))
  require paper.signer == no.signer or not meaning.is_still_a_signer(pupil, no.signer, today)
  claim not meaning.is_standing_no(trip, pupil, no, activity)
}

proof fn no_outlasts_other_papers(
  trip: Trip,
  pupil: Pupil,
  no: Paper,
  activity: Activity,
  more: [Paper],
  answered: Pupil,
) {
  require answered.signers == pupil.signers, identical(answered.papers, pupil.papers + more)
  require meaning.is_standing_no(trip, pupil, no, activity)
  require every later in more {
    later.signer != no.signer and meaning.is_still_a_signer(answered, no.signer, later.signed)
  }

  claim meaning.is_standing_no(trip, answered, no, activity)
}
