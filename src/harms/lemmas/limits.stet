// Steps in the proofs of harms/limits.stet.
part of proved

proof fn conditions_only_take_away(
  trip: Trip,
  pupil: Pupil,
  stricter: Pupil,
  before: Paper,
  after: Paper,
  activity: Activity,
) {
  require stricter.signers == pupil.signers, adds_conditions(before, after, activity)
  claim if meaning.meets_conditions(after, activity) { meaning.meets_conditions(before, activity) }
  claim meaning.would_be_valid(trip, stricter, after, activity)
    == meaning.would_be_valid(trip, pupil, before, activity)

  claim if meaning.is_valid_no(trip, pupil, before, activity) {
    meaning.is_valid_no(trip, stricter, after, activity)
      and if meaning.has_lapsed(trip, after, activity) {
        meaning.has_lapsed(trip, before, activity)
      }
  }
}

proof fn conditions_end_no_refusal(
  trip: Trip,
  pupil: Pupil,
  stricter: Pupil,
  before: Paper,
  after: Paper,
  activity: Activity,
) {
  require stricter.signers == pupil.signers, stricter.papers.size == pupil.papers.size
  require every at, paper in pupil.papers { adds_conditions(paper, stricter.papers[at], activity) }
  require adds_conditions(before, after, activity)
  claim if meaning.is_standing_no(trip, pupil, before, activity) {
    meaning.is_standing_no(trip, stricter, after, activity)
  }

  if not meaning.is_standing_no(trip, pupil, before, activity) { return }

  conditions_only_take_away(trip, pupil, stricter, before, after, activity)
  prove every at, later in stricter.papers {
    not meaning.takes_back(stricter, later, after)
      and not meaning.makes_an_exception(trip, stricter, later, after, activity)
  } by {
    conditions_only_take_away(trip, pupil, stricter, pupil.papers[at], later, activity)
    prove not meaning.makes_an_exception(trip, pupil, pupil.papers[at], before, activity)
  }
}
