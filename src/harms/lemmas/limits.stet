// Steps in the proofs of harms/limits.stet.
part of proved

proof fn conditions_only_take_away(
  trip: Trip,
  pupil: Pupil,
  stricter: Pupil,
  before: Paper,
  after: Paper,
  activity: Activity,
) {
  require stricter.signers == pupil.signers, adds_conditions(before, after, activity)
  claim if meaning.meets_conditions(after, activity) { meaning.meets_conditions(before, activity) }
  claim meaning.would_be_valid(trip, stricter, after, activity)
    == meaning.would_be_valid(trip, pupil, before, activity)

  claim if meaning.is_valid_no(trip, pupil, before, activity) {
    meaning.is_valid_no(trip, stricter, after, activity)
      and if meaning.has_lapsed(trip, after, activity) {
        meaning.has_lapsed(trip, before, activity)
      }
  }
}

proof fn conditions_end_no_refusal(
  trip: Trip,
  pile: Pile,
  stricter: Pile,
  before: Paper,
  after: Paper,
  activity: Activity,
) {
  require stricter.pupil.signers == pile.pupil.signers, stricter.sound.size == pile.sound.size
  require every at, paper in pile.sound { adds_conditions(paper, stricter.sound[at], activity) }
  require adds_conditions(before, after, activity)
  claim if meaning.is_standing_no(trip, pile, before, activity) {
    meaning.is_standing_no(trip, stricter, after, activity)
  }

  if not meaning.is_standing_no(trip, pile, before, activity) { return }

  conditions_only_take_away(trip, pile.pupil, stricter.pupil, before, after, activity)
  prove every at, later in stricter.sound {
    not meaning.takes_back(stricter.pupil, later, after)
      and not meaning.makes_an_exception(trip, stricter.pupil, later, after, activity)
  } by {
    conditions_only_take_away(trip, pile.pupil, stricter.pupil, pile.sound[at], later, activity)
    prove not meaning.makes_an_exception(trip, pile.pupil, pile.sound[at], before, activity)
  }
}
