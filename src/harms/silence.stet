// A no fails to count, and nobody is told.
part of proved

// If I said no, and there's been no withdrawal or yes on a slip since, then either my child is
// held back by it, or the secretary is told that my no didn't count.
pub proof fn a_no_is_never_dropped_in_silence(
  records: Records,
  today: Date,
  child: Size,
  listed: Size,
  no: Paper,
) {
  require child < records.pupils.size, listed < records.trip.current.activities.size

  spec pupil = records.pupils[child]
  spec activity = records.trip.current.activities[listed]

  require is_among(pupil.papers, no), meaning.objects_to(records.trip, no, activity)
  require every later in pupil.papers {
    later.signed < no.signed
      or not (later.says is :withdrawal(_) or meaning.says_yes(later, activity))
  }

  claim if clear(records, today) returns outcome {
    is_held_back_by(outcome.rosters[listed].entries[child].status, no)
      or any notice in outcome.notices { notice.pupil == pupil.id and notice.source.paper == no.id }
  }

  every_paper_counts(records, today, child, listed)
  pile = mending_spec.with_every_paper(pupil)
  prove every later in pupil.papers { not meaning.takes_back(pupil, later, no) }
  if meaning.is_valid_no(records.trip, pupil, no, activity)
      and clear(records, today) returns decided {
    entry = decided.rosters[listed].entries[child]
    prove entry_spec.is_entry(records.trip, pile, activity, today, entry)
    prove meaning.is_standing_no(records.trip, pile, no, activity)
    prove if meaning.is_still_a_signer(pupil, no.signer, today) {
      entry_spec.is_refused(records.trip, pile, activity, today)
    }
  }
}

// The same goes for a no to an activity as an earlier letter had it, wherever its date has moved.
pub proof fn a_new_date_never_drops_a_no_in_silence(
  records: Records,
  today: Date,
  child: Size,
  listed: Size,
  no: Paper,
  told: Activity,
) {
  require child < records.pupils.size, listed < records.trip.current.activities.size

  spec pupil = records.pupils[child]
  spec activity = records.trip.current.activities[listed]

  require was_planned(records.trip, told), told.id == activity.id, told.kinds == activity.kinds
  require is_among(pupil.papers, no), meaning.objects_to(records.trip, no, told)
  require if meaning.has_conditions(no, told) { identical(told.details, activity.details) }
  require every later in pupil.papers {
    later.signed < no.signed
      or not (later.says is :withdrawal(_) or meaning.says_yes(later, activity))
  }

  claim if clear(records, today) returns outcome {
    outcome.rosters[listed].entries[child].status is not :cleared(_)
      or any notice in outcome.notices { notice.pupil == pupil.id and notice.source.paper == no.id }
  }

  every_paper_counts(records, today, child, listed)
  pile = mending_spec.with_every_paper(pupil)
  prove every later in pupil.papers { not meaning.takes_back(pupil, later, no) }
  prove if meaning.is_valid_no(records.trip, pupil, no, activity) {
    not meaning.may_go(records.trip, pile, activity)
  }

  if clear(records, today) returns decided {
    prove notice_spec.reports_all(records.trip, pile, decided.notices)
  }
}

// A slip of the pen in my no is sent back to the secretary, and never just fails to apply.
pub proof fn a_misspelled_no_is_rejected(
  records: Records,
  today: Date,
  pupil: Pupil,
  no: Paper,
  word: Text,
) {
  spec trip = records.trip
  spec is_no_activity = every plan in trip.earlier + [trip.current] {
    every activity in plan.activities { activity.id != word }
  }

  spec is_no_signer = every signer in pupil.signers { signer.name != no.signer }

  require any each in records.pupils { identical(each, pupil) }
  require is_among(pupil.papers, no)
  require match no.says {
    :slip(slip) => slip.no.has(word) and (is_no_activity or is_no_signer)
    :refusal(note) => is_no_signer or match note.of {
      :everything => false
      :kinds(kinds) => kinds.has(word) and not trip.rules.kinds.has(word)
      :activities(ids) => ids.has(word) and is_no_activity
    }
    :yearly(_) | :withdrawal(_) => false
  }

  claim clear(records, today) fails _

  // Settling the one paper first keeps the proof quick.
  prove not mistake_spec.is_sound_paper(trip, pupil, no, today)
}
